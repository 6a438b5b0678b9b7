// Adds up what the maps and the counts prove of a selection of probes. fairness.stet proves that
// these totals are fair to each direction.
part fairness, proofs/fairness, proofs/totals

import ./counts { Gap, Verdicts, held }
import ./losses { Fate }
import ./selections { is_selection }

// How many of some probes are proved to have had each fate.
pub data Totals { answered: Int, outbound: Int, back: Int, unproved: Int }

pub fn Totals.count(self, fate: Fate) -> Int {
  match fate {
    :answered => @answered
    :lost_outbound => @outbound
    :lost_back => @back
    :lost_unproved => @unproved
  }
}

// What README.md's rule adds to each direction for some departures, whose gaps are `among`.
pub spec fn added_outbound(gaps: [Gap], among: [Size?]) -> Int {
  range_list(0, gaps.size).sum(at => max(held(among, at) - gaps[at].arrived, 0))
}

pub spec fn added_back(gaps: [Gap], among: [Size?]) -> Int {
  range_list(0, gaps.size).sum(at => max(held(among, at) - (gaps[at].hidden - gaps[at].arrived), 0))
}

// Whether these are the maps' verdicts, once this many unproved ones have moved to each direction.
pub spec fn Totals.are_of(self, fates: [Fate], outbound: Int, back: Int) -> Bool {
  @answered == fates.count_of(:answered)
    and @outbound == fates.count_of(:lost_outbound) + outbound
    and @back == fates.count_of(:lost_back) + back
    and @unproved == fates.count_of(:lost_unproved) - outbound - back
}

fn count_by_maps(verdicts: Verdicts, selection: [Size], fate: Fate) -> Int {
  proved require is_selection(selection, verdicts.fates.size)
  claim result == selection.map(index => verdicts.fates[index]).count_of(fate)

  selection.count(index => verdicts.fates[index] == fate)
}

// Returns how many more of the selected departures the counts prove lost on the way out, and back.
fn added_by_counts(verdicts: Verdicts, selection: [Size]) -> (Int, Int) {
  proved require is_selection(selection, verdicts.fates.size)
  spec among = selection.map(index => verdicts.gap_of[index])
  claim result.0 == added_outbound(verdicts.gaps, among)
  claim result.1 == added_back(verdicts.gaps, among)
  claim 0 <= result.0 <= selection.size and 0 <= result.1 <= selection.size
  claim never panics

  var passed = Map<Int, Int>(), outbound = 0, back = 0
  for done, index in selection {
    invariant every at: Int { (passed.get(at) else 0) == held(among[..done], at) }
    invariant 0 <= outbound <= done and 0 <= back <= done
    invariant outbound == added_outbound(verdicts.gaps, among[..done])
    invariant back == added_back(verdicts.gaps, among[..done])

    found = verdicts.gap_of[index]
    proof one_more_departure(verdicts.gaps, among[..done], found)
    prove among[..done + 1] == among[..done] + [found]

    at = found else continue
    edit count = passed.get_or_insert(at, 0)
    count += 1

    // Once they outnumber the probes that went one way, each one more proves a loss the other way.
    gap = verdicts.gaps[at]
    if count > gap.arrived { outbound += 1 }
    if count > gap.hidden - gap.arrived { back += 1 }
  }

  (outbound, back)
}

// Returns the totals of the selected departures, which may hold just some of a gap.
pub fn of(verdicts: Verdicts, selection: [Size]) -> Totals {
  proved require is_selection(selection, verdicts.fates.size)
  spec fates = selection.map(index => verdicts.fates[index])
  spec among = selection.map(index => verdicts.gap_of[index])
  claim result.are_of(fates, added_outbound(verdicts.gaps, among), added_back(verdicts.gaps, among))
  claim result.answered + result.outbound + result.back + result.unproved == selection.size
  claim result.unproved >= 0

  // The whole run gets each gap's K and N - K.
  claim if selection.size == verdicts.fates.size {
    result.are_of(
      verdicts.fates,
      outbound: verdicts.gaps.sum(gap => gap.hidden - gap.arrived),
      back: verdicts.gaps.sum(gap => gap.arrived),
    )
  }

  claim never panics

  proof a_selection_holds_no_more(verdicts.gap_of, selection, verdicts.fates.size)
  prove if selection.size == verdicts.fates.size {
    among == verdicts.gap_of and fates == verdicts.fates
  } by {
    selections.positions_leave_room(selection, verdicts.fates.size)
  }

  proof whole_gaps_add_up(verdicts)
  proof only_unproved_losses_move(verdicts.gaps, fates, among)
  proof each_has_one_fate(fates)

  (outbound, back) = added_by_counts(verdicts, selection)
  Totals {
    answered: count_by_maps(verdicts, selection, :answered),
    outbound: count_by_maps(verdicts, selection, :lost_outbound) + outbound,
    back: count_by_maps(verdicts, selection, :lost_back) + back,
    unproved: count_by_maps(verdicts, selection, :lost_unproved) - outbound - back,
  }
}
