// Facts about counting that the proofs in totals.stet use.
part of totals

proof fn one_more_departure(gaps: [Gap], among: [Size?], found: Size?) {
  require if found is some(at) { at < gaps.size }
  claim every at: Int {
    held(among + [found], at) == held(among, at) + Int(found is some(gap) and gap == at)
  }

  claim added_outbound(gaps, among + [found])
    == added_outbound(gaps, among) + Int(found is some(at) and held(among, at) >= gaps[at].arrived)
  claim added_back(gaps, among + [found])
    == added_back(gaps, among)
      + Int(found is some(at) and held(among, at) >= gaps[at].hidden - gaps[at].arrived)

  if found is some(changed) {
    sum_differs_at(
      range_list(0, gaps.size),
      changed,
      at => max(held(among + [found], at) - gaps[at].arrived, 0),
      at => max(held(among, at) - gaps[at].arrived, 0),
    )
    sum_differs_at(
      range_list(0, gaps.size),
      changed,
      at => max(held(among + [found], at) - (gaps[at].hidden - gaps[at].arrived), 0),
      at => max(held(among, at) - (gaps[at].hidden - gaps[at].arrived), 0),
    )
  }
}

spec fn all_held(among: [Size?], gaps: Int) -> Int {
  range_list(0, gaps).sum(at => held(among, at))
}

proof fn each_is_held_once(among: [Size?], gaps: Int) {
  require gaps >= 0
  claim all_held(among, gaps) == among.count(found => found is some(at) and at < gaps)
}

proof fn a_selection_holds_no_more(gap_of: [Size?], selection: [Size], end: Int) {
  require 0 <= end <= gap_of.size and is_selection(selection, end)
  claim every at: Int {
    held(selection.map(index => gap_of[index]), at) <= held(gap_of[..end], at)
  }

  decreases end

  if selection.last() is some(last) {
    earlier = selection[..selection.size - 1]
    a_selection_holds_no_more(gap_of, earlier, last)
  }
}

proof fn each_has_one_fate(fates: [Fate]) {
  claim fates.count_of(:answered)
      + fates.count_of(:lost_outbound)
      + fates.count_of(:lost_back)
      + fates.count_of(:lost_unproved)
    == fates.size
}

// Whether these could be the maps' verdicts on some of a run's departures, and their gaps.
spec fn could_be_selected(gaps: [Gap], fates: [Fate], among: [Size?]) -> Bool {
  among.size == fates.size
    and (every at, gap in gaps { held(among, at) <= gap.hidden })
    and every index, found in among {
      if found is some(at) { at < gaps.size and fates[index] is :lost_unproved }
    }
}

proof fn only_unproved_losses_move(gaps: [Gap], fates: [Fate], among: [Size?]) {
  require could_be_selected(gaps, fates, among)
  claim added_outbound(gaps, among) + added_back(gaps, among) <= fates.count_of(:lost_unproved)

  each_is_held_once(among, gaps.size)
  prove added_outbound(gaps, among) + added_back(gaps, among) <= all_held(among, gaps.size)
}

proof fn whole_gaps_add_up(verdicts: Verdicts) {
  claim added_outbound(verdicts.gaps, verdicts.gap_of)
    == verdicts.gaps.sum(gap => gap.hidden - gap.arrived)
  claim added_back(verdicts.gaps, verdicts.gap_of) == verdicts.gaps.sum(gap => gap.arrived)
}
