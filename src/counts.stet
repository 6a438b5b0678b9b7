// Settles, by the received counts, the losses that a long outage hides from every map.
part proofs/counts

import ./journal { Departure, Heard, Journal }
import ./losses { Fate }
import ./seen { SeenMap, map_size, reorder_limit }
import ./selections { is_selection }
import ./tally { distance }
import ./wire { Receipt }

// The probes that are hidden between two replies. Nobody knows which arrived, only how many.
pub data Gap {
  hidden: Size,   // N, in README.md
  arrived: Size,  // K
} where arrived <= hidden

// The positions of two replies of one epoch that are next to each other by serial.
pub data Neighbors { earlier: Size, later: Size }

// What the maps and the counts prove about each of a journal's departures.
pub type Verdicts {
  pub readonly fates: List<Fate>,  // by the maps alone
  pub readonly gaps: List<Gap>,
  pub readonly gap_of: List<Size?>,                // the gap that settles each one, if any does
  pub readonly pairs: ProofOnly<List<Neighbors>>,  // the replies around each gap
}
  claim @gap_of.size == @fates.size and @pairs.size == @gaps.size
  claim every at, gap in @gaps { gap.hidden == held(@gap_of, at) }

  // Counts never change a verdict that a map gave.
  claim every index, found in @gap_of {
    if found is some(at) { at < @gaps.size and @fates[index] is :lost_unproved }
  }

// How many of these departures the gap at `at` settles.
pub spec fn held(gap_of: [Size?], at: Int) -> Int {
  gap_of.count(found => found is some(gap) and gap == at)
}

// The order of replies by epoch and serial. Copies of one reply stay in the journal's order.
spec fn precedes(replies: [Heard], first: Int, second: Int) -> Bool {
  (a, b) = (replies[first].reply.receipt, replies[second].reply.receipt)
  a.epoch < b.epoch
    or (a.epoch == b.epoch and (a.serial < b.serial or (a.serial == b.serial and first < second)))
}

pub spec fn are_neighbors(replies: [Heard], pair: Neighbors) -> Bool {
  pair.earlier < replies.size
    and pair.later < replies.size
    and replies[pair.earlier].reply.receipt.epoch == replies[pair.later].reply.receipt.epoch
    and precedes(replies, pair.earlier, pair.later)
    and every other in 0..replies.size {
      not (precedes(replies, pair.earlier, other) and precedes(replies, other, pair.later))
    }
}

fn neighbors_in(replies: [Heard]) -> List<Neighbors> {
  claim every pair in result { are_neighbors(replies, pair) }
  claim every pair: Neighbors {
    if are_neighbors(replies, pair) { result.has(pair) }
  }

  claim never panics

  order = List
    .filled_by(replies.size, index => Size(index))
    .sorted_by(index => (replies[index].reply.receipt.epoch, replies[index].reply.receipt.serial))
  prove every j in 0..order.size {
    order[j] < replies.size and every i in 0..j { precedes(replies, order[i], order[j]) }
  }

  prove every index in 0..replies.size { order.has(Size(index)) }

  var pairs = List<Neighbors>()
  for at in 1..order.size {
    invariant every done in 1..at {
      each = Neighbors { earlier: order[done - 1], later: order[done] }
      if are_neighbors(replies, each) { pairs.has(each) }
    }

    pair = Neighbors { earlier: order[at - 1], later: order[at] }
    if replies[pair.earlier].reply.receipt.epoch == replies[pair.later].reply.receipt.epoch {
      pairs.push(pair)
    }
  }

  pairs
}

// These are README.md's rules, in its own figures, for two replies A and B.
pub spec fn is_too_old(a: SeenMap, b: SeenMap, number: u32) -> Bool {
  distance(a.newest, b.newest) - distance(a.newest, number) >= 256
}

pub spec fn is_hidden(a: SeenMap, b: SeenMap, number: u32) -> Bool {
  distance(a.newest, number) > -64
    and a.finding(number) is not :arrived
    and is_too_old(a, b, number)
}

pub spec fn hidden_arrivals(a: Receipt, b: Receipt) -> Int {
  Int(b.received) - Int(a.received) - newly_marked(a.seen, b.seen, 256)
}

pub spec fn newly_marked(a: SeenMap, b: SeenMap, bits: Int) -> Int {
  range_list(0, bits).count(bit => {
    b.has_bit(bit) and a.finding(b.newest -% u32.wrap(bit)) is not :arrived
  })
}

// How far a number is ahead of a map's newest, going the shorter way around.
fn lead(map: SeenMap, number: u32) -> Int {
  claim result == distance(map.newest, number)

  i32.wrap(number -% map.newest)
}

// Returns how many probes were counted between two replies that the later one doesn't mark.
fn unmarked_arrivals(earlier: Receipt, later: Receipt) -> Int {
  claim result == hidden_arrivals(earlier, later)
  claim never panics

  var marked = 0
  for bit in 0..map_size {
    invariant marked == newly_marked(earlier.seen, later.seen, bit)

    number = later.seen.newest -% u32(bit)
    if later.seen.has_bit(bit) and earlier.seen.finding(number) is not :arrived { marked += 1 }
  }

  Int(later.received) - Int(earlier.received) - marked
}

// Whether a departure left in a pair's epoch, and before the later of them was heard.
pub spec fn speaks_for(replies: [Heard], pair: Neighbors, departure: Departure) -> Bool {
  0 < departure.replies_before <= pair.later < replies.size
    and replies[departure.replies_before - 1].reply.receipt.epoch
      == replies[pair.later].reply.receipt.epoch
}

pub spec fn hides(run: Journal, pair: Neighbors, number: u32) -> Bool {
  run.replies.get(pair.earlier) is some(a)
    and run.replies.get(pair.later) is some(b)
    and is_hidden(a.reply.receipt.seen, b.reply.receipt.seen, number)
}

pub spec fn hidden_count(run: Journal, pair: Neighbors) -> Int {
  run.departures.count(each => hides(run, pair, each.probe.number))
}

pub spec fn has_every_line(run: Journal, a: SeenMap, b: SeenMap) -> Bool {
  every number: u32 {
    if distance(a.newest, number) > 0 and is_too_old(a, b, number) {
      run.positions.has(number) or run.unsent.any(probe => probe.number == number)
    }
  }
}

// Returns the positions of the departures that are hidden between two replies, or none if the
// counts can't speak for them. It closes each one that it passes, so that even forged replies can't
// have a probe settled twice, or have every pair walk the whole run.
fn take_hidden(
  run: Journal,
  refused: Set<u32>,
  pair: Neighbors,
  edit is_open: [Bool],
) -> List<Size>? {
  proved require are_neighbors(run.replies, pair) and is_open.size == run.departures.size
  proved require every number: u32 {
    refused.has(number) == run.unsent.any(probe => probe.number == number)
  }

  spec a = run.replies[pair.earlier].reply.receipt.seen
  spec b = run.replies[pair.later].reply.receipt.seen
  claim (result is not none)
    == (has_every_line(run, a, b) and every index, each in run.departures {
      if is_hidden(a, b, each.probe.number) {
        (old is_open)[index] and speaks_for(run.replies, pair, each)
      }
    })

  claim if result is some(found) {
    found.all_distinct(index => index)
      and found.size == hidden_count(run, pair)
      and (every index in found { index < run.departures.size and not is_open[index] })
      and every index, each in run.departures {
        found.has(index) == is_hidden(a, b, each.probe.number)
      }
  }

  claim every index, each in run.departures {
    is_open[index] == (old is_open)[index]
      or (not is_open[index]
        and is_hidden(a, b, each.probe.number)
        and speaks_for(run.replies, pair, each))
  }

  claim never panics

  earlier = run.replies[pair.earlier].reply.receipt
  later = run.replies[pair.later].reply.receipt
  var hidden = List<Size>()
  for ahead in 1 - reorder_limit..lead(earlier.seen, later.seen.newest) - map_size + 1 {
    invariant hidden.all_distinct(index => index)
      and every index in hidden { index < run.departures.size }
    invariant every index, each in run.departures {
      if is_hidden(a, b, each.probe.number) and distance(a.newest, each.probe.number) < ahead {
        hidden.has(index)
          and (old is_open)[index]
          and not is_open[index]
          and speaks_for(run.replies, pair, each)
      } else {
        not hidden.has(index) and is_open[index] == (old is_open)[index]
      }
    }

    invariant every each: u32 {
      if 0 < distance(a.newest, each) < ahead { run.positions.has(each) or refused.has(each) }
    }

    number = earlier.seen.newest +% u32.wrap(ahead)
    prove distance(a.newest, number) == ahead
    prove every each: u32 { (distance(a.newest, each) == ahead) == (each == number) }
    index = run.positions.get(number) else {
      if ahead > 0 and not refused.has(number) { return none }
      continue
    }

    if earlier.seen.finding(number) is :arrived { continue }
    departure = run.departures[index]
    if not is_open[index]
        or losses.epoch_at(run.replies, departure) != earlier.epoch
        or departure.replies_before > pair.later {
      return none
    }

    is_open[index] = false
    hidden.push(index)
  }

  proof counts_its_members(hidden, run.departures, each => hides(run, pair, each.probe.number))
  hidden
}

// The opening probe has no line, but a late copy of it is counted afresh in a new epoch.
fn may_count_opening_probe(run: Journal, earlier: SeenMap, later: SeenMap) -> Bool {
  claim result == hides_opening_probe(run, earlier, later)

  opening = run.replies.first()?.reply.number else return false
  -reorder_limit < lead(earlier, opening) <= lead(earlier, later.newest) - map_size
    and earlier.finding(opening) is not :arrived
    and not run.positions.has(opening)
}

pub spec fn hides_opening_probe(run: Journal, a: SeenMap, b: SeenMap) -> Bool {
  run.replies.first() is some(opening)
    and is_hidden(a, b, opening.reply.number)
    and not run.positions.has(opening.reply.number)
}

// Whether two replies meet all of README.md's conditions but that K is at most N, and give this K.
pub spec fn gives_count(run: Journal, fates: [Fate], pair: Neighbors, arrived: Int) -> Bool {
  if not are_neighbors(run.replies, pair) { return false }
  (a, b) = (run.replies[pair.earlier].reply.receipt, run.replies[pair.later].reply.receipt)
  0 <= arrived == hidden_arrivals(a, b)
    and has_every_line(run, a.seen, b.seen)
    and (arrived == 0 or not hides_opening_probe(run, a.seen, b.seen))
    and every index, each in run.departures {
      if hides(run, pair, each.probe.number) {
        fates.get(index) == :lost_unproved and speaks_for(run.replies, pair, each)
      }
    }
}

// Whether the conditions hold for two replies, and no others lay claim to a probe that they hide,
// which takes maps that run backward.
pub spec fn can_settle(run: Journal, fates: [Fate], pair: Neighbors) -> Bool {
  if not are_neighbors(run.replies, pair) { return false }
  (a, b) = (run.replies[pair.earlier].reply.receipt, run.replies[pair.later].reply.receipt)
  gives_count(run, fates, pair, hidden_arrivals(a, b))
    and hidden_arrivals(a, b) <= hidden_count(run, pair)
    and every other: Neighbors {
      every each in run.departures {
        if lays_claim(run, other, each) and hides(run, pair, each.probe.number) { other == pair }
      }
    }
}

pub spec fn lays_claim(run: Journal, pair: Neighbors, departure: Departure) -> Bool {
  are_neighbors(run.replies, pair)
    and hides(run, pair, departure.probe.number)
    and speaks_for(run.replies, pair, departure)
}

pub spec fn is_settled(run: Journal, gap_of: [Size?], pair: Neighbors) -> Bool {
  every index, each in run.departures {
    if hides(run, pair, each.probe.number) { gap_of.get(index) is some(some(_)) }
  }
}

pub fn settle(run: Journal) -> Verdicts {
  claim result.fates == run.departures.map(each => losses.fate_of(run.replies, each))
  claim losses.tells_answered(result.fates, run)

  // Each gap is all the probes that two replies hide, and meets the conditions.
  claim every at, gap in result.gaps {
    gives_count(run, result.fates, result.pairs[at], gap.arrived)
  }

  claim every at, pair in result.pairs {
    every index, each in run.departures {
      (result.gap_of[index] == Size(at)) == hides(run, pair, each.probe.number)
    }
  }

  // All that can be settled is.
  claim every pair: Neighbors {
    if can_settle(run, result.fates, pair) { is_settled(run, result.gap_of, pair) }
  }

  claim never panics

  fates = losses.fates(run)
  refused = Set.of(run.unsent.map(probe => probe.number))
  var is_open = fates.map(fate => fate is :lost_unproved)
  var gaps = List<Gap>(), gap_of: List<Size?> = List.filled(fates.size, none)
  spec var pairs: [Neighbors] = []
  neighbors = neighbors_in(run.replies)
  for turn, pair in neighbors {
    invariant is_open.size == gap_of.size == fates.size and pairs.size == gaps.size
    invariant every index, found in gap_of {
      (if is_open[index] { found is none and fates[index] is :lost_unproved })
        and if found is some(at) { at < gaps.size and fates[index] is :lost_unproved }
    }

    // A later pair leaves each gap with just the probes that its own pair hides.
    invariant every at, done in pairs {
      every index, each in run.departures {
        (gap_of[index] == Size(at)) == hides(run, done, each.probe.number)
      }
    }

    invariant every index, each in run.departures {
      if fates[index] is :lost_unproved and not is_open[index] {
        any done in 0..turn { lays_claim(run, neighbors[done], each) }
      }
    }

    invariant every done in 0..turn {
      if can_settle(run, fates, neighbors[done]) { is_settled(run, gap_of, neighbors[done]) }
    }

    hidden = take_hidden(run, refused, pair, edit is_open) else continue
    if hidden.is_empty() { continue }
    earlier = run.replies[pair.earlier].reply.receipt
    later = run.replies[pair.later].reply.receipt
    arrived = unmarked_arrivals(earlier, later)
    if arrived < 0 or arrived > hidden.size { continue }
    if arrived > 0 and may_count_opening_probe(run, earlier.seen, later.seen) { continue }

    assign(edit gap_of, hidden, gaps.size)
    gaps.push(Gap { hidden: hidden.size, arrived })
    spec pairs = pairs + [pair]
  }

  Verdicts { fates, gaps, gap_of, pairs: proof_only(pairs) }
}

fn assign(edit gap_of: [Size?], hidden: [Size], gap: Size) {
  proved require hidden.all_distinct(index => index)
  proved require every index in hidden { index < gap_of.size and gap_of[index] is none }
  claim every index, found in gap_of {
    found == if hidden.has(index) { gap } else { (old gap_of)[index] }
  }

  claim every at: Int {
    held(gap_of, at) == held(old gap_of, at) + if at == gap { hidden.size } else { 0 }
  }

  claim never panics

  for index in hidden { gap_of[index] = gap }
}

// How many of some probes are proved to have had each fate.
pub data Totals { answered: Int, outbound: Int, back: Int, unproved: Int }

pub fn Totals.of(self, fate: Fate) -> Int {
  match fate {
    :answered => @answered
    :lost_outbound => @outbound
    :lost_back => @back
    :lost_unproved => @unproved
  }
}

// What README.md's rule adds to each direction for some departures, whose gaps are `among`.
pub spec fn added_outbound(gaps: [Gap], among: [Size?]) -> Int {
  range_list(0, gaps.size).sum(at => max(held(among, at) - gaps[at].arrived, 0))
}

pub spec fn added_back(gaps: [Gap], among: [Size?]) -> Int {
  range_list(0, gaps.size).sum(at => max(held(among, at) - (gaps[at].hidden - gaps[at].arrived), 0))
}

// Whether these are the maps' verdicts, once this many unproved ones have moved to each direction.
pub spec fn Totals.are_of(self, fates: [Fate], outbound: Int, back: Int) -> Bool {
  @answered == fates.count_of(:answered)
    and @outbound == fates.count_of(:lost_outbound) + outbound
    and @back == fates.count_of(:lost_back) + back
    and @unproved == fates.count_of(:lost_unproved) - outbound - back
}

// Returns the totals of the selected departures, which may hold just some of a gap.
pub fn Verdicts.totals(self, selection: [Size]) -> Totals {
  proved require is_selection(selection, @fates.size)
  spec fates = selection.map(index => @fates[index])
  spec among = selection.map(index => @gap_of[index])
  claim result.are_of(fates, added_outbound(@gaps, among), added_back(@gaps, among))
  claim result.answered + result.outbound + result.back + result.unproved == selection.size
  claim result.unproved >= 0

  // The whole run gets each gap's K and N - K.
  claim if selection.size == @fates.size {
    result.are_of(
      @fates,
      outbound: @gaps.sum(gap => gap.hidden - gap.arrived),
      back: @gaps.sum(gap => gap.arrived),
    )
  }

  claim never panics

  proof a_selection_holds_no_more(@gap_of, selection, @fates.size)
  prove if selection.size == @fates.size { among == @gap_of and fates == @fates } by {
    selections.positions_leave_room(selection, @fates.size)
  }

  proof whole_gaps_add_up(self)
  proof only_unproved_losses_move(@gaps, fates, among)
  proof each_has_one_fate(fates)

  (outbound, back) = added_by_counts(self, selection)
  Totals {
    answered: count_by_maps(self, selection, :answered),
    outbound: count_by_maps(self, selection, :lost_outbound) + outbound,
    back: count_by_maps(self, selection, :lost_back) + back,
    unproved: count_by_maps(self, selection, :lost_unproved) - outbound - back,
  }
}

fn count_by_maps(verdicts: Verdicts, selection: [Size], fate: Fate) -> Int {
  proved require is_selection(selection, verdicts.fates.size)
  claim result == selection.map(index => verdicts.fates[index]).count_of(fate)

  selection.count(index => verdicts.fates[index] == fate)
}

// Returns how many more of the selected departures the counts prove lost on the way out, and back.
fn added_by_counts(verdicts: Verdicts, selection: [Size]) -> (Int, Int) {
  proved require is_selection(selection, verdicts.fates.size)
  spec among = selection.map(index => verdicts.gap_of[index])
  claim result.0 == added_outbound(verdicts.gaps, among)
  claim result.1 == added_back(verdicts.gaps, among)
  claim 0 <= result.0 <= selection.size and 0 <= result.1 <= selection.size
  claim never panics

  var passed = Map<Int, Int>(), outbound = 0, back = 0
  for done, index in selection {
    invariant every at: Int { (passed.get(at) else 0) == held(among[..done], at) }
    invariant 0 <= outbound <= done and 0 <= back <= done
    invariant outbound == added_outbound(verdicts.gaps, among[..done])
    invariant back == added_back(verdicts.gaps, among[..done])

    found = verdicts.gap_of[index]
    proof one_more_departure(verdicts.gaps, among[..done], found)
    prove among[..done + 1] == among[..done] + [found]

    at = found else continue
    edit count = passed.get_or_insert(at, 0)
    count += 1

    // Once they outnumber the probes that went one way, each one more proves a loss the other way.
    gap = verdicts.gaps[at]
    if count > gap.arrived { outbound += 1 }
    if count > gap.hidden - gap.arrived { back += 1 }
  }

  (outbound, back)
}

// Whether each departure could have had this real fate, for all that the maps and counts say.
pub spec fn Verdicts.allow(self, real: [Fate]) -> Bool {
  maps_allow(@fates, real)
    and every at, gap in @gaps { held(only(:lost_back, real, @gap_of), at) == gap.arrived }
}

pub spec fn maps_allow(fates: [Fate], real: [Fate]) -> Bool {
  real.size == fates.size and every index, fate in fates {
    if fate is :lost_unproved {
      real[index] is :lost_outbound | :lost_back
    } else {
      real[index] == fate
    }
  }
}

// The gaps of the departures that really had this fate, with none for the others.
pub spec fn only(fate: Fate, real: [Fate], gap_of: [Size?]) -> [Size?] {
  range_list(0, gap_of.size)
    .map(index => if real.get(index) == fate { gap_of[index] } else { none })
}

// No direction is given more losses than it had, whichever hidden probes really arrived.
pub proof fn no_direction_is_overblamed(verdicts: Verdicts, real: [Fate], selection: [Size]) {
  require verdicts.allow(real) and is_selection(selection, real.size)

  spec had = selection.map(index => real[index])
  claim verdicts.totals(selection).outbound <= had.count_of(:lost_outbound)
  claim verdicts.totals(selection).back <= had.count_of(:lost_back)

  counts_allow_the_whole(verdicts, real)
  a_selection_holds_no_more(verdicts.gap_of, selection, real.size)
  a_selection_had_no_more(:lost_outbound, real, verdicts.gap_of, selection)
  a_selection_had_no_more(:lost_back, real, verdicts.gap_of, selection)
  fates = selection.map(index => verdicts.fates[index])
  among = selection.map(index => verdicts.gap_of[index])
  gaps_prove_no_more_than_they_had(verdicts.gaps, fates, among, had)
}

// Returns the fate that all of a gap's probes share. If they differ, nobody knows which had which.
fn Gap.fate(self) -> Fate {
  if @arrived == 0 {
    :lost_outbound
  } else if @arrived == @hidden {
    :lost_back
  } else {
    :lost_unproved
  }
}

// Returns each departure's fate, as far as the maps and the counts prove it of that very probe.
pub fn Verdicts.known_fates(self) -> List<Fate> {
  claim result.size == @fates.size
  claim every index, fate in result {
    fate == match @gap_of[index] {
      some(at) if @gaps[at].arrived == 0 => :lost_outbound
      some(at) if @gaps[at].arrived == @gaps[at].hidden => :lost_back
      else => @fates[index]
    }
  }

  claim never panics

  List.filled_by(@fates.size, index => {
    if @gap_of[index] is some(gap) { @gaps[gap].fate() } else { @fates[index] }
  })
}

// Unless only some of a gap's probes arrived, each loss keeps its own direction in any selection.
pub proof fn losses_keep_their_directions(verdicts: Verdicts, selection: [Size]) {
  require is_selection(selection, verdicts.fates.size)
  require every gap in verdicts.gaps { gap.arrived == 0 or gap.arrived == gap.hidden }

  spec known = verdicts.known_fates()
  claim verdicts.totals(selection).are_of(selection.map(index => known[index]), 0, 0)

  a_selection_holds_no_more(verdicts.gap_of, selection, verdicts.fates.size)
  fates = selection.map(index => verdicts.fates[index])
  among = selection.map(index => verdicts.gap_of[index])
  one_way_gaps_move_each_probe(
    verdicts.gaps,
    fates,
    among,
    selection.map(index => known[index]),
    selection.size,
  )
}
