// Settles, by the received counts, the losses that a long outage hides from every map.
import ./journal { Heard, Journal }
import ./losses { Fate }
import ./seen { SeenMap, map_size, reorder_limit }

// The probes that are hidden between two replies. Nobody knows which of them arrived, only how
// many.
pub data Gap {
  hidden: Size,   // N, in README.md
  arrived: Size,  // K
} where arrived <= hidden

// What the maps and the counts prove about each of a journal's departures.
pub type Verdicts {
  pub readonly fates: List<Fate>,  // by the maps alone
  pub readonly gaps: List<Gap> = [],
  pub readonly gap_of: List<Size?>,  // the gap that settles each departure, if one does
}

// The positions of two replies of one epoch that are next to each other by serial.
data Neighbors { earlier: Size, later: Size }

fn neighbors_in(replies: [Heard]) -> List<Neighbors> {
  order = List
    .filled_by(replies.size, index => Size(index))
    .sorted_by(index => (replies[index].reply.receipt.epoch, replies[index].reply.receipt.serial))
  var pairs = List<Neighbors>()
  for at in 1..order.size {
    pair = Neighbors { earlier: order[at - 1], later: order[at] }
    if replies[pair.earlier].reply.receipt.epoch == replies[pair.later].reply.receipt.epoch {
      pairs.push(pair)
    }
  }

  pairs
}

// How far a number is ahead of a map's newest, going the shorter way around.
fn lead(map: SeenMap, number: u32) -> Int { i32.wrap(number -% map.newest) }

// Whether a number could have been counted between two maps without showing in either.
fn falls_between(earlier: SeenMap, later: SeenMap, number: u32) -> Bool {
  -reorder_limit < lead(earlier, number) <= lead(earlier, later.newest) - map_size
    and earlier.finding(number) is not :arrived
}

// Returns how many probes were counted between two replies that the later one doesn't mark.
fn unmarked_arrivals(replies: [Heard], pair: Neighbors) -> Int {
  earlier = replies[pair.earlier].reply.receipt
  later = replies[pair.later].reply.receipt
  var arrivals = Int(later.received) - Int(earlier.received)
  for bit in 0..map_size {
    number = later.seen.newest -% u32(bit)
    if later.seen.has_bit(bit) and earlier.seen.finding(number) is not :arrived { arrivals -= 1 }
  }

  arrivals
}

// Returns the positions of the departures that are hidden between two replies, or none if the
// counts can't speak for them. It closes each one that it passes, so that even forged replies can't
// have a probe settled twice, or have every pair walk the whole run.
fn take_hidden(
  run: Journal,
  refused: Set<u32>,
  pair: Neighbors,
  edit is_open: [Bool],
) -> List<Size>? {
  earlier = run.replies[pair.earlier].reply.receipt
  later = run.replies[pair.later].reply.receipt
  var hidden = List<Size>()
  for ahead in 1 - reorder_limit..lead(earlier.seen, later.seen.newest) - map_size + 1 {
    number = earlier.seen.newest +% u32.wrap(ahead)
    index = run.positions.get(number) else {
      if ahead > 0 and not refused.has(number) { return none }
      continue
    }

    if earlier.seen.finding(number) is :arrived { continue }
    departure = run.departures[index]
    if not is_open[index]
        or losses.epoch_at(run.replies, departure) != earlier.epoch
        or departure.replies_before > pair.later {
      return none
    }

    is_open[index] = false
    hidden.push(index)
  }

  hidden
}

// The opening probe has no line, but a late copy of it is counted afresh in a new epoch.
fn may_count_opening_probe(run: Journal, pair: Neighbors) -> Bool {
  opening = run.replies[0].reply.number
  earlier = run.replies[pair.earlier].reply.receipt.seen
  later = run.replies[pair.later].reply.receipt.seen
  falls_between(earlier, later, opening) and not run.positions.has(opening)
}

pub fn settle(run: Journal) -> Verdicts {
  fates = losses.fates(run)
  refused = Set.of(run.unsent.map(probe => probe.number))
  var is_open = fates.map(fate => fate is :lost_unassigned)
  var gaps = List<Gap>(), gap_of: List<Size?> = List.filled(fates.size, none)
  for pair in neighbors_in(run.replies) {
    hidden = take_hidden(run, refused, pair, edit is_open) else continue
    if hidden.is_empty() { continue }
    arrived = unmarked_arrivals(run.replies, pair)
    if arrived < 0 or arrived > hidden.size { continue }
    if arrived > 0 and may_count_opening_probe(run, pair) { continue }

    for index in hidden { gap_of[index] = gaps.size }
    gaps.push(Gap { hidden: hidden.size, arrived })
  }

  Verdicts { fates, gaps, gap_of }
}

// How many of some probes are proved to have had each fate.
pub data Totals { answered: Int, outbound: Int, returning: Int, unproved: Int }

pub fn Totals.of(self, fate: Fate) -> Int {
  match fate {
    :answered => @answered
    :lost_outbound => @outbound
    :lost_returning => @returning
    :lost_unassigned => @unproved
  }
}

// Counts the maps' verdicts, and then gives a direction to this many of the unproved ones.
fn totals_of(fates: [Fate], outbound: Int, returning: Int) -> Totals {
  Totals {
    answered: fates.count(fate => fate is :answered),
    outbound: fates.count(fate => fate is :lost_outbound) + outbound,
    returning: fates.count(fate => fate is :lost_returning) + returning,
    unproved: fates.count(fate => fate is :lost_unassigned) - outbound - returning,
  }
}

pub fn Verdicts.totals(self) -> Totals {
  totals_of(@fates, @gaps.sum(gap => gap.hidden - gap.arrived), @gaps.sum(gap => gap.arrived))
}

// Returns the totals of the departures from `start` up to `end`, which may hold just part of a gap.
pub fn Verdicts.totals_among(self, start: Int, end: Int) -> Totals {
  var held = Map<Size, Int>(), outbound = 0, returning = 0
  for index in start..end {
    at = @gap_of[index] else continue
    edit count = held.get_or_insert(at, 0)
    count += 1

    // Once they outnumber the probes that went one way, each further one proves a loss the other
    // way.
    gap = @gaps[at]
    if count > gap.arrived { outbound += 1 }
    if count > gap.hidden - gap.arrived { returning += 1 }
  }

  totals_of(@fates[start..end], outbound, returning)
}

// Returns the fate that all of a gap's probes share. If they differ, nobody knows which had which.
fn Gap.fate(self) -> Fate {
  if @arrived == 0 {
    :lost_outbound
  } else if @arrived == @hidden {
    :lost_returning
  } else {
    :lost_unassigned
  }
}

// Returns each departure's fate, as far as the maps and the counts prove it of that very probe.
pub fn Verdicts.known_fates(self) -> List<Fate> {
  List.filled_by(@fates.size, index => {
    if @gap_of[index] is some(gap) { @gaps[gap].fate() } else { @fates[index] }
  })
}
