// Finds the probes that a long outage hides from every map, and how many of them arrived.
part proofs/hidden_probes

import ./journal { Departure, Heard, Journal }
import ./losses
import ./seen { SeenMap, map_size, reorder_limit }
import ./tally { distance }
import ./wire { Receipt }

// The positions of two replies of one epoch that are next to each other by serial.
pub data Neighbors { earlier: Size, later: Size }

// The order of replies by epoch and serial. Copies of one reply stay in the journal's order.
spec fn precedes(replies: [Heard], first: Int, second: Int) -> Bool {
  (a, b) = (replies[first].reply.receipt, replies[second].reply.receipt)
  a.epoch < b.epoch
    or (a.epoch == b.epoch and (a.serial < b.serial or (a.serial == b.serial and first < second)))
}

pub spec fn are_neighbors(replies: [Heard], pair: Neighbors) -> Bool {
  pair.earlier < replies.size
    and pair.later < replies.size
    and replies[pair.earlier].reply.receipt.epoch == replies[pair.later].reply.receipt.epoch
    and precedes(replies, pair.earlier, pair.later)
    and every other in 0..replies.size {
      not (precedes(replies, pair.earlier, other) and precedes(replies, other, pair.later))
    }
}

pub fn neighbors_in(replies: [Heard]) -> List<Neighbors> {
  claim every pair in result { are_neighbors(replies, pair) }
  claim every pair: Neighbors {
    if are_neighbors(replies, pair) { result.has(pair) }
  }

  claim never panics

  order = List
    .filled_by(replies.size, index => Size(index))
    .sorted_by(index => (replies[index].reply.receipt.epoch, replies[index].reply.receipt.serial))
  prove every j in 0..order.size {
    order[j] < replies.size and every i in 0..j { precedes(replies, order[i], order[j]) }
  }

  prove every index in 0..replies.size { order.has(Size(index)) }

  var pairs = List<Neighbors>()
  for at in 1..order.size {
    invariant every done in 1..at {
      each = Neighbors { earlier: order[done - 1], later: order[done] }
      if are_neighbors(replies, each) { pairs.has(each) }
    }

    pair = Neighbors { earlier: order[at - 1], later: order[at] }
    if replies[pair.earlier].reply.receipt.epoch == replies[pair.later].reply.receipt.epoch {
      pairs.push(pair)
    }
  }

  pairs
}

// These are README.md's rules, in its own figures, for two replies A and B.
pub spec fn is_too_old(a: SeenMap, b: SeenMap, number: u32) -> Bool {
  distance(a.newest, b.newest) - distance(a.newest, number) >= 256
}

pub spec fn is_hidden(a: SeenMap, b: SeenMap, number: u32) -> Bool {
  distance(a.newest, number) > -64
    and a.finding(number) is not :arrived
    and is_too_old(a, b, number)
}

pub spec fn hidden_arrivals(a: Receipt, b: Receipt) -> Int {
  Int(b.received) - Int(a.received) - newly_marked(a.seen, b.seen, 256)
}

pub spec fn newly_marked(a: SeenMap, b: SeenMap, bits: Int) -> Int {
  range_list(0, bits).count(bit => {
    b.has_bit(bit) and a.finding(b.newest -% u32.wrap(bit)) is not :arrived
  })
}

// How far a number is ahead of a map's newest, going the shorter way around.
fn lead(map: SeenMap, number: u32) -> Int {
  claim result == distance(map.newest, number)

  i32.wrap(number -% map.newest)
}

// Returns how many probes were counted between two replies that the later one doesn't mark.
pub fn unmarked_arrivals(earlier: Receipt, later: Receipt) -> Int {
  claim result == hidden_arrivals(earlier, later)
  claim never panics

  var marked = 0
  for bit in 0..map_size {
    invariant marked == newly_marked(earlier.seen, later.seen, bit)

    number = later.seen.newest -% u32(bit)
    if later.seen.has_bit(bit) and earlier.seen.finding(number) is not :arrived { marked += 1 }
  }

  Int(later.received) - Int(earlier.received) - marked
}

// Whether a departure left in a pair's epoch, and before the later of them was heard.
pub spec fn speaks_for(replies: [Heard], pair: Neighbors, departure: Departure) -> Bool {
  0 < departure.replies_before <= pair.later < replies.size
    and replies[departure.replies_before - 1].reply.receipt.epoch
      == replies[pair.later].reply.receipt.epoch
}

pub spec fn hides(run: Journal, pair: Neighbors, number: u32) -> Bool {
  run.replies.get(pair.earlier) is some(a)
    and run.replies.get(pair.later) is some(b)
    and is_hidden(a.reply.receipt.seen, b.reply.receipt.seen, number)
}

pub spec fn hidden_count(run: Journal, pair: Neighbors) -> Int {
  run.departures.count(each => hides(run, pair, each.probe.number))
}

pub spec fn has_every_line(run: Journal, a: SeenMap, b: SeenMap) -> Bool {
  every number: u32 {
    if distance(a.newest, number) > 0 and is_too_old(a, b, number) {
      run.positions.has(number) or run.unsent.any(probe => probe.number == number)
    }
  }
}

// Returns the positions of the departures that are hidden between two replies, or none if the
// counts can't speak for them. It closes each one that it passes, so that even forged replies can't
// have a probe settled twice, or have every pair walk the whole run.
pub fn take_hidden(
  run: Journal,
  refused: Set<u32>,
  pair: Neighbors,
  edit is_open: [Bool],
) -> List<Size>? {
  proved require are_neighbors(run.replies, pair) and is_open.size == run.departures.size
  proved require every number: u32 {
    refused.has(number) == run.unsent.any(probe => probe.number == number)
  }

  spec a = run.replies[pair.earlier].reply.receipt.seen
  spec b = run.replies[pair.later].reply.receipt.seen
  claim (result is not none)
    == (has_every_line(run, a, b) and every index, each in run.departures {
      if is_hidden(a, b, each.probe.number) {
        (old is_open)[index] and speaks_for(run.replies, pair, each)
      }
    })

  claim if result is some(found) {
    found.all_distinct(index => index)
      and found.size == hidden_count(run, pair)
      and (every index in found { index < run.departures.size and not is_open[index] })
      and every index, each in run.departures {
        found.has(index) == is_hidden(a, b, each.probe.number)
      }
  }

  claim every index, each in run.departures {
    is_open[index] == (old is_open)[index]
      or (not is_open[index]
        and is_hidden(a, b, each.probe.number)
        and speaks_for(run.replies, pair, each))
  }

  claim never panics

  earlier = run.replies[pair.earlier].reply.receipt
  later = run.replies[pair.later].reply.receipt
  var hidden = List<Size>()
  for ahead in 1 - reorder_limit..lead(earlier.seen, later.seen.newest) - map_size + 1 {
    invariant hidden.all_distinct(index => index)
      and every index in hidden { index < run.departures.size }
    invariant every index, each in run.departures {
      if is_hidden(a, b, each.probe.number) and distance(a.newest, each.probe.number) < ahead {
        hidden.has(index)
          and (old is_open)[index]
          and not is_open[index]
          and speaks_for(run.replies, pair, each)
      } else {
        not hidden.has(index) and is_open[index] == (old is_open)[index]
      }
    }

    invariant every each: u32 {
      if 0 < distance(a.newest, each) < ahead { run.positions.has(each) or refused.has(each) }
    }

    number = earlier.seen.newest +% u32.wrap(ahead)
    prove distance(a.newest, number) == ahead
    prove every each: u32 { (distance(a.newest, each) == ahead) == (each == number) }
    index = run.positions.get(number) else {
      if ahead > 0 and not refused.has(number) { return none }
      continue
    }

    if earlier.seen.finding(number) is :arrived { continue }
    departure = run.departures[index]
    if not is_open[index]
        or losses.epoch_at(run.replies, departure) != earlier.epoch
        or departure.replies_before > pair.later {
      return none
    }

    is_open[index] = false
    hidden.push(index)
  }

  proof counts_its_members(hidden, run.departures, each => hides(run, pair, each.probe.number))
  hidden
}

// The opening probe has no line, but a late copy of it is counted afresh in a new epoch.
pub fn may_count_opening_probe(run: Journal, earlier: SeenMap, later: SeenMap) -> Bool {
  claim result == hides_opening_probe(run, earlier, later)

  opening = run.replies.first()?.reply.number else return false
  -reorder_limit < lead(earlier, opening) <= lead(earlier, later.newest) - map_size
    and earlier.finding(opening) is not :arrived
    and not run.positions.has(opening)
}

pub spec fn hides_opening_probe(run: Journal, a: SeenMap, b: SeenMap) -> Bool {
  run.replies.first() is some(opening)
    and is_hidden(a, b, opening.reply.number)
    and not run.positions.has(opening.reply.number)
}

pub spec fn lays_claim(run: Journal, pair: Neighbors, departure: Departure) -> Bool {
  are_neighbors(run.replies, pair)
    and hides(run, pair, departure.probe.number)
    and speaks_for(run.replies, pair, departure)
}
