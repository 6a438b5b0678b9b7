// The count of one session's probes.
import ./seen { SeenMap, map_size, reorder_limit }

// A number's position is its distance from the session's first number, from -2^31 to 2^31 - 1. It
// never changes, so a duplicate can't pass for a new probe, however late it is.
pub type Tally {
  first: u32,
  pub readonly received: u32,
  pub readonly seen: SeenMap,
  pub readonly counted: ProofOnly<List<u32>>,  // every number that has been counted, in order
}
  // No number is ever counted twice.
  claim @received == @counted.size
  claim every i in 0..@counted.size {
    every j in 0..i { @counted[i] != @counted[j] }
  }

  // The map marks the recent numbers that were counted, and no others.
  claim every bit in 0..map_size { @seen.has_bit(bit) == @counted.has(@seen.newest -% u32(bit)) }

  claim @counted.first() == @first and @counted.has(@seen.newest)
  claim position(@first, @seen.newest) >= 0
  claim every number in @counted {
    -reorder_limit < position(@first, number) <= position(@first, @seen.newest)
  }

pub type Arrival = fresh | duplicate | too_late

// How far a number is from a session's first one, going the shorter way around.
pub spec fn distance(first: u32, number: u32) -> Int {
  (Int(number) - Int(first) + (1 << 31)).floor_mod(1 << 32) - (1 << 31)
}

// README.md's rule, in its own figures: a number that's 64 or more ahead has been counted.
pub spec fn is_too_late(counted: [u32], number: u32) -> Bool {
  counted.first() is some(first)
    and any other in counted { distance(first, other) - distance(first, number) >= 64 }
}

pub spec fn is_newest(counted: [u32], number: u32) -> Bool {
  counted.first() is some(first)
    and counted.has(number)
    and every other in counted { distance(first, other) <= distance(first, number) }
}

pub fn Tally.new(first: u32) -> Tally {
  claim result.counted == [first]

  Tally { first, received: 1, seen: SeenMap.only(first), counted: proof_only([first]) }
}

fn position(first: u32, number: u32) -> Int {
  claim result == distance(first, number)

  i32.wrap(number -% first)
}

// How far a number is behind the newest. It's negative for one that's ahead.
fn Tally.lag(self, number: u32) -> Int { position(@first, @seen.newest) - position(@first, number) }

pub fn Tally.record(edit self, number: u32) -> Arrival {
  claim (result is :too_late) == is_too_late(old @counted, number)
  claim if result is not :too_late { (result is :duplicate) == (old @counted).has(number) }
  claim @counted == if result is :fresh { old @counted + [number] } else { old @counted }

  // A probe that's too late stays too late.
  claim every other: u32 { @lag(other) >= (old self).lag(other) }

  // The count can't overflow, since each counted number has a position of its own.
  proof pigeonhole_in_range(@counted, each => position(@first, each), -reorder_limit, 1 << 31)

  lag = @lag(number)
  if lag >= reorder_limit { return :too_late }
  if @seen.finding(number) is :arrived { return :duplicate }
  if lag < 0 { @seen.advance_to(number) }
  @seen.mark(number)
  @received += 1
  @counted = proof_only(@counted + [number])
  :fresh
}

// What a reader concludes from a map is true, and a probe that it gives up on is too late.
pub proof fn findings_are_true(tally: Tally, number: u32) {
  claim if tally.seen.finding(number) is :arrived { tally.counted.has(number) }
  claim if tally.seen.finding(number) is :missed {
    not tally.counted.has(number) and is_too_late(tally.counted, number)
  }
}
