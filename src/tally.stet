// The count of one session's probes.
import ./seen { SeenMap, reorder_limit }

// A number's position is its distance from the session's first number, from -2^31 to 2^31 - 1. It
// never changes, so a duplicate can't pass for a new probe, however late it is.
pub type Tally { first: u32, pub readonly received: u32, pub readonly seen: SeenMap }

pub type Arrival = fresh | duplicate | too_late

pub fn Tally.new(first: u32) -> Tally { Tally { first, received: 1, seen: SeenMap.only(first) } }

fn Tally.position(self, number: u32) -> Int { i32.wrap(number -% @first) }

pub fn Tally.record(edit self, number: u32) -> Arrival {
  behind = @position(@seen.newest) - @position(number)
  if behind >= reorder_limit { return :too_late }
  if @seen.finding(number) is :arrived { return :duplicate }
  if behind < 0 { @seen.advance_to(number) }
  @seen.mark(number)
  @received += 1
  :fresh
}
