import ./seen { Finding }

const last_number = u32.max_value()

test "duplicates aren't counted on either side of the wrap" {
  var tally = Tally.new(last_number - 1)
  expect tally.record(0) == :fresh
  expect tally.record(last_number) == :fresh
  for number in [last_number - 1, last_number, 0] { expect tally.record(number) == :duplicate }

  expect tally.received == 3 and tally.seen == SeenMap { newest: 0, words: [0b111, 0, 0, 0] }
}

test "leaps around the numbers don't make an old probe new" {
  var tally = Tally.new(0)
  expect tally.record(0x7fff_ffff) == :fresh
  for number in [u32(0x8000_0000), 0xffff_fffe, 0] { expect tally.record(number) == :too_late }

  expect tally.received == 2
}

test "a map gives up on a probe just when it would be too late" {
  var tally = Tally.new(0)
  expect tally.record(65) == :fresh
  expect tally.seen.finding(1) == :missed and tally.record(1) == :too_late
  expect tally.seen.finding(2) == :unknown and tally.record(2) == :fresh
}

// How far a probe is from the newest. The small steps make for duplicates and reordering.
type Step = nearby(Near) | around(i8) | leap(u8) | far(u32)
type Near = Int where -4 <= it <= 4

// The model keeps every probe, by a position that doesn't wrap.
test "a tally agrees with a set of positions" (start: i8, steps: List<Step>) {
  first = u32.wrap(start)
  var tally = Tally.new(first), counted = Set.of([0]), newest = 0
  for step in steps {
    position = newest + match step {
      :nearby(by) => by
      :around(by) => Int(by)
      :leap(by) => Int(by) + 64
      :far(by) => Int(by) / 2 - (1 << 30)
    }

    expected: Arrival = if position <= newest - 64 or position >= 1 << 31 {
      :too_late
    } else if counted.add(position) {
      :fresh
    } else {
      :duplicate
    }

    if expected is :fresh { newest = max(newest, position) }
    expect tally.record(u32.wrap(first + position)) == expected
    expect tally.received == counted.size

    for behind in -2..260 {
      finding: Finding = if behind < 256 and counted.has(newest - behind) {
        :arrived
      } else if 64 <= behind < 256 {
        :missed
      } else {
        :unknown
      }

      expect tally.seen.finding(u32.wrap(first + newest - behind)) == finding
    }
  }
}
