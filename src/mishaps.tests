import ./path { FakePath }
import ./pattern { Damage }
import ./runs
import ./wire { DatagramSize, Reply }

// Returns a path that has sent three probes across the wrap, a second apart, and their numbers.
fn three_probes(size: DatagramSize = 96) -> (FakePath, List<u32>) {
  var path = FakePath(0xffff_fffe)
  numbers: List<u32> = [0xffff_ffff, 0, 1]
  path.now = runs.began
  for number in numbers {
    path.send(number, size, size)
    path.now += 1s
  }

  (path, numbers)
}

test "reordering and duplicates on the way out aren't blamed on the way back" {
  var (path, numbers) = three_probes()
  for index in [2, 0, 1, 0] { path.exchange(numbers[index]) }

  found = of(path.run)
  expect found.outbound == Mishaps { reordered: 2, duplicated: 1 } and found.back == Mishaps {}
}

test "reordering and duplicates on the way back aren't blamed on the way out" {
  var (path, numbers) = three_probes()
  replies = numbers.map(number => path.arrive(number))
  for index in [2, 0, 1, 0] { path.hear(replies[index]) }

  found = of(path.run)
  expect found.back == Mishaps { reordered: 2, duplicated: 1 } and found.outbound == Mishaps {}
}

test "a mishap goes with its own probe, even if the packet that overtook it isn't covered" {
  var (path, numbers) = three_probes()
  replies = [1, 0, 0, 2].map(index => path.arrive(numbers[index]))
  for index in [0, 3, 1, 1] { path.hear(replies[index]) }
  path.hear(replies[2], damaged_bytes: 1)

  expect of(path.run, runs.period(1s, 1h)) == PathMishaps {}
  expect of(path.run, runs.period(0s, 1s)) == PathMishaps {
    outbound: Mishaps { reordered: 1, duplicated: 1 },
    back: Mishaps { reordered: 2, duplicated: 1, damaged: 1 },
  }
}

test "a restart, or a repeat of the closing probe, isn't a mishap" {
  var (path, numbers) = three_probes()
  path.exchange(numbers[0])
  path.restart_reflector()
  for number in [numbers[1], numbers[2], 65, 65] { path.exchange(number) }

  found = of(path.run)
  expect found.outbound == Mishaps {} and found.back == Mishaps {}
}

test "changed bytes and changed sizes are damage" {
  var path = FakePath()
  for number in 1..=5 { path.send(u32(number), 200, 200) }
  first = path.arrive(1, 200) else panic("the probe is on time")
  path.hear(Reply { ..first, damage: Damage { count: 1, first_offset: 20 } }, 200)
  for (number, arrived_size, heard_size, damaged_bytes) in [
    (2, 150, 150, 0),
    (3, 200, 150, 0),
    (4, 200, 200, 9),
    (5, 200, 100, 9),
  ] {
    reply = path.arrive(u32(number), arrived_size)
    path.hear(reply, heard_size, u16(damaged_bytes))
  }

  found = of(path.run)
  expect found.outbound == Mishaps { damaged: 2 } and found.back == Mishaps { damaged: 3 }
}

// What a copy of a 200-byte reply looks like when it comes.
table Condition | size: DatagramSize | damaged_bytes: u16 {
  whole         | 200                | 0
  flipped       | 200                | 1
  cut           | 150                | 0
}

// Returns the mishaps of ten probes whose replies each come twice.
fn with_two_copies(copies: [Condition; 2], probe_damage: Damage = Damage {}) -> PathMishaps {
  var path = FakePath()
  for number in 1..=10 {
    path.send(u32(number), 200, 200)
    reply = path.arrive(u32(number), 200) else panic("the probe is on time")
    for each in copies {
      path.hear(Reply { ..reply, damage: probe_damage }, each.size, each.damaged_bytes)
    }
  }

  of(path.run)
}

test "each copy of a reply that's damaged or cut counts, whether it comes first or second" {
  (copies, damaged) = each(
    ([Condition.flipped, :whole], 10),
    ([Condition.whole, :flipped], 10),
    ([Condition.whole, :cut], 10),
    ([Condition.flipped, :flipped], 20),
  )
  expect with_two_copies(copies) == PathMishaps { back: Mishaps { duplicated: 10, damaged } }
}

test "a reply's second copy adds nothing to the way out's counts" {
  expect with_two_copies([:whole, :whole], Damage { count: 1, first_offset: 20 })
    == PathMishaps { outbound: Mishaps { damaged: 10 }, back: Mishaps { duplicated: 10 } }
}

// A step leaves its datagram in flight, so a later one may deliver it again.
type Step = deliver_probe(Pick, is_damaged: Bool) | deliver_reply(Pick, Condition)
type Pick = Int where 0 <= it <= 2

test "reordering, duplicates and damage agree with what the path really did" (steps: List<Step>) {
  var (path, numbers) = three_probes(200)
  var expected = PathMishaps {}
  var arrivals = List<Int>()
  var replies = List<Reply>()
  var heard = List<Int>()
  for step in steps {
    match step {
      :deliver_probe(probe, is_damaged) => {
        arrivals.push(probe)
        reply = path.arrive(numbers[probe], 200) else panic("the probe is on time")
        damage = if is_damaged { Damage { count: 1, first_offset: 20 } } else { Damage {} }
        replies.push(Reply { ..reply, damage })
      }
      :deliver_reply(back, condition) => {
        at = replies.size - 1 - back
        path.hear(replies.get(at) else continue, condition.size, condition.damaged_bytes)
        if condition is not :whole { expected.back.damaged += 1 }
        if heard.has(at) {
          expected.back.duplicated += 1
          continue
        }

        if heard.any(other => other > at) { expected.back.reordered += 1 }
        heard.push(at)
        if replies[at].damage != Damage {} { expected.outbound.damaged += 1 }
        if arrivals[..at].has(arrivals[at]) {
          expected.outbound.duplicated += 1
        } else if arrivals[..at].any(other => other > arrivals[at]) {
          expected.outbound.reordered += 1
        }
      }
    }
  }

  found = of(path.run)
  expect found.outbound == expected.outbound and found.back == expected.back
}
