import ./path { FakePath }
import ./pattern { Damage }
import ./wire { Reply }

// Returns a path that has sent three probes across the wrap, and their numbers.
fn three_probes() -> (FakePath, List<u32>) {
  var path = FakePath(0xffff_fffe)
  numbers: List<u32> = [0xffff_ffff, 0, 1]
  for number in numbers { path.send(number) }
  (path, numbers)
}

test "reordering and duplicates on the way out aren't blamed on the way back" {
  var (path, numbers) = three_probes()
  for index in [2, 0, 1, 0] { path.exchange(numbers[index]) }

  found = of(path.run)
  expect found.outbound == Mishaps { reordered: 2, duplicated: 1 } and found.back == Mishaps {}
}

test "reordering and duplicates on the way back aren't blamed on the way out" {
  var (path, numbers) = three_probes()
  replies = numbers.map(number => path.arrive(number))
  for index in [2, 0, 1, 0] { path.hear(replies[index]) }

  found = of(path.run)
  expect found.back == Mishaps { reordered: 2, duplicated: 1 } and found.outbound == Mishaps {}
}

test "a restart, or a repeat of the closing probe, isn't a mishap" {
  var (path, numbers) = three_probes()
  path.exchange(numbers[0])
  path.restart_reflector()
  for number in [numbers[1], numbers[2], 65, 65] { path.exchange(number) }

  found = of(path.run)
  expect found.outbound == Mishaps {} and found.back == Mishaps {}
}

test "changed bytes and changed sizes are damage" {
  var path = FakePath()
  for number in 1..=5 { path.send(u32(number), 200, 200) }
  first = path.arrive(1, 200) else panic("the probe is on time")
  path.hear(Reply { ..first, damage: Damage { count: 1, first_offset: 20 } }, 200)
  for (number, arrived_size, heard_size, damaged_bytes) in [
    (2, 150, 150, 0),
    (3, 200, 150, 0),
    (4, 200, 200, 9),
    (5, 200, 100, 9),
  ] {
    reply = path.arrive(u32(number), arrived_size)
    path.hear(reply, heard_size, u16(damaged_bytes))
  }

  found = of(path.run)
  expect found.outbound == Mishaps { damaged: 2 } and found.back == Mishaps { damaged: 3 }
}
