import ./path { FakePath }
import ./runs
import ./wire { Reply }

test "a round trip leaves out the clocks' difference and the reflector's own time" {
  offset = each(0s, 1h, -1h)
  var path = FakePath()
  path.send(1)
  reply = path.arrive(1) else panic("the probe is on time")
  arrived = path.now + 10ms + offset
  path.now += 45ms
  path.hear(Reply { ..reply, arrived, departed: arrived + 5ms })

  expect of(path.run) == [Delay { outbound: 10ms + offset, back: 30ms - offset }]
  expect of(path.run)[0].round_trip() == 40ms
}

test "copies of a probe or of a reply give no delays" {
  var path = FakePath()
  for number in [u32(1), 2] { path.send(number) }
  reply = path.arrive(1)
  _ = path.arrive(2)
  path.hear(reply)
  path.now += 1s
  path.hear(reply)
  for number in [u32(1), 2] { path.exchange(number) }

  expect of(path.run) == [Delay { outbound: 0s, back: 0s }]
}

test "a delay goes with its probe, whenever the reply was heard" {
  var path = FakePath()
  path.now = runs.began
  path.send(1)
  path.now += 2s
  path.send(2)
  for number in [u32(1), 2] { path.exchange(number) }

  expect of(path.run, runs.period(0s, 1s)) == [Delay { outbound: 2s, back: 0s }]
  expect of(path.run, runs.period(1s, 3s)) == [Delay { outbound: 0s, back: 0s }]
}

expect summarize([]) is none

expect summarize([5ms])
  == Summary { least: 5.0, median: 5.0, percentile_99: 5.0, most: 5.0, jitter: none }

expect summarize(List.filled_by(101, i => (100 - i) * 1ms))
  == Summary { least: 0.0, median: 50.0, percentile_99: 99.0, most: 100.0, jitter: 1.0 }
