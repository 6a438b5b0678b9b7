import ./journal { Sent }
import ./path { FakePath }
import ./pattern { Damage }
import ./runs
import ./wire { DatagramSize, Reply }

test "losses are counted by direction" {
  var path = FakePath()
  for number in 1..=8 { path.send(u32(number)) }
  for number in [u32(2), 3] { _ = path.arrive(number) }
  for number in [u32(4), 5, 6, 7, 71] { path.exchange(number) }

  found = totals.of(counts.settle(path.run), whole_run.departures_in(path.run))
  expect loss_table(path.run, whole_run, found) == """
    Probes sent                 8
      answered                  4  50.00%
      lost on the way out       1  12.50%
      lost on the way back      2  25.00%
      lost, direction unproved  1  12.50%

    """
}

test "the totals take in what the counts settle" {
  expect render(runs.mixed_outage().run).starts_with("""
    Probes sent                 1000
      answered                   499  49.90%
      lost on the way out        498  49.80%
      lost on the way back         3   0.30%
      lost, direction unproved     0   0.00%

    """)
}

test "mishaps are listed by direction" {
  found = PathMishaps {
    outbound: Mishaps { reordered: 1, duplicated: 2, damaged: 3 },
    back: Mishaps { reordered: 4, duplicated: 5, damaged: 6 },
  }

  expect mishap_table(found) == """
    Packets            reordered  duplicated  damaged
      on the way out           1           2        3
      on the way back          4           5        6

    """
}

test "delays are summarized for the round trip and for each direction" {
  expect delay_table([]) is none
  expect delay_table([Delay { outbound: -1ms, back: 7ms }, Delay { outbound: 1ms, back: 8ms }])
    == """
      Delay in ms           min  median    99%    max  jitter
        round trip        6.000   7.500  8.970  9.000   3.000
        on the way out   -1.000   0.000  0.980  1.000   2.000
        on the way back   7.000   7.500  7.990  8.000   1.000
      One-way delays include the difference between the two clocks. Their jitter doesn't.

      """
}

test "each direction's size limit is found" {
  var path = FakePath()
  for index, size in [1500, 1400, 1300, 1200, 1500, 1200] {
    number = u32(index + 1)
    path.send(number, size, size)
    if size > 1400 { continue }
    reply = path.arrive(number, size)
    if size <= 1200 { path.hear(reply, size) }
  }

  path.refuse(7, 9000)
  path.exchange(71)
  expect render(path.run).contains("Refused by this machine     1\n")
  expect render(path.run).ends_with("""
    Bytes on the way out  arrived  lost  unproved
      1200                      2     0         0
      1300                      1     0         0
      1400                      1     0         0
      1500                      0     2         0
      9000                      0     0         0  1 refused by this machine
    The largest to arrive had 1400 bytes, and none of 1500 did.

    Bytes on the way back  arrived  lost  unproved
      1200                       2     0         0
      1300                       0     1         0
      1400                       0     1         0
      1500                       0     0         0
    The largest to arrive had 1200 bytes, and none of 1300 did.

    """)
}

test "hidden probes that were all lost on the way out take that direction by size" {
  expect render(runs.outbound_outage().run).ends_with("""
    Bytes on the way out  arrived  lost  unproved
      96                      250   250         0
      1400                    250   250         0

    Bytes on the way back  arrived  lost  unproved
      96                       250     0         0
      1400                     250     0         0

    """)
}

test "hidden probes that all arrived have lost their replies by size" {
  path = runs.thousand_probes(place => if place > 500 { :lost_back } else { :answered }, [96, 1400])
  expect render(path.run).ends_with("""
    Bytes on the way out  arrived  lost  unproved
      96                      500     0         0
      1400                    500     0         0

    Bytes on the way back  arrived  lost  unproved
      96                       250   250         0
      1400                     250   250         0

    """)
}

test "hidden probes stay unproved by size if only some of them arrived" {
  expect render(runs.mixed_outage().run).ends_with("""
    Bytes on the way out  arrived  lost  unproved
      96                      250   127       123
      1400                    249   128       123

    Bytes on the way back  arrived  lost  unproved
      96                       250     0       123
      1400                     249     0       123

    """)
}

test "no size is called the largest to arrive while a larger one may have" {
  var path = FakePath()
  path.send(1, 1200)
  reply = path.arrive(1, 1200)
  path.hear(reply)
  path.send(2, 1400)
  expect path.arrive(2, 1400) is not none
  path.refuse(3, 9000)
  expect render(path.run).ends_with("""
    Bytes on the way out  arrived  lost  unproved
      1200                      1     0         0
      1400                      0     0         1
      9000                      0     0         0  1 refused by this machine
    The largest known to arrive had 1200 bytes, and none of 9000 did.

    """)
}

test "unproved packets that are no larger than the largest to arrive leave it in no doubt" {
  (small, largest) = each((1, 0), (0, 1))
  rows = [
    SizeRow { size: 96, arrived: 10 - small, unproved: small },
    SizeRow { size: 1200, arrived: 10 - largest, unproved: largest },
    SizeRow { size: 1400, lost: 10 },
  ]

  expect size_table("Bytes on the way out", rows)
    .ends_with("\nThe largest to arrive had 1200 bytes, and none of 1400 did.\n")
}

test "a journal of refused probes alone has no shares" (probe: Sent) {
  var run = Journal()
  run.add(:unsent(probe))
  expect render(run)
    .starts_with("Probes sent                 0\n  answered                  0  -\n")
}

test "times at the ends of the clock's range still give delays" {
  (first, last) = each((-(1 << 59), 1 << 59), (1 << 59, -(1 << 59)))
  var path = FakePath()
  path.now = Moment.checked_from_micros(first) else panic("it's in range")
  path.send(1)
  path.now = Moment.checked_from_micros(last) else panic("it's in range")
  path.exchange(1)
  expect render(path.run).contains("1152921504606847.000")
}

// Returns the report on probes of 96, 1200 and 1400 bytes in turn, so number 3 is the first of
// 1400.
fn report_on_thirty(carry: fn(edit FakePath, Sent), max_reply_size: DatagramSize = 1400) -> Text {
  sizes_in_turn: List<DatagramSize> = [96, 1200, 1400]
  var path = FakePath()
  for index in 0..30 {
    size = sizes_in_turn[index % 3]
    path.send(u32(index + 1), size, min(size, max_reply_size))
    probe = path.run.departures[index].probe
    carry(edit path, probe)
  }

  path.exchange(94)
  render(path.run)
}

test "a size limit needs half of all the packets up to the largest that arrived, not of each size" {
  also_lost = [u32(1), 4][..each(0..=2)]
  figures = report_on_thirty((edit path, probe) => {
    gets_through = probe.size == 96 or probe.number == 2
    if gets_through and not also_lost.has(probe.number) { path.exchange_cut(probe) }
  })

  expect figures.contains("The largest to arrive had 1200 bytes, and none of 1400 did.")
    == (also_lost.size < 2)
}

test "a probe that was cut short hasn't arrived, and its shortened reply is left out" {
  figures = report_on_thirty((edit path, probe) => path.exchange_cut(probe, outbound: 1200))
  expect figures.contains("  answered                  30  100.00%\n")
  expect figures.contains("  on the way out           0           0       10\n")
  expect figures.ends_with("""
    Bytes on the way out  arrived  lost  unproved
      96                       10     0         0
      1200                     10     0         0
      1400                      0     0         0  10 cut short
    The largest to arrive had 1200 bytes, and none of 1400 did.

    Bytes on the way back  arrived  lost  unproved
      96                        10     0         0
      1200                      10     0         0
      1400                       0     0         0

    """)
}

test "a reply that was cut short hasn't arrived" {
  expect report_on_thirty((edit path, probe) => path.exchange_cut(probe, back: 1200)).ends_with("""
    Bytes on the way out  arrived  lost  unproved
      96                       10     0         0
      1200                     10     0         0
      1400                     10     0         0

    Bytes on the way back  arrived  lost  unproved
      96                        10     0         0
      1200                      10     0         0
      1400                       0     0         0  10 cut short
    The largest to arrive had 1200 bytes, and none of 1400 did.

    """)
}

test "a probe whose reply was lost is unproved if another of its size was cut short" {
  figures = report_on_thirty((edit path, probe) => {
    if probe.number == 3 { _ = path.arrive(3, 1200) } else { path.exchange_cut(probe, 1200) }
  }, max_reply_size: 96)

  expect figures.contains("  lost on the way back       1   3.33%\n")
  expect figures.ends_with("""
    Bytes on the way out  arrived  lost  unproved
      96                       10     0         0
      1200                     10     0         0
      1400                      0     0         1  9 cut short

    """)
}

test "such a probe's reply is unproved too, so the way back isn't given a size limit" {
  figures = report_on_thirty((edit path, probe) => {
    if probe.number == 3 { _ = path.arrive(3, 1200) } else { path.exchange_cut(probe, 1200) }
  })

  expect figures.contains("""
      lost on the way out        0   0.00%
      lost on the way back       1   3.33%
      lost, direction unproved   0   0.00%
    """)
  expect figures.ends_with("""
    Bytes on the way out  arrived  lost  unproved
      96                       10     0         0
      1200                     10     0         0
      1400                      0     0         1  9 cut short

    Bytes on the way back  arrived  lost  unproved
      96                        10     0         0
      1200                      10     0         0
      1400                       0     0         1

    """)
}

test "a probe has arrived if one of its copies was whole" {
  figures = report_on_thirty((edit path, probe) => {
    path.exchange_cut(probe, outbound: 1200)
    if probe.number == 3 { path.exchange_cut(probe) }
  })

  expect figures.ends_with("""
    Bytes on the way out  arrived  lost  unproved
      96                       10     0         0
      1200                     10     0         0
      1400                      1     0         0  9 cut short

    Bytes on the way back  arrived  lost  unproved
      96                        10     0         0
      1200                      10     0         0
      1400                       1     0         0

    """)
}

test "a probe with a changed byte is damaged, but isn't cut short" {
  figures = report_on_thirty((edit path, probe) => {
    reply = path.arrive(probe.number, probe.size) else panic("the probe is on time")
    damage = if probe.size == 1400 { Damage { count: 1, first_offset: 20 } } else { Damage {} }
    path.hear(Reply { ..reply, damage }, probe.size)
  })

  expect figures.contains("  on the way out           0           0       10\n")
  expect figures.ends_with("""
    Bytes on the way out  arrived  lost  unproved
      96                       10     0         0
      1200                     10     0         0
      1400                     10     0         0

    Bytes on the way back  arrived  lost  unproved
      96                        10     0         0
      1200                      10     0         0
      1400                      10     0         0

    """)
}

test "a row gives its cut packets after its refused ones" {
  rows = [SizeRow { size: 96, arrived: 1 }, SizeRow { size: 1400, refused: 2, cut_short: 3 }]
  expect size_table("Bytes on the way out", rows).ends_with("""
      1400                      0     0         0  2 refused by this machine  3 cut short
    The largest to arrive had 96 bytes, and none of 1400 did.

    """)
}
