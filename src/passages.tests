import ./path { FakePath }
import ./wire { DatagramSize }

fn passages_of(path: FakePath) -> Passages { of(path.run, losses.fates(path.run)) }

// Each copy is how many bytes the way out lets through, and then the way back.
type Copies = List<(DatagramSize, DatagramSize)>

test "each direction goes by the best copy that it was given whole" {
  cases: List<(Copies, Passage, Passage)> = [
    ([(300, 200)], :arrived, :arrived),
    ([(300, 199)], :arrived, :cut_short),
    ([(299, 200)], :cut_short, :arrived),
    ([(200, 200)], :cut_short, :arrived),
    ([(200, 199)], :cut_short, :cut_short),
    ([(199, 200)], :cut_short, :left_out),
    ([(199, 96)], :cut_short, :left_out),
    ([(300, 200), (96, 96)], :arrived, :arrived),
    ([(300, 199), (199, 200)], :arrived, :cut_short),
    ([(300, 96), (250, 200)], :arrived, :arrived),
  ]

  (copies, outbound, back) = cases[each(0..cases.size)]
  var path = FakePath()
  path.send(1, 300, 200)
  probe = path.run.departures[0].probe
  for (out_limit, back_limit) in if each(false, true) { copies.reversed() } else { copies } {
    path.exchange_cut(probe, out_limit, back_limit)
  }

  expect passages_of(path) == Passages { outbound: [outbound], back: [back] }
}

test "a cut probe puts in doubt the lost replies' probes of its own size, earlier or later" {
  var path = FakePath()
  for (number, size) in [(u32(1), 300), (2, 300), (3, 300), (4, 400)] {
    path.send(number, size, size)
    reply = path.arrive(number, 200)
    if number == 2 { path.hear(reply, 200) }
  }

  path.exchange(68)
  expect passages_of(path) == Passages {
    outbound: [:unproved, :cut_short, :unproved, :arrived],
    back: [:unproved, :left_out, :unproved, :lost],
  }
}
