import ./journal { Sent }
import ./path { FakePath }
import ./runs { Route }

// Each is the milliseconds that an outage began at and lasted for, and whether it's unfinished.
fn times_in(path: FakePath) -> List<(Int, Int, Bool)> {
  of(path.run).all.map(outage => (outage.began.ms(), outage.duration.ms(), outage.is_unfinished))
}

// The probes leave a second apart, from 1970.
fn path_of(routes: [Route]) -> FakePath {
  var path = FakePath()
  for index, route in routes {
    probe = Sent { at: path.now, number: u32(index + 1), size: 96, reply_size: 96 }
    runs.carry(edit path, probe, route)
    path.now += 1s
  }

  path
}

test "an outage lasts until the next probe, or else until its own last one" {
  expect times_in(path_of([:answered])) == []
  expect times_in(path_of([:lost_out])) == [(0, 0, true)]
  expect times_in(path_of([:lost_out, :answered, :lost_back, :lost_out]))
    == [(0, 1000, false), (2000, 1000, true)]
}

test "refused probes belong to outages, but aren't lost" {
  path = path_of([:refused, :answered, :refused, :lost_out, :refused, :answered, :refused])
  expect times_in(path) == [(0, 1000, false), (2000, 3000, false), (6000, 0, true)]
  expect of(path.run).all.map(outage => (outage.lost(), outage.refused)) == [(0, 1), (1, 2), (0, 1)]
  expect of(path.run).run_time == 6s
}

test "a reply breaks an outage at its probe's line, however late it comes" {
  var path = path_of([:lost_out, :lost_out, :lost_out, :answered])
  path.exchange(2)
  expect times_in(path) == [(0, 1000, false), (2000, 1000, false)]
}

test "an outage only takes the directions that its share of the hidden probes must have" {
  expect of(runs.mixed_outage().run).all.map(outage => outage.losses) == [
    Totals { answered: 0, outbound: 0, returning: 0, unproved: 1 },
    Totals { answered: 0, outbound: 497, returning: 2, unproved: 1 },
  ]
}

test "one outage can hold the hidden probes of several pairs of replies" {
  // Number 400 isn't measured, so its reply doesn't end the outage.
  var path = FakePath()
  for number in 1..=399 { path.send(u32(number)) }
  path.exchange(400)
  for number in 401..=799 {
    path.send(u32(number))
    _ = path.arrive(u32(number))
  }

  path.exchange(863)
  expect of(path.run).all.map(outage => outage.losses)
    == [Totals { answered: 0, outbound: 399, returning: 399, unproved: 0 }]
}
