import ./journal { Sent }
import ./path { FakePath }
import ./runs

test "an outage is listed with its time, its length and its losses by direction" {
  expect render(runs.outbound_outage().run, 1s) == """
    Began (UTC)              seconds  lost  way out  way back  unproved
    2027-01-06 09:00:02.000   10.000   500      500         0         0
    Outages: 1, for 10.000 of 19.980 seconds.

    """
  expect render(runs.back_outage_across_the_wrap().run, 1s).lines()[1..] == [
    "2027-01-06 09:00:02.000   10.000   500        0       500         0",
    "Outages: 1, for 10.000 of 19.980 seconds.",
  ]
  expect render(runs.outage_with_a_restart().run, 1s).lines()[1..] == [
    "2027-01-06 09:00:02.000   10.000   500        0         0       500",
    "Outages: 1, for 10.000 of 19.980 seconds.",
  ]
}

test "an outage is listed just if it lasts long enough" {
  run = runs.mixed_outage().run
  expect render(run, each(1s, 20_001us, 10s)).lines()[1..] == [
    "2027-01-06 09:00:02.000   10.000   500      497         2         1",
    "Outages: 1, for 10.000 of 19.980 seconds.",
  ]
  expect render(run, 20ms).lines()[1..] == [
    "2027-01-06 09:00:01.780    0.020     1        0         0         1",
    "2027-01-06 09:00:02.000   10.000   500      497         2         1",
    "Outages: 2, for 10.020 of 19.980 seconds.",
  ]
  expect render(run, 10_000_001us) == "Outages: 0, for 0.000 of 19.980 seconds.\n"
}

test "a row says how many probes were refused, and whether its outage is unfinished" {
  run = runs.outage_with_refusals().run
  refused = "2027-01-06 09:00:02.000   10.000   400      400         0         0  100 refused by this machine"
  expect render(run, 1s).lines()[1..] == [refused, "Outages: 1, for 10.000 of 19.980 seconds."]
  expect render(run, 980ms).lines()[1..] == [
    refused,
    "2027-01-06 09:00:19.000    0.980    50        0        50         0                   unfinished",
    "Outages: 2, for 10.980 of 19.980 seconds.",
  ]
  expect render(runs.every_reply_lost().run, 1s).lines()[1..] == [
    "2027-01-06 09:00:00.000   19.980  1000        0      1000         0  unfinished",
    "Outages: 1, for 19.980 of 19.980 seconds.",
  ]
}

// Returns the outages of probes that leave at these microseconds since 1970.
fn outages_at(probes: [(Int, runs.Route)]) -> List<Text> {
  var path = FakePath()
  for index, (micros, route) in probes {
    at = Moment.checked_from_micros(micros) else panic("it's in range")
    runs.carry(edit path, Sent { at, number: u32(index + 1), size: 96, reply_size: 96 }, route)
  }

  render(path.run, 0s).lines().map(line => line.words().list().join(" "))
}

test "times are added up exactly, and then rounded down" {
  expect outages_at([
    (-1, :lost_outbound),
    (1998, :answered),
    (2999, :refused),
    (4998, :refused),
  ])[1..]
    == [
      "1969-12-31 23:59:59.999 0.001 1 0 0 1",
      "1970-01-01 00:00:00.002 0.001 0 0 0 0 2 refused by this machine unfinished",
      "Outages: 2, for 0.003 of 0.004 seconds.",
    ]
}

test "times that run backward, or lie at the ends of the clock's range, are shown as they are" {
  expect outages_at([(1, :lost_outbound), (0, :answered)])
    == ["Outages: 0, for 0.000 of -0.001 seconds."]

  probes = List.filled_by(20, i => {
    if i % 2 == 0 { (-(1 << 59), runs.Route.refused) } else { (1 << 59, runs.Route.answered) }
  })

  expect outages_at(probes + [(1 << 59, :lost_outbound)])[10..] == [
    "-16298-09-08 13:14:56.576 1152921504606.846 0 0 0 0 1 refused by this machine",
    "20237-04-25 10:45:03.423 0.000 1 0 0 1 unfinished",
    "Outages: 11, for 11529215046068.469 of 1152921504606.846 seconds.",
  ]
}
