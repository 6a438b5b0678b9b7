// These tests run `report` through the real main.
import server/scenarios { CommandResult, run_command, write_file }
import /src/main { failure, with_server }
import /src/path { FakePath }
import /src/runs

with scenarios

// The built program saved this, with `--count 3 --size 200:100 --size 65535`.
const sample_journal: [u8] = embed "sample_journal.txt"

// Each time is the seconds past 09:00, or is empty if its option is left out.
fn report_on(saved: Str, from: Str = "", until: Str = "") -> CommandResult {
  var command = "report"
  if from != "" { command.add(" --from '2027-01-06 09:00:{from}'") }
  if until != "" { command.add(" --until '2027-01-06 09:00:{until}'") }
  run_command(command, input: saved)
}

// Returns the rows below a table's title, with one space between cells.
fn rows_of(result: CommandResult, title: Str) -> List<Text> {
  section = result.stdout.split_text("\n\n").first_where(each => each.starts_with(title))
    else panic("the report has that table")
  section.lines()[1..].map(line => line.words().list().join(" "))
}

// Returns how many were sent, answered, lost on the way out, lost on the way back, and unproved.
fn printed_totals(result: CommandResult) -> List<Int> {
  expect result.exit_code == 0 and result.stderr == ""
  result.stdout.lines()[..5].map(line => line.words().filter_map(word => word.to_int())[0])
}

test "a run's journal is reported on from a file or from standard input" {
  with_server(() => {
    saved = run_command("probe --to 127.0.0.1:8090 --count 5").stdout
    write_file("run.txt", saved)
    result = run_command("report run.txt")
    expect result.exit_code == 0 and result.stdout.contains("answered                  5  100.00%")
    expect run_command("report", input: saved) == result
  })
}

test "a journal that an earlier version saved is still read" {
  with_server(() => {
    result = run_command("report", input: sample_journal.utf8_lossy())
    expect result.exit_code == 0 and result.stdout.contains("answered                  2  100.00%")
    expect result.stdout.contains("on the way out   0.015   0.049  0.081  0.082   0.067")
    expect result.stdout.contains("on the way back  0.010   0.028  0.045  0.045   0.035")
    expect result.stdout.ends_with("The largest to arrive had 200 bytes, and none of 65535 did.\n")
  })
}

test "a probe that's 64 behind is lost on the way out, but a reply may be as late as that" {
  // Probe 164 arrives 1,281 ms after probe 100 has left.
  (delays, totals, outbound, back) = each(
    ((1270ms, 1ms), [1000, 1000, 0, 0, 0], 1, 0),
    ((1290ms, 1ms), [1000, 999, 1, 0, 0], 0, 0),
    ((1ms, 1290ms), [1000, 1000, 0, 0, 0], 0, 1),
  )
  path = runs.thousand_timed_probes(place => if place == 100 { delays } else { (1ms, 1ms) })
  with_server(() => {
    result = report_on(path.journal_text())
    expect printed_totals(result) == totals
    expect rows_of(result, "Packets")
      == ["on the way out {outbound} 0 0", "on the way back {back} 0 0"]
  })
}

test "a step in the reflector's clock shows as one-way jitter, and leaves the round trip alone" {
  var path = FakePath()
  for place in 1..=101 {
    path.now = runs.began + (place - 1) * 20ms
    path.send(u32(place))
    path.now += 1ms
    if place == 52 { path.clock_lead = 1s }
    reply = path.arrive(u32(place))
    path.now += 1ms
    path.hear(reply)
  }

  path.exchange(165)
  with_server(() => {
    expect rows_of(report_on(path.journal_text()), "Delay")[..3] == [
      "round trip 2.000 2.000 2.000 2.000 0.000",
      "on the way out 1.000 1.000 1001.000 1001.000 10.000",
      "on the way back -999.000 1.000 1.000 1.000 10.000",
    ]
  })
}

test "every loss of a line that flaps is counted" {
  saved = runs.flapping_line().journal_text()
  with_server(() => {
    expect printed_totals(report_on(saved)) == [1000, 856, 144, 0, 0]
  })
}

test "a refused probe isn't answered, even if the journal has a reply with its number" {
  saved = runs.refused_but_answered().journal_text()
  with_server(() => {
    result = report_on(saved)
    expect printed_totals(result) == [2, 2, 0, 0, 0]
    expect rows_of(result, "Probes sent")[4] == "Refused by this machine 1"
  })
}

test "a part has the losses of the probes from its start, and before its end" {
  saved = runs
    .thousand_probes(place => match place {
      100 | 101 | 150 => :lost_outbound
      200 | 201 => :lost_back
      else => :answered
    })
    .journal_text()

  with_server(() => {
    expect printed_totals(report_on(saved, until: "02")) == [100, 99, 1, 0, 0]
    middle = report_on(saved, "02", "04")
    expect printed_totals(middle) == [100, 97, 2, 1, 0] and middle.stdout.contains(" 97  97.00%\n")
    expect printed_totals(report_on(saved, from: "04")) == [800, 799, 0, 1, 0]
    expect printed_totals(report_on(saved, "02.001", "04.001")) == [100, 97, 1, 2, 0]
  })
}

test "each part of a long outage keeps its direction, in the totals and by size" {
  saved = runs.outbound_outage().journal_text()
  with_server(() => {
    early = report_on(saved, until: "04")
    expect printed_totals(early) == [200, 100, 100, 0, 0]
    expect rows_of(early, "Bytes on the way out") == ["96 50 50 0", "1400 50 50 0"]
    expect printed_totals(report_on(saved, from: "04")) == [800, 400, 400, 0, 0]

    first = report_on(saved, until: "00.020")
    expect printed_totals(first) == [1, 1, 0, 0, 0] and not first.stdout.contains("Bytes")
  })
}

test "an outage isn't reported as a size limit" {
  route = each(runs.Route.lost_outbound, :lost_back, :refused)
  saved = runs
    .thousand_probes(place => if place is 102..=600 { route } else { :answered }, [96, 1400])
    .journal_text()

  with_server(() => {
    result = report_on(saved, "02", "12")
    expect rows_of(result, "Bytes on the way {if route is :lost_back { "back" } else { "out" }}")
      == if route is :refused {
        ["96 1 0 0 249 refused by this machine", "1400 0 0 0 250 refused by this machine"]
      } else {
        ["96 1 249 0", "1400 0 250 0"]
      }

    expect not result.stdout.contains("The largest")
  })
}

test "a part has a size limit if at least half of its small packets arrived" {
  limit = "The largest to arrive had 96 bytes, and none of 1400 did."
  all_lost = runs
    .thousand_probes(place => if place is 102..=600 { :lost_outbound } else { :answered }, [
      96, 1400,
    ])
    .journal_text()
  large_lost = runs
    .thousand_probes(
      place => if place is 102..=600 and place % 2 == 0 { :lost_outbound } else { :answered },
      [96, 1400],
    )
    .journal_text()

  with_server(() => {
    expect rows_of(report_on(all_lost, "02", "02.080"), "Bytes on the way out")
      == ["96 1 1 0", "1400 0 2 0", limit]
    expect rows_of(report_on(all_lost, "02", "02.100"), "Bytes on the way out")
      == ["96 1 2 0", "1400 0 2 0"]
    expect rows_of(report_on(large_lost, "02", "12"), "Bytes on the way out")
      == ["96 250 0 0", "1400 0 250 0", limit]
  })
}

test "a part that has no replies has no delays, and may lie across the wrap" {
  saved = runs
    .thousand_probes(
      place => if place is 101..=600 { :lost_back } else { :answered },
      first: 4_294_967_096,
    )
    .journal_text()

  with_server(() => {
    result = report_on(saved, "03", "05")
    expect printed_totals(result) == [100, 0, 0, 100, 0] and not result.stdout.contains("Delay")
  })
}

test "a part's delay and jitter come from its own probes" {
  saved =
    runs.thousand_timed_probes(place => (if place > 500 { 5ms } else { 1ms }, 1ms)).journal_text()
  with_server(() => {
    expect rows_of(report_on(saved, from: "10"), "Delay")[1]
      == "on the way out 5.000 5.000 5.000 5.000 0.000"
    expect rows_of(report_on(saved, "09.980", "10.020"), "Delay")[1]
      == "on the way out 1.000 3.000 4.960 5.000 4.000"
  })
}

test "a packet is reordered in its own part, though one from the next part overtook it" {
  saved = runs
    .thousand_timed_probes(place => match place {
      100 => (30ms, 1ms)
      200 => (1ms, 30ms)
      else => (1ms, 1ms)
    })
    .journal_text()

  with_server(() => {
    (early, middle) = (report_on(saved, until: "02"), report_on(saved, "02", "04"))
    expect rows_of(early, "Packets") == ["on the way out 1 0 0", "on the way back 0 0 0"]
    expect rows_of(middle, "Packets") == ["on the way out 0 0 0", "on the way back 1 0 0"]
    expect printed_totals(early) == [100, 100, 0, 0, 0]
      and printed_totals(middle) == [100, 100, 0, 0, 0]
    expect rows_of(report_on(saved, from: "04"), "Packets")
      == ["on the way out 0 0 0", "on the way back 0 0 0"]
  })
}

test "a part counts its own refused probes, and needs no others" {
  saved = runs
    .thousand_probes(place => if place is 101..=200 { :refused } else { :answered })
    .journal_text()
  with_server(() => {
    mixed = report_on(saved, "03", "05")
    expect printed_totals(mixed) == [50, 50, 0, 0, 0]
    expect rows_of(mixed, "Probes sent")[4] == "Refused by this machine 50"

    refused = report_on(saved, "02", "04")
    expect printed_totals(refused) == [0, 0, 0, 0, 0]
    expect rows_of(refused, "Probes sent")[4] == "Refused by this machine 100"
    expect not report_on(saved, from: "04").stdout.contains("Refused")
  })
}

test "times that cover every probe give the whole run's report" {
  saved = each(
    runs.thousand_probes(_ => :answered),
    runs.mixed_outage(),
    runs.outage_with_refusals(),
  ).journal_text()
  with_server(() => {
    whole = report_on(saved)
    expect whole.exit_code == 0 and report_on(saved, "00", "20") == whole
  })
}

test "a part gets no figures if it has no probes, or if any line of the journal is bad" {
  saved = runs.thousand_probes(_ => :answered).journal_text()
  with_server(() => {
    expect report_on(saved, from: "20") == failure("no probes in that time")
    expect report_on(saved, until: "00") == failure("no probes in that time")
    expect report_on(saved + "bad\n", until: "02")
      == failure("error: line 2003 isn't a probe or a reply")
    expect report_on("", until: "02") == failure("the journal has no probes")
  })
}

test "a time that can't be read, or a period that doesn't run forward, is a bad option" {
  with_server(() => {
    for (options, message) in [
      ("--from '2027-01-06 09:00:04' --until '2027-01-06 09:00:04'", "has to be after --from"),
      ("--from '2027-01-06 09:00:04' --until '2027-01-06 09:00:02'", "has to be after --from"),
      ("--from 09:00:02", "a real day and time"),
      ("--from '2027-01-06 09:00:02.5'", "a real day and time"),
      ("--from '2027-02-29 09:00:00'", "a real day and time"),
      ("--until '2027-01-06 24:00:00'", "a real day and time"),
      ("--until ''", "a real day and time"),
    ] {
      result = run_command("report {options}", input: sample_journal)
      expect result.exit_code == 2 and result.stdout == "" and result.stderr.contains(message)
    }
  })
}
