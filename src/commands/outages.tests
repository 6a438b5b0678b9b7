// These tests run `outages` through the real main.
import server/scenarios { CommandResult, run_command, write_file }
import /src/main { with_server }
import /src/runs

with scenarios

test "outages of a second or more are listed, from a file or from standard input" {
  path = runs.thousand_probes(place => {
    if place is 101..=149 | 201..=250 { :lost_outbound } else { :answered }
  })

  saved = path.journal_text()
  with_server(() => {
    write_file("run.txt", saved)
    result = run_command("outages run.txt")
    expect result.exit_code == 0 and result.stderr == ""
    expect result.stdout.ends_with("\nOutages: 1, for 1.000 of 19.980 seconds.\n")
    expect run_command("outages", input: saved) == result
    expect run_command("outages --min 980ms run.txt").stdout
      .ends_with("\nOutages: 2, for 1.980 of 19.980 seconds.\n")
  })
}

test "a run without outages gets one line, and a negative --min is a bad option" {
  saved = runs.thousand_probes(_ => :answered).journal_text()
  with_server(() => {
    expect run_command(each("outages", "outages --min 0s"), input: saved)
      == CommandResult { exit_code: 0, stdout: "Outages: 0, for 0.000 of 19.980 seconds.\n" }

    refused = run_command("outages --min=-1s", input: saved)
    expect refused.exit_code == 2 and refused.stdout == ""
  })
}

test "a line that flaps may have no outage as long as --min" {
  saved = runs.flapping_line().journal_text()
  with_server(() => {
    expect run_command("outages", input: saved).stdout
      == "Outages: 0, for 0.000 of 19.980 seconds.\n"
    expect run_command("outages --min 100ms", input: saved).stdout == """
      Began (UTC)              seconds  lost  way out  way back  unproved
      2027-01-06 09:00:02.000    0.480    24       24         0         0
      2027-01-06 09:00:02.500    0.480    24       24         0         0
      2027-01-06 09:00:03.000    0.480    24       24         0         0
      2027-01-06 09:00:03.500    0.480    24       24         0         0
      2027-01-06 09:00:04.000    0.480    24       24         0         0
      2027-01-06 09:00:04.500    0.480    24       24         0         0
      Outages: 6, for 2.880 of 19.980 seconds.

      """
  })
}

test "a refused probe is an outage, even if the journal has a reply with its number" {
  saved = runs.refused_but_answered().journal_text()
  with_server(() => {
    expect run_command("outages --min 0s", input: saved).stdout.lines()[1..] == [
      "2027-01-06 09:00:00.020    0.020     0        0         0         0  1 refused by this machine",
      "Outages: 1, for 0.020 of 0.040 seconds.",
    ]
  })
}
