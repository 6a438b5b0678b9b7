// The `outages` command, which lists a saved journal's outages.
import io
import ./journal { Journal }
import ./outages { Outage }
import ./periods { moment_text }
import ./tables { table_of }

// Shows microseconds as seconds, rounded down to milliseconds.
fn seconds_text(micros: i128) -> Text {
  ms = micros.floor_div(1000)
  "{if ms < 0 { "-" } else { "" }}{ms.abs() / 1000}.{Int(ms.abs() % 1000).zero_pad(3)}"
}

spec fn shows_outage(cells: [Text], outage: Outage) -> Bool {
  cells.size == 6 + Int(outage.refused > 0) + Int(outage.is_unfinished)
    and cells[0] == moment_text(outage.began)
    and cells[1] == seconds_text(outage.duration.micros())
    and cells[2].bytes == signed_decimal(outage.lost)
    and cells[3].bytes == signed_decimal(outage.losses.outbound)
    and cells[4].bytes == signed_decimal(outage.losses.back)
    and cells[5].bytes == signed_decimal(outage.losses.unproved)
    and (outage.refused <= 0
      or cells[6].bytes == signed_decimal(outage.refused) + " refused by this machine".bytes)
    and (not outage.is_unfinished or cells[cells.size - 1] == "unfinished")
}

fn outage_row(outage: Outage) -> List<Text> {
  claim shows_outage(result, outage)

  var cells: List<Text> = [
    moment_text(outage.began),
    seconds_text(outage.duration.micros()),
    "{outage.lost}",
    "{outage.losses.outbound}",
    "{outage.losses.back}",
    "{outage.losses.unproved}",
  ]

  if outage.refused > 0 { cells.push("{outage.refused} refused by this machine") }
  if outage.is_unfinished { cells.push("unfinished") }
  cells
}

fn outage_table(listed: [Outage]) -> Text {
  claim last table_of(rows) returned text
    and text == result
    and rows.size == listed.size + 1
    and rows[0] == ["Began (UTC)", "seconds", "lost", "way out", "way back", "unproved"]
    and every index, outage in listed { shows_outage(rows[index + 1], outage) }

  var rows: List<List<Text>> = [
    ["Began (UTC)", "seconds", "lost", "way out", "way back", "unproved"],
  ]
  for index, outage in listed {
    invariant rows.size == index + 1
    invariant every done in 0..index { shows_outage(rows[done + 1], listed[done]) }

    rows.push(outage_row(outage))
  }

  table_of(rows)
}

fn render(run: Journal, shortest: Duration) -> Text {
  require run.has_probes()

  // The table has just the outages that last long enough, and is left out if there are none.
  spec long_enough = outages.of(run).all.filter(outage => outage.duration >= shortest)
  claim if long_enough.is_empty() {
    outage_table never called
  } else {
    last outage_table(rows) returned text and rows == long_enough and result.starts_with(text)
  }

  claim never panics

  found = outages.of(run)
  listed = found.all.filter(outage => outage.duration >= shortest)
  down = seconds_text(listed.sum(outage => i128(outage.duration.micros())))
  summary =
    "Outages: {listed.size}, for {down} of {seconds_text(found.run_time.micros())} seconds.\n"
  if listed.is_empty() { summary } else { outage_table(listed) + summary }
}

// Lists the outages in a file, or else in standard input, and returns the exit code.
pub fn print(path: Path?, shortest: Duration) -> u8 {
  claim before io.write_stdout(text) {
    last journal.read returned saved
      and last render(run, limit) returned listing
      and identical(run, saved)
      and limit == shortest
      and text == listing.bytes
  }

  // Any journal that has a probe gets its list.
  claim if succeeds and result == 0 { io.write_stdout returned _ }
  claim if succeeds {
    last journal.read returned saved
      and (result == 0) == (saved.departures.size + saved.unsent.size > 0)
  }

  claim never panics except [journal.too_many_lines]

  saved = journal.read(path)
  if not saved.has_probes() { return journal.refuse_empty() }
  io.write_stdout(render(saved, shortest))
  0
}
