// The `report` command, which turns a saved journal into figures that a person can read.
import io
import ./counts
import ./delays { Delay }
import ./journal { Journal }
import ./losses { Fate }
import ./mishaps { Mishaps, PathMishaps }
import ./periods { Period, whole_run }
import ./sizes { SizeRow }
import ./tables { table_of }
import ./totals { Totals }

spec fn shows_count(row: [Text], label: Str, count: Int) -> Bool {
  row.size >= 2 and row[0] == label and row[1].bytes == signed_decimal(count)
}

fn loss_table(run: Journal, period: Period, found: Totals) -> Text {
  claim last table_of(rows) returned text
    and text == result
    and rows.size == (if period.count_refused(run) == 0 { 5 } else { 6 })
    and shows_count(rows[0], "Probes sent", period.count_sent(run))
    and shows_count(rows[1], "  answered", found.answered)
    and shows_count(rows[2], "  lost on the way out", found.outbound)
    and shows_count(rows[3], "  lost on the way back", found.back)
    and shows_count(rows[4], "  lost, direction unproved", found.unproved)
    and (rows.size == 5
      or shows_count(rows[5], "Refused by this machine", period.count_refused(run)))

  sent = period.count_sent(run)
  var rows: List<List<Text>> = [["Probes sent", "{sent}"]]
  for fate in Fate.all {
    count = found.count(fate)
    share = if sent == 0 { "-" } else { "{(100.0 * F64(count) / F64(sent)).to_fixed(2)}%" }
    rows.push(["  {fate.label}", "{count}", share])
  }

  refused = period.count_refused(run)
  if refused > 0 { rows.push(["Refused by this machine", "{refused}"]) }
  table_of(rows)
}

fn mishap_row(label: Str, found: Mishaps) -> List<Text> {
  ["  {label}", "{found.reordered}", "{found.duplicated}", "{found.damaged}"]
}

fn mishap_table(found: PathMishaps) -> Text {
  table_of([
    ["Packets", "reordered", "duplicated", "damaged"],
    mishap_row("on the way out", found.outbound),
    mishap_row("on the way back", found.back),
  ])
}

fn delay_row(label: Str, times: [Duration]) -> List<Text>? {
  summary = try delays.summarize(times)
  [
    "  {label}",
    summary.least.to_fixed(3),
    summary.median.to_fixed(3),
    summary.percentile_99.to_fixed(3),
    summary.most.to_fixed(3),
    summary.jitter?.to_fixed(3) else "-",
  ]
}

// Returns none if there are no delays.
fn delay_table(measured: [Delay]) -> Text? {
  table_of([
    ["Delay in ms", "min", "median", "99%", "max", "jitter"],
    try delay_row("round trip", measured.map(delay => delay.round_trip())),
    try delay_row("on the way out", measured.map(delay => delay.outbound)),
    try delay_row("on the way back", measured.map(delay => delay.back)),
  ]) + "One-way delays include the difference between the two clocks. Their jitter doesn't.\n"
}

spec fn shows_row(cells: [Text], row: SizeRow) -> Bool {
  cells.size == 4 + (if row.refused > 0 { 1 } else { 0 }) + (if row.cut_short > 0 { 1 } else { 0 })
    and cells[0].bytes == "  ".bytes + signed_decimal(row.size)
    and cells[1].bytes == signed_decimal(row.arrived)
    and cells[2].bytes == signed_decimal(row.lost)
    and cells[3].bytes == signed_decimal(row.unproved)
    and (row.refused <= 0
      or cells[4].bytes == signed_decimal(row.refused) + " refused by this machine".bytes)
    and (row.cut_short <= 0
      or cells[cells.size - 1].bytes == signed_decimal(row.cut_short) + " cut short".bytes)
}

fn size_table(title: Str, by_size: [SizeRow]) -> Text {
  proved require sizes.is_in_order(by_size)
  claim last table_of(rows) returned text
    and result.starts_with(text)
    and rows.size == by_size.size + 1
    and rows[0] == [title, "arrived", "lost", "unproved"]
    and every index, row in by_size { shows_row(rows[index + 1], row) }

  var rows: List<List<Text>> = [[title, "arrived", "lost", "unproved"]]
  for index, row in by_size {
    invariant rows.size == index + 1
    invariant every done in 0..index { shows_row(rows[done + 1], by_size[done]) }

    var cells: List<Text> = ["  {row.size}", "{row.arrived}", "{row.lost}", "{row.unproved}"]
    if row.refused > 0 { cells.push("{row.refused} refused by this machine") }
    if row.cut_short > 0 { cells.push("{row.cut_short} cut short") }
    rows.push(cells)
  }

  limit = sizes.apparent_limit(by_size) else return table_of(rows)
  largest = if limit.is_in_doubt { "largest known" } else { "largest" }
  table_of(rows)
    + "The {largest} to arrive had {limit.passed} bytes, and none of {limit.failed} did.\n"
}

fn render(run: Journal, period: Period = whole_run) -> Text {
  // The report begins with the totals of the verdicts that the rules give the covered probes.
  claim last loss_table(shown, part, found) returned text
    and identical(shown, run)
    and part == period
    and found == totals.of(counts.settle(run), period.departures_in(run))
    and result.starts_with(text)

  // Those same verdicts are split by size, under the title of the right direction.
  claim before sizes.of(split, fates, part) {
    identical(split, run) and fates == counts.settle(run).known_fates() and part == period
  }

  claim last sizes.of returned by_size
    and (by_size.outbound.size <= 1 or any size_table(title, rows) returned text {
      title == "Bytes on the way out" and rows == by_size.outbound and result.contains(text)
    })
    and (by_size.back.size <= 1 or any size_table(title, rows) returned text {
      title == "Bytes on the way back" and rows == by_size.back and result.contains(text)
    })

  claim never panics

  verdicts = counts.settle(run)
  var sections: List<Text> = [
    loss_table(run, period, totals.of(verdicts, period.departures_in(run))),
    mishap_table(mishaps.of(run, period)),
  ]
  if delay_table(delays.of(run, period)) is some(section) { sections.push(section) }

  by_size = sizes.of(run, verdicts.known_fates(), period)
  if by_size.outbound.size > 1 {
    sections.push(size_table("Bytes on the way out", by_size.outbound))
  }

  if by_size.back.size > 1 {
    sections.push(size_table("Bytes on the way back", by_size.back))
  }

  sections.join("\n")
}

// Reports on a file, or else on standard input, and returns the exit code.
pub fn print(path: Path?, period: Period) -> u8 {
  claim before io.write_stdout(text) {
    last journal.read returned saved
      and last render(run, part) returned figures
      and identical(run, saved)
      and part == period
      and text == figures.bytes
  }

  // There's a report just if some probe is covered.
  claim if succeeds {
    if result == 0 { io.write_stdout returned _ } else { io.write_stdout never called }
  }

  claim if succeeds {
    last journal.read returned saved
      and (result == 0) == (period.count_sent(saved) + period.count_refused(saved) > 0)
  }

  claim never panics except [journal.too_many_lines]

  saved = journal.read(path)
  if not saved.has_probes() { return journal.refuse_empty() }
  if period.count_sent(saved) + period.count_refused(saved) == 0 {
    return io.report(1, "no probes in that time")
  }

  io.write_stdout(render(saved, period))
  0
}
