// Turns a saved journal into figures that a person can read.
import io
import unicode
import ./delays { Delay }
import ./journal { Flaw, Journal }
import ./losses { Fate }
import ./mishaps { Mishaps, PathMishaps }
import ./sizes { SizeRow }

// Far longer than any line of a journal, even one that has a whole reply in hex.
const max_line_size = 1 << 20

type BadLine { number: Int, flaw: Flaw }

BadLine is Shown {
  fn text(self) -> LogLine { "line {@number} {@flaw.message}" }
}

fn read_journal(path: Path?) -> Journal {
  var run = Journal(), number = 0
  io.reader_or_stdin(path).each_line(max_line_size, line => {
    number += 1
    if line.trim().is_empty() { return }
    entry = journal.parse_line(line) else fail BadLine { number, flaw: :unreadable }
    run.add(entry) catch flaw { fail BadLine { number, flaw } }
  })

  run
}

// Lays out rows that each have a label and then numbers.
fn table_of(rows: [List<Text>]) -> Text {
  columns = rows.map(row => row.size).max() else 0
  unicode.format_table(rows, List.filled_by(columns, i => if i == 0 {
    unicode.Align.left
  } else {
    :right
  }))
}

fn loss_table(run: Journal, fates: [Fate]) -> Text {
  var rows: List<List<Text>> = [["Probes sent", "{fates.size}"]]
  for fate in Fate.all {
    count = fates.count(each => each == fate)
    share = if fates.is_empty() {
      "-"
    } else {
      "{(100.0 * F64(count) / F64(fates.size)).to_fixed(2)}%"
    }

    rows.push(["  {fate.label}", "{count}", share])
  }

  if not run.unsent.is_empty() { rows.push(["Refused by this machine", "{run.unsent.size}"]) }
  table_of(rows)
}

fn mishap_row(label: Str, found: Mishaps) -> List<Text> {
  ["  {label}", "{found.reordered}", "{found.duplicated}", "{found.damaged}"]
}

fn mishap_table(found: PathMishaps) -> Text {
  table_of([
    ["Packets", "reordered", "duplicated", "damaged"],
    mishap_row("on the way out", found.outbound),
    mishap_row("on the way back", found.back),
  ])
}

fn delay_row(label: Str, times: [Duration]) -> List<Text>? {
  summary = try delays.summarize(times)
  [
    "  {label}",
    summary.least.to_fixed(3),
    summary.median.to_fixed(3),
    summary.percentile_99.to_fixed(3),
    summary.most.to_fixed(3),
    summary.jitter?.to_fixed(3) else "-",
  ]
}

// Returns none if there are no delays.
fn delay_table(measured: [Delay]) -> Text? {
  table_of([
    ["Delay in ms", "min", "median", "99%", "max", "jitter"],
    try delay_row("round trip", measured.map(delay => delay.round_trip())),
    try delay_row("on the way out", measured.map(delay => delay.outbound)),
    try delay_row("on the way back", measured.map(delay => delay.back)),
  ]) + "One-way delays include the difference between the two clocks. Their jitter doesn't.\n"
}

fn size_table(title: Str, by_size: [SizeRow]) -> Text {
  proved require sizes.is_in_order(by_size)

  var rows: List<List<Text>> = [[title, "arrived", "lost", "unproved"]]
  for row in by_size {
    var cells: List<Text> = ["  {row.size}", "{row.arrived}", "{row.lost}", "{row.unproved}"]
    if row.refused > 0 { cells.push("{row.refused} refused by this machine") }
    rows.push(cells)
  }

  limit = sizes.apparent_limit(by_size) else return table_of(rows)
  largest = if limit.is_in_doubt { "largest known" } else { "largest" }
  table_of(rows)
    + "The {largest} to arrive had {limit.passed} bytes, and none of {limit.failed} did.\n"
}

fn render(run: Journal) -> Text {
  fates = losses.fates(run)
  var sections: List<Text> = [loss_table(run, fates), mishap_table(mishaps.of(run))]
  if delay_table(delays.of(run)) is some(section) { sections.push(section) }

  by_size = sizes.of(run, fates)
  if by_size.outbound.size > 1 {
    sections.push(size_table("Bytes on the way out", by_size.outbound))
  }

  if by_size.back.size > 1 {
    sections.push(size_table("Bytes on the way back", by_size.back))
  }

  sections.join("\n")
}

// Reports on a file, or else on standard input, and returns the exit code.
pub fn print(path: Path?) -> u8 {
  saved = read_journal(path)
  if saved.departures.is_empty() and saved.unsent.is_empty() {
    return io.report(1, "the journal has no probes")
  }

  io.write_stdout(render(saved))
  0
}
