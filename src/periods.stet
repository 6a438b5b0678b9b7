// The times that people read and write, and the part of a run that lies between two of them.
import cli
import time
import ./journal { Journal }
import ./selections { is_selection }

// The calendar repeats every 400 years.
const calendar_cycle_ms = 146_097 * 24 * 60 * 60 * 1000

// A journal's times reach further than `time` does, so this looks up the same day of another cycle.
pub fn moment_text(moment: Moment) -> Text {
  twin = Moment.from_ms(moment.ms().floor_mod(calendar_cycle_ms))
  year = time.date(twin).year + 400 * moment.ms().floor_div(calendar_cycle_ms)
  stamp = time.format_ms(twin)
  "{year.zero_pad(4)}{stamp[4..10]} {stamp[11..23]}"
}

// A time on the command line, written as `outages` writes it.
pub data When { at: Moment }

pub When is Shown, FromText {
  misfit = "has to be a real day and time in UTC, as YYYY-MM-DD HH:MM:SS or YYYY-MM-DD HH:MM:SS.mmm"

  fn text(self) -> Text { moment_text(@at) }

  fn read(text: Str) -> When? {
    (day, clock) = text.cut(' ')
    at = (try time.Date.parse(day)).at(try time.TimeOfDay.parse(try clock))

    // `time` also reads other forms, such as 09:00 and 09:00:02.5.
    written = moment_text(at)
    if written == text or written == "{text}.000" { When { at } } else { none }
  }
}

pub data Period {
  from: When?,  // cover just the probes at or after this time in UTC, such as "2027-01-06 09:00:02"
  until: When?,  // cover just the probes before this time
}
  where not (from is some(start) and until is some(end) and end.at <= start.at),
    "--until has to be after --from"

pub Period is cli.Cli { from as "--from WHEN", until as "--until WHEN" }

pub const whole_run: Period = Period { from: none, until: none }

pub fn Period.covers(self, at: Moment) -> Bool {
  claim result
    == ((if @from is some(start) { start.at <= at }) and if @until is some(end) { at < end.at })

  if @from is some(start) and at < start.at { return false }
  not (@until is some(end) and at >= end.at)
}

// Selects the departures that it covers. They needn't be next to each other, since a journal's
// times can run backward.
pub fn Period.departures_in(self, run: Journal) -> List<Size> {
  claim is_selection(result, run.departures.size)
  claim every index, each in run.departures { result.has(index) == @covers(each.probe.at) }
  claim result.size == @count_sent(run)

  var covered = List<Size>()
  for index, departure in run.departures {
    if @covers(departure.probe.at) { covered.push(index) }
  }

  covered
}

pub fn Period.count_sent(self, run: Journal) -> Int {
  run.departures.count(departure => @covers(departure.probe.at))
}

pub fn Period.count_refused(self, run: Journal) -> Int {
  run.unsent.count(probe => @covers(probe.at))
}

// Whether two periods are the parts of `whole` before and after some moment.
pub spec fn is_split(whole: Period, early: Period, late: Period) -> Bool {
  early.from == whole.from
    and early.until is not none
    and early.until == late.from
    and late.until == whole.until
}

// Split a run, or a part of one, at any moment, and each probe is counted in exactly one part.
pub proof fn each_probe_is_in_one_part(run: Journal, whole: Period, early: Period, late: Period) {
  require is_split(whole, early, late)
  claim every at: Moment {
    Int(early.covers(at)) + Int(late.covers(at)) == Int(whole.covers(at))
  }

  claim early.count_sent(run) + late.count_sent(run) == whole.count_sent(run)
  claim early.count_refused(run) + late.count_refused(run) == whole.count_refused(run)
}

pub proof fn no_options_cover_every_probe(run: Journal, period: Period) {
  require period.from is none and period.until is none
  claim period.count_sent(run) == run.departures.size
  claim period.count_refused(run) == run.unsent.size
}
