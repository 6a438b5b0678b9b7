// How long probes and replies took.
import sorted
import ./journal { Journal }
import ./periods { Period, whole_run }

// Each one-way delay includes the difference between the two clocks, so it may even be negative.
// That cancels out in their sum, which also leaves out the time spent in the reflector.
pub data Delay { outbound: Duration, back: Duration }

pub fn Delay.round_trip(self) -> Duration { @outbound + @back }

// Returns a delay for each covered probe whose first copy was answered, in the order that they were
// sent.
pub fn of(run: Journal, period: Period = whole_run) -> List<Delay> {
  var first_replies = Map<u32, Int>()
  for index, heard in run.replies {
    if not heard.reply.receipt.is_duplicate {
      _ = first_replies.get_or_insert(heard.reply.number, index)
    }
  }

  run.departures.filter_map(departure => {
    if not period.covers(departure.probe.at) { return none }
    heard = run.replies[try first_replies.get(departure.probe.number)]
    Delay {
      outbound: heard.reply.arrived - departure.probe.at,
      back: heard.at - heard.reply.departed,
    }
  })
}

// All in milliseconds.
pub data Summary {
  least: F64,
  median: F64,
  percentile_99: F64,
  most: F64,
  jitter: F64?,  // the mean change from one delay to the next, which needs two
}

// Returns none if there are no delays.
pub fn summarize(delays: [Duration]) -> Summary? {
  ms = delays.map(delay => F64(delay.micros()) / 1000.0)
  [least, median, percentile_99, most] = (try sorted.quantiles(ms, [0.0, 0.5, 0.99, 1.0]))[..]
    else panic("there's a value for each fraction")

  var change = 0.0
  for index in 1..ms.size { change += (ms[index] - ms[index - 1]).abs() }
  jitter = if ms.size > 1 { change / F64(ms.size - 1) } else { none }
  Summary { least, median, percentile_99, most, jitter }
}
