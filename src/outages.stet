// Finds each unbroken run of probes that have no reply.
import ./counts { Totals, Verdicts }
import ./journal { Journal }
import ./losses { Fate }

pub data Outage {
  began: Moment,
  duration: Duration,
  losses: Totals,       // of the probes that were sent
  refused: Int,         // by the caller's own machine
  is_unfinished: Bool,  // No probe comes after it.
}

pub fn Outage.lost(self) -> Int { @losses.outbound + @losses.returning + @losses.unproved }

// A run's outages in order, and the time from its first probe to its last.
pub data Outages { all: List<Outage>, run_time: Duration }

// A probe, whether it was sent or refused.
data Attempt { at: Moment, was_sent: Bool, is_answered: Bool, departures_before: Size }

// Returns the run's attempts in the journal's order.
fn attempts_of(run: Journal, fates: [Fate]) -> List<Attempt> {
  var attempts = List<Attempt>(), sent = 0
  for place, was_sent in run.was_sent {
    probe = if was_sent { run.departures[sent].probe } else { run.unsent[place - sent] }
    is_answered = was_sent and fates[sent] is :answered
    attempts.push(Attempt { at: probe.at, was_sent, is_answered, departures_before: sent })
    if was_sent { sent += 1 }
  }

  attempts
}

// The attempts from `start` up to, but not including, `end`.
data Span { start: Size, end: Size } where start < end

fn unanswered_spans(attempts: [Attempt]) -> List<Span> {
  var spans = List<Span>(), start = 0
  for place, attempt in attempts {
    if not attempt.is_answered { continue }
    if start < place { spans.push(Span { start, end: place }) }
    start = place + 1
  }

  if start < attempts.size { spans.push(Span { start, end: attempts.size }) }
  spans
}

fn outage_over(span: Span, attempts: [Attempt], verdicts: Verdicts) -> Outage {
  first = attempts[span.start]
  last = attempts[span.end - 1]
  next = attempts.get(span.end)
  sent = last.departures_before + Int(last.was_sent) - first.departures_before
  Outage {
    began: first.at,
    duration: (next?.at else last.at) - first.at,
    losses: verdicts.totals_among(first.departures_before, first.departures_before + sent),
    refused: span.end - span.start - sent,
    is_unfinished: next is none,
  }
}

pub fn of(run: Journal) -> Outages {
  require run.has_probes()

  verdicts = counts.settle(run)
  attempts = attempts_of(run, verdicts.fates)
  Outages {
    all: unanswered_spans(attempts).map(span => outage_over(span, attempts, verdicts)),
    run_time: attempts[attempts.size - 1].at - attempts[0].at,
  }
}
