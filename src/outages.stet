// Finds each unbroken run of probes that have no reply.
import ./counts { Verdicts }
import ./journal { Journal, probe_lines }
import ./losses { Fate }
import ./selections
import ./totals { Totals }

// The probes, sent or refused, from place `start` in the journal up to, but not including, `end`.
pub data Span { start: Size, end: Size } where start < end

pub data Outage {
  span: Span,
  began: Moment,
  duration: Duration,
  lost: Int,
  losses: Totals,       // in which direction
  refused: Int,         // by the caller's own machine
  is_unfinished: Bool,  // No probe comes after it.
}

// A run's outages in order, and the time from its first probe to its last.
pub data Outages { all: List<Outage>, run_time: Duration }

// What the journal's own lines say of the probe at a place.
pub spec fn time_at(run: Journal, place: Int) -> Moment {
  if probe_lines(run.entries).get(place) is some(:sent(probe) | :unsent(probe)) {
    probe.at
  } else {
    Moment.epoch()
  }
}

pub spec fn is_answered_at(run: Journal, place: Int) -> Bool {
  probe_lines(run.entries).get(place) is some(:sent(probe))
    and run.replies.any(heard => heard.reply.number == probe.number)
}

pub spec fn sent_before(run: Journal, place: Int) -> Int {
  run.was_sent[..place.clamp(0, run.was_sent.size)].count_of(true)
}

// A probe, whether it was sent or refused.
data Attempt { at: Moment, was_sent: Bool, is_answered: Bool, departures_before: Size }

spec fn are_attempts_of(attempts: [Attempt], run: Journal) -> Bool {
  every place, attempt in attempts {
    attempt.at == time_at(run, place)
      and attempt.is_answered == is_answered_at(run, place)
      and attempt.departures_before == sent_before(run, place)
      and attempt.departures_before + Int(attempt.was_sent) == sent_before(run, place + 1)
  }
}

// Returns the run's attempts in the journal's order.
fn attempts_of(run: Journal, fates: [Fate]) -> List<Attempt> {
  proved require losses.tells_answered(fates, run)
  claim result.size == run.was_sent.size and are_attempts_of(result, run)
  claim never panics

  var attempts = List<Attempt>(), sent = 0
  for place, was_sent in run.was_sent {
    invariant attempts.size == place and sent == sent_before(run, place)

    probe = if was_sent { run.departures[sent].probe } else { run.unsent[place - sent] }
    is_answered = was_sent and fates[sent] is :answered
    attempts.push(Attempt { at: probe.at, was_sent, is_answered, departures_before: sent })
    if was_sent { sent += 1 }
  }

  attempts
}

// Whether the spans are in order and apart, and hold just the unanswered attempts before `end`.
spec fn are_spans_of(spans: [Span], attempts: [Attempt], end: Int) -> Bool {
  0 <= end <= attempts.size
    and (every j, span in spans {
      span.end <= end and every i in 0..j { spans[i].end < span.start }
    })
    and every place in 0..end {
      attempts[place].is_answered != spans.any(span => span.start <= place < span.end)
    }
}

fn unanswered_spans(attempts: [Attempt]) -> List<Span> {
  claim are_spans_of(result, attempts, attempts.size)
  claim never panics

  var spans = List<Span>(), start = 0
  for place, attempt in attempts {
    invariant 0 <= start <= place and every each in attempts[start..place] { not each.is_answered }

    if not attempt.is_answered { continue }
    if start < place { spans.push(Span { start, end: place }) }
    start = place + 1
  }

  if start < attempts.size { spans.push(Span { start, end: attempts.size }) }
  spans
}

// Whether an outage's figures are those that README.md's rules give its span.
pub spec fn Outage.is_right(self, run: Journal, verdicts: Verdicts) -> Bool {
  (first, end) = (sent_before(run, @span.start), sent_before(run, @span.end))
  @began == time_at(run, @span.start)
    and @is_unfinished == (@span.end == run.was_sent.size)
    and @duration == time_at(run, if @is_unfinished { @span.end - 1 } else { @span.end }) - @began
    and @lost == end - first
    and @refused == @span.end - @span.start - @lost
    and 0 <= first <= end <= verdicts.fates.size
    and @losses == totals.of(verdicts, selections.between(first, end))
}

fn outage_over(span: Span, attempts: [Attempt], verdicts: Verdicts) -> Outage {
  proved require every each in attempts {
    each.departures_before + Int(each.was_sent) <= verdicts.fates.size
  }

  first = attempts[span.start]
  last = attempts[span.end - 1]
  next = attempts.get(span.end)
  end = last.departures_before + Int(last.was_sent)
  lost = end - first.departures_before
  Outage {
    span,
    began: first.at,
    duration: (next?.at else last.at) - first.at,
    lost,
    losses: totals.of(verdicts, selections.between(first.departures_before, end)),
    refused: span.end - span.start - lost,
    is_unfinished: next is none,
  }
}

proof fn sent_before_only_rises(run: Journal) {
  claim every end in 0..=run.was_sent.size {
    every start in 0..=end {
      0 <= sent_before(run, start) <= sent_before(run, end) <= run.departures.size
    }
  }
}

pub fn of(run: Journal) -> Outages {
  require run.has_probes()
  spec probes = probe_lines(run.entries).size

  // Every unanswered probe belongs to exactly one outage, and no answered probe does.
  claim every place in 0..probes {
    is_answered_at(run, place) != result.all.any(each => each.span.start <= place < each.span.end)
  }

  // They're in order, and an answered probe comes between any two.
  claim every j, outage in result.all {
    outage.span.end <= probes and every i in 0..j { result.all[i].span.end < outage.span.start }
  }

  claim every outage in result.all { outage.is_right(run, counts.settle(run)) }
  claim result.run_time == time_at(run, probes - 1) - time_at(run, 0)
  claim never panics

  verdicts = counts.settle(run)
  attempts = attempts_of(run, verdicts.fates)
  proof sent_before_only_rises(run)
  Outages {
    all: unanswered_spans(attempts).map(span => outage_over(span, attempts, verdicts)),
    run_time: attempts[attempts.size - 1].at - attempts[0].at,
  }
}
