// Splits the losses by packet size, to show where a direction's size limit lies.
part proofs/sizes

import ./journal { Departure, Journal, Sent }
import ./losses { Fate }
import ./passages { Passage, Passages }
import ./periods { Period }

// What became of the packets of one size, in one direction.
pub data SizeRow {
  size: Int,
  arrived: Int = 0,
  lost: Int = 0,
  unproved: Int = 0,
  refused: Int = 0,  // by the caller's own machine
  cut_short: Int = 0,
}

fn SizeRow.count(edit self, passage: Passage) {
  match passage {
    :arrived => @arrived += 1
    :cut_short => @cut_short += 1
    :lost => @lost += 1
    :unproved => @unproved += 1
    :left_out => {}
  }
}

// Each list is in order of size.
pub data BySize { outbound: List<SizeRow>, back: List<SizeRow> }

// How many covered probes of this size had this passage.
spec fn probes_with(
  departures: [Departure],
  outbound: [Passage],
  size: Int,
  passage: Passage,
  period: Period,
) -> Int {
  range_list(0, min(departures.size, outbound.size)).count(i => {
    probe = departures[i].probe
    period.covers(probe.at) and probe.size == size and outbound[i] == passage
  })
}

// How many of their replies that were ordered at this size had this passage.
spec fn orders_with(
  departures: [Departure],
  back: [Passage],
  size: Int,
  passage: Passage,
  period: Period,
) -> Int {
  range_list(0, min(departures.size, back.size)).count(i => {
    probe = departures[i].probe
    period.covers(probe.at) and probe.reply_size == size and back[i] == passage
  })
}

spec fn is_outbound_row(
  row: SizeRow,
  departures: [Departure],
  outbound: [Passage],
  unsent: [Sent],
  period: Period,
) -> Bool {
  row.arrived == probes_with(departures, outbound, row.size, :arrived, period)
    and row.lost == probes_with(departures, outbound, row.size, :lost, period)
    and row.unproved == probes_with(departures, outbound, row.size, :unproved, period)
    and row.refused == unsent.count(sent => period.covers(sent.at) and sent.size == row.size)
    and row.cut_short == probes_with(departures, outbound, row.size, :cut_short, period)
}

spec fn is_back_row(
  row: SizeRow,
  departures: [Departure],
  back: [Passage],
  period: Period,
) -> Bool {
  row.arrived == orders_with(departures, back, row.size, :arrived, period)
    and row.lost == orders_with(departures, back, row.size, :lost, period)
    and row.unproved == orders_with(departures, back, row.size, :unproved, period)
    and row.refused == 0
    and row.cut_short == orders_with(departures, back, row.size, :cut_short, period)
}

pub spec fn is_in_order(rows: [SizeRow]) -> Bool {
  every j in 0..rows.size {
    every i in 0..j { rows[i].size < rows[j].size }
  }
}

// Whether these are the right rows for part of a run: one for each size that it tried, in order.
pub spec fn BySize.describes(self, run: Journal, found: Passages, period: Period) -> Bool {
  is_in_order(@outbound)
    and is_in_order(@back)
    and @outbound.all(
      row => is_outbound_row(row, run.departures, found.outbound, run.unsent, period)
    )
    and @back.all(row => is_back_row(row, run.departures, found.back, period))
    and every size: Int {
      @outbound.any(row => row.size == size) == was_tried(size, run.departures, run.unsent, period)
        and @back.any(row => row.size == size) == was_ordered(size, run.departures, period)
    }
}

spec fn was_tried(size: Int, departures: [Departure], unsent: [Sent], period: Period) -> Bool {
  departures.any(each => period.covers(each.probe.at) and each.probe.size == size)
    or unsent.any(sent => period.covers(sent.at) and sent.size == size)
}

spec fn was_ordered(size: Int, departures: [Departure], period: Period) -> Bool {
  departures.any(each => period.covers(each.probe.at) and each.probe.reply_size == size)
}

fn in_order(rows: Map<Int, SizeRow>) -> List<SizeRow> {
  proved require every size, row in rows { row.size == size }
  claim is_in_order(result) and every row in result { rows.get(row.size) == row }
  claim every size, _ in rows { result.any(row => row.size == size) }

  rows.values().sorted_by(row => row.size)
}

spec fn has_answered_probe(run: Journal, size: Int) -> Bool {
  any departure in run.departures {
    departure.probe.size == size
      and run.replies.any(heard => heard.reply.number == departure.probe.number)
  }
}

// Only the covered probes are counted, but their passages are judged by the whole run.
pub fn of(run: Journal, fates: [Fate], period: Period) -> BySize {
  proved require losses.tells_answered(fates, run)
  claim result.describes(run, passages.of(run, fates), period)

  // A size only gets through if that many bytes were seen to cross, unless no probe of that size
  // has a reply that could tell.
  claim every row in result.outbound {
    if row.arrived > 0 and has_answered_probe(run, row.size) {
      run.replies.any(heard => heard.reply.probe_size >= row.size)
    }
  }

  claim every row in result.back {
    if row.arrived > 0 { run.replies.any(heard => heard.size >= row.size) }
  }

  claim never panics

  found = passages.of(run, fates)
  proof arrivals_were_seen(run, fates, found, period)

  var outbound = Map<Int, SizeRow>(), back = Map<Int, SizeRow>()
  for index, departure in run.departures {
    invariant counts_outbound(outbound, run.departures, found.outbound[..index], [], period)
    invariant counts_back(back, run.departures, found.back[..index], period)

    proof one_more_passage(run.departures, found.outbound, index, period)
    proof one_more_passage(run.departures, found.back, index, period)

    sent = departure.probe
    if not period.covers(sent.at) { continue }
    outbound.get_or_insert(sent.size, SizeRow { size: sent.size }).count(found.outbound[index])
    back.get_or_insert(sent.reply_size, SizeRow { size: sent.reply_size }).count(found.back[index])
  }

  for index, sent in run.unsent {
    invariant counts_outbound(outbound, run.departures, found.outbound, run.unsent[..index], period)

    if not period.covers(sent.at) { continue }
    outbound.get_or_insert(sent.size, SizeRow { size: sent.size }).refused += 1
  }

  BySize { outbound: in_order(outbound), back: in_order(back) }
}

// The largest size that got through, and the next that's known to have failed.
pub data Limit {
  passed: Int,
  failed: Int,
  is_in_doubt: Bool = false,  // A larger size than `passed` may have got through too.
}

spec fn has_failed(row: SizeRow) -> Bool {
  row.arrived <= 0 and row.unproved == 0 and (row.lost > 0 or row.refused > 0 or row.cut_short > 0)
}

// Whether at least half of all the packets of up to this size arrived.
spec fn mostly_arrived(rows: [SizeRow], size: Int) -> Bool {
  up_to = rows.filter(row => row.size <= size)
  up_to.sum(row => row.arrived)
    >= up_to.sum(row => row.lost + row.unproved + row.refused + row.cut_short)
}

// Returns none unless some size got through and a larger one is known not to have. Up to that
// size, at least half of the packets have to arrive, or an outage is the likelier cause.
pub fn apparent_limit(rows: [SizeRow]) -> Limit? {
  proved require is_in_order(rows)
  claim (result is not none) == any small in rows {
    small.arrived > 0
      and rows.all(row => row.size <= small.size or row.arrived <= 0)
      and rows.any(row => row.size > small.size and has_failed(row))
      and mostly_arrived(rows, small.size)
  }

  claim if result is some(limit) {
    rows.any(row => row.size == limit.passed and row.arrived > 0)
      and rows.any(row => row.size == limit.failed and has_failed(row))
      and limit.passed < limit.failed
  }

  // A packet that arrived, or may have, is never said not to.
  claim if result is some(limit) {
    every row in rows {
      row.size <= limit.passed or (row.arrived <= 0 and (row.unproved <= 0 or limit.is_in_doubt))
    }
  }

  // Nothing else puts a limit in doubt.
  claim if result is some(limit) and limit.is_in_doubt {
    rows.any(row => row.size > limit.passed and row.unproved > 0)
  }

  passed = (try rows.last_where(row => row.arrived > 0)).size
  up_to = rows.filter(row => row.size <= passed)
  missing = up_to.sum(row => i128(row.lost) + row.unproved + row.refused + row.cut_short)
  if up_to.sum(row => i128(row.arrived)) < missing { return none }

  failed = try rows.first_where(row => {
    row.size > passed
      and row.unproved == 0
      and (row.lost > 0 or row.refused > 0 or row.cut_short > 0)
  })

  is_in_doubt = rows.any(row => row.size > passed and row.unproved > 0)
  Limit { passed, failed: failed.size, is_in_doubt }
}
