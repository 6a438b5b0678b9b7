// Splits the losses by packet size, to show where a direction's size limit lies.
part proofs/sizes

import ./journal { Departure, Journal, Sent }
import ./losses { Fate }

// What became of the packets of one size, in one direction.
pub data SizeRow {
  size: Int,
  arrived: Int = 0,
  lost: Int = 0,
  unproved: Int = 0,
  refused: Int = 0,  // by the caller's own machine
}

// Each list is in order of size.
pub data BySize { outbound: List<SizeRow>, back: List<SizeRow> }

// How many probes of this size met this fate.
spec fn probes_with(departures: [Departure], fates: [Fate], size: Int, fate: Fate) -> Int {
  range_list(0, min(departures.size, fates.size))
    .count(i => departures[i].probe.size == size and fates[i] == fate)
}

// How many probes that ordered a reply of this size met this fate.
spec fn orders_with(departures: [Departure], fates: [Fate], size: Int, fate: Fate) -> Int {
  range_list(0, min(departures.size, fates.size))
    .count(i => departures[i].probe.reply_size == size and fates[i] == fate)
}

// A probe whose reply was lost did arrive.
spec fn is_outbound_row(
  row: SizeRow,
  departures: [Departure],
  fates: [Fate],
  unsent: [Sent],
) -> Bool {
  row.arrived
      == probes_with(departures, fates, row.size, :answered)
        + probes_with(departures, fates, row.size, :lost_returning)
    and row.lost == probes_with(departures, fates, row.size, :lost_outbound)
    and row.unproved == probes_with(departures, fates, row.size, :lost_unassigned)
    and row.refused == unsent.count(sent => sent.size == row.size)
}

// A probe that was lost on the way out says nothing about the way back.
spec fn is_back_row(row: SizeRow, departures: [Departure], fates: [Fate]) -> Bool {
  row.arrived == orders_with(departures, fates, row.size, :answered)
    and row.lost == orders_with(departures, fates, row.size, :lost_returning)
    and row.unproved == orders_with(departures, fates, row.size, :lost_unassigned)
    and row.refused == 0
}

pub spec fn is_in_order(rows: [SizeRow]) -> Bool {
  every j in 0..rows.size {
    every i in 0..j { rows[i].size < rows[j].size }
  }
}

// Whether these are the right rows for a run: one for each size that it tried, in order.
pub spec fn BySize.describes(self, run: Journal, fates: [Fate]) -> Bool {
  is_in_order(@outbound)
    and is_in_order(@back)
    and @outbound.all(row => is_outbound_row(row, run.departures, fates, run.unsent))
    and @back.all(row => is_back_row(row, run.departures, fates))
    and run.departures.all(each => @outbound.any(row => row.size == each.probe.size))
    and run.departures.all(each => @back.any(row => row.size == each.probe.reply_size))
    and run.unsent.all(sent => @outbound.any(row => row.size == sent.size))
}

fn in_order(rows: Map<Int, SizeRow>) -> List<SizeRow> {
  proved require every size, row in rows { row.size == size }
  claim is_in_order(result) and every row in result { rows.get(row.size) == row }
  claim every size, _ in rows { result.any(row => row.size == size) }

  rows.values().sorted_by(row => row.size)
}

spec fn has_answered_probe(run: Journal, size: Int) -> Bool {
  any departure in run.departures {
    departure.probe.size == size
      and run.replies.any(heard => heard.reply.number == departure.probe.number)
  }
}

pub fn of(run: Journal, fates: [Fate]) -> BySize {
  proved require fates == run.departures.map(each => losses.fate_of(run.replies, each))
  claim result.describes(run, fates)

  // A size only gets through if that many bytes were seen to cross, unless no probe of that size
  // has a reply that could tell.
  claim every row in result.outbound {
    if row.arrived > 0 and has_answered_probe(run, row.size) {
      run.replies.any(heard => heard.reply.probe_size >= row.size)
    }
  }

  claim every row in result.back {
    if row.arrived > 0 { run.replies.any(heard => heard.size >= row.size) }
  }

  claim never panics

  var outbound = Map<Int, SizeRow>(), back = Map<Int, SizeRow>()
  for index, departure in run.departures {
    invariant counts_outbound(outbound, run.departures, fates[..index], [])
    invariant counts_back(back, run.departures, fates[..index])

    proof one_more_fate(run.departures, fates, index)

    sent = departure.probe
    edit probes = outbound.get_or_insert(sent.size, SizeRow { size: sent.size })
    edit replies = back.get_or_insert(sent.reply_size, SizeRow { size: sent.reply_size })
    match fates[index] {
      :answered => {
        probes.arrived += 1
        replies.arrived += 1
      }
      :lost_returning => {
        probes.arrived += 1
        replies.lost += 1
      }
      :lost_outbound => probes.lost += 1  // There was no reply to lose.
      :lost_unassigned => {
        probes.unproved += 1
        replies.unproved += 1
      }
    }
  }

  for index, sent in run.unsent {
    invariant counts_outbound(outbound, run.departures, fates, run.unsent[..index])

    outbound.get_or_insert(sent.size, SizeRow { size: sent.size }).refused += 1
  }

  BySize { outbound: in_order(outbound), back: in_order(back) }
}

// The largest size that got through, and the next that's known to have failed.
pub data Limit {
  passed: Int,
  failed: Int,
  is_in_doubt: Bool = false,  // A larger size than `passed` may have got through too.
}

spec fn has_failed(row: SizeRow) -> Bool {
  row.arrived <= 0 and row.unproved == 0 and (row.lost > 0 or row.refused > 0)
}

// Returns none unless some size got through and a larger one is known not to have.
pub fn apparent_limit(rows: [SizeRow]) -> Limit? {
  proved require is_in_order(rows)
  claim (result is not none) == any small in rows {
    small.arrived > 0
      and rows.all(row => row.size <= small.size or row.arrived <= 0)
      and rows.any(row => row.size > small.size and has_failed(row))
  }

  claim if result is some(limit) {
    rows.any(row => row.size == limit.passed and row.arrived > 0)
      and rows.any(row => row.size == limit.failed and has_failed(row))
      and limit.passed < limit.failed
  }

  // A packet that arrived, or may have, is never said not to.
  claim if result is some(limit) {
    every row in rows {
      row.size <= limit.passed or (row.arrived <= 0 and (row.unproved <= 0 or limit.is_in_doubt))
    }
  }

  // Nothing else puts a limit in doubt.
  claim if result is some(limit) and limit.is_in_doubt {
    rows.any(row => row.size > limit.passed and row.unproved > 0)
  }

  passed = (try rows.last_where(row => row.arrived > 0)).size
  failed = try rows.first_where(
    row => row.size > passed and row.unproved == 0 and (row.lost > 0 or row.refused > 0)
  )
  is_in_doubt = rows.any(row => row.size > passed and row.unproved > 0)
  Limit { passed, failed: failed.size, is_in_doubt }
}
