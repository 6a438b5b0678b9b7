// What the loops in `of` keep true as they count.
part of sizes

spec fn counts_outbound(
  rows: Map<Int, SizeRow>,
  departures: [Departure],
  found: [Passage],
  unsent: [Sent],
  period: Period,
) -> Bool {
  found.size <= departures.size and every size: Int {
    row = rows.get(size) else SizeRow { size }
    rows.has(size) == was_tried(size, departures[..found.size], unsent, period)
      and row.size == size
      and is_outbound_row(row, departures, found, unsent, period)
  }
}

spec fn counts_back(
  rows: Map<Int, SizeRow>,
  departures: [Departure],
  found: [Passage],
  period: Period,
) -> Bool {
  found.size <= departures.size and every size: Int {
    row = rows.get(size) else SizeRow { size }
    rows.has(size) == was_ordered(size, departures[..found.size], period)
      and row.size == size
      and is_back_row(row, departures, found, period)
  }
}

proof fn one_more_passage(departures: [Departure], found: [Passage], index: Int, period: Period) {
  require 0 <= index < found.size == departures.size

  spec probe = departures[index].probe
  claim every size: Int {
    every passage: Passage {
      added = Int(period.covers(probe.at) and probe.size == size and found[index] == passage)
      probes_with(departures, found[..index + 1], size, passage, period)
        == probes_with(departures, found[..index], size, passage, period) + added
    }
  }

  claim every size: Int {
    every passage: Passage {
      added = Int(period.covers(probe.at) and probe.reply_size == size and found[index] == passage)
      orders_with(departures, found[..index + 1], size, passage, period)
        == orders_with(departures, found[..index], size, passage, period) + added
    }
  }
}

proof fn arrivals_were_seen(run: Journal, fates: [Fate], found: Passages, period: Period) {
  require losses.tells_answered(fates, run)
  require found.describes(run, fates)
  claim every size: Int {
    if probes_with(run.departures, found.outbound, size, :arrived, period) > 0
        and has_answered_probe(run, size) {
      run.replies.any(heard => heard.reply.probe_size >= size)
    }
  }

  claim every size: Int {
    if orders_with(run.departures, found.back, size, :arrived, period) > 0 {
      run.replies.any(heard => heard.size >= size)
    }
  }
}
