// What the loops in `of` keep true as they count.
part of sizes

spec fn counts_outbound(
  rows: Map<Int, SizeRow>,
  departures: [Departure],
  found: [Passage],
  unsent: [Sent],
) -> Bool {
  (every i in 0..min(departures.size, found.size) { rows.has(departures[i].probe.size) })
    and (every sent in unsent { rows.has(sent.size) })
    and every size: Int {
      row = rows.get(size) else SizeRow { size }
      row.size == size and is_outbound_row(row, departures, found, unsent)
    }
}

spec fn counts_back(rows: Map<Int, SizeRow>, departures: [Departure], found: [Passage]) -> Bool {
  (every i in 0..min(departures.size, found.size) { rows.has(departures[i].probe.reply_size) })
    and every size: Int {
      row = rows.get(size) else SizeRow { size }
      row.size == size and is_back_row(row, departures, found)
    }
}

proof fn one_more_passage(departures: [Departure], found: [Passage], index: Int) {
  require 0 <= index < found.size == departures.size
  claim every size: Int {
    every passage: Passage {
      added = if departures[index].probe.size == size and found[index] == passage { 1 } else { 0 }
      probes_with(departures, found[..index + 1], size, passage)
        == probes_with(departures, found[..index], size, passage) + added
    }
  }

  claim every size: Int {
    every passage: Passage {
      added = if departures[index].probe.reply_size == size and found[index] == passage {
        1
      } else {
        0
      }

      orders_with(departures, found[..index + 1], size, passage)
        == orders_with(departures, found[..index], size, passage) + added
    }
  }
}

proof fn arrivals_were_seen(run: Journal, fates: [Fate], found: Passages) {
  require losses.tells_answered(fates, run)
  require found.describes(run, fates)
  claim every size: Int {
    if probes_with(run.departures, found.outbound, size, :arrived) > 0
        and has_answered_probe(run, size) {
      run.replies.any(heard => heard.reply.probe_size >= size)
    }
  }

  claim every size: Int {
    if orders_with(run.departures, found.back, size, :arrived) > 0 {
      run.replies.any(heard => heard.size >= size)
    }
  }
}
