// What the loops in `of` keep true as they count.
part of sizes

spec fn counts_outbound(
  rows: Map<Int, SizeRow>,
  departures: [Departure],
  fates: [Fate],
  unsent: [Sent],
) -> Bool {
  (every i in 0..min(departures.size, fates.size) { rows.has(departures[i].probe.size) })
    and (every sent in unsent { rows.has(sent.size) })
    and every size: Int {
      row = rows.get(size) else SizeRow { size }
      row.size == size and is_outbound_row(row, departures, fates, unsent)
    }
}

spec fn counts_back(rows: Map<Int, SizeRow>, departures: [Departure], fates: [Fate]) -> Bool {
  (every i in 0..min(departures.size, fates.size) { rows.has(departures[i].probe.reply_size) })
    and every size: Int {
      row = rows.get(size) else SizeRow { size }
      row.size == size and is_back_row(row, departures, fates)
    }
}

proof fn one_more_fate(departures: [Departure], fates: [Fate], index: Int) {
  require 0 <= index < fates.size == departures.size
  claim every size: Int {
    every fate: Fate {
      added = if departures[index].probe.size == size and fates[index] == fate { 1 } else { 0 }
      probes_with(departures, fates[..index + 1], size, fate)
        == probes_with(departures, fates[..index], size, fate) + added
    }
  }

  claim every size: Int {
    every fate: Fate {
      added = if departures[index].probe.reply_size == size and fates[index] == fate {
        1
      } else {
        0
      }

      orders_with(departures, fates[..index + 1], size, fate)
        == orders_with(departures, fates[..index], size, fate) + added
    }
  }
}
