// Splits the losses by packet size, to show where a direction's size limit lies.
import ./journal { Journal }
import ./losses { Fate }

// What became of the packets of one size, in one direction.
pub data SizeRow {
  size: Int,
  arrived: Int = 0,
  lost: Int = 0,
  unproved: Int = 0,
  refused: Int = 0,  // by the caller's own machine
}

// Each list is in order of size.
pub data BySize { outbound: List<SizeRow>, back: List<SizeRow> }

pub fn of(run: Journal, fates: [Fate]) -> BySize {
  require fates.size == run.departures.size

  var outbound = Map<Int, SizeRow>(), back = Map<Int, SizeRow>()
  for index, departure in run.departures {
    sent = departure.probe
    edit probes = outbound.get_or_insert(sent.size, SizeRow { size: sent.size })
    edit replies = back.get_or_insert(sent.reply_size, SizeRow { size: sent.reply_size })
    match fates[index] {
      :answered => {
        probes.arrived += 1
        replies.arrived += 1
      }
      :lost_returning => {
        probes.arrived += 1
        replies.lost += 1
      }
      :lost_outbound => probes.lost += 1  // There was no reply to lose.
      :lost_unassigned => {
        probes.unproved += 1
        replies.unproved += 1
      }
    }
  }

  for sent in run.unsent {
    outbound.get_or_insert(sent.size, SizeRow { size: sent.size }).refused += 1
  }

  BySize {
    outbound: outbound.values().sorted_by(row => row.size),
    back: back.values().sorted_by(row => row.size),
  }
}

// The largest size that got through, and the next that's known to have failed.
pub data Limit { passed: Int, failed: Int }

// Returns none unless some size got through and a larger one is known not to have.
pub fn apparent_limit(rows: [SizeRow]) -> Limit? {
  passed = (try rows.last_where(row => row.arrived > 0)).size
  failed = try rows.first_where(
    row => row.size > passed and row.unproved == 0 and (row.lost > 0 or row.refused > 0)
  )
  Limit { passed, failed: failed.size }
}
