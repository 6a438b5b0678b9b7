// Counts the packets that were reordered, duplicated or damaged in each direction.
import ./journal { Heard, Journal, Sent }
import ./periods { Period, whole_run }
import ./wire { Receipt, Reply }

// These are counted from the replies that came back, so they leave out any whose reply was lost.
pub data Mishaps { reordered: Int = 0, duplicated: Int = 0, damaged: Int = 0 }

pub data PathMishaps { outbound: Mishaps = Mishaps {}, back: Mishaps = Mishaps {} }

// How one copy of a reply came back. Only a first copy is in order or overtaken.
type Turn = in_order | overtaken | repeated

// The replies that have been heard so far, by epoch and serial. Going by the reflector's order
// keeps the way out from being counted again on the way back.
type ReplyOrder { serials: Set<(u64, u64)> = Set(), highest_serials: Map<u64, u64> = Map() }

fn ReplyOrder.note(edit self, receipt: Receipt) -> Turn {
  if not @serials.add((receipt.epoch, receipt.serial)) { return :repeated }
  edit highest = @highest_serials.get_or_insert(receipt.epoch, receipt.serial)
  highest = max(highest, receipt.serial)
  if receipt.serial < highest { :overtaken } else { :in_order }
}

// Counts what a reply says of its probe's way out.
fn PathMishaps.add_outbound(edit self, probe: Sent, reply: Reply) {
  if reply.receipt.is_duplicate {
    @outbound.duplicated += 1
  } else if reply.receipt.seen.newest != reply.number {
    @outbound.reordered += 1
  }

  if reply.damage.count > 0 or reply.probe_size != probe.size { @outbound.damaged += 1 }
}

// Counts what became of one copy of a reply on the way back.
fn PathMishaps.add_back(edit self, probe: Sent, heard: Heard, turn: Turn) {
  match turn {
    :in_order => {}
    :overtaken => @back.reordered += 1
    :repeated => @back.duplicated += 1
  }

  // A probe that was cut short gets a shorter reply, which isn't the return path's doing.
  reflected_size = min(Int(probe.reply_size), Int(heard.reply.probe_size))
  if heard.damaged_bytes > 0 or heard.size != reflected_size { @back.damaged += 1 }
}

// Only the covered probes' packets are counted, but any other may have overtaken them.
pub fn of(run: Journal, period: Period = whole_run) -> PathMishaps {
  probes = Map.of(run.departures, departure => (departure.probe.number, departure.probe))
  var found = PathMishaps {}, order = ReplyOrder {}
  for heard in run.replies {
    // The probes that open and close a run aren't measured.
    probe = probes.get(heard.reply.number) else continue
    turn = order.note(heard.reply.receipt)
    if not period.covers(probe.at) { continue }

    // Every copy took the way back, but they all tell of the same trip out.
    found.add_back(probe, heard, turn)
    if turn is not :repeated { found.add_outbound(probe, heard.reply) }
  }

  found
}
