// Counts the packets that were reordered, duplicated or damaged in each direction.
import ./journal { Heard, Journal, Sent }
import ./periods { Period, whole_run }
import ./wire { Reply }

// These are counted from the replies that came back, so they leave out any whose reply was lost.
pub data Mishaps { reordered: Int = 0, duplicated: Int = 0, damaged: Int = 0 }

pub data PathMishaps { outbound: Mishaps = Mishaps {}, back: Mishaps = Mishaps {} }

// Counts what a reply says of its probe's way out.
fn PathMishaps.add_outbound(edit self, probe: Sent, reply: Reply) {
  if reply.receipt.is_duplicate {
    @outbound.duplicated += 1
  } else if reply.receipt.seen.newest != reply.number {
    @outbound.reordered += 1
  }

  if reply.damage.count > 0 or reply.probe_size != probe.size { @outbound.damaged += 1 }
}

fn was_damaged_on_way_back(probe: Sent, heard: Heard) -> Bool {
  // A probe that was cut short gets a shorter reply, which isn't the return path's doing.
  reflected_size = min(Int(probe.reply_size), Int(heard.reply.probe_size))
  heard.damaged_bytes > 0 or heard.size != reflected_size
}

// Only the covered probes' packets are counted, but any other may have overtaken them.
pub fn of(run: Journal, period: Period = whole_run) -> PathMishaps {
  probes = Map.of(run.departures, departure => (departure.probe.number, departure.probe))
  var found = PathMishaps {}, serials = Set<(u64, u64)>(), highest_serials = Map<u64, u64>()
  for heard in run.replies {
    // The probes that open and close a run aren't measured.
    probe = probes.get(heard.reply.number) else continue
    is_covered = period.covers(probe.at)
    if is_covered and was_damaged_on_way_back(probe, heard) { found.back.damaged += 1 }

    receipt = heard.reply.receipt
    if not serials.add((receipt.epoch, receipt.serial)) {
      if is_covered { found.back.duplicated += 1 }
      continue
    }

    // Going by the reflector's order keeps the way out from being counted again on the way back.
    edit highest = highest_serials.get_or_insert(receipt.epoch, receipt.serial)
    highest = max(highest, receipt.serial)
    if not is_covered { continue }
    if receipt.serial < highest { found.back.reordered += 1 }
    found.add_outbound(probe, heard.reply)
  }

  found
}
