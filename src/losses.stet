// Decides in which direction each unanswered probe was lost.
import ./journal { Departure, Heard, Journal }
import ./seen { map_size }

pub table Fate    | label: Str {
  answered        | "answered"
  lost_outbound   | "lost on the way out"
  lost_returning  | "lost on the way back"
  lost_unassigned | "lost, direction unproved"
}

// Returns what the reply at `index` proves about a probe that has no reply of its own.
fn verdict_of(replies: [Heard], index: Int, departure: Departure) -> Fate {
  if index < departure.replies_before { return :lost_unassigned }
  receipt = replies[index].reply.receipt
  match receipt.seen.finding(departure.probe.number) {
    :arrived => :lost_returning
    // A reflector that has restarted since the probe left may have answered it, and forgotten.
    :missed if receipt.epoch == epoch_at(replies, departure) => :lost_outbound
    :missed | :unsettled => :lost_unassigned
  }
}

// Returns the reflector's epoch, as the caller last heard it before the probe left.
fn epoch_at(replies: [Heard], departure: Departure) -> u64? {
  replies.get(departure.replies_before - 1)?.reply.receipt.epoch
}

// The positions of a journal's replies, by the newest number in their maps.
type MapIndex = Map<u32, List<Int>>

fn assign_loss(replies: [Heard], maps: MapIndex, departure: Departure) -> Fate {
  var fate: Fate = :lost_unassigned
  for age in 0..map_size {
    for index in maps.get(departure.probe.number +% u32(age)) else continue {
      match verdict_of(replies, index, departure) {
        :lost_returning => return :lost_returning  // An arrival in any epoch outweighs a gap.
        :lost_outbound => fate = :lost_outbound
        :answered | :lost_unassigned => {}
      }
    }
  }

  fate
}

// Returns the fate of each of the journal's departures.
pub fn fates(run: Journal) -> List<Fate> {
  answered = Set.of(run.replies.map(heard => heard.reply.number))
  var maps = MapIndex()
  for index, heard in run.replies {
    maps.get_or_insert(heard.reply.receipt.seen.newest, []).push(index)
  }

  run.departures.map(departure => {
    if answered.has(departure.probe.number) {
      Fate.answered
    } else {
      assign_loss(run.replies, maps, departure)
    }
  })
}
