// Decides in which direction each unanswered probe was lost.
import ./journal { Departure, Heard, Journal }
import ./seen { map_size }

pub table Fate    | label: Str {
  answered        | "answered"
  lost_outbound   | "lost on the way out"
  lost_returning  | "lost on the way back"
  lost_unassigned | "lost, direction unproved"
}

// Whether a reply that came after the probe left shows that it arrived.
spec fn is_shown_to_arrive(replies: [Heard], departure: Departure) -> Bool {
  any index in departure.replies_before..replies.size {
    replies[index].reply.receipt.seen.finding(departure.probe.number) is :arrived
  }
}

// Whether a reply that came after the probe left shows that it was missed, by a count that was
// already being kept before it left.
spec fn is_shown_to_be_missed(replies: [Heard], departure: Departure) -> Bool {
  any index in departure.replies_before..replies.size {
    replies[index].reply.receipt.seen.finding(departure.probe.number) is :missed
      and departure.replies_before > 0
      and replies[departure.replies_before - 1].reply.receipt.epoch
        == replies[index].reply.receipt.epoch
  }
}

// Returns what the reply at `index` proves about a probe that has no reply of its own.
fn verdict_of(replies: [Heard], index: Int, departure: Departure) -> Fate {
  if index < departure.replies_before { return :lost_unassigned }
  receipt = replies[index].reply.receipt
  match receipt.seen.finding(departure.probe.number) {
    :arrived => :lost_returning
    // A reflector that has restarted since the probe left may have answered it, and forgotten.
    :missed if receipt.epoch == epoch_at(replies, departure) => :lost_outbound
    :missed | :unsettled => :lost_unassigned
  }
}

// Returns the reflector's epoch, as the caller last heard it before the probe left.
fn epoch_at(replies: [Heard], departure: Departure) -> u64? {
  replies.get(departure.replies_before - 1)?.reply.receipt.epoch
}

// The positions of a journal's replies, by the newest number in their maps.
type MapIndex = Map<u32, List<Int>>

fn assign_loss(replies: [Heard], maps: MapIndex, departure: Departure) -> Fate {
  claim result is not :answered
  claim if result is :lost_returning { is_shown_to_arrive(replies, departure) }
  claim if result is :lost_outbound { is_shown_to_be_missed(replies, departure) }

  var fate: Fate = :lost_unassigned
  for age in 0..map_size {
    for index in maps.get(departure.probe.number +% u32(age)) else continue {
      match verdict_of(replies, index, departure) {
        :lost_returning => return :lost_returning  // An arrival in any epoch outweighs a gap.
        :lost_outbound => fate = :lost_outbound
        :answered | :lost_unassigned => {}
      }
    }
  }

  fate
}

// Returns the fate of each of the journal's departures.
pub fn fates(run: Journal) -> List<Fate> {
  claim result.size == run.departures.size
  claim every index, departure in run.departures {
    (result[index] is :answered)
      == run.replies.any(heard => heard.reply.number == departure.probe.number)
  }

  // A loss is assigned to one direction only when a later reply proves it.
  claim every index, departure in run.departures {
    if result[index] is :lost_returning { is_shown_to_arrive(run.replies, departure) }
  }

  claim every index, departure in run.departures {
    if result[index] is :lost_outbound { is_shown_to_be_missed(run.replies, departure) }
  }

  answered = Set.of(run.replies.map(heard => heard.reply.number))
  var maps = MapIndex()
  for index, heard in run.replies {
    maps.get_or_insert(heard.reply.receipt.seen.newest, []).push(index)
  }

  run.departures.map(departure => {
    if answered.has(departure.probe.number) {
      Fate.answered
    } else {
      assign_loss(run.replies, maps, departure)
    }
  })
}
