// Decides in which direction each unanswered probe was lost.
import ./journal { Departure, Entry, Heard, Journal, probes_in, replies_in }
import ./seen { map_size }

pub table Fate  | label: Str {
  answered      | "answered"
  lost_outbound | "lost on the way out"
  lost_back     | "lost on the way back"
  lost_unproved | "lost, direction unproved"
}

// Whether a reply that came after the probe left shows that it arrived.
spec fn is_shown_to_arrive(replies: [Heard], departure: Departure) -> Bool {
  any index in departure.replies_before..replies.size {
    replies[index].reply.receipt.seen.finding(departure.probe.number) is :arrived
  }
}

// Whether a reply that came after the probe left shows that it was missed, in an epoch that had
// already begun before it left.
spec fn is_shown_to_be_missed(replies: [Heard], departure: Departure) -> Bool {
  any index in departure.replies_before..replies.size {
    replies[index].reply.receipt.seen.finding(departure.probe.number) is :missed
      and departure.replies_before > 0
      and replies[departure.replies_before - 1].reply.receipt.epoch
        == replies[index].reply.receipt.epoch
  }
}

// The fate that README.md's rules give a probe.
pub spec fn fate_of(replies: [Heard], departure: Departure) -> Fate {
  if replies.any(heard => heard.reply.number == departure.probe.number) { return :answered }
  if is_shown_to_arrive(replies, departure) { return :lost_back }
  if is_shown_to_be_missed(replies, departure) { :lost_outbound } else { :lost_unproved }
}

// Whether there's a fate for each departure, which is `answered` just if the journal has a reply to
// it.
pub spec fn tells_answered(found: [Fate], run: Journal) -> Bool {
  found.size == run.departures.size and every index, departure in run.departures {
    (found[index] is :answered)
      == run.replies.any(heard => heard.reply.number == departure.probe.number)
  }
}

// Returns what the reply at `index` proves about a probe that has no reply of its own.
fn verdict_of(replies: [Heard], index: Int, departure: Departure) -> Fate {
  if index < departure.replies_before { return :lost_unproved }
  receipt = replies[index].reply.receipt
  match receipt.seen.finding(departure.probe.number) {
    :arrived => :lost_back
    // In another epoch, the probe may have been answered before a restart, or at another address.
    :missed if receipt.epoch == epoch_at(replies, departure) => :lost_outbound
    :missed | :unknown => :lost_unproved
  }
}

// Returns the reflector's epoch, as the caller last heard it before the probe left.
pub fn epoch_at(replies: [Heard], departure: Departure) -> u64? {
  replies.get(departure.replies_before - 1)?.reply.receipt.epoch
}

// The positions of a journal's replies, by the newest number in their maps.
type MapIndex = Map<u32, List<Int>>

// Whether the index lists all of these replies, and no position beyond them.
spec fn is_index_of(maps: MapIndex, replies: [Heard]) -> Bool {
  (every index, heard in replies {
    maps.get(heard.reply.receipt.seen.newest) is some(listed) and listed.has(index)
  })
    and every _, listed in maps {
      every index in listed { 0 <= index < replies.size }
    }
}

fn index_maps(replies: [Heard]) -> MapIndex {
  claim is_index_of(result, replies)

  var maps = MapIndex()
  for index, heard in replies {
    invariant is_index_of(maps, replies[..index])

    maps.get_or_insert(heard.reply.receipt.seen.newest, []).push(index)
  }

  maps
}

// Whether `fate` takes in all that the reply at `index` proves.
spec fn allows_for(fate: Fate, replies: [Heard], index: Int, departure: Departure) -> Bool {
  match verdict_of(replies, index, departure) {
    :lost_back => false
    :lost_outbound => fate is :lost_outbound
    :answered | :lost_unproved => true
  }
}

fn assign_loss(replies: [Heard], maps: MapIndex, departure: Departure) -> Fate {
  proved require is_index_of(maps, replies)
  claim result is not :answered
  claim (result is :lost_back) == is_shown_to_arrive(replies, departure)
  claim if result is not :lost_back {
    (result is :lost_outbound) == is_shown_to_be_missed(replies, departure)
  }

  var fate: Fate = :lost_unproved
  for age in 0..map_size {
    invariant every index, heard in replies {
      if heard.reply.receipt.seen.age(departure.probe.number) < age {
        allows_for(fate, replies, index, departure)
      }
    }

    listed = maps.get(departure.probe.number +% u32(age)) else continue
    spec earlier = fate
    for at, index in listed {
      invariant if earlier is :lost_outbound { fate is :lost_outbound }
      invariant every done in listed[..at] { allows_for(fate, replies, done, departure) }

      match verdict_of(replies, index, departure) {
        :lost_back => return :lost_back  // An arrival in any epoch outweighs a miss.
        :lost_outbound => fate = :lost_outbound
        :answered | :lost_unproved => {}
      }
    }
  }

  fate
}

// Returns the fate of each of the journal's departures.
pub fn fates(run: Journal) -> List<Fate> {
  claim tells_answered(result, run)

  // A loss is assigned to one direction only when a later reply proves it.
  claim every index, departure in run.departures {
    if result[index] is :lost_back { is_shown_to_arrive(run.replies, departure) }
  }

  claim every index, departure in run.departures {
    if result[index] is :lost_outbound { is_shown_to_be_missed(run.replies, departure) }
  }

  // Every loss that a later reply proves is assigned.
  claim result == run.departures.map(departure => fate_of(run.replies, departure))

  answered = Set.of(run.replies.map(heard => heard.reply.number))
  maps = index_maps(run.replies)
  run.departures.map(departure => {
    if answered.has(departure.probe.number) {
      Fate.answered
    } else {
      assign_loss(run.replies, maps, departure)
    }
  })
}

// Whether a line below the probe's own has a reply whose map marks it.
spec fn is_marked_later(entries: [Entry], line: Int, number: u32) -> Bool {
  any later in line + 1..entries.size {
    entries.get(later) is some(:heard(heard))
      and heard.reply.receipt.seen.finding(number) is :arrived
  }
}

// Whether a line below the probe's own has a reply whose map gives up on it, in the epoch of the
// last reply above it.
spec fn is_given_up_later(entries: [Entry], line: Int, number: u32) -> Bool {
  0 <= line < entries.size
    and replies_in(entries[..line]).last() is some(previous)
    and any later in line + 1..entries.size {
      entries[later] is :heard(heard)
        and heard.reply.receipt.seen.finding(number) is :missed
        and heard.reply.receipt.epoch == previous.reply.receipt.epoch
    }
}

// The same rules, by the order of the journal's lines alone, so that "later" needs no trust.
pub proof fn later_means_a_later_line(run: Journal, line: Int) {
  require 0 <= line < run.entries.size
  claim if run.entries[line] is :sent(probe) {
    departure = run.departures[probes_in(run.entries[..line]).size]
    is_shown_to_arrive(run.replies, departure) == is_marked_later(run.entries, line, probe.number)
      and is_shown_to_be_missed(run.replies, departure)
        == is_given_up_later(run.entries, line, probe.number)
  }
}
