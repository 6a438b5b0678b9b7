// Decides whether each probe, and each reply, got through at its full size.
import ./journal { Heard, Journal, Sent }
import ./losses { Fate }
import ./wire { DatagramSize }

// What became of a packet in one direction. One that's left out says nothing about that direction.
pub type Passage = arrived | cut_short | lost | unproved | left_out

// Each list has a passage for each of a journal's departures.
pub data Passages { outbound: List<Passage>, back: List<Passage> }

// Whether a reply to a probe shows that at least `size` of its bytes reached the reflector.
spec fn has_reached(replies: [Heard], number: u32, size: Int) -> Bool {
  replies.any(heard => heard.reply.number == number and heard.reply.probe_size >= size)
}

// Whether such a reply also came back with that many bytes.
spec fn has_come_back(replies: [Heard], number: u32, size: Int) -> Bool {
  replies.any(heard => {
    heard.reply.number == number and heard.reply.probe_size >= size and heard.size >= size
  })
}

spec fn has_cut_probe(run: Journal, fates: [Fate], size: Int) -> Bool {
  any index, departure in run.departures {
    departure.probe.size == size
      and fates.get(index) == :answered
      and not has_reached(run.replies, departure.probe.number, size)
  }
}

// The passages that README.md's rules give a probe and its reply.
spec fn outbound_passage(run: Journal, fates: [Fate], probe: Sent, fate: Fate) -> Passage {
  match fate {
    :answered if has_reached(run.replies, probe.number, probe.size) => :arrived
    :answered => :cut_short
    :lost_back => if has_cut_probe(run, fates, probe.size) { :unproved } else { :arrived }
    :lost_outbound => :lost
    :lost_unproved => :unproved
  }
}

spec fn back_passage(run: Journal, fates: [Fate], probe: Sent, fate: Fate) -> Passage {
  match fate {
    :answered if has_come_back(run.replies, probe.number, probe.reply_size) => :arrived
    :answered if has_reached(run.replies, probe.number, probe.reply_size) => :cut_short
    :answered | :lost_outbound => :left_out
    :lost_back => if has_cut_probe(run, fates, probe.size) { :unproved } else { :lost }
    :lost_unproved => :unproved
  }
}

pub spec fn Passages.describes(self, run: Journal, fates: [Fate]) -> Bool {
  @outbound.size == @back.size == fates.size == run.departures.size
    and every index, departure in run.departures {
      @outbound[index] == outbound_passage(run, fates, departure.probe, fates[index])
        and @back[index] == back_passage(run, fates, departure.probe, fates[index])
    }
}

// The most bytes that any one reply to a probe shows to have crossed.
data Reach { outbound: u16 = 0, both_ways: u16 = 0 }

spec fn is_reach_of(reach: Reach, replies: [Heard], number: u32) -> Bool {
  every size: DatagramSize {
    (reach.outbound >= size) == has_reached(replies, number, size)
      and (reach.both_ways >= size) == has_come_back(replies, number, size)
  }
}

spec fn are_reaches_of(reaches: [Reach], run: Journal) -> Bool {
  reaches.size == run.departures.size and every index, departure in run.departures {
    is_reach_of(reaches[index], run.replies, departure.probe.number)
  }
}

// Returns the reach of each of the journal's departures.
fn reaches_in(run: Journal) -> List<Reach> {
  claim are_reaches_of(result, run)

  var by_number = Map<u32, Reach>()
  by_number.reserve(run.replies.size)
  for index, heard in run.replies {
    invariant every number: u32 {
      is_reach_of(by_number.get(number) else Reach {}, run.replies[..index], number)
    }

    edit reach = by_number.get_or_insert(heard.reply.number, Reach {})
    reach.outbound = max(reach.outbound, heard.reply.probe_size)
    reach.both_ways = max(reach.both_ways, min(heard.reply.probe_size, u16(heard.size)))
  }

  run.departures.map(departure => by_number.get(departure.probe.number) else Reach {})
}

// Returns each size at which some answered probe was cut short.
fn cut_sizes_in(run: Journal, fates: [Fate], reaches: [Reach]) -> Set<Int> {
  proved require fates.size == run.departures.size and are_reaches_of(reaches, run)
  claim every size: Int { result.has(size) == has_cut_probe(run, fates, size) }

  var cut_sizes = Set<Int>()
  for index, departure in run.departures {
    invariant every size: Int {
      cut_sizes.has(size) == has_cut_probe(run, fates[..index], size)
    }

    probe = departure.probe
    if fates[index] is :answered and reaches[index].outbound < probe.size {
      cut_sizes.add(probe.size)
    }
  }

  cut_sizes
}

// Returns the passages of a probe and of its reply.
fn judge(probe: Sent, fate: Fate, reach: Reach, cut_sizes: Set<Int>) -> (Passage, Passage) {
  match fate {
    // The reflector had to shorten every reply.
    :answered if reach.outbound < probe.reply_size => (:cut_short, :left_out)
    :answered =>
      (whole_or_cut(reach.outbound, probe.size), whole_or_cut(reach.both_ways, probe.reply_size))
    // Only its own reply could have shown that it was cut as others of its size were. If it was,
    // the way back may never have been given a reply of the size that was ordered.
    :lost_back if cut_sizes.has(probe.size) => (:unproved, :unproved)
    :lost_back => (:arrived, :lost)
    :lost_outbound => (:lost, :left_out)  // There was no reply to lose.
    :lost_unproved => (:unproved, :unproved)
  }
}

fn whole_or_cut(crossed: Int, size: Int) -> Passage {
  if crossed >= size { :arrived } else { :cut_short }
}

pub fn of(run: Journal, fates: [Fate]) -> Passages {
  require fates.size == run.departures.size
  claim result.describes(run, fates)
  claim never panics

  reaches = reaches_in(run)
  cut_sizes = cut_sizes_in(run, fates, reaches)
  var outbound = List<Passage>(), back = List<Passage>()
  for index, departure in run.departures {
    invariant outbound.size == back.size == index
    invariant every done in 0..index {
      earlier = run.departures[done].probe
      outbound[done] == outbound_passage(run, fates, earlier, fates[done])
        and back[done] == back_passage(run, fates, earlier, fates[done])
    }

    (probe_passage, reply_passage) = judge(departure.probe, fates[index], reaches[index], cut_sizes)
    outbound.push(probe_passage)
    back.push(reply_passage)
  }

  Passages { outbound, back }
}
