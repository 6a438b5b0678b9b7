// Settles, by the received counts, the losses that a long outage hides from every map.
import ./hidden_probes {
  Neighbors, are_neighbors, has_every_line, hidden_arrivals, hidden_count, hides,
  hides_opening_probe, lays_claim, may_count_opening_probe, neighbors_in, speaks_for, take_hidden,
  unmarked_arrivals,
}
import ./journal { Journal }
import ./losses { Fate }

// The probes that are hidden between two replies. Nobody knows which arrived, only how many.
pub data Gap {
  hidden: Size,   // N, in README.md
  arrived: Size,  // K
} where arrived <= hidden

// What the maps and the counts prove about each of a journal's departures.
pub type Verdicts {
  pub readonly fates: List<Fate>,  // by the maps alone
  pub readonly gaps: List<Gap>,
  pub readonly gap_of: List<Size?>,                // the gap that settles each one, if any does
  pub readonly pairs: ProofOnly<List<Neighbors>>,  // the replies around each gap
}
  claim @gap_of.size == @fates.size and @pairs.size == @gaps.size
  claim every at, gap in @gaps { gap.hidden == held(@gap_of, at) }

  // Counts never change a verdict that a map gave.
  claim every index, found in @gap_of {
    if found is some(at) { at < @gaps.size and @fates[index] is :lost_unproved }
  }

// How many of these departures the gap at `at` settles.
pub spec fn held(gap_of: [Size?], at: Int) -> Int {
  gap_of.count(found => found is some(gap) and gap == at)
}

// Whether two replies meet all of README.md's conditions but that K is at most N, and give this K.
pub spec fn gives_count(run: Journal, fates: [Fate], pair: Neighbors, arrived: Int) -> Bool {
  if not are_neighbors(run.replies, pair) { return false }
  (a, b) = (run.replies[pair.earlier].reply.receipt, run.replies[pair.later].reply.receipt)
  0 <= arrived == hidden_arrivals(a, b)
    and has_every_line(run, a.seen, b.seen)
    and (arrived == 0 or not hides_opening_probe(run, a.seen, b.seen))
    and every index, each in run.departures {
      if hides(run, pair, each.probe.number) {
        fates.get(index) == :lost_unproved and speaks_for(run.replies, pair, each)
      }
    }
}

// Whether the conditions hold for two replies, and no others lay claim to a probe that they hide,
// which takes maps that run backward.
pub spec fn can_settle(run: Journal, fates: [Fate], pair: Neighbors) -> Bool {
  if not are_neighbors(run.replies, pair) { return false }
  (a, b) = (run.replies[pair.earlier].reply.receipt, run.replies[pair.later].reply.receipt)
  gives_count(run, fates, pair, hidden_arrivals(a, b))
    and hidden_arrivals(a, b) <= hidden_count(run, pair)
    and every other: Neighbors {
      every each in run.departures {
        if lays_claim(run, other, each) and hides(run, pair, each.probe.number) { other == pair }
      }
    }
}

pub spec fn is_settled(run: Journal, gap_of: [Size?], pair: Neighbors) -> Bool {
  every index, each in run.departures {
    if hides(run, pair, each.probe.number) { gap_of.get(index) is some(some(_)) }
  }
}

pub fn settle(run: Journal) -> Verdicts {
  claim result.fates == run.departures.map(each => losses.fate_of(run.replies, each))
  claim losses.tells_answered(result.fates, run)

  // Each gap is all the probes that two replies hide, and meets the conditions.
  claim every at, gap in result.gaps {
    gives_count(run, result.fates, result.pairs[at], gap.arrived)
  }

  claim every at, pair in result.pairs {
    every index, each in run.departures {
      (result.gap_of[index] == Size(at)) == hides(run, pair, each.probe.number)
    }
  }

  // All that can be settled is.
  claim every pair: Neighbors {
    if can_settle(run, result.fates, pair) { is_settled(run, result.gap_of, pair) }
  }

  claim never panics

  fates = losses.fates(run)
  refused = Set.of(run.unsent.map(probe => probe.number))
  var is_open = fates.map(fate => fate is :lost_unproved)
  var gaps = List<Gap>(), gap_of: List<Size?> = List.filled(fates.size, none)
  spec var pairs: [Neighbors] = []
  neighbors = neighbors_in(run.replies)
  for turn, pair in neighbors {
    invariant is_open.size == gap_of.size == fates.size and pairs.size == gaps.size
    invariant every index, found in gap_of {
      (if is_open[index] { found is none and fates[index] is :lost_unproved })
        and if found is some(at) { at < gaps.size and fates[index] is :lost_unproved }
    }

    // A later pair leaves each gap with just the probes that its own pair hides.
    invariant every at, done in pairs {
      every index, each in run.departures {
        (gap_of[index] == Size(at)) == hides(run, done, each.probe.number)
      }
    }

    invariant every index, each in run.departures {
      if fates[index] is :lost_unproved and not is_open[index] {
        any done in 0..turn { lays_claim(run, neighbors[done], each) }
      }
    }

    invariant every done in 0..turn {
      if can_settle(run, fates, neighbors[done]) { is_settled(run, gap_of, neighbors[done]) }
    }

    hidden = take_hidden(run, refused, pair, edit is_open) else continue
    if hidden.is_empty() { continue }
    earlier = run.replies[pair.earlier].reply.receipt
    later = run.replies[pair.later].reply.receipt
    arrived = unmarked_arrivals(earlier, later)
    if arrived < 0 or arrived > hidden.size { continue }
    if arrived > 0 and may_count_opening_probe(run, earlier.seen, later.seen) { continue }

    assign(edit gap_of, hidden, gaps.size)
    gaps.push(Gap { hidden: hidden.size, arrived })
    spec pairs = pairs + [pair]
  }

  Verdicts { fates, gaps, gap_of, pairs: proof_only(pairs) }
}

fn assign(edit gap_of: [Size?], hidden: [Size], gap: Size) {
  proved require hidden.all_distinct(index => index)
  proved require every index in hidden { index < gap_of.size and gap_of[index] is none }
  claim every index, found in gap_of {
    found == if hidden.has(index) { gap } else { (old gap_of)[index] }
  }

  claim every at: Int {
    held(gap_of, at) == held(old gap_of, at) + if at == gap { hidden.size } else { 0 }
  }

  claim never panics

  for index in hidden { gap_of[index] = gap }
}

// Returns the fate that all of a gap's probes share. If they differ, nobody knows which had which.
pub fn Gap.fate(self) -> Fate {
  if @arrived == 0 {
    :lost_outbound
  } else if @arrived == @hidden {
    :lost_back
  } else {
    :lost_unproved
  }
}

// Returns each departure's fate, as far as the maps and the counts prove it of that very probe.
pub fn Verdicts.known_fates(self) -> List<Fate> {
  claim result.size == @fates.size
  claim every index, fate in result {
    fate == match @gap_of[index] {
      some(at) if @gaps[at].arrived == 0 => :lost_outbound
      some(at) if @gaps[at].arrived == @gaps[at].hidden => :lost_back
      else => @fates[index]
    }
  }

  claim never panics

  List.filled_by(@fates.size, index => {
    if @gap_of[index] is some(gap) { @gaps[gap].fate() } else { @fates[index] }
  })
}
