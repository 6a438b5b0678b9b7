// Facts about counting that the proofs in fairness.stet use.
part of totals

proof fn each_went_one_way(gaps: [Gap], fates: [Fate], among: [Size?], real: [Fate], at: Int) {
  require could_be_selected(gaps, fates, among) and maps_allow(fates, real)
  claim held(among, at)
    == held(only(:lost_outbound, real, among), at) + held(only(:lost_back, real, among), at)
}

// Whether no gap has more of these departures' real losses in either direction than its counts say.
spec fn counts_allow(gaps: [Gap], among: [Size?], real: [Fate]) -> Bool {
  every at, gap in gaps {
    held(only(:lost_outbound, real, among), at) <= gap.hidden - gap.arrived
      and held(only(:lost_back, real, among), at) <= gap.arrived
  }
}

proof fn counts_allow_the_whole(verdicts: Verdicts, real: [Fate]) {
  require could_have_happened(verdicts, real)
  claim counts_allow(verdicts.gaps, verdicts.gap_of, real)
}

proof fn a_selection_had_no_more(fate: Fate, real: [Fate], gap_of: [Size?], selection: [Size]) {
  require real.size == gap_of.size and is_selection(selection, real.size)

  spec whole = only(fate, real, gap_of)
  spec selected =
    only(fate, selection.map(index => real[index]), selection.map(index => gap_of[index]))
  claim every at: Int { held(selected, at) <= held(whole, at) }

  a_selection_holds_no_more(whole, selection, whole.size)
}

proof fn gaps_prove_no_more_than_they_had(
  gaps: [Gap],
  fates: [Fate],
  among: [Size?],
  real: [Fate],
) {
  require could_be_selected(gaps, fates, among)
    and maps_allow(fates, real)
    and counts_allow(gaps, among, real)
  claim fates.count_of(:lost_outbound) + added_outbound(gaps, among)
    <= real.count_of(:lost_outbound)
  claim fates.count_of(:lost_back) + added_back(gaps, among) <= real.count_of(:lost_back)

  (out, back) = (only(:lost_outbound, real, among), only(:lost_back, real, among))
  prove every at, gap in gaps {
    held(among, at) - gap.arrived <= held(out, at)
      and held(among, at) - (gap.hidden - gap.arrived) <= held(back, at)
  } by {
    each_went_one_way(gaps, fates, among, real, at)
  }

  // So the gaps add no more than their probes really lost in each direction.
  prove added_outbound(gaps, among) <= all_held(out, gaps.size)
  prove added_back(gaps, among) <= all_held(back, gaps.size)
  gaps_and_maps_share_no_probe(gaps, fates, among, real, :lost_outbound)
  gaps_and_maps_share_no_probe(gaps, fates, among, real, :lost_back)  // in either direction
}

proof fn gaps_and_maps_share_no_probe(
  gaps: [Gap],
  fates: [Fate],
  among: [Size?],
  real: [Fate],
  fate: Fate,
) {
  require could_be_selected(gaps, fates, among)
    and maps_allow(fates, real)
    and fate is not :lost_unproved
  claim fates.count_of(fate) + all_held(only(fate, real, among), gaps.size) <= real.count_of(fate)

  each_is_held_once(only(fate, real, among), gaps.size)
}

proof fn a_prefix_holds_no_more(among: [Size?], end: Int) {
  require 0 <= end <= among.size
  claim every at: Int { held(among[..end], at) <= held(among, at) }
}

proof fn one_way_gaps_move_each_probe(
  gaps: [Gap],
  fates: [Fate],
  among: [Size?],
  known: [Fate],
  end: Int,
) {
  require could_be_selected(gaps, fates, among) and 0 <= end <= fates.size == known.size
  require every gap in gaps { gap.arrived == 0 or gap.arrived == gap.hidden }
  require every index, fate in known {
    fate == if among[index] is some(at) { gaps[at].fate() } else { fates[index] }
  }

  spec out = added_outbound(gaps, among[..end])
  spec back = added_back(gaps, among[..end])
  claim known[..end].count_of(:answered) == fates[..end].count_of(:answered)
  claim known[..end].count_of(:lost_outbound) == fates[..end].count_of(:lost_outbound) + out
  claim known[..end].count_of(:lost_back) == fates[..end].count_of(:lost_back) + back
  claim known[..end].count_of(:lost_unproved) == fates[..end].count_of(:lost_unproved) - out - back

  decreases end

  if end > 0 {
    one_way_gaps_move_each_probe(gaps, fates, among, known, end - 1)
    one_more_departure(gaps, among[..end - 1], among[end - 1])
    prove among[..end] == among[..end - 1] + [among[end - 1]]
    a_prefix_holds_no_more(among, end)
  }
}
