// Facts about counting that the proofs in counts.stet use.
part of counts

proof fn counts_its_members(indexes: [Size], all: [Departure], is_member: fn(Departure) -> Bool) {
  require indexes.all_distinct(index => index) and every index in indexes { index < all.size }
  require every index, each in all { indexes.has(index) == is_member(each) }
  claim indexes.size == all.count(is_member)

  counts_its_first_members(indexes, all, is_member, all.size)
}

proof fn counts_its_first_members(
  indexes: [Size],
  all: [Departure],
  is_member: fn(Departure) -> Bool,
  end: Int,
) {
  require indexes.all_distinct(index => index) and 0 <= end <= all.size
  require every index, each in all { indexes.has(index) == is_member(each) }
  claim indexes.count(index => index < end) == all[..end].count(is_member)
  decreases end

  if end > 0 { counts_its_first_members(indexes, all, is_member, end - 1) }
}

proof fn one_more_departure(gaps: [Gap], among: [Size?], found: Size?) {
  require if found is some(at) { at < gaps.size }
  claim every at: Int {
    held(among + [found], at) == held(among, at) + Int(found is some(gap) and gap == at)
  }

  claim added_outbound(gaps, among + [found])
    == added_outbound(gaps, among) + Int(found is some(at) and held(among, at) >= gaps[at].arrived)
  claim added_back(gaps, among + [found])
    == added_back(gaps, among)
      + Int(found is some(at) and held(among, at) >= gaps[at].hidden - gaps[at].arrived)

  if found is some(changed) {
    sum_differs_at(
      range_list(0, gaps.size),
      changed,
      at => max(held(among + [found], at) - gaps[at].arrived, 0),
      at => max(held(among, at) - gaps[at].arrived, 0),
    )
    sum_differs_at(
      range_list(0, gaps.size),
      changed,
      at => max(held(among + [found], at) - (gaps[at].hidden - gaps[at].arrived), 0),
      at => max(held(among, at) - (gaps[at].hidden - gaps[at].arrived), 0),
    )
  }
}

spec fn all_held(among: [Size?], gaps: Int) -> Int {
  range_list(0, gaps).sum(at => held(among, at))
}

proof fn each_is_held_once(among: [Size?], gaps: Int) {
  require gaps >= 0
  claim all_held(among, gaps) == among.count(found => found is some(at) and at < gaps)
}

proof fn a_prefix_holds_no_more(among: [Size?], end: Int) {
  require 0 <= end <= among.size
  claim every at: Int { held(among[..end], at) <= held(among, at) }
}

proof fn a_selection_holds_no_more(gap_of: [Size?], selection: [Size], end: Int) {
  require 0 <= end <= gap_of.size and is_selection(selection, end)
  claim every at: Int {
    held(selection.map(index => gap_of[index]), at) <= held(gap_of[..end], at)
  }

  decreases end

  if selection.last() is some(last) {
    earlier = selection[..selection.size - 1]
    a_selection_holds_no_more(gap_of, earlier, last)
  }
}

proof fn each_has_one_fate(fates: [Fate]) {
  claim fates.count_of(:answered)
      + fates.count_of(:lost_outbound)
      + fates.count_of(:lost_back)
      + fates.count_of(:lost_unproved)
    == fates.size
}

// Whether these could be the maps' verdicts on some of a run's departures, and their gaps.
spec fn could_be_selected(gaps: [Gap], fates: [Fate], among: [Size?]) -> Bool {
  among.size == fates.size
    and (every at, gap in gaps { held(among, at) <= gap.hidden })
    and every index, found in among {
      if found is some(at) { at < gaps.size and fates[index] is :lost_unproved }
    }
}

proof fn only_unproved_losses_move(gaps: [Gap], fates: [Fate], among: [Size?]) {
  require could_be_selected(gaps, fates, among)
  claim added_outbound(gaps, among) + added_back(gaps, among) <= fates.count_of(:lost_unproved)

  each_is_held_once(among, gaps.size)
  prove added_outbound(gaps, among) + added_back(gaps, among) <= all_held(among, gaps.size)
}

proof fn whole_gaps_add_up(verdicts: Verdicts) {
  claim added_outbound(verdicts.gaps, verdicts.gap_of)
    == verdicts.gaps.sum(gap => gap.hidden - gap.arrived)
  claim added_back(verdicts.gaps, verdicts.gap_of) == verdicts.gaps.sum(gap => gap.arrived)
}

proof fn each_went_one_way(gaps: [Gap], fates: [Fate], among: [Size?], real: [Fate], at: Int) {
  require could_be_selected(gaps, fates, among) and maps_allow(fates, real)
  claim held(among, at)
    == held(only(:lost_outbound, real, among), at) + held(only(:lost_back, real, among), at)
}

// Whether no gap has more of these departures' real losses in either direction than its counts say.
spec fn counts_allow(gaps: [Gap], among: [Size?], real: [Fate]) -> Bool {
  every at, gap in gaps {
    held(only(:lost_outbound, real, among), at) <= gap.hidden - gap.arrived
      and held(only(:lost_back, real, among), at) <= gap.arrived
  }
}

proof fn counts_allow_the_whole(verdicts: Verdicts, real: [Fate]) {
  require verdicts.allow(real)
  claim counts_allow(verdicts.gaps, verdicts.gap_of, real)
}

proof fn a_selection_had_no_more(fate: Fate, real: [Fate], gap_of: [Size?], selection: [Size]) {
  require real.size == gap_of.size and is_selection(selection, real.size)

  spec whole = only(fate, real, gap_of)
  spec selected =
    only(fate, selection.map(index => real[index]), selection.map(index => gap_of[index]))
  claim every at: Int { held(selected, at) <= held(whole, at) }

  a_selection_holds_no_more(whole, selection, whole.size)
}

proof fn gaps_prove_no_more_than_they_had(
  gaps: [Gap],
  fates: [Fate],
  among: [Size?],
  real: [Fate],
) {
  require could_be_selected(gaps, fates, among)
    and maps_allow(fates, real)
    and counts_allow(gaps, among, real)
  claim fates.count_of(:lost_outbound) + added_outbound(gaps, among)
    <= real.count_of(:lost_outbound)
  claim fates.count_of(:lost_back) + added_back(gaps, among) <= real.count_of(:lost_back)

  (out, back) = (only(:lost_outbound, real, among), only(:lost_back, real, among))
  prove every at, gap in gaps {
    held(among, at) - gap.arrived <= held(out, at)
      and held(among, at) - (gap.hidden - gap.arrived) <= held(back, at)
  } by {
    each_went_one_way(gaps, fates, among, real, at)
  }

  // So the gaps add no more than their probes really lost in each direction.
  prove added_outbound(gaps, among) <= all_held(out, gaps.size)
  prove added_back(gaps, among) <= all_held(back, gaps.size)
  gaps_and_maps_share_no_probe(gaps, fates, among, real, :lost_outbound)
  gaps_and_maps_share_no_probe(gaps, fates, among, real, :lost_back)  // in either direction
}

proof fn gaps_and_maps_share_no_probe(
  gaps: [Gap],
  fates: [Fate],
  among: [Size?],
  real: [Fate],
  fate: Fate,
) {
  require could_be_selected(gaps, fates, among)
    and maps_allow(fates, real)
    and fate is not :lost_unproved
  claim fates.count_of(fate) + all_held(only(fate, real, among), gaps.size) <= real.count_of(fate)

  each_is_held_once(only(fate, real, among), gaps.size)
}

proof fn one_way_gaps_move_each_probe(
  gaps: [Gap],
  fates: [Fate],
  among: [Size?],
  known: [Fate],
  end: Int,
) {
  require could_be_selected(gaps, fates, among) and 0 <= end <= fates.size == known.size
  require every gap in gaps { gap.arrived == 0 or gap.arrived == gap.hidden }
  require every index, fate in known {
    fate == if among[index] is some(at) { gaps[at].fate() } else { fates[index] }
  }

  spec out = added_outbound(gaps, among[..end])
  spec back = added_back(gaps, among[..end])
  claim known[..end].count_of(:answered) == fates[..end].count_of(:answered)
  claim known[..end].count_of(:lost_outbound) == fates[..end].count_of(:lost_outbound) + out
  claim known[..end].count_of(:lost_back) == fates[..end].count_of(:lost_back) + back
  claim known[..end].count_of(:lost_unproved) == fates[..end].count_of(:lost_unproved) - out - back

  decreases end

  if end > 0 {
    one_way_gaps_move_each_probe(gaps, fates, among, known, end - 1)
    one_more_departure(gaps, among[..end - 1], among[end - 1])
    prove among[..end] == among[..end - 1] + [among[end - 1]]
    a_prefix_holds_no_more(among, end)
  }
}
