// Facts about counting that the proofs in counts.stet use.
part of counts

proof fn counts_its_members(indexes: [Size], all: [Departure], is_member: fn(Departure) -> Bool) {
  require indexes.all_distinct(index => index) and every index in indexes { index < all.size }
  require every index, each in all { indexes.has(index) == is_member(each) }
  claim indexes.size == all.count(is_member)

  counts_its_first_members(indexes, all, is_member, all.size)
}

proof fn counts_its_first_members(
  indexes: [Size],
  all: [Departure],
  is_member: fn(Departure) -> Bool,
  end: Int,
) {
  require indexes.all_distinct(index => index) and 0 <= end <= all.size
  require every index, each in all { indexes.has(index) == is_member(each) }
  claim indexes.count(index => index < end) == all[..end].count(is_member)
  decreases end

  if end > 0 { counts_its_first_members(indexes, all, is_member, end - 1) }
}

proof fn one_more_departure(gaps: [Gap], among: [Size?], found: Size?) {
  require if found is some(at) { at < gaps.size }
  claim every at: Int {
    held(among + [found], at) == held(among, at) + Int(found is some(gap) and gap == at)
  }

  claim added_outbound(gaps, among + [found])
    == added_outbound(gaps, among) + Int(found is some(at) and held(among, at) >= gaps[at].arrived)
  claim added_returning(gaps, among + [found])
    == added_returning(gaps, among)
      + Int(found is some(at) and held(among, at) >= gaps[at].hidden - gaps[at].arrived)

  if found is some(changed) {
    sum_differs_at(
      range_list(0, gaps.size),
      changed,
      at => max(held(among + [found], at) - gaps[at].arrived, 0),
      at => max(held(among, at) - gaps[at].arrived, 0),
    )
    sum_differs_at(
      range_list(0, gaps.size),
      changed,
      at => max(held(among + [found], at) - (gaps[at].hidden - gaps[at].arrived), 0),
      at => max(held(among, at) - (gaps[at].hidden - gaps[at].arrived), 0),
    )
  }
}

spec fn all_held(among: [Size?], gaps: Int) -> Int {
  range_list(0, gaps).sum(at => held(among, at))
}

proof fn each_is_held_once(among: [Size?], gaps: Int) {
  require gaps >= 0
  claim all_held(among, gaps) == among.count(found => found is some(at) and at < gaps)
}

proof fn a_part_holds_no_more(gap_of: [Size?], start: Int, end: Int) {
  require 0 <= start <= end <= gap_of.size
  claim every at: Int { held(gap_of[start..end], at) <= held(gap_of, at) }
}

proof fn each_has_one_fate(fates: [Fate]) {
  claim fates.count_of(:answered)
      + fates.count_of(:lost_outbound)
      + fates.count_of(:lost_returning)
      + fates.count_of(:lost_unassigned)
    == fates.size
}

// Whether these could be the maps' verdicts on some of a run's departures, and their gaps.
spec fn is_part(gaps: [Gap], fates: [Fate], among: [Size?]) -> Bool {
  among.size == fates.size
    and (every at, gap in gaps { held(among, at) <= gap.hidden })
    and every index, found in among {
      if found is some(at) { at < gaps.size and fates[index] is :lost_unassigned }
    }
}

proof fn only_unproved_losses_move(gaps: [Gap], fates: [Fate], among: [Size?]) {
  require is_part(gaps, fates, among)
  claim added_outbound(gaps, among) + added_returning(gaps, among)
    <= fates.count_of(:lost_unassigned)

  each_is_held_once(among, gaps.size)
  prove added_outbound(gaps, among) + added_returning(gaps, among) <= all_held(among, gaps.size)
}

proof fn whole_gaps_add_up(verdicts: Verdicts) {
  claim added_outbound(verdicts.gaps, verdicts.gap_of)
    == verdicts.gaps.sum(gap => gap.hidden - gap.arrived)
  claim added_returning(verdicts.gaps, verdicts.gap_of) == verdicts.gaps.sum(gap => gap.arrived)
}

proof fn each_went_one_way(verdicts: Verdicts, real: [Fate], start: Int, end: Int, at: Int) {
  require verdicts.allow(real) and 0 <= start <= end <= real.size
  claim held(verdicts.gap_of[start..end], at)
    == held(only(:lost_outbound, real, verdicts.gap_of)[start..end], at)
      + held(only(:lost_returning, real, verdicts.gap_of)[start..end], at)
}

proof fn gaps_prove_no_more_than_they_had(verdicts: Verdicts, real: [Fate], start: Int, end: Int) {
  require verdicts.allow(real) and 0 <= start <= end <= real.size

  spec among = verdicts.gap_of[start..end]
  spec out = only(:lost_outbound, real, verdicts.gap_of)
  spec back = only(:lost_returning, real, verdicts.gap_of)
  claim added_outbound(verdicts.gaps, among) <= all_held(out[start..end], verdicts.gaps.size)
  claim added_returning(verdicts.gaps, among) <= all_held(back[start..end], verdicts.gaps.size)

  a_part_holds_no_more(out, start, end)
  a_part_holds_no_more(back, start, end)
  prove every at, gap in verdicts.gaps {
    held(among, at) - gap.arrived <= held(out[start..end], at)
      and held(among, at) - (gap.hidden - gap.arrived) <= held(back[start..end], at)
  } by {
    each_went_one_way(verdicts, real, start, end, at)
    each_went_one_way(verdicts, real, 0, real.size, at)
  }
}

proof fn gaps_and_maps_share_no_probe(
  verdicts: Verdicts,
  real: [Fate],
  start: Int,
  end: Int,
  fate: Fate,
) {
  require verdicts.allow(real) and 0 <= start <= end <= real.size and fate is not :lost_unassigned

  spec among = only(fate, real, verdicts.gap_of)[start..end]
  claim verdicts.fates[start..end].count_of(fate) + all_held(among, verdicts.gaps.size)
    <= real[start..end].count_of(fate)

  each_is_held_once(among, verdicts.gaps.size)
}
