// Proves that the totals of a run, a part or an outage are fair, whatever really happened.
part of totals

// Whether each departure could have had this real fate, for all that the maps and counts say.
pub spec fn could_have_happened(verdicts: Verdicts, real: [Fate]) -> Bool {
  maps_allow(verdicts.fates, real) and every at, gap in verdicts.gaps {
    held(only(:lost_back, real, verdicts.gap_of), at) == gap.arrived
  }
}

pub spec fn maps_allow(fates: [Fate], real: [Fate]) -> Bool {
  real.size == fates.size and every index, fate in fates {
    if fate is :lost_unproved {
      real[index] is :lost_outbound | :lost_back
    } else {
      real[index] == fate
    }
  }
}

// The gaps of the departures that really had this fate, with none for the others.
pub spec fn only(fate: Fate, real: [Fate], gap_of: [Size?]) -> [Size?] {
  range_list(0, gap_of.size)
    .map(index => if real.get(index) == fate { gap_of[index] } else { none })
}

// No direction is given more losses than it had, whichever hidden probes really arrived.
pub proof fn no_direction_is_overblamed(verdicts: Verdicts, real: [Fate], selection: [Size]) {
  require could_have_happened(verdicts, real) and is_selection(selection, real.size)

  spec had = selection.map(index => real[index])
  claim of(verdicts, selection).outbound <= had.count_of(:lost_outbound)
  claim of(verdicts, selection).back <= had.count_of(:lost_back)

  counts_allow_the_whole(verdicts, real)
  a_selection_holds_no_more(verdicts.gap_of, selection, real.size)
  a_selection_had_no_more(:lost_outbound, real, verdicts.gap_of, selection)
  a_selection_had_no_more(:lost_back, real, verdicts.gap_of, selection)
  fates = selection.map(index => verdicts.fates[index])
  among = selection.map(index => verdicts.gap_of[index])
  gaps_prove_no_more_than_they_had(verdicts.gaps, fates, among, had)
}

// Unless only some of a gap's probes arrived, each loss keeps its own direction in any selection.
pub proof fn losses_keep_their_directions(verdicts: Verdicts, selection: [Size]) {
  require is_selection(selection, verdicts.fates.size)
  require every gap in verdicts.gaps { gap.arrived == 0 or gap.arrived == gap.hidden }

  spec known = verdicts.known_fates()
  claim of(verdicts, selection).are_of(selection.map(index => known[index]), 0, 0)

  a_selection_holds_no_more(verdicts.gap_of, selection, verdicts.fates.size)
  fates = selection.map(index => verdicts.fates[index])
  among = selection.map(index => verdicts.gap_of[index])
  one_way_gaps_move_each_probe(
    verdicts.gaps,
    fates,
    among,
    selection.map(index => known[index]),
    selection.size,
  )
}
