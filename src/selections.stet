// A selection is some of a journal's departures, as a list of their positions in rising order. A
// part of a run has one, and so does an outage.

pub spec fn is_selection(positions: [Size], departures: Int) -> Bool {
  every j, index in positions {
    index < departures and every i in 0..j { positions[i] < index }
  }
}

// Selects the departures from `start` up to, but not including, `end`.
pub fn between(start: Size, end: Size) -> List<Size> {
  require start <= end
  claim result.size == end - start and every at, index in result { index == start + at }
  claim is_selection(result, end)

  List.filled_by(end - start, at => Size(start + at))
}

// So a selection that's as long as the run has every departure in its own place.
pub proof fn positions_leave_room(selection: [Size], departures: Int) {
  require departures >= 0 and is_selection(selection, departures)
  claim selection.size <= departures
    and every at, index in selection { at <= index <= departures - selection.size + at }

  decreases departures

  if selection.last() is some(last) { positions_leave_room(selection[..selection.size - 1], last) }
}
