type Mark = Int where 0 <= it < 21
data Shift { mark: Mark, is_left: Bool }

test "the positions agree with a list in which every later mark is shifted" (shifts: List<Shift>) {
  var positions = Positions.new(21), expected = List.filled_by(21, mark => mark)
  for shift in shifts {
    // No mark can leave the row.
    distance = if shift.is_left { -1 } else { 1 }
    if expected[shift.mark..].any(position => not 0 <= position + distance <= 21) { continue }

    positions.shift_from(shift.mark, distance)
    for mark in shift.mark..21 { expected[mark] += distance }
    expect List.filled_by(21, mark => positions.get(mark)) == expected
  }
}
