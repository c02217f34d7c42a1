import ./rules/groves
import ./rules/survey { Survey }

test "no grove starts with a label over another label, or over a perch" {
  puzzle = groves.all[each(0..groves.all.size)]
  placed = places(puzzle.start, Survey(puzzle.start, puzzle.spots).crossings, 1.0)
  perches = bending.pose(puzzle.start, none).map(arc => arc.end)
  for place in placed {
    expect count_near(placed, place, half_label * 2.0) == 1
    expect count_near(perches, place, half_label) == 0
  }
}
