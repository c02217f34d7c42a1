import ./rules/groves
import ./rules/survey { Survey }

test "a crossing's label points the way that it leads" {
  puzzle = groves.all[0]
  labels = Survey(puzzle.start, puzzle.spots).crossings.map(crossing_label)
  expect labels == ["127 mm short →", "← one way"]
}

test "a ring says what it lacks, until it has a perch" {
  expect ring_label("fig", :no_perch, false) == "no fig perch"
  expect ring_label("fig", :no_perch, true) == "sags too far"
  expect ring_label("fig", :no_cover, true) == "needs leaves"
  expect ring_label("fig", :cut_off, true) is none
}
