const twig = Move.place(:twig, 1, 0)

// The groves that are reported when another tab saves `theirs` over this tab's unsaved moves.
fn reported(mine: [Move], theirs: [Move], grove: Str = "First reach") -> List<Text> {
  var tab = Session(Progress()), newest = Progress()
  for i, move in mine { expect tab.make(:play(move), "First reach", mine[..i]) }
  newest.set_moves(grove, theirs)
  tab.catch_up(newest)
}

test "an unsaved canopy is lost only to a different one, however either was reached" {
  expect reported([twig, :turn(6, 5)], [twig]) == ["First reach"]
  expect reported([twig, :turn(6, 5), :turn(6, 0)], [twig]) == []
  expect reported([:place(:twig, 0, 0), :prune(6)], [twig]) == []
  expect reported([twig, :turn(6, 5)], [twig], grove: "Wild wood") == []
}
