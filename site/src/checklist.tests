import test_tabs { BrowserTab, TestColor, wait }
import ./player {
  choose, click_at, color, crossings, has_wood, message, open_game, open_grove, point, press_at,
  spots,
}

with test_tabs

// By hand, the top bough sinks to (102, 134), and the fig's nearest bud rests at (213, 257). That's
// a gap of over 166 mm. The fig's long bough sinks to (207, 458), beside the tamarind's
// tip.
test "the first grove starts with a way back but no way there" {
  tab = open_game()
  expect spots(tab) == ["Flies in the fig no way there"]
  expect crossings(tab)
    == ["From the tamarind to the fig: 127 mm short", "From the fig to the tamarind: one way"]
  expect color(tab, 207.0, 458.0) == TestColor { r: 168, g: 98, b: 0, a: 255 }
}

test "the crossings and the list follow a twig while it's still being aimed" {
  tab = open_game()
  click_at(tab, 102.0, 123.0)
  press_at(tab, 182.0, 121.0)
  expect spots(tab) == ["Flies in the fig there and back"]
  wait(200ms)
  expect color(tab, 207.0, 458.0) == TestColor { r: 21, g: 119, b: 61, a: 255 }
  point(tab, 220.0, 40.0)
  expect spots(tab) == ["Flies in the fig no way there"]
}

test "without its leaves, the perch by the flies is no use" {
  tab = open_game()
  choose(tab, "prune")
  click_at(tab, 517.0, 159.0)
  expect spots(tab) == ["Flies in the fig the perch needs leaves"]
}

test "pointing at a limb gives its tips, its thickness and its sag" {
  tab = open_game()
  point(tab, 102.0, 123.0)
  expect message(tab)
    == "This tamarind limb has 1 tip, so it's 7.0 mm thick. It sinks 11 mm under the chameleon."
}

// How many millimeters of bark a line straight down from (x, top) crosses.
fn drawn_thickness(tab: BrowserTab, x: F64, top: Int) -> Int {
  List.filled_by(30, down => F64(top + down)).count(y => has_wood(tab, x, y))
}

test "each fork thickens the bough behind it, in words and on the canvas" {
  tab = open_game()
  open_grove(tab, "The long span")
  expect 6 <= drawn_thickness(tab, 75.0, 282) <= 8
  choose(tab, "fork")
  for (x, y) in [(100.0, 292.0), (141.0, 260.0), (150.0, 305.0)] { click_at(tab, x, y) }
  wait(1s)
  expect 13 <= drawn_thickness(tab, 75.0, 282) <= 15
  choose(tab, "fruit")
  point(tab, 75.0, 297.0)
  expect message(tab).starts_with("This tamarind limb has 4 tips, so it's 14.0 mm thick.")
}

test "fruit opens a crossing, and more of it closes the crossing again" {
  tab = open_game()
  open_grove(tab, "Ripe fruit")
  expect crossings(tab)[0].ends_with("mm short")
  click_at(tab, 312.0, 112.0)
  expect crossings(tab)[0] == "From the tamarind to the fig: one way"
  click_at(tab, 215.0, 160.0)
  expect crossings(tab)[0].ends_with("mm short")
}

test "a perch that sags out of the sun is mended by a fork, and spoiled by leaves" {
  tab = open_game()
  open_grove(tab, "Thick and thin")
  expect spots(tab)[0] == "Sun on the fig the perch sags too far"
  click_at(tab, 230.0, 129.0)
  expect spots(tab)[0] == "Sun on the fig no way there"

  // With only one fork, the weight of the leaves would take it out of the ring.
  click_at(tab, 183.0, 105.0)
  choose(tab, "leaves")
  click_at(tab, 270.0, 130.0)
  expect spots(tab)[0] == "Sun on the fig leaves shade the perch"
}
