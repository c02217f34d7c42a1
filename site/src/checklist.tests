import test_tabs { BrowserTab, TestColor, css, wait }
import ./player { choose, click_at, color, message, open_game, point, press_at }

with test_tabs

fn spots(tab: BrowserTab) -> List<Text> { tab.texts(css(".checklist li")) }
fn crossings(tab: BrowserTab) -> List<Text> { tab.texts(css(".crossings li")) }

// By hand, the top bough sinks to (102, 134), and the fig's nearest bud rests at (213, 257). That's
// a gap of over 166 mm. The fig's long bough sinks to (207, 458), beside the tamarind's
// tip.
test "the first grove starts with a way back but no way there" {
  tab = open_game()
  expect spots(tab) == ["Flies in the fig no way there"]
  expect crossings(tab)
    == ["From the tamarind to the fig: 127 mm short", "From the fig to the tamarind: one way"]
  expect color(tab, 207.0, 458.0) == TestColor { r: 168, g: 98, b: 0, a: 255 }
}

test "the crossings and the list follow a twig while it's still being aimed" {
  tab = open_game()
  click_at(tab, 102.0, 123.0)
  press_at(tab, 182.0, 121.0)
  expect spots(tab) == ["Flies in the fig there and back"]
  wait(200ms)
  expect color(tab, 207.0, 458.0) == TestColor { r: 21, g: 119, b: 61, a: 255 }
  point(tab, 220.0, 40.0)
  expect spots(tab) == ["Flies in the fig no way there"]
}

test "without its leaves, the perch by the flies is no use" {
  tab = open_game()
  choose(tab, "prune")
  click_at(tab, 517.0, 159.0)
  expect spots(tab) == ["Flies in the fig the perch needs leaves"]
}

test "pointing at a limb gives its tips, its thickness and its sag" {
  tab = open_game()
  point(tab, 102.0, 123.0)
  expect message(tab)
    == "This tamarind limb has 1 tip, so it's 7.0 mm thick. It sinks 11 mm under the chameleon."
}
