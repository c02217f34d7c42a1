import test_tabs { wait }
import ./player { choose, click_at, color, open_game, open_grove }

with test_tabs

test "the reach is drawn 40 mm round a sunken perch, and a spot's ring 42 mm round its center" {
  tab = open_game()
  expect color(tab, 207.0 + 37.0, 458.0).a > 0 and color(tab, 207.0 + 43.0, 458.0).a == 0
  expect color(tab, 535.0 + 39.0, 155.0).a > 0 and color(tab, 535.0 + 46.0, 155.0).a == 0
}

// In the fourth grove, the bough by the flies ends at (526, 226), or at (529, 238) with a fruit.
test "fruit and leaves are drawn at the end of the limb that was chosen" {
  tab = open_game()
  open_grove(tab, 4)
  wait(2s)
  expect color(tab, 529.0, 274.0).a < 255 and color(tab, 529.0, 220.0).a < 255
  click_at(tab, 500.0, 236.0)
  wait(2s)
  fruit = color(tab, 529.0, 274.0)
  expect (fruit.r, fruit.g, fruit.b) == (247, 150, 48)

  choose(tab, "leaves")
  click_at(tab, 500.0, 240.0)
  wait(2s)
  leaf = color(tab, 529.0, 220.0)
  expect leaf.a == 255 and leaf.g > leaf.r
}
