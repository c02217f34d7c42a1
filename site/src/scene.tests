import test_tabs { BrowserTab, TestColor, wait }
import ./player { choose, click_at, color, open_game, open_grove, point, win_first_grove }
import ./rules/groves
import ./screens

with test_tabs

test "the reach is drawn 40 mm round a sunken perch, and a spot's ring 42 mm round its center" {
  tab = open_game()
  expect color(tab, 207.0 + 37.0, 458.0).a > 0 and color(tab, 207.0 + 43.0, 458.0).a == 0
  expect color(tab, 535.0 + 39.0, 155.0).a > 0 and color(tab, 535.0 + 46.0, 155.0).a == 0
}

// In the fourth grove, the bough by the flies ends at (526, 226), or at (529, 238) with a fruit.
test "fruit and leaves are drawn at the end of the limb that was chosen" {
  tab = open_game()
  open_grove(tab, "Ripe fruit")
  wait(2s)
  expect color(tab, 529.0, 274.0).a < 255 and color(tab, 529.0, 220.0).a < 255
  click_at(tab, 500.0, 236.0)
  wait(2s)
  fruit = color(tab, 529.0, 274.0)
  expect (fruit.r, fruit.g, fruit.b) == (247, 150, 48)

  choose(tab, "leaves")
  click_at(tab, 500.0, 240.0)
  wait(2s)
  leaf = color(tab, 529.0, 220.0)
  expect leaf.a == 255 and leaf.g > leaf.r
}

// The first grove's closed crossing leads from (102, 134) to (213, 257).
test "a crossing's arrow has its barbs at the end that it leads to" {
  tab = open_game()
  expect color(tab, 206.6, 244.2).a > 0 and color(tab, 201.0, 249.4).a > 0
  expect color(tab, 196.6, 233.1).a == 0 and color(tab, 191.0, 238.3).a == 0
}

test "a ghost shows where a perch sinks to, if it's by a ring or under the pointer" {
  tab = open_game()
  expect color(tab, 224.0, 328.0).a == 0
  point(tab, 213.0, 257.0)
  wait(200ms)
  expect color(tab, 224.0, 328.0) == TestColor { r: 63, g: 95, b: 120, a: 255 }

  open_grove(tab, "Thick and thin")
  wait(200ms)
  expect color(tab, 235.0, 211.0) == TestColor { r: 184, g: 92, b: 0, a: 255 }
}

fn is_dashed(tab: BrowserTab, center: Vector) -> Bool {
  edge = List.filled_by(36, i => center + vector.toward(F64(i * 10).to_radians()) * 42.0)
  edge.any(place => color(tab, place.x, place.y).a < 128)
}

test "a ring is dashed until there's a way there and a way back" {
  tab = open_game()
  expect is_dashed(tab, Vector(535.0, 155.0))
  win_first_grove(tab)
  wait(200ms)
  expect not is_dashed(tab, Vector(535.0, 155.0))

  open_grove(tab, "The way back")
  click_at(tab, 540.0, 168.0)
  choose(tab, "leaves")
  click_at(tab, 565.0, 145.0)
  wait(2s)
  expect player.spots(tab) == ["Flies in the fig no way back"]
  expect is_dashed(tab, Vector(575.0, 150.0))
}

test "on a phone, no label hides the top of a ring in The grand tour" {
  tab = open_game()
  screens.resize(tab, screens.phone)
  player.load(tab, "The grand tour", [])
  for spot in groves.all[7].spots {
    expect color(tab, spot.center.x, spot.center.y - 30.0).a < 255
  }
}
