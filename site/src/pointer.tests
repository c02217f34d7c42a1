import test_tabs { css, wait }
import ./aiming { Tool }
import ./player {
  canopy, choose, click_at, drag_from, has_chameleon, load, open_game, open_grove, pixel,
  pixels_per_mm, point, press_at, stock, stroke,
}
import ./rules/bending
import ./rules/groves
import ./rules/moves { Move }
import ./rules/spoilers
import ./screens

with test_tabs

test "a second finger turns a drag into a pinch, which grows nothing" {
  tab = open_game()
  bud = pixel(tab, 102.0, 123.0)
  tab.finger_down(canopy(), bud.x, bud.y)
  tab.finger_down(canopy(), bud.x + 100.0, bud.y, finger: 2)
  tab.finger_move(canopy(), bud.x + 200.0, bud.y, finger: 2)
  tab.finger_up(finger: 2)
  tab.finger_up()
  wait(200ms)
  expect stock(tab) == "3 0 0 0" and not has_chameleon(tab, -84.0, 209.0)

  // The bud has stayed under the first finger.
  tab.finger_down(canopy(), bud.x, bud.y)
  tab.finger_up()
  expect stock(tab) == "2 0 0 0"
}

test "dragging the sky moves the grove, until another grove is opened" {
  tab = open_game()
  press_at(tab, 250.0, 30.0)
  point(tab, 150.0, 60.0)
  tab.pointer_up()
  wait(200ms)
  expect has_chameleon(tab, -184.0, 239.0) and tab.count(css(".complaint")) == 0
  open_grove(tab, "The way back")
  wait(200ms)
  expect has_chameleon(tab, -84.0, 209.0)
}

test "the sky can be dragged to the end of a long vine, to grow it further" {
  tab = open_game()
  vine = List.filled_by(12, i => Move.place(:twig, if i == 0 { 7 } else { 10 + i }, 0))
  load(tab, "Wild wood", vine)
  grown = moves.replay(groves.all[8].start, vine, groves.all[8].stock)
  bud = bending.pose(grown, none)[22].end
  for _ in 0..4 {
    press_at(tab, 750.0, 450.0)
    point(tab, 750.0, 450.0 - (bud.y - 300.0) / 4.0)
    tab.pointer_up()
  }

  player.click_at(tab, bud.x, 300.0)
  expect stock(tab) == "27 30 40 12"
}

test "with Prune, a drag from just above a twig pans, and a wobbly tap cuts" {
  tab = open_game()
  load(tab, "First reach", spoilers.answers[0])
  choose(tab, "prune")
  drag_from(tab, 142.0, 65.0, 200.0)
  slide = 200.0 / pixels_per_mm(tab)
  expect stock(tab) == "1 0 0 0" and tab.is_visible("Next grove")
  expect has_chameleon(tab, -84.0 + slide, 209.0)
  drag_from(tab, 142.0 + slide, 125.0, 2.0)
  expect stock(tab) == "3 0 0 0"
}

test "with Fruit, a drag from the home bough pans, and a tap hangs one" {
  tab = open_game()
  open_grove(tab, "Ripe fruit")
  drag_from(tab, -60.0, 211.0, 200.0)
  slide = 200.0 / pixels_per_mm(tab)
  expect stock(tab) == "0 0 1 3" and tab.is_disabled("Undo")
  expect has_chameleon(tab, -84.0 + slide, 209.0)
  click_at(tab, -60.0 + slide, 211.0)
  expect stock(tab) == "0 0 1 2"
}

test "a tool that isn't aimed is used by a tap alone, and a drag pans from anywhere" {
  set_time_limit(180s)
  tools = Tool.all.filter(tool => not tool.is_aimed)
  (tab, tool, is_finger) = (open_game(), tools[each(0..tools.size)], each(false, true))
  twig: List<Move> = [:place(:twig, 1, 0)]
  load(tab, "Wild wood", twig)
  choose(tab, tool.name)
  shape = bending.pose(moves.replay(groves.all[8].start, twig, groves.all[8].stock), none)
  (young, ancient) = (shape[11].point_at(0.6), shape[1].point_at(0.5))
  (untouched, away) = (stock(tab), Vector(60.0, 45.0))
  home = Vector(-84.0, 209.0) + away * (1.0 / pixels_per_mm(tab))
  for start in [young, ancient, young - Vector(0.0, 60.0), Vector(280.0, 330.0)] {
    at = pixel(tab, start.x, start.y)
    stroke(tab, is_finger, at, [away])
    expect has_chameleon(tab, home.x, home.y) and tab.count(css(".complaint")) == 0
    stroke(tab, is_finger, at + away, [away * -1.0])

    // A drag that ends where it began is still no tap.
    stroke(tab, is_finger, at, [away, Vector {}])
    expect stock(tab) == untouched and tab.is_disabled("Undo")
  }

  tremor = if is_finger { Vector(6.0, -5.0) } else { Vector(2.0, -2.0) }
  stroke(tab, is_finger, pixel(tab, young.x, young.y), [tremor])
  expect stock(tab) != untouched
}

test "Zoom in stops after two presses, and Show all brings back the first view" {
  tab = open_game()
  screens.resize(tab, screens.desktop)
  for _ in 0..2 {
    expect tab.is_enabled("Zoom in")
    tab.click("Zoom in")
  }

  wait(200ms)
  expect tab.is_disabled("Zoom in") and not has_chameleon(tab, -84.0, 209.0)
  tab.click("Show all")
  wait(200ms)
  expect tab.is_enabled("Zoom in") and has_chameleon(tab, -84.0, 209.0)
}
