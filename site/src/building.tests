import test_tabs { wait }
import ./player {
  canopy, choose, click_at, has_wood, message, open_game, pixel, point, press_at, stock,
}

with test_tabs

// In the first grove, the tamarind's top bough ends in a bud at (102, 123).

test "dragging from a bud grows a twig that way, and Undo and Redo follow it" {
  tab = open_game()
  expect stock(tab) == "3 0 0 0" and tab.is_disabled("Undo")
  press_at(tab, 102.0, 123.0)
  point(tab, 172.0, 53.0)
  tab.pointer_up()
  wait(2s)
  expect stock(tab) == "2 0 0 0"
  expect has_wood(tab, 131.0, 97.0) and not has_wood(tab, 142.0, 124.0)

  tab.click("Undo")
  wait(200ms)
  expect stock(tab) == "3 0 0 0" and not has_wood(tab, 131.0, 97.0)
  tab.click("Redo")
  expect stock(tab) == "2 0 0 0" and tab.is_disabled("Redo")
}

test "a twig can be turned and then pruned, and ancient wood can't" {
  tab = open_game()
  click_at(tab, 102.0, 123.0)
  choose(tab, "turn")
  press_at(tab, 160.0, 125.0)
  point(tab, 172.0, 55.0)
  tab.pointer_up()
  wait(2s)
  expect has_wood(tab, 128.5, 94.0) and stock(tab) == "2 0 0 0"

  choose(tab, "prune")
  click_at(tab, 60.0, 127.0)
  expect message(tab) == "Ancient wood can't be cut or turned."
  click_at(tab, 131.0, 97.0)
  expect stock(tab) == "3 0 0 0"
}

test "a click that does nothing says why" {
  tab = open_game()
  click_at(tab, 250.0, 30.0)
  expect message(tab) == "New wood has to start from a green bud."
  choose(tab, "leaves")
  click_at(tab, 102.0, 123.0)
  expect message(tab) == "You have no leaves left. Prune some to use again."
  expect tab.is_disabled("Undo")
}

test "starting over can be undone" {
  tab = open_game()
  click_at(tab, 102.0, 123.0)
  tab.click("Start over")
  expect stock(tab) == "3 0 0 0" and tab.is_disabled("Start over")
  tab.click("Undo")
  expect stock(tab) == "2 0 0 0"
}

test "a touch that's interrupted grows nothing" {
  tab = open_game()
  bud = pixel(tab, 102.0, 123.0)
  tab.finger_down(canopy(), bud.x, bud.y)
  tab.finger_move(canopy(), bud.x + 70.0, bud.y - 70.0)
  wait(2s)
  expect has_wood(tab, 131.0, 97.0)
  tab.cancel_touch()
  wait(200ms)
  expect stock(tab) == "3 0 0 0" and not has_wood(tab, 131.0, 97.0)
}
