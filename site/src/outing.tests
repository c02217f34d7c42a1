import test_tabs { BrowserTab, becomes_true, wait }
import ./player {
  canopy, choose, click_at, has_chameleon, has_wood, message, open_game, open_grove, spots,
  win_first_grove,
}

with test_tabs

fn comes_to_say(tab: BrowserTab, sentence: Str) -> Bool {
  becomes_true(40s, () => message(tab) == sentence)
}

test "sent out too soon, it stops at the gap, and goes home when building resumes" {
  tab = open_game()
  tab.click("Send it out")
  expect comes_to_say(tab, "It can't jump, and it's 127 mm short of the fig.")

  // It takes a moment to turn round.
  wait(1s)
  expect has_chameleon(tab, 102.0, 134.0) and not has_chameleon(tab, -84.0, 209.0)
  click_at(tab, 102.0, 134.0)
  wait(2s)
  expect has_chameleon(tab, -84.0, 209.0)
}

test "the winning twig sends it round, and the bough sinks under it on the way" {
  tab = open_game()
  win_first_grove(tab)
  wait(1500ms)
  expect has_wood(tab, 220.0, 127.0)
  expect comes_to_say(tab, "It reaches over to the fig…")
  expect not has_wood(tab, 220.0, 127.0)
  tab.click("Hurry")
  expect comes_to_say(tab, "It hides in the leaves, and takes aim…")
  expect has_wood(tab, 220.0, 127.0)
  wait(6s)
  expect message(tab) == "It's home again, and pink with pleasure."
  expect has_chameleon(tab, -84.0, 209.0)
}

test "taking away the twig that it's standing on puts it safely at home" {
  tab = open_game()
  win_first_grove(tab)
  expect comes_to_say(tab, "It reaches over to the fig…")
  if each(true, false) {
    tab.click("Undo")
  } else {
    choose(tab, "prune")
    click_at(tab, 150.0, 185.0)
  }

  wait(2s)
  expect has_chameleon(tab, -84.0, 209.0) and tab.is_visible("Send it out")
}

test "a one-way crossing feeds it, strands it, and doesn't win the grove" {
  tab = open_game()
  open_grove(tab, "The way back")
  click_at(tab, 540.0, 168.0)
  choose(tab, "leaves")
  click_at(tab, 565.0, 145.0)
  expect spots(tab) == ["Flies in the fig no way back"]
  tab.click("Send it out")
  tab.click("Hurry")
  expect comes_to_say(tab, "It hides in the leaves, and takes aim…")
  expect comes_to_say(tab, "It's stranded in the fig! Change the canopy to give it a way home.")
  expect tab.is_visible("2. The way back, unsolved")
}

test "a tap on the sky during an outing doesn't hide how it ends" {
  tab = open_game()
  tab.click("Send it out")
  click_at(tab, 250.0, 30.0)
  expect message(tab) == "New wood has to start from a green bud."
  expect comes_to_say(tab, "It can't jump, and it's 127 mm short of the fig.")
}

type Fidget = tap_sky | hover | arrow | refused_move

fn fidget(tab: BrowserTab, how: Fidget) {
  match how {
    :tap_sky => click_at(tab, 250.0, 30.0)
    :hover => for (x, y) in [(213.0, 257.0), (517.0, 159.0)] { player.point(tab, x, y) }
    :arrow => tab.press_in(canopy(), "right")
    :refused_move => for key in ["3", "right", "enter"] { tab.press_in(canopy(), key) }
  }
}

test "the status line gives the latest news, whether that's the outing's or the player's" {
  set_time_limit(120s)
  (tab, how) = (open_game(), Fidget.all[each(0..Fidget.all.size)])
  outcome = "It can't jump, and it's 127 mm short of the fig."
  for _ in 0..2 { tab.press("g") }
  fidget(tab, how)
  expect tab.is_visible("Slow down") and comes_to_say(tab, outcome)
  fidget(tab, how)
  wait(500ms)
  expect message(tab) != outcome
}

fn pinch_from(tab: BrowserTab, at: Vector) {
  tab.finger_down(canopy(), at.x, at.y)
  tab.finger_down(canopy(), at.x - 100.0, at.y, finger: 2)
  tab.finger_move(canopy(), at.x - 150.0, at.y, finger: 2)
  tab.finger_up(finger: 2)
  tab.finger_up()
}

test "a pinch that starts on a bud doesn't end the outing" {
  tab = open_game()
  tab.click("Send it out")
  pinch_from(tab, player.pixel(tab, 213.0, 257.0))
  expect tab.is_visible("Hurry")
}

test "an outing waits while a move is in hand, and goes on if that comes to nothing" {
  set_time_limit(120s)
  tab = open_game()
  win_first_grove(tab)
  expect comes_to_say(tab, "It reaches over to the fig…")

  // One tool adds a limb to the canopy that's shown, and the other takes away the chameleon's own.
  (tool, x, y) = each(("twig", 517.0, 159.0), ("prune", 150.0, 185.0))
  choose(tab, tool)
  tab.focus(canopy())
  at = player.pixel(tab, x, y)
  tab.finger_down(canopy(), at.x, at.y)
  wait(3s)
  expect has_chameleon(tab, -84.0, 209.0)
  match each("pinch", "interrupted", "escape", "tab") {
    "pinch" => tab.finger_down(canopy(), at.x - 100.0, at.y, finger: 2)
    "interrupted" => tab.cancel_touch()
    key => tab.press(key)
  }

  wait(100ms)
  expect message(tab) == "It reaches over to the fig…" and player.stock(tab) == "1 0 0 0"
}
