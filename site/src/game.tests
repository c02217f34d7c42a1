import test_tabs { css, wait }
import ./player {
  brief, choose, click_at, crossings, load, open_game, open_grove, press_at, spots, stock,
  win_first_grove,
}
import ./rules/spoilers

with test_tabs

test "a win earns a star, which outlasts a wasteful win, a reload and starting over" {
  tab = open_game()
  expect not tab.is_visible("Next grove") and tab.is_visible("1. First reach, unsolved")
  win_first_grove(tab)
  expect brief(tab)[1]
    == "A round trip, with 3 tiles on the trees! That's thrifty, and earns a star."
  click_at(tab, -84.0, 209.0)
  expect brief(tab)[1] == "A round trip, with 4 tiles on the trees! Use just 3 for a star."
  tab.reload()
  expect stock(tab) == "0 0 0 0"
  tab.click("Start over")
  expect tab.is_visible("1. First reach, thrifty") and not tab.is_visible("Next grove")
}

test "a win with a tile too many has no star" {
  tab = open_game()
  click_at(tab, -84.0, 209.0)
  win_first_grove(tab)
  expect tab.is_visible("1. First reach, solved")
}

test "a tile that has been pruned doesn't count against the star" {
  tab = open_game()
  load(tab, "First reach", [:place(:twig, 0, 0), :prune(6)])
  win_first_grove(tab)
  expect tab.is_visible("1. First reach, thrifty")
}

test "each grove keeps its own canopy, and Undo doesn't reach from one into another" {
  tab = open_game()
  win_first_grove(tab)
  wait(4s)
  tab.click("Next grove")
  wait(500ms)
  expect stock(tab) == "6 0 1 0" and tab.is_disabled("Undo") and tab.is_visible("Send it out")
  tab.reload()
  expect brief(tab)[0] == "2. The way back"
  open_grove(tab, "First reach")
  expect stock(tab) == "1 0 0 0"
}

test "a grove with no twigs opens with a tool that it does have" {
  tab = open_game()
  open_grove(tab, "Ripe fruit")
  expect tab.texts(css(".tool[aria-pressed=true]")) == ["Fruit 3"]
}

test "another tab can prune the twig that the chameleon is on" {
  tab = open_game()
  win_first_grove(tab)
  wait(4s)
  other = open_game()
  choose(other, "prune")
  click_at(other, 150.0, 125.0)
  wait(500ms)
  expect stock(tab) == "3 0 0 0" and tab.is_disabled("Undo") and tab.is_visible("Send it out")
}

// The rules' own tests run as native code, and this runs them as the page's JavaScript.
test "each grove's answer wins in the page, with every crossing open, and not a move sooner" {
  set_time_limit(120s)
  tab = open_game()
  for number, answer in spoilers.answers {
    load(tab, groves.all[number].name, answer[..answer.size - 1])
    expect tab.count(css(".brief.won")) == 0
    expect not spots(tab).all(line => line.ends_with("there and back"))

    load(tab, groves.all[number].name, answer)
    expect tab.count(css(".brief.won")) == 1
    expect spots(tab).count(line => line.ends_with("there and back"))
      == groves.all[number].spots.size
    expect crossings(tab).size >= 2 and crossings(tab).all(line => line.ends_with(": open"))
  }
}

test "a winning twig wins nothing while it's in hand, or if it's dropped" {
  tab = open_game()
  click_at(tab, 102.0, 123.0)
  press_at(tab, 182.0, 121.0)
  expect crossings(tab)
    == ["From the tamarind to the fig: open", "From the fig to the tamarind: open"]
  expect not tab.is_visible("Next grove")
  tab.press("escape")
  tab.pointer_up()
  expect tab.is_visible("1. First reach, unsolved")
    and spots(tab) == ["Flies in the fig no way there"]
}

test "Start over can be undone after a look at another grove, or another tab's move there" {
  tab = open_game()
  click_at(tab, 102.0, 123.0)
  tab.click("Start over")
  visitor = if each(true, false) { tab } else { open_game() }
  open_grove(visitor, "The way back")
  click_at(visitor, -84.0, 209.0)
  open_grove(tab, "First reach")
  expect tab.is_enabled("Undo")
  tab.click("Undo")
  expect stock(tab) == "2 0 0 0"
}

test "a twig still grows, and wins, after hundreds or thousands of turns" {
  tab = open_game()
  turns = List.filled_by(each(200, 5000), i => Move.turn(6, if i % 2 == 0 { 5 } else { 0 }))
  load(tab, "First reach", [Move.place(:twig, 1, 0)] + turns)
  click_at(tab, 182.0, 121.0)
  expect stock(tab) == "1 0 0 0" and tab.is_visible("Next grove")
  tab.reload()
  expect stock(tab) == "1 0 0 0" and tab.is_visible("Next grove")
}

test "a won grove offers the next one, unless it's the last" {
  (chosen, has_next) = each((7, true), (8, false))
  tab = player.open_still()
  load(tab, groves.all[chosen].name, spoilers.answers[chosen])
  expect tab.count(css(".brief.won")) == 1 and tab.is_visible("Next grove") == has_next
}
