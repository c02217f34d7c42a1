// The two examples in README.md, step by step.
import test_tabs
import ./player {
  brief, click_at, crossings, enter, message, open_still, pick, select, stock, target,
}

with test_tabs

test "First reach is won as README.md says" {
  tab = open_still()
  expect brief(tab)[0] == "1. First reach" and crossings(tab)[0].ends_with(": 127 mm short")
  click_at(tab, 102.0, 123.0)
  expect crossings(tab)[0].ends_with(": 47 mm short")
  click_at(tab, 182.0, 121.0)
  expect player.spots(tab) == ["Flies in the fig there and back"]
  expect message(tab) == "The chameleon creeps through the tamarind…"
  expect brief(tab)[1]
    == "A round trip, with 3 tiles on the trees! That's thrifty, and earns a star."
  tab.click("Next grove")
  expect brief(tab)[0] == "2. The way back"
}

test "a grove is made and shared as README.md says" {
  set_time_limit(120s)
  tab = open_still()
  pick(tab, "Copy First reach")
  select(tab, "Part", "Bough 1, tamarind")
  enter(tab, "Length", "170")
  tab.click("Name and stock")
  enter(tab, "Name", "Short reach")
  enter(tab, "Twigs in stock", "1")
  enter(tab, "Hint", "One twig will do.")
  tab.click("Close")
  tab.click("Play")
  click_at(tab, 182.0, 121.0)
  expect target(tab) == ["★ Target: 2"]

  friend = open_still(player.share(tab), browser: "friend")
  expect brief(friend) == ["Short reach", "One twig will do."]
  expect stock(friend) == "1 0 0 0" and target(friend) == ["Target: 2"]
}
