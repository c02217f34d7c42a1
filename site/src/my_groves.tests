import test_tabs { css }
import ./entry { played_copy }
import ./player {
  brief, delete_row, fill_my_groves, in_list, listed, load_own, notices, open_grove, open_still,
  own_keys, pick, play_copy, stock, target, win_first_grove,
}
import ./rules/spoilers

with test_tabs

test "a copy is won by itself, and leaves alone the groves that have its name" {
  tab = open_still()
  expect listed(tab) == []
  play_copy(tab)
  play_copy(tab)
  win_first_grove(tab)
  tab.reload()
  expect brief(tab)
    == ["First reach", "A round trip, with 3 tiles on the trees! That's thrifty, and earns a star."]
  expect target(tab) == ["★ Target: 3"] and not tab.is_visible("Next grove")
  expect listed(tab) == ["First reach made here, unsolved", "First reach made here, thrifty"]
  tab.click("Undo")
  expect stock(tab) == "2 0 0 0"
  pick(tab, in_list(1, "name"))
  expect stock(tab) == "3 0 0 0" and tab.is_disabled("Undo") and target(tab) == []
  open_grove(tab, "First reach")
  tab.reload()
  expect brief(tab)[0] == "1. First reach" and tab.is_visible("1. First reach, unsolved")
}

test "a copy of a made grove has its start, and none of its play" {
  tab = open_still()
  load_own(tab, played_copy(0, spoilers.answers[0]))
  pick(tab, in_list(1, "copy"))
  expect listed(tab) == ["First reach made here, thrifty", "First reach made here, unsolved"]
}

test "deleting asks first, and takes just that grove" {
  tab = open_still()
  play_copy(tab)
  win_first_grove(tab)
  play_copy(tab)
  pick(tab, in_list(2, "delete"))
  expect tab.has_text(css(".confirm"), "Delete “First reach”?")
  tab.click("Cancel")
  tab.click("Close")
  expect listed(tab).size == 2
  delete_row(tab, 2)
  expect brief(tab)[0] == "1. First reach" and notices(tab) == []
  tab.reload()
  expect listed(tab) == ["First reach made here, thrifty"]
}

test "there's no 51st grove until one is deleted" {
  tab = open_still()
  fill_my_groves(tab, 49)
  pick(tab, "New grove")
  pick(tab, "New grove")
  expect notices(tab) == ["My groves already has 50. Delete one to make room."]
  expect own_keys(tab).size == 50
  tab.click("Close")
  delete_row(tab, 1)
  pick(tab, "New grove")
  expect notices(tab) == [] and listed(tab).count(row => row.starts_with("My grove")) == 2
}

test "deleting another grove leaves the maker open, and deleting its own goes back to the nine" {
  set_time_limit(120s)
  tab = open_still()
  open_grove(tab, "Windfall")
  for button in ["Copy First reach", "New grove"] { pick(tab, button) }
  delete_row(tab, 1)
  expect brief(tab)[0] == "My grove" and tab.is_visible("Name and stock")
  delete_row(tab, 1)
  expect brief(tab)[0] == "6. Windfall" and notices(tab) == []
  tab.reload()
  expect brief(tab)[0] == "6. Windfall" and notices(tab) == []
}
