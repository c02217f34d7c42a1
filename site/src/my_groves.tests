import test_tabs { css, wait }
import ./entry { played_copy }
import ./player {
  brief, delete_row, fill_my_groves, grow_by_keys, in_list, listed, load_own, loaded, notices,
  open_grove, open_still, own_key, own_keys, pick, play_copy, progress_key, saved_text,
  set_aside_key, stock, target, win_first_grove,
}
import ./record
import ./rules/spoilers

with test_tabs

test "a copy is won by itself, and leaves alone the groves that have its name" {
  tab = open_still()
  expect listed(tab) == []
  play_copy(tab)
  play_copy(tab)
  win_first_grove(tab)
  tab.reload()
  expect brief(tab)
    == ["First reach", "A round trip, with 3 tiles on the trees! That's thrifty, and earns a star."]
  expect target(tab) == ["★ Target: 3"] and not tab.is_visible("Next grove")
  expect listed(tab) == ["First reach made here, unsolved", "First reach made here, thrifty"]
  tab.click("Undo")
  expect stock(tab) == "2 0 0 0"
  pick(tab, in_list(1, "name"))
  expect stock(tab) == "3 0 0 0" and tab.is_disabled("Undo") and target(tab) == []
  open_grove(tab, "First reach")
  tab.reload()
  expect brief(tab)[0] == "1. First reach" and tab.is_visible("1. First reach, unsolved")
}

test "a copy of a made grove has its start, and none of its play" {
  tab = open_still()
  load_own(tab, played_copy(0, spoilers.answers[0]))
  pick(tab, in_list(1, "copy"))
  expect listed(tab) == ["First reach made here, thrifty", "First reach made here, unsolved"]
}

test "deleting asks first, and takes just that grove" {
  tab = open_still()
  play_copy(tab)
  win_first_grove(tab)
  play_copy(tab)
  pick(tab, in_list(2, "delete"))
  expect tab.has_text(css(".confirm"), "Delete “First reach”?")
  tab.click("Cancel")
  tab.click("Close")
  expect listed(tab).size == 2
  delete_row(tab, 2)
  expect brief(tab)[0] == "1. First reach" and notices(tab) == []
  tab.reload()
  expect listed(tab) == ["First reach made here, thrifty"]
}

test "there's no 51st grove until one is deleted" {
  tab = open_still()
  fill_my_groves(tab, 49)
  pick(tab, "New grove")
  pick(tab, "New grove")
  expect notices(tab) == ["My groves already has 50. Delete one to make room."]
  expect own_keys(tab).size == 50
  tab.click("Close")
  delete_row(tab, 1)
  pick(tab, "New grove")
  expect notices(tab) == [] and listed(tab).count(row => row.starts_with("My grove")) == 2
}

test "two tabs each make a grove, and one deletes the grove that the other is playing" {
  set_time_limit(120s)
  (tab, other) = (open_still(), open_still())
  play_copy(tab)
  pick(other, "Copy Windfall")
  other.reload()
  expect listed(other) == ["First reach made here, unsolved", "Windfall made here, unsolved"]
  delete_row(other, 1)
  wait(200ms)
  expect notices(tab) == ["“First reach” was deleted in another tab. Dismiss"]
  grow_by_keys(tab)
  tab.reload()
  expect listed(tab) == ["Windfall made here, unsolved"]
}

test "a tab that slept through a deletion or an edit doesn't make its move anywhere" {
  tab = open_still()
  play_copy(tab)
  key = own_keys(tab)[0]
  edited = played_copy(0, []).edited(:move_tree(1, 450))
  newer: Text? = each(none, some(record.write(edited)))
  tab.store(:local, key, newer, is_heard: false)
  grow_by_keys(tab)
  expect tab.stored(:local, key) == newer and stock(tab) == "3 0 0 0"
  if newer is none {
    expect notices(tab) == ["“First reach” was deleted in another tab. Dismiss"]
  } else {
    expect player.message(tab) == "Another tab had changed this grove, so that wasn't done."
  }
}

test "a grove that's made and won while storage is full is saved by the next move anywhere" {
  tab = open_still()
  tab.set_storage_full(true)
  play_copy(tab)
  win_first_grove(tab)
  expect notices(tab) == ["Your changes couldn't be saved on this device. Dismiss"]
  tab.set_storage_full(false)
  pick(open_still(), "Copy Windfall")
  open_grove(tab, "The way back")
  grow_by_keys(tab)
  expect notices(tab) == []
  tab.reload()
  expect listed(tab) == ["First reach made here, thrifty", "Windfall made here, unsolved"]
}

test "full storage raises just one notice in a made grove, which one press dismisses" {
  tab = open_still()
  is_saved_already = each(true, false)
  tab.set_storage_full(not is_saved_already)
  play_copy(tab)
  tab.set_storage_full(true)
  grow_by_keys(tab)
  expect notices(tab) == ["Your changes couldn't be saved on this device. Dismiss"]
  tab.click("Dismiss")
  expect notices(tab) == []
}

test "a damaged design is reported and set aside, and every other grove and star is kept" {
  tab = open_still()
  win_first_grove(tab)
  won = played_copy(0, spoilers.answers[0])
  load_own(tab, won, id: "sound")
  load_own(tab, won.edited(:set_name("Torn")))
  whole = saved_text(tab, own_key(loaded))
  (torn, which) = each((whole[..99], "one of your groves"), (whole.replace("=", "=A"), "“Torn”"))
  tab.store(:local, own_key(loaded), torn)
  if each(true, false) { tab.reload() }
  expect notices(tab) == [
    "Your save was damaged. The design of {which} couldn't be read, so that grove is gone. Dismiss",
  ]
  tab.click("Start over")
  tab.reload()
  expect notices(tab) == [] and tab.stored(:local, set_aside_key(loaded)) == torn
  expect listed(tab) == ["First reach made here, thrifty"]
  expect tab.is_visible("1. First reach, thrifty")
}

test "My groves outlast a save of the nine that can't be read" {
  tab = open_still()
  tab.store(:local, progress_key, "[", is_heard: false)
  load_own(tab, played_copy(0, spoilers.answers[0]))
  expect notices(tab) == ["Your save couldn't be read, so the nine groves start afresh. Dismiss"]
  expect target(tab) == ["★ Target: 3"]
}

test "a wrong letter in a made grove's own save is reported and set aside, and costs no star" {
  set_time_limit(120s)
  tab = open_still()
  load_own(tab, played_copy(0, spoilers.answers[0]))
  whole = saved_text(tab, own_key(loaded))
  (torn, news) = each(
    (whole.replace("history", "historx"), "A move or a record was lost in: First reach."),
    (
      whole.replace("First reach", "First reacx"),
      "The game never wrote the name “First reacx”, so that was left out.",
    ),
  )

  tab.store(:local, own_key(loaded), torn, is_heard: false)
  tab.reload()
  expect notices(tab) == ["Your save was damaged. {news} Dismiss"]
  expect stock(tab) == "1 0 0 0" and target(tab) == ["★ Target: 3"]
  tab.click("Start over")
  tab.reload()
  expect notices(tab) == [] and tab.stored(:local, set_aside_key(loaded)) == torn
}

test "another tab's new name for a grove doesn't drop the twig that's in hand, or end its Undo" {
  set_time_limit(120s)
  tab = open_still()
  play_copy(tab)
  player.click_at(tab, 102.0, 123.0)
  other = open_still()
  other.click("Edit")
  player.press_at(tab, 182.0, 121.0)
  player.enter_detail(other, "Name", "Mine")
  tab.pointer_up()
  expect brief(tab)[0] == "Mine" and tab.count(css(".brief.won")) == 1
  expect target(tab) == ["★ Target: 3"] and notices(tab) == []
  for _ in 0..2 { tab.click("Undo") }
  expect stock(tab) == "3 0 0 0"
}

test "deleting another grove leaves the maker open, and deleting its own goes back to the nine" {
  set_time_limit(120s)
  tab = open_still()
  open_grove(tab, "Windfall")
  for button in ["Copy First reach", "New grove"] { pick(tab, button) }
  delete_row(tab, 1)
  expect brief(tab)[0] == "My grove" and tab.is_visible("Name and stock")
  delete_row(tab, 1)
  expect brief(tab)[0] == "6. Windfall" and notices(tab) == []
  tab.reload()
  expect brief(tab)[0] == "6. Windfall" and notices(tab) == []
}
