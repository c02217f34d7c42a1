// What goes for the nine and My groves together.
import test_tabs
import ./entry { played_copy }
import ./player {
  click_at, grow_by_keys, listed, load_own, notices, open_grove, open_still, pick, play_copy,
  progress_key, saved_text, stock, target, win_first_grove,
}
import ./rules/spoilers

with test_tabs

test "a grove that's made and won while storage is full is saved by the next move anywhere" {
  tab = open_still()
  tab.set_storage_full(true)
  play_copy(tab)
  win_first_grove(tab)
  expect notices(tab) == ["Your changes couldn't be saved on this device. Dismiss"]
  tab.set_storage_full(false)
  pick(open_still(), "Copy Windfall")
  open_grove(tab, "The way back")
  grow_by_keys(tab)
  expect notices(tab) == []
  tab.reload()
  expect listed(tab) == ["First reach made here, thrifty", "Windfall made here, unsolved"]
}

test "My groves outlast a save of the nine that can't be read" {
  tab = open_still()
  tab.store(:local, progress_key, "[", is_heard: false)
  load_own(tab, played_copy(0, spoilers.answers[0]))
  expect notices(tab) == ["Your save couldn't be read, so the nine groves start afresh. Dismiss"]
  expect target(tab) == ["★ Target: 3"]
}

test "damage to one of the nine and to one of My groves is told in one notice, and mended by a move" {
  set_time_limit(120s)
  tab = open_still()
  open_grove(tab, "The way back")
  click_at(tab, -84.0, 209.0)
  pick(tab, "Copy First reach")
  player.enter_detail(tab, "Name", "Mine")
  tab.click("Play")
  win_first_grove(tab)

  // The answer has the same two twigs, so this takes in what comes after the played ones.
  for (key, straight, crooked) in [
    (progress_key, `"twig",0,0`, `"twig",0,2`),
    (player.own_keys(tab)[0], `6,0]}],"history"`, `6,2]}],"history"`),
  ] {
    tab.store(:local, key, saved_text(tab, key).replace(straight, crooked), is_heard: false)
  }

  tab.reload()
  expect notices(tab)
    == ["Your save was damaged. A move or a record was lost in: The way back, Mine. Dismiss"]
  expect stock(tab) == "2 0 0 0" and player.crossings(tab)[0].ends_with(": 47 mm short")
  expect player.target(tab) == ["★ Target: 3"] and tab.is_disabled("Undo")
  open_grove(tab, "The way back")
  expect stock(tab) == "6 0 1 0"
  grow_by_keys(tab)
  tab.reload()
  expect notices(tab) == []
}
