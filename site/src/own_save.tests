import test_tabs { css, wait }
import ./entry { played_copy }
import ./player {
  brief, delete_row, grow_by_keys, listed, load_own, loaded, notices, open_still, own_key, own_keys,
  pick, play_copy, saved_text, set_aside_key, stock, target, win_first_grove,
}
import ./record
import ./rules/spoilers

with test_tabs

test "two tabs each make a grove, and one deletes the grove that the other is playing" {
  set_time_limit(120s)
  (tab, other) = (open_still(), open_still())
  play_copy(tab)
  pick(other, "Copy Windfall")
  other.reload()
  expect listed(other) == ["First reach made here, unsolved", "Windfall made here, unsolved"]
  delete_row(other, 1)
  wait(200ms)
  expect notices(tab) == ["“First reach” was deleted in another tab. Dismiss"]
  grow_by_keys(tab)
  tab.reload()
  expect listed(tab) == ["Windfall made here, unsolved"]
}

test "a tab that slept through a deletion or an edit doesn't make its move anywhere" {
  tab = open_still()
  play_copy(tab)
  key = own_keys(tab)[0]
  edited = played_copy(0, []).edited(:move_tree(1, 450))
  newer: Text? = each(none, some(record.write(edited)))
  tab.store(:local, key, newer, is_heard: false)
  grow_by_keys(tab)
  expect tab.stored(:local, key) == newer and stock(tab) == "3 0 0 0"
  if newer is none {
    expect notices(tab) == ["“First reach” was deleted in another tab. Dismiss"]
  } else {
    expect player.message(tab) == "Another tab had changed this grove, so that wasn't done."
  }
}

test "another tab's new name for a grove doesn't drop the twig that's in hand, or end its Undo" {
  set_time_limit(120s)
  tab = open_still()
  play_copy(tab)
  player.click_at(tab, 102.0, 123.0)
  other = open_still()
  other.click("Edit")
  player.press_at(tab, 182.0, 121.0)
  player.enter_detail(other, "Name", "Mine")
  tab.pointer_up()
  expect brief(tab)[0] == "Mine" and tab.count(css(".brief.won")) == 1
  expect target(tab) == ["★ Target: 3"] and notices(tab) == []
  for _ in 0..2 { tab.click("Undo") }
  expect stock(tab) == "3 0 0 0"
}

test "full storage raises just one notice in a made grove, which one press dismisses" {
  tab = open_still()
  is_saved_already = each(true, false)
  tab.set_storage_full(not is_saved_already)
  play_copy(tab)
  tab.set_storage_full(true)
  grow_by_keys(tab)
  expect notices(tab) == ["Your changes couldn't be saved on this device. Dismiss"]
  tab.click("Dismiss")
  expect notices(tab) == []
}

test "a damaged design is reported and set aside, and every other grove and star is kept" {
  tab = open_still()
  win_first_grove(tab)
  won = played_copy(0, spoilers.answers[0])
  load_own(tab, won, id: "sound")
  load_own(tab, won.edited(:set_name("Torn")))
  whole = saved_text(tab, own_key(loaded))
  (torn, which) = each((whole[..99], "one of your groves"), (whole.replace("=", "=A"), "“Torn”"))
  tab.store(:local, own_key(loaded), torn)
  if each(true, false) { tab.reload() }
  expect notices(tab) == [
    "Your save was damaged. The design of {which} couldn't be read, so that grove is gone. Dismiss",
  ]
  tab.click("Start over")
  tab.reload()
  expect notices(tab) == [] and tab.stored(:local, set_aside_key(loaded)) == torn
  expect listed(tab) == ["First reach made here, thrifty"]
  expect tab.is_visible("1. First reach, thrifty")
}

test "a wrong letter in a made grove's own save is reported and set aside, and costs no star" {
  set_time_limit(120s)
  tab = open_still()
  load_own(tab, played_copy(0, spoilers.answers[0]))
  whole = saved_text(tab, own_key(loaded))
  (torn, news) = each(
    (whole.replace("history", "historx"), "A move or a record was lost in: First reach."),
    (
      whole.replace("First reach", "First reacx"),
      "The game never wrote the name “First reacx”, so that was left out.",
    ),
  )

  tab.store(:local, own_key(loaded), torn, is_heard: false)
  tab.reload()
  expect notices(tab) == ["Your save was damaged. {news} Dismiss"]
  expect stock(tab) == "1 0 0 0" and target(tab) == ["★ Target: 3"]
  tab.click("Start over")
  tab.reload()
  expect notices(tab) == [] and tab.stored(:local, set_aside_key(loaded)) == torn
}
