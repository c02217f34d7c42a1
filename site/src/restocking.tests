// Changing the stock of a grove that has been played.
import test_tabs { BrowserTab, becomes_true, role }
import ./entry { detour, played_copy }
import ./player {
  brief, click_at, crossings, enter, enter_detail, listed, load_own, loaded, notices, open_still,
  own_key, play_copy, saved_own, select, stock, target, unwon, why_not_shared, win_first_grove,
}
import ./rules/answers { grown_by }
import ./rules/canopy { Canopy }
import ./rules/groves
import ./rules/moves
import ./rules/spoilers

with test_tabs

// This goes from play to the maker, and back.
fn restock(tab: BrowserTab, counts: [(Str, Str)]) {
  tab.click("Edit")
  for (tile, count) in counts { enter_detail(tab, "{tile} in stock", count) }
  tab.click("Play")
}

fn check_won(tab: BrowserTab, left: Str, tiles: Int) {
  expect stock(tab) == left and target(tab) == ["★ Target: {tiles}"] and why_not_shared(tab) is none
  expect brief(tab)[1]
    == "A round trip, with {tiles} tiles on the trees! That's thrifty, and earns a star."
}

fn gap(tab: BrowserTab) -> Text { crossings(tab)[0].cut_text(": ").1 else "" }

fn saved_canopy(tab: BrowserTab) -> Canopy {
  kept = saved_own(tab) else panic("it's saved")
  grown_by(kept.design.layout, kept.played)
}

test "a won grove is tightened, and shared again beside its earlier link" {
  set_time_limit(180s)
  tab = open_still()
  play_copy(tab)
  win_first_grove(tab)
  first_link = player.share(tab)
  tab.click("Edit")
  expect player.message(tab).ends_with("Edits to trees, wood or rings clear your play.")
  enter_detail(tab, "Twigs in stock", "2")
  expect why_not_shared(tab) is none
  tab.click("Play")
  check_won(tab, "0 0 0 0", 3)
  tab.reload()
  check_won(tab, "0 0 0 0", 3)
  tab.click("Undo")
  expect stock(tab) == "1 0 0 0" and gap(tab) == "47 mm short"
  tab.click("Redo")
  check_won(tab, "0 0 0 0", 3)

  friend = open_still(player.share(tab), browser: "friend")
  tab.close()
  expect stock(friend) == "2 0 0 0" and gap(friend) == "127 mm short"
  expect target(friend) == ["Target: 3"] and not friend.is_visible("Edit")
  friend.set_frame_rate(10)
  friend.click("Show the answer")
  expect stock(friend) == "0 0 0 0"
  friend.click("Hurry")
  expect becomes_true(
    30s,
    () => player.message(friend) == "It's home again, and pink with pleasure.",
  )
  friend.set_frame_rate(1)
  friend.visit(first_link)
  expect stock(friend) == "3 0 0 0"
  expect listed(friend) == List.filled(2, "First reach received, unsolved")
}

test "more tiles are added halfway, and undoing that keeps the win that came after" {
  set_time_limit(120s)
  tab = open_still()
  load_own(tab, played_copy(0, []))
  click_at(tab, 102.0, 123.0)
  restock(tab, [("Twigs", "10"), ("Forks", "2")])
  expect stock(tab) == "9 2 0 0" and gap(tab) == "47 mm short" and why_not_shared(tab) == unwon
  click_at(tab, 182.0, 121.0)
  check_won(tab, "8 2 0 0", 3)
  for (button, left) in [("Undo the edit", "1 0 0 0"), ("Redo the edit", "8 2 0 0")] {
    tab.click("Edit")
    for _ in 0..2 { tab.click(button) }
    tab.click("Play")
    check_won(tab, left, 3)
  }
}

test "Wild wood is tightened to just its answer's tiles, and no other grove changes" {
  set_time_limit(120s)
  tab = open_still()
  for id in ["twin", loaded] { load_own(tab, played_copy(8, spoilers.answers[8]), id: id) }
  (grown, twin) = (saved_canopy(tab), tab.stored(:local, own_key("twin")))
  restock(tab, [("Twigs", "7"), ("Forks", "6"), ("Leaves", "2"), ("Fruit", "0")])
  check_won(tab, "0 0 0 0", 15)
  expect saved_canopy(tab) == grown and tab.stored(:local, own_key("twin")) == twin

  friend = open_still(player.share(tab), browser: "friend")
  expect stock(friend) == "7 6 2 0" and target(friend) == ["Target: 15"]
  player.open_grove(tab, "Wild wood")
  expect stock(tab) == "40 30 40 12"
}

test "more fruit goes to the tray, and the answer outlasts both that and Start over" {
  set_time_limit(120s)
  (tab, windfall) = (open_still(), groves.all[5])
  load_own(tab, played_copy(5, spoilers.answers[5]))
  tab.click("Start over")
  restock(tab, [("Fruit", "5")])
  expect stock(tab) == "0 1 1 2" and target(tab) == ["★ Target: 4"]
  expect saved_canopy(tab) == windfall.start
  tab.click("Show the answer")
  expect stock(tab) == "0 0 0 3"
  expect player.spots(tab).map(spot => spot.ends_with("there and back")) == [true, true]
  kept = saved_own(tab) else panic("it's saved")
  expect grown_by(kept.design.layout, kept.answer() else [])
    == moves.replay(windfall.start, spoilers.answers[5], windfall.stock)
}

test "a stock that's too large or too small is refused, and moving a tree still clears the play" {
  set_time_limit(120s)
  tab = open_still()
  won = played_copy(0, spoilers.answers[0]).edited(:set_stock(:twig, 2))
  load_own(tab, won)
  tab.click("Edit")
  tab.click("Name and stock")
  for (typed, reason) in [
    ("41", "The stock can have 0 to 40 twigs."),
    ("1", "Your answer needs a stock of at least 2 twigs."),
  ] {
    enter(tab, "Twigs in stock", typed)
    expect notices(tab) == [reason] and tab.value(role(:field, "Twigs in stock")) == "2"
  }

  tab.click("Close")
  expect saved_own(tab) == won and tab.is_disabled("Undo the edit")
  select(tab, "Part", "The fig")
  enter(tab, "Right of the tamarind, mm", "450")
  tab.click("Play")
  expect stock(tab) == "2 0 0 0" and target(tab) == [] and why_not_shared(tab) == unwon
  for button in ["Edit", "Undo the edit", "Play"] { tab.click(button) }
  check_won(tab, "0 0 0 0", 3)
}

test "neither kind of Undo overdraws the stock, and each says why and keeps its step" {
  set_time_limit(120s)
  tab = open_still()
  load_own(tab, played_copy(0, detour))
  restock(tab, [("Twigs", "2")])
  tab.reload()
  tab.click("Undo")
  expect player.message(tab) == "That needs a stock of at least 3 twigs." and notices(tab) == []
  check_won(tab, "0 0 0 0", 3)
  restock(tab, [("Twigs", "4")])
  tab.click("Undo")
  expect stock(tab) == "1 0 0 0"

  for button in ["Edit", "Undo the edit"] { tab.click(button) }
  expect player.message(tab) == "Your canopy needs a stock of at least 3 twigs."
  for button in ["Play", "Redo"] { tab.click(button) }
  check_won(tab, "2 0 0 0", 3)
  for button in ["Edit", "Undo the edit", "Play"] { tab.click(button) }
  check_won(tab, "0 0 0 0", 3)
}

test "another tab's change of stock shows in the tray, and leaves the canopy and its Undo" {
  set_time_limit(120s)
  tab = open_still()
  load_own(tab, played_copy(0, spoilers.answers[0]))
  restock(open_still(), [("Twigs", "5")])
  check_won(tab, "3 0 0 0", 3)
  tab.click("Undo")
  expect stock(tab) == "4 0 0 0" and gap(tab) == "47 mm short"
}
