// What a tab says when another tab's work takes the place of its own.
import test_tabs { BrowserTab, css, wait }
import ./entry { played_copy }
import ./link
import ./player {
  click_at, crossings, delete_row, enter_detail, load_own, notices, open_still, stock, target,
  win_first_grove,
}

with test_tabs

fn lost_in(groves: Str) -> Text {
  "Your unsaved work was lost in {groves}. Another tab's changes took its place. Dismiss"
}

// The first tab does this while storage is full, and dismisses the notice about that.
fn without_room(tab: BrowserTab, work: fn()) {
  tab.set_storage_full(true)
  work()
  tab.click("Dismiss")
  tab.set_storage_full(false)
}

fn two_tabs_on_a_copy() -> (BrowserTab, BrowserTab) {
  tab = open_still()
  load_own(tab, played_copy(0, []))
  (tab, open_still())
}

test "a win that another tab's stock doesn't cover is said to be lost, and one that it covers stays" {
  set_time_limit(120s)
  (tab, other) = two_tabs_on_a_copy()
  without_room(tab, () => win_first_grove(tab))
  twigs = each("1", "5")
  other.click("Edit")
  enter_detail(other, "Twigs in stock", twigs)
  if twigs == "1" {
    expect stock(tab) == "1 0 0 0" and crossings(tab)[0].ends_with(": 127 mm short")
    expect target(tab) == [] and notices(tab) == [lost_in("“First reach”")]
  } else {
    expect stock(tab) == "3 0 0 0" and target(tab) == ["★ Target: 3"] and notices(tab) == []
  }

  expect notices(other) == []
}

test "an unsaved canopy in one of the nine is said to be lost, just once" {
  set_time_limit(120s)
  (tab, other) = (open_still(), open_still())
  without_room(tab, () => {
    click_at(tab, -84.0, 209.0)
    click_at(tab, 102.0, 123.0)
  })

  click_at(other, 102.0, 123.0)
  expect stock(tab) == "2 0 0 0" and crossings(tab)[0].ends_with(": 47 mm short")
  expect notices(tab) == [lost_in("“First reach”")]
  tab.click("Dismiss")
  wait(2s)
  click_at(other, 182.0, 121.0)
  expect tab.count(css(".brief.won")) == 1 and notices(tab) == []
}

test "a lost bough and name are reported by both of the grove's names, through later saves and links" {
  set_time_limit(120s)
  (tab, other) = two_tabs_on_a_copy()
  without_room(tab, () => {
    tab.click("Edit")
    tab.click("Add a bough")
    enter_detail(tab, "Name", "Mine")
  })

  click_at(other, 102.0, 123.0)
  tab.click("Add a tree")
  tab.visit("/#{link.write(link.sample(1))}")
  expect notices(tab) == [lost_in("“Mine” (now “First reach”)")]
}

test "unsaved work is said to be lost in groves that aren't open, even one that's deleted" {
  set_time_limit(120s)
  (tab, other) = two_tabs_on_a_copy()
  without_room(tab, () => {
    win_first_grove(tab)
    player.open_grove(tab, "Wild wood")
    player.grow_by_keys(tab)
    player.open_grove(tab, "Thick and thin")
  })

  delete_row(other, 1)
  player.replant(tab, "Wild wood", 0, true)
  expect notices(tab) == [lost_in("“First reach”, “Wild wood”")]
}
