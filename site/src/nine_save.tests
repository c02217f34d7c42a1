import random
import test_tabs { BrowserTab, css, wait }
import ./player {
  click_at, grow_by_keys, last_grove_key, load, notices, open_game, open_grove, progress_key,
  replant, saved_in, saved_text, stock, win_first_grove,
}
import ./rules/groves
import ./screens

with test_tabs

test "play goes on after a saved game with an impossible move and grove" {
  tab = open_game()
  tab.store(:local, progress_key, `{"played":{"First reach":[{"prune":99}]}}`)
  tab.store(:local, last_grove_key, "-4")
  tab.reload()
  wait(300ms)
  click_at(tab, 102.0, 123.0)
  expect stock(tab) == "2 0 0 0"
}

test "a saved twig is read if it's turned by 60 degrees, and not by 61" {
  (degrees, left) = each(("60", "2 0 0 0"), ("61", "3 0 0 0"))
  tab = open_game()
  load(tab, "First reach", [:place(:twig, 1, 45)])
  saved = saved_text(tab, progress_key)
  tab.store(:local, progress_key, saved.replace("45", degrees))
  tab.reload()
  expect stock(tab) == left
}

test "a bad angle in one grove's save costs no other grove its canopy or its star" {
  tab = open_game()
  win_first_grove(tab)
  open_grove(tab, "The way back")
  click_at(tab, -84.0, 209.0)
  saved = saved_text(tab, progress_key)
  tab.store(:local, progress_key, saved.replace(`"twig",0,0`, `"twig",0,61`))
  tab.reload()
  expect stock(tab) == "6 0 1 0" and tab.is_visible("1. First reach, thrifty")
  open_grove(tab, "First reach")
  expect stock(tab) == "1 0 0 0"

  // The damaged text outlasts the next save, in case someone wants to mend it.
  click_at(tab, -84.0, 209.0)
  expect tab.stored(:local, "{progress_key}.replaced")?.contains(`"twig",0,61`) == true
}

test "a grove can be won in a browser that won't save" {
  tab = open_game()
  tab.set_storage_full(true)
  win_first_grove(tab)
  expect tab.is_visible("Next grove") and tab.is_visible("1. First reach, thrifty")
}

test "once there's room, the next move saves the twig and the star, and keeps another tab's work" {
  tab = open_game()
  screens.resize(tab, screens.phone)
  tab.set_storage_full(true)
  click_at(tab, 102.0, 123.0)
  expect notices(tab)[0].starts_with("Your changes couldn't be saved on this device.")
  tab.set_storage_full(false)
  other = open_game()
  open_grove(other, "The way back")
  click_at(other, -84.0, 209.0)
  click_at(tab, 182.0, 121.0)
  expect notices(tab) == []
  tab.reload()
  expect stock(tab) == "5 0 1 0" and tab.is_visible("1. First reach, thrifty")
  open_grove(tab, "First reach")
  expect stock(tab) == "1 0 0 0"
}

test "two tabs that take turns keep each other's moves, in one grove and in two" {
  set_time_limit(120s)
  (tab, other) = (open_game(), open_game())
  click_at(tab, 102.0, 123.0)
  wait(500ms)
  click_at(other, 182.0, 121.0)
  open_grove(other, "The way back")
  click_at(other, -84.0, 209.0)
  click_at(tab, -84.0, 209.0)
  wait(500ms)
  tab.reload()
  expect stock(tab) == "5 0 1 0" and tab.is_visible("1. First reach, thrifty")
  open_grove(tab, "First reach")
  expect stock(tab) == "0 0 0 0"
}

test "a tab that slept through another's moves doesn't save over them" {
  tab = open_game()
  newer = `{"played":{"First reach":[{"place":["twig",0,0]},{"place":["twig",6,0]}]}}`
  tab.store(:local, progress_key, newer, is_heard: false)
  click_at(tab, 102.0, 123.0)
  expect stock(tab) == "1 0 0 0"
  expect player.message(tab) == "Another tab had changed this grove, so that wasn't done."
  click_at(tab, 102.0, 123.0)
  expect stock(tab) == "0 0 0 0"
}

fn saved_twigs(tab: BrowserTab, grove: Size) -> Int {
  saved_in(tab).moves_in(groves.all[grove].name).count(move => move is :place(..))
}

// Expects a notice of lost work just if there should be one.
fn dismiss_loss(tab: BrowserTab, grove: Size, is_lost: Bool) {
  told = css("[role=alert]", showing: "unsaved work was lost in “{groves.all[grove].name}”.")
  expect tab.is_visible(told) == is_lost
  if is_lost {
    tab.click(css(".notice-board > [role=alert]:first-child button"))
  }
}

// Each canopy is known by how many twigs it has.
test "as storage fills and empties, each move that has room saves all that nobody has overtaken" {
  set_time_limit(180s)
  tab = open_game()
  tab.set_frame_rate(1)
  var dice = random.new(2), here = 7, there = 8, rescues = 0
  var grown = List.filled(groves.all.size, 0), kept = List.filled(groves.all.size, 0)
  open_grove(tab, groves.all[here].name)
  for step in 0..70 {
    match dice.below(8) {
      0 | 1 => {
        (here, there) = (there, here)
        open_grove(tab, groves.all[here].name)
      }
      2 => {
        grove = if dice.below(2) == 0 { here } else { there }
        tab.set_storage_full(false)
        replant(tab, groves.all[grove].name, step, true)
        dismiss_loss(tab, grove, grown[grove] != kept[grove])
        (grown[grove], kept[grove]) = (1, 1)
      }
      roll => {
        tab.set_storage_full(false)
        is_overtaken = roll == 3 and grown[there] != kept[there]
        if roll == 3 {
          replant(tab, groves.all[there].name, step, false)
          (grown[there], kept[there]) = (1, 1)
        }

        is_full = dice.below(2) == 0
        if not is_full and grown[there] != kept[there] { rescues += 1 }
        tab.set_storage_full(is_full)
        grow_by_keys(tab)
        dismiss_loss(tab, there, is_overtaken)
        grown[here] += 1
        if not is_full { kept = copy grown }
        expect notices(tab).is_empty() != is_full
      }
    }

    expect stock(tab).starts_with("{groves.all[here].stock.twigs - grown[here]} ")
    expect [here, there].all(grove => saved_twigs(tab, grove) == kept[grove])
  }

  expect rescues > 0
}

test "if both tabs changed a grove, the saved canopy stands, and the unsaved star is kept" {
  tab = open_game()
  tab.set_storage_full(true)
  win_first_grove(tab)
  tab.set_storage_full(false)
  is_heard = each(true, false)
  replant(tab, "First reach", 0, is_heard)
  if is_heard { open_grove(tab, "The way back") }
  grow_by_keys(tab)
  expect notices(tab) == [
    "Your unsaved work was lost in “First reach”. Another tab's changes took its place. Dismiss",
  ]
  tab.reload()
  open_grove(tab, "First reach")
  expect stock(tab) == "2 0 0 0" and tab.is_visible("1. First reach, thrifty")
}
