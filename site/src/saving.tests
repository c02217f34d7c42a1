import random
import test_tabs { BrowserTab, css, role }
import ./player {
  click_at, grow_by_keys, notices, open_game, open_grove, open_still, pick, progress_key, replant,
  saved_in, saved_text, stock, win_first_grove,
}
import ./rules/groves

with test_tabs

fn saved_twigs(tab: BrowserTab, grove: Size) -> Int {
  saved_in(tab).moves_in(groves.all[grove].name).count(move => move is :place(..))
}

// Expects a notice of lost work just if there should be one.
fn dismiss_loss(tab: BrowserTab, grove: Size, is_lost: Bool) {
  told = css("[role=alert]", showing: "unsaved work was lost in “{groves.all[grove].name}”.")
  expect tab.is_visible(told) == is_lost
  if is_lost {
    tab.click(css(".notice-board > [role=alert]:first-child button"))
  }
}

// Each canopy is known by how many twigs it has.
test "as storage fills and empties, each move that has room saves all that nobody has overtaken" {
  set_time_limit(180s)
  tab = open_game()
  tab.set_frame_rate(1)
  var dice = random.new(2), here = 7, there = 8, rescues = 0
  var grown = List.filled(groves.all.size, 0), kept = List.filled(groves.all.size, 0)
  open_grove(tab, groves.all[here].name)
  for step in 0..70 {
    match dice.below(8) {
      0 | 1 => {
        (here, there) = (there, here)
        open_grove(tab, groves.all[here].name)
      }
      2 => {
        grove = if dice.below(2) == 0 { here } else { there }
        tab.set_storage_full(false)
        replant(tab, groves.all[grove].name, step, true)
        dismiss_loss(tab, grove, grown[grove] != kept[grove])
        (grown[grove], kept[grove]) = (1, 1)
      }
      roll => {
        tab.set_storage_full(false)
        is_overtaken = roll == 3 and grown[there] != kept[there]
        if roll == 3 {
          replant(tab, groves.all[there].name, step, false)
          (grown[there], kept[there]) = (1, 1)
        }

        is_full = dice.below(2) == 0
        if not is_full and grown[there] != kept[there] { rescues += 1 }
        tab.set_storage_full(is_full)
        grow_by_keys(tab)
        dismiss_loss(tab, there, is_overtaken)
        grown[here] += 1
        if not is_full { kept = copy grown }
        expect notices(tab).is_empty() != is_full
      }
    }

    expect stock(tab).starts_with("{groves.all[here].stock.twigs - grown[here]} ")
    expect [here, there].all(grove => saved_twigs(tab, grove) == kept[grove])
  }

  expect rescues > 0
}

test "if both tabs changed a grove, the saved canopy stands, and the unsaved star is kept" {
  tab = open_game()
  tab.set_storage_full(true)
  win_first_grove(tab)
  tab.set_storage_full(false)
  is_heard = each(true, false)
  replant(tab, "First reach", 0, is_heard)
  if is_heard { open_grove(tab, "The way back") }
  grow_by_keys(tab)
  expect notices(tab) == [
    "Your unsaved work was lost in “First reach”. Another tab's changes took its place. Dismiss",
  ]
  tab.reload()
  open_grove(tab, "First reach")
  expect stock(tab) == "2 0 0 0" and tab.is_visible("1. First reach, thrifty")
}

test "damage to one of the nine and to one of My groves is told in one notice, and mended by a move" {
  set_time_limit(120s)
  tab = open_still()
  open_grove(tab, "The way back")
  click_at(tab, -84.0, 209.0)
  pick(tab, "Copy First reach")
  player.enter_detail(tab, "Name", "Mine")
  tab.click("Play")
  win_first_grove(tab)

  // The answer has the same two twigs, so this takes in what comes after the played ones.
  for (key, straight, crooked) in [
    (progress_key, `"twig",0,0`, `"twig",0,2`),
    (player.own_keys(tab)[0], `6,0]}],"history"`, `6,2]}],"history"`),
  ] {
    tab.store(:local, key, saved_text(tab, key).replace(straight, crooked), is_heard: false)
  }

  tab.reload()
  expect notices(tab)
    == ["Your save was damaged. A move or a record was lost in: The way back, Mine. Dismiss"]
  expect stock(tab) == "2 0 0 0" and player.crossings(tab)[0].ends_with(": 47 mm short")
  expect player.target(tab) == ["★ Target: 3"] and tab.is_disabled("Undo")
  open_grove(tab, "The way back")
  expect stock(tab) == "6 0 1 0"
  grow_by_keys(tab)
  tab.reload()
  expect notices(tab) == []
}
