import random
import test_tabs { css, role, wait }
import ./entry { played_copy }
import ./record
import ./player {
  canopy, has_chameleon, has_wood, load, loaded, open_game, own_key, pixel, progress_key,
}
import ./rules/spoilers
import ./rules/moves
import ./rules/groves
import ./rules/bending

with test_tabs

test "the page opens on the first grove, with its boughs drawn and the chameleon at home" {
  tab = open_game()
  expect tab.texts(css(".brief h2")) == ["1. First reach"]
  expect has_wood(tab, 358.0, 262.0) and not has_wood(tab, 358.0, 240.0)
  expect has_chameleon(tab, -84.0, 209.0) and not has_chameleon(tab, 102.0, 123.0)
}

test "random use never breaks the page" {
  set_time_limit(120s)
  tab = open_game()
  tab.set_frame_rate(2)
  tab.run_random_steps(60)
}

const keys: List<Text> = [
  "1", "2", "3", "4", "5", "6", "left", "right", "enter", "enter", "enter", "g", "escape", "ctrl+z",
  "ctrl+shift+z",
]

// Random steps seldom land on a limb. These do, and a limb's number that's stale would panic.
test "no jumble of drags, keys and outside saves breaks the page" {
  set_time_limit(180s)
  tab = open_game()
  load(tab, "Wild wood", spoilers.answers[8])
  answer = tab.stored(:local, progress_key)
  grown = moves.replay(groves.all[8].start, spoilers.answers[8], groves.all[8].stock)
  places = bending.pose(grown, none).map(arc => pixel(tab, arc.end.x, arc.end.y))
  var dice = random.new(1), is_down = false
  tab.point_at(canopy(), places[0].x, places[0].y)
  for _ in 0..150 {
    match dice.below(20) {
      0..=8 => tab.press_in(canopy(), keys[dice.below(keys.size)])
      9..=13 => {
        at = places[dice.below(places.size)]
        tab.point_at(canopy(), at.x, at.y)
      }
      14..=18 => {
        if is_down { tab.pointer_up() } else { tab.pointer_down() }
        is_down = not is_down
      }
      else => {
        saved = if dice.below(3) == 0 { none } else { answer }
        tab.store(:local, progress_key, saved, is_heard: dice.below(2) == 0)
      }
    }

    wait(100ms)
  }

  expect tab.count(role(:alert)) == 0
}

const maker_keys: List<Text> = [
  "1", "2", "3", "4", "left", "right", "up", "down", "enter", "enter", "delete", "escape", "ctrl+z",
  "ctrl+shift+z",
]

// A part's number that's stale would panic too.
test "no jumble of drags, keys and outside saves breaks a made grove, in the maker or in play" {
  set_time_limit(180s)
  tab = open_game()
  tab.set_frame_rate(5)
  won = played_copy(5, spoilers.answers[5])
  versions = [won, played_copy(0, spoilers.answers[0]), played_copy(7, [])]
  player.load_own(tab, won)
  places = bending.pose(groves.all[5].start, none).map(arc => pixel(tab, arc.end.x, arc.end.y))
  var dice = random.new(3), is_down = false
  tab.click("Edit")
  for _ in 0..200 {
    match dice.below(22) {
      0..=10 => tab.press_in(canopy(), maker_keys[dice.below(maker_keys.size)])
      11..=17 => {
        at = places[dice.below(places.size)]
        tab.point_at(canopy(), at.x, at.y)
        if dice.below(2) == 0 { continue }
        if is_down { tab.pointer_up() } else { tab.pointer_down() }
        is_down = not is_down
      }
      18 | 19 => {
        buttons = tab.texts(css(".own-buttons button")).filter(label => label != "Share")
        tab.press_in(buttons[dice.below(buttons.size)], "enter")
      }
      else => {
        saved = record.write(versions[dice.below(versions.size)])
        tab.store(:local, own_key(loaded), saved, is_heard: dice.below(2) == 0)
      }
    }

    wait(100ms)
  }

  expect tab.count(role(:alert)) == 0
}
