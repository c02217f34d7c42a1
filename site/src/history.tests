import random
import test_tabs { css, wait }
import ./player { grow_by_keys, open_game, open_grove, progress_key, replant, stock }
import ./rules/groves
import ./rules/spoilers
import ./rules/bending

with test_tabs

// Each canopy is known by how many twigs it has.
data Timeline { earlier: List<Int> = [], now: Int = 0, later: List<Int> = [] }

fn Timeline.go_to(edit self, twigs: Int) {
  self = Timeline { earlier: @earlier + [@now], now: twigs }
}

test "a grove keeps its Undo and Redo, through reloads, until another tab changes that very grove" {
  set_time_limit(180s)
  tab = open_game()
  tab.set_frame_rate(1)
  var dice = random.new(1), here = 7, there = 8
  var timelines = List.filled(groves.all.size, Timeline {})
  open_grove(tab, groves.all[here].name)
  for step in 0..100 {
    grove = if dice.below(3) == 0 { here } else { there }
    match dice.below(10) {
      0..=2 => {
        grow_by_keys(tab)
        timelines[here].go_to(timelines[here].now + 1)
      }
      3 | 4 => {
        tab.press("ctrl+z")
        edit line = timelines[here]
        if line.earlier.pop() is some(twigs) { line.later.push(replace(edit line.now, twigs)) }
      }
      5 => {
        tab.press("ctrl+shift+z")
        edit line = timelines[here]
        if line.later.pop() is some(twigs) { line.earlier.push(replace(edit line.now, twigs)) }
      }
      6 if timelines[here].now > 0 => {
        tab.click("Start over")
        timelines[here].go_to(0)
      }
      7 => {
        replant(tab, groves.all[grove].name, step, true)
        timelines[grove] = Timeline { now: 1 }
      }
      8 => {
        replant(tab, groves.all[grove].name, step, false)
        grow_by_keys(tab)
        timelines[here].go_to(timelines[here].now + 1)
        timelines[grove] = Timeline { now: 1 }
      }
      else => {
        (here, there) = (there, here)
        open_grove(tab, groves.all[here].name)
      }
    }

    if step % 9 == 0 { tab.reload() }
    line = timelines[here]
    expect stock(tab).starts_with("{groves.all[here].stock.twigs - line.now} ")
    expect tab.is_disabled("Undo") == line.earlier.is_empty()
    expect tab.is_disabled("Redo") == line.later.is_empty()
  }
}

test "another tab's move in another grove neither drops a twig nor ends an outing" {
  tab = open_game()
  player.press_at(tab, 102.0, 123.0)
  replant(tab, "Wild wood", 0, true)
  tab.pointer_up()
  tab.click("Send it out")
  replant(tab, "Wild wood", 1, true)
  expect stock(tab) == "2 0 0 0" and tab.is_visible("Hurry")
}

test "Start over can be undone after a reload, and redone after the tab is closed" {
  first = open_game()
  answer = spoilers.answers[8]
  player.load(first, "Wild wood", answer[..answer.size - 1])
  hide = bending.pose(
    moves.replay(groves.all[8].start, answer[..answer.size - 1], groves.all[8].stock),
    0,
  )[22].end
  player.choose(first, "leaves")
  player.click_at(first, hide.x, hide.y)
  expect stock(first) == "33 24 38 12"
  first.click("Start over")
  first.reload()
  expect stock(first) == "40 30 40 12" and first.is_visible("9. Wild wood, thrifty")
  first.click("Undo")
  expect stock(first) == "33 24 38 12" and first.count(css(".brief.won")) == 1
  first.close()

  second = open_game()
  second.click("Redo")
  expect stock(second) == "40 30 40 12" and second.is_visible("9. Wild wood, thrifty")
}

test "a save from before Undo was kept opens with nothing to undo" {
  tab = open_game()
  grow_by_keys(tab)
  saved = `{"played":{"First reach":[{"place":["twig",0,0]}]},"fewest_tiles":{"First reach":3}}`
  tab.store(:local, progress_key, saved)
  tab.reload()
  expect stock(tab) == "2 0 0 0" and tab.is_visible("1. First reach, thrifty")
  expect tab.is_disabled("Undo") and tab.is_disabled("Redo") and player.notices(tab) == []
}

test "a tab that has lost a grove's Undo doesn't save over the other tab's" {
  (tab, other) = (open_game(), open_game())
  grow_by_keys(tab)
  other.click("Start over")
  wait(500ms)
  expect stock(tab) == "3 0 0 0" and tab.is_disabled("Undo")
  open_grove(tab, "The way back")
  grow_by_keys(tab)
  other.reload()
  open_grove(other, "First reach")
  other.click("Undo")
  expect stock(other) == "2 0 0 0"
}

test "Undo doesn't take back moves that a sleeping tab hasn't shown" {
  tab = open_game()
  for _ in 0..3 { grow_by_keys(tab) }
  tab.reload()
  replant(tab, "First reach", 0, false)
  newer = player.saved_in(tab)
  tab.click("Undo")
  expect player.saved_in(tab) == newer and tab.is_disabled("Undo") and tab.is_disabled("Redo")
}

test "the steps agree with a model that keeps whole lists" (changes: List<Change>) {
  var history = History(), played = List<Move>()
  var versions: List<List<Move>> = [[]], at = 0
  for change in changes {
    history = json.decode<History>(json.encode(history))
    (history, played) = history.after(change, played)
    match change {
      :undo => at = max(at - 1, 0)
      :redo => at = min(at + 1, versions.size - 1)
      else => {
        versions.truncate(at + 1)
        versions.push(if change is :play(move) { versions[at] + [move] } else { [] })
        at += 1
      }
    }

    expect played == versions[at]
    expect history.can_undo(played) == (at > 0)
      and history.can_redo(played) == (at + 1 < versions.size)
  }
}

test "the latest 1,000 steps can be undone, and take little room" {
  var history = History(), played = List<Move>()
  for _ in 0..1200 {
    (history, played) = history.after(:play(:turn(6, 5)), played)
  }

  expect json.encode(history).size < 30_000
  while history.can_undo(played) { (history, played) = history.after(:undo, played) }
  expect played.size == 200
}

expect not History { earlier: [Step { kept: 1, added: [] }] }.can_undo([])
