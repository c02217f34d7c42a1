// Whether the panels, buttons, notices and words fit, on any screen that has room. The labels on
// the canvas are in labels.tests.
import json
import test_tabs { BoundingBox, BrowserTab, css, role, wait }
import ./aiming { Tool }
import ./entry { Entry, played_copy }
import ./handles { Handle }
import ./labels
import ./player {
  canopy, enter, fill_my_groves, message, notices, open_device, open_grove, open_on, open_still,
  own_key, pick, select,
}
import ./rules/design { Breach }
import ./rules/groves
import ./rules/moves { Move, Refusal, Shortage }
import ./rules/spoilers
import ./screens { check_apart, check_inside }
import ./words

with test_tabs

fn boxes(tab: BrowserTab, selector: Str) -> List<BoundingBox> { tab.bounding_boxes(css(selector)) }

test "on any screen, the panels are in the window, and leave the clearing clear" {
  set_time_limit(120s)
  tab = open_still()
  open_grove(tab, "Wild wood")
  screens.on_each(tab, window => {
    panels = boxes(tab, ".panel")
    check_inside(panels, window)
    check_apart(panels, boxes(tab, ".clearing"))
  })
}

test "on any screen, every button and each line of the checklist is in the window, won or not" {
  set_time_limit(300s)
  (tab, is_won) = (open_still(), each(false, true))
  for number, puzzle in groves.all {
    player.load(tab, puzzle.name, if is_won { spoilers.answers[number] } else { [] })
    screens.on_each(tab, window => check_inside(boxes(tab, "button, .checklist li"), window))
  }
}

test "on any screen, the panels of the wordiest made grove are in the window, and clear of each other" {
  set_time_limit(180s)
  tab = open_device(has_touch: true)
  player.load_own(tab, Entry.made(labels.wordiest_design(), 0))
  for mode in ["Edit", "Play"] {
    tab.click(mode)
    if mode == "Edit" { select(tab, "Part", "Ring 1, flame tree") }
    screens.on_each(tab, window => {
      panels = boxes(tab, ".panel, .message, .clearing button")
      check_inside(panels, window)
      for i, panel in panels { check_apart([panel], panels[..i]) }

      // README.md has this among the known limits.
      is_wide_and_low = window.width > 1150.0 and window.height <= 520.0
      expect tab.overflows_horizontally(css(".panel")) == is_wide_and_low
    })
  }
}

fn check_notices(tab: BrowserTab, count: Size) {
  expect notices(tab).size == count
  screens.on_each(tab, window => {
    // Between stacked panels in a window this low, a second notice scrolls within the board.
    may_scroll = count > 1 and window.width <= 760.0 and window.height == 521.0
    shown = if may_scroll { boxes(tab, ".notice-board") } else { tab.bounding_boxes(role(:alert)) }
    check_inside(shown, window)
    check_apart(shown, boxes(tab, "button:not([role=alert] button)"))
  })
}

test "on any screen, no notice covers a button, whatever raised it" {
  set_time_limit(120s)
  tab = open_still()
  tab.set_storage_full(true)
  match each("a move", "a win", "another grove") {
    "a move" => player.click_at(tab, 102.0, 123.0)
    "a win" => player.win_first_grove(tab)
    else => open_grove(tab, "Wild wood")
  }

  check_notices(tab, 1)
  tab.click("Dismiss")
  expect notices(tab) == []
}

test "on any screen, the longest notice and another fit together, clear of the buttons" {
  set_time_limit(120s)
  records = Map.of(groves.all, puzzle => (puzzle.name, "torn"))
  tab = open_on(json.fill(`{"fewest_tiles": ?}`, records))
  tab.set_frame_rate(1)
  tab.set_storage_full(true)
  player.grow_by_keys(tab)
  check_notices(tab, 2)
}

test "on any screen, no notice covers a button of a made grove, in the maker or in play" {
  set_time_limit(120s)
  tab = open_still()
  tab.set_storage_full(true)
  pick(tab, "Copy The grand tour")
  tab.visit("/#grove=torn")
  check_notices(tab, 2)
  tab.click("Play")
  check_notices(tab, 2)
}

fn check_status(tab: BrowserTab) {
  screens.on_each(tab, window => {
    line = tab.bounding_box(css(".message"))
    check_inside([line], window)

    // A notice's button may be scrolled out of its board's sight, so the board stands for those.
    check_apart(boxes(tab, ".panel, .notice-board:has(button), button:not(.notice-board *)"), [
      line,
    ])

    // Nor is that room taken from the tools or the zoom buttons.
    tools = tab.bounding_box(css(".bottom .panel"))
    zooms = boxes(tab, ".clearing button:not(.notice-board *)")
    check_inside(zooms + [tools], window)
    check_apart(zooms, [tools])
  })
}

test "on any screen, a limb's facts and the reason for a refusal are in the window" {
  set_time_limit(120s)
  tab = open_still()
  screens.on_each(tab, window => {
    wait(300ms)
    player.point(tab, 102.0, 123.0)
    expect message(tab)
      == "This tamarind limb has 1 tip, so it's 7.0 mm thick. It sinks 11 mm under the chameleon."
    check_inside(boxes(tab, ".message"), window)
  })

  pick(tab, "Copy First reach")
  select(tab, "Part", "Bough 3, fig")
  select(tab, "Side", "right")
  expect message(tab) == "Wood and rings can be at most 200 mm outside the outer trunks."
  check_status(tab)
}

// These are the longest of their kinds, and the next test holds the rest to that.
const longest_facts =
  "This flame tree limb has 10 tips, so it's 22.1 mm thick. It sinks 0 mm under the chameleon."

const longest_in_maker = words.steering(:middle(1))

test "no other message is longer than the ones whose room is tested" (
  breach: Breach,
  refusal: Refusal,
  short: Shortage,
  handle: Handle,
) {
  in_maker: List<Text> = [
    words.breach(breach), words.steering(handle), words.dragging(handle), words.making(true),
    words.making(false), words.overtaken, words.complaint(:no_parent), words.complaint(:not_whole),
  ]
  expect in_maker.all(it => it.size <= longest_in_maker.size)
  in_play = [words.refusal(refusal), words.shortage(short)]
    + Tool.all.map(words.advice)
    + Tool.all.map(words.miss)
  expect in_play.all(it => it.size <= longest_facts.size)
}

// These grow from the flame tree's bough in The grand tour.
fn forks(count: Size) -> List<Move> { List.filled_by(count, i => Move.place(:fork, 8 + i, 0)) }

// The keys start at the leftmost limb, and wrap round to that bough.
fn ask_about_the_bough(tab: BrowserTab) {
  player.choose(tab, "turn")
  for _ in 0..2 { tab.press_in(canopy(), "left") }
  expect message(tab).starts_with("This flame tree limb has")
}

test "on any screen, the status line is in the window, and clear of every button, panel and notice" {
  set_time_limit(240s)
  tab = open_device(each(false, true))
  player.load(tab, "The grand tour", forks(7))
  ask_about_the_bough(tab)
  check_status(tab)

  var bushy = played_copy(7, []).edited(:set_stock(:fork, 9))
  for move in forks(9) { bushy.make(:play(move)) }
  player.load_own(tab, bushy)
  tab.store(:local, own_key("torn"), "[")
  tab.visit("/#grove=torn")
  expect notices(tab).size == 2
  ask_about_the_bough(tab)
  expect message(tab) == longest_facts
  check_status(tab)

  tab.click("Edit")
  for part in ["Ring 1, fig", "Bough 1, tamarind"] {
    select(tab, "Part", part)
    check_status(tab)
  }

  for key in ["left", "enter"] { tab.press_in(canopy(), key) }
  expect message(tab).ends_with(longest_in_maker)
  check_status(tab)
}

// Close is at the very top, so it's only in sight if nothing has been scrolled.
fn check_dialog(tab: BrowserTab, window: BoundingBox) {
  dialog = tab.bounding_box(role(:dialog))
  check_inside([dialog], window)
  check_inside(boxes(tab, "dialog :is(button, input, .length, [role=alert])"), dialog)
}

test "on any screen, a reason in Name and stock can be read with no scrolling" {
  set_time_limit(120s)
  tab = open_still()
  pick(tab, "Copy First reach")
  tab.click("Name and stock")
  for (field, typed, reason) in [
    ("Twigs in stock", "41", "The stock can have 0 to 40 twigs."),
    ("Name", "abcdefghijklmnopqrstuvwxyzabcde", "A name needs 1 to 30 characters."),
  ] {
    enter(tab, field, typed)
    expect notices(tab) == [reason]
    screens.on_each(tab, window => check_dialog(tab, window))
  }
}

test "on any screen, Name and stock shows three reasons at once, and Close stays where it was" {
  set_time_limit(180s)
  tab = open_device(each(false, true))
  pick(tab, "Copy First reach")
  tab.click("Name and stock")
  var before = List<F64>(), after = List<F64>()
  screens.on_each(tab, _ => before.push(tab.bounding_box("Close").y))
  for (field, typed) in [("Name", ""), ("Hint", "a".repeat(121)), ("Leaves in stock", "0")] {
    enter(tab, field, typed)
  }

  expect notices(tab).size == 3
  screens.on_each(tab, window => {
    check_dialog(tab, window)
    after.push(tab.bounding_box("Close").y)
  })

  expect after == before
}

test "on any screen, a full list's refusal is in sight of the button at its foot" {
  set_time_limit(120s)
  tab = open_still()
  fill_my_groves(tab, 50)
  tab.reload()
  screens.on_each(tab, _ => {
    pick(tab, "Copy Wild wood")
    check_inside([tab.bounding_box(role(:alert))], tab.bounding_box(role(:dialog)))
    tab.press("escape")
  })
}
