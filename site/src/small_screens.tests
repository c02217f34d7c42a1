// Whether the status line and the reasons for refusals can be read, on any screen that has room.
import test_tabs { BoundingBox, BrowserTab, css, role, wait }
import ./aiming { Tool }
import ./entry { played_copy }
import ./handles { Handle }
import ./player {
  canopy, enter, fill_my_groves, message, open_device, open_still, own_key, pick, select,
}
import ./rules/design { Breach }
import ./rules/moves { Move, Refusal, Shortage }
import ./words

with test_tabs

fn is_inside(inner: BoundingBox, outer: BoundingBox) -> Bool {
  inner.x >= outer.x
    and inner.x + inner.width <= outer.x + outer.width
    and inner.y >= outer.y
    and inner.y + inner.height <= outer.y + outer.height
}

fn window_of(tab: BrowserTab) -> BoundingBox { tab.bounding_box(canopy()) }

test "on a phone on its side, a limb's facts and the reason for a refusal are in the window" {
  set_time_limit(120s)
  (width, height) = each((568, 320), (667, 331))
  tab = open_still()
  tab.resize(width, height)
  wait(300ms)
  player.point(tab, 102.0, 123.0)
  expect message(tab)
    == "This tamarind limb has 1 tip, so it's 7.0 mm thick. It sinks 11 mm under the chameleon."
  expect is_inside(tab.bounding_box(css(".message")), window_of(tab))

  pick(tab, "Copy First reach")
  select(tab, "Part", "Bough 3, fig")
  select(tab, "Side", "right")
  expect message(tab) == "Wood and rings can be at most 200 mm outside the outer trunks."
  expect is_inside(tab.bounding_box(css(".message")), window_of(tab))
}

// Close is at the very top, so it's only in sight if nothing has been scrolled.
fn check_dialog(tab: BrowserTab) {
  dialog = tab.bounding_box(role(:dialog))
  expect is_inside(dialog, window_of(tab))
  for box in tab.bounding_boxes(css("dialog :is(button, input, .length, [role=alert])")) {
    expect is_inside(box, dialog)
  }
}

test "on a phone on its side, a reason in Name and stock can be read with no scrolling" {
  set_time_limit(120s)
  (width, height) = each((568, 320), (800, 390))
  tab = open_still()
  tab.resize(width, height)
  pick(tab, "Copy First reach")
  tab.click("Name and stock")
  for (field, typed, reason) in [
    ("Twigs in stock", "41", "The stock can have 0 to 40 twigs."),
    ("Name", "abcdefghijklmnopqrstuvwxyzabcde", "A name needs 1 to 30 characters."),
  ] {
    enter(tab, field, typed)
    expect player.notices(tab) == [reason]
    check_dialog(tab)
  }
}

// The smallest screens, some real phones, and both sides of each size at which the layout changes.
const screens = [
  (568, 320), (667, 331), (640, 360), (568, 380), (568, 381), (800, 390), (932, 430), (1280, 320),
  (568, 520), (568, 521), (568, 567), (760, 521), (761, 521), (1150, 521), (1151, 521), (320, 568),
  (359, 568), (360, 568), (390, 800), (568, 568), (1280, 800),
]

fn check_status(tab: BrowserTab) {
  for (width, height) in screens {
    tab.resize(width, height)
    line = tab.bounding_box(css(".message"))
    window = BoundingBox { x: 0.0, y: 0.0, width: F64(width), height: F64(height) }

    // A notice's button may be scrolled out of its board's sight, so the board stands for those.
    others =
      tab.bounding_boxes(css(".panel, .notice-board:has(button), button:not(.notice-board *)"))
    expect (width, height, is_inside(line, window), others.filter(box => box.overlaps(line)))
      == (width, height, true, [])

    // Nor is that room taken from the tools or the zoom buttons.
    tools = tab.bounding_box(css(".bottom .panel"))
    zooms = tab.bounding_boxes(css(".clearing button:not(.notice-board *)"))
    expect is_inside(tools, window)
      and zooms.all(it => is_inside(it, window) and not it.overlaps(tools))
  }
}

// These are the longest of their kinds, and the next test holds the rest to that.
const longest_facts =
  "This flame tree limb has 10 tips, so it's 22.1 mm thick. It sinks 0 mm under the chameleon."

const longest_in_maker = words.steering(:middle(1))

test "no other message is longer than the ones whose room is tested" (
  breach: Breach,
  refusal: Refusal,
  short: Shortage,
  handle: Handle,
) {
  in_maker: List<Text> = [
    words.breach(breach), words.steering(handle), words.dragging(handle), words.making(true),
    words.making(false), words.overtaken, words.no_parent, words.not_whole,
  ]
  expect in_maker.all(it => it.size <= longest_in_maker.size)
  in_play = [words.refusal(refusal), words.shortage(short)]
    + Tool.all.map(words.advice)
    + Tool.all.map(words.miss)
  expect in_play.all(it => it.size <= longest_facts.size)
}

// These grow from the flame tree's bough in The grand tour.
fn forks(count: Size) -> List<Move> { List.filled_by(count, i => Move.place(:fork, 8 + i, 0)) }

// The keys start at the leftmost limb, and wrap round to that bough.
fn ask_about_the_bough(tab: BrowserTab) {
  player.choose(tab, "turn")
  for _ in 0..2 { tab.press_in(canopy(), "left") }
  expect message(tab).starts_with("This flame tree limb has")
}

test "on any screen, the status line is in the window, and clear of every button, panel and notice" {
  set_time_limit(240s)
  tab = open_device(each(false, true))
  player.load(tab, "The grand tour", forks(7))
  ask_about_the_bough(tab)
  check_status(tab)

  var bushy = played_copy(7, []).edited(:set_stock(:fork, 9))
  for move in forks(9) { bushy.make(:play(move)) }
  player.load_own(tab, bushy)
  tab.store(:local, own_key("torn"), "[")
  tab.visit("/#grove=torn")
  expect player.notices(tab).size == 2
  ask_about_the_bough(tab)
  expect message(tab) == longest_facts
  check_status(tab)

  tab.click("Edit")
  for part in ["Ring 1, fig", "Bough 1, tamarind"] {
    select(tab, "Part", part)
    check_status(tab)
  }

  for key in ["left", "enter"] { tab.press_in(canopy(), key) }
  expect message(tab).ends_with(longest_in_maker)
  check_status(tab)
}

test "on any screen, Name and stock shows three reasons at once, and Close stays where it was" {
  set_time_limit(180s)
  tab = open_device(each(false, true))
  pick(tab, "Copy First reach")
  tab.click("Name and stock")
  places = screens.map(((width, height)) => {
    tab.resize(width, height)
    tab.bounding_box("Close")
  })

  for (field, typed) in [("Name", ""), ("Hint", "a".repeat(121)), ("Leaves in stock", "0")] {
    enter(tab, field, typed)
  }

  expect player.notices(tab).size == 3
  for i, (width, height) in screens {
    tab.resize(width, height)
    check_dialog(tab)
    expect tab.bounding_box("Close").y == places[i].y
  }
}

test "on any screen, a full list's refusal is in sight of the button at its foot" {
  set_time_limit(120s)
  tab = open_still()
  fill_my_groves(tab, 50)
  tab.reload()
  for (width, height) in [(568, 320), (320, 568), (1280, 800)] {
    tab.resize(width, height)
    pick(tab, "Copy Wild wood")
    expect is_inside(tab.bounding_box(role(:alert)), tab.bounding_box(role(:dialog)))
    tab.press("escape")
  }
}
