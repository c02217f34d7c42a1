// Whether the status line and the reasons for refusals can be read, on any screen that has room.
import test_tabs { BoundingBox, BrowserTab, css, role, wait }
import ./player { enter, message, open_still, pick, select }

with test_tabs

fn is_inside(inner: BoundingBox, outer: BoundingBox) -> Bool {
  inner.x >= outer.x
    and inner.x + inner.width <= outer.x + outer.width
    and inner.y >= outer.y
    and inner.y + inner.height <= outer.y + outer.height
}

fn window_of(tab: BrowserTab) -> BoundingBox { tab.bounding_box(player.canopy()) }

test "on a phone on its side, a limb's facts and the reason for a refusal are in the window" {
  set_time_limit(120s)
  (width, height) = each((568, 320), (667, 331))
  tab = open_still()
  tab.resize(width, height)
  wait(300ms)
  player.point(tab, 102.0, 123.0)
  expect message(tab)
    == "This tamarind limb has 1 tip, so it's 7.0 mm thick. It sinks 11 mm under the chameleon."
  expect is_inside(tab.bounding_box(css(".message")), window_of(tab))

  pick(tab, "Copy First reach")
  select(tab, "Part", "Bough 3, fig")
  select(tab, "Side", "right")
  expect message(tab) == "Wood and rings can be at most 200 mm outside the outer trunks."
  expect is_inside(tab.bounding_box(css(".message")), window_of(tab))
}

// Close is at the very top, so it's only in sight if nothing has been scrolled.
fn check_dialog(tab: BrowserTab) {
  dialog = tab.bounding_box(role(:dialog))
  expect is_inside(dialog, window_of(tab))
  for box in tab.bounding_boxes(css("dialog :is(button, input, .length, [role=alert])")) {
    expect is_inside(box, dialog)
  }
}

test "so is the reason in Name and stock, with no scrolling" {
  set_time_limit(120s)
  (width, height) = each((568, 320), (800, 390))
  tab = open_still()
  tab.resize(width, height)
  pick(tab, "Copy First reach")
  tab.click("Name and stock")
  for (field, typed, reason) in [
    ("Twigs in stock", "41", "The stock can have 0 to 40 twigs."),
    ("Name", "abcdefghijklmnopqrstuvwxyzabcde", "A name needs 1 to 30 characters."),
  ] {
    enter(tab, field, typed)
    expect player.notices(tab) == [reason]
    check_dialog(tab)
  }
}
