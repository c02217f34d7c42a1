import test_tabs { BrowserTab, role, wait }
import ./player {
  canopy, crossings, drag_by, open_device, open_game, open_still, pick, point, press_at,
  saved_layout, select,
}
import ./rules/design { Stem }
import ./rules/groves
import ./screens

with test_tabs

const first_reach = design.copy_of(groves.all[0]).layout

// A pixel of the phone is about 3 mm.
fn is_near(found: Int, wanted: Int) -> Bool { (found - wanted).abs() <= 3 }

test "a mouse or a finger drags a limb's end, a bough, a ring and a trunk, each as one edit" {
  set_time_limit(120s)
  is_finger = each(false, true)
  tab = open_still()
  if is_finger { screens.resize(tab, screens.smallest) }
  pick(tab, "Copy First reach")
  drag_by(tab, is_finger, Vector(102.0, 123.0), Vector(60.0, 8.0))
  expect is_near(saved_layout(tab).stems[1].length, 150)
    and is_near(saved_layout(tab).stems[1].turn, 90)
  drag_by(tab, is_finger, Vector(82.0, 480.0), Vector(20.0, -70.0))
  expect saved_layout(tab).stems[4].root is :trunk(0, down) and is_near(down, 415)
  drag_by(tab, is_finger, Vector(577.0, 155.0), Vector(-45.0, 100.0))
  expect is_near(saved_layout(tab).rings[0].x, 490) and is_near(saved_layout(tab).rings[0].y, 255)
  drag_by(tab, is_finger, Vector(410.0, 80.0), Vector(60.0, 0.0))
  expect is_near(saved_layout(tab).trees[1].x, 470)
  for _ in 0..4 { tab.click("Undo the edit") }
  expect saved_layout(tab) == first_reach and tab.is_disabled("Undo the edit")
}

test "a drag shows its gaps as it goes, and changes nothing if it's dropped or breaks a limit" {
  tab = open_game()
  pick(tab, "Copy First reach")
  press_at(tab, 410.0, 80.0)
  point(tab, 450.0, 80.0)
  wait(300ms)
  expect crossings(tab)[0] == "From the tamarind to the fig: 135 mm short"
  expect player.has_wood(tab, 398.0, 262.0) and not player.has_wood(tab, 225.0, 257.0)
  if each(true, false) {
    tab.press("escape")
  } else {
    point(tab, 290.0, 80.0)
    expect player.message(tab) == "Each tree has to be 300 to 700 mm right of the last."
  }

  tab.pointer_up()
  expect crossings(tab)[0] == "From the tamarind to the fig: 127 mm short"
  expect saved_layout(tab) == first_reach and tab.is_disabled("Undo the edit")
}

test "a tap only chooses a part, and a drag on the sky moves the view" {
  tab = open_game()
  pick(tab, "Copy First reach")
  player.drag_from(tab, 213.0, 257.0, 3.0)
  expect tab.value(role(:field, "Length")) == "185"
  wait(300ms)
  expect player.has_wood(tab, 30.0, 483.0)
  drag_by(tab, false, Vector(280.0, 60.0), Vector(0.0, 40.0))
  wait(300ms)
  expect not player.has_wood(tab, 30.0, 483.0) and player.has_wood(tab, 30.0, 523.0)
  expect tab.is_disabled("Undo the edit")
}

test "a number that's typed goes to its own part, though a press on another comes before Enter" {
  tab = open_still()
  pick(tab, "Copy First reach")
  (typed, length) = each(("150", 150), ("221", 90))
  select(tab, "Part", "Bough 1, tamarind")
  tab.type(role(:field, "Length"), typed)
  drag_by(tab, each(true, false), Vector(213.0, 257.0), Vector {})
  expect saved_layout(tab).stems[1..3].map(stem => stem.length) == [length, 185]
  expect (player.message(tab) == "A limb has to be 40 to 220 mm long.") == (typed == "221")
}

test "the keys choose, add, move and remove parts on the canvas, and stop at a limit" {
  tab = open_still()
  pick(tab, "New grove")
  for key in ["right", "right", "enter", "left", "left", "enter", "2", "enter", "up", "right"] {
    tab.press_in(canopy(), key)
  }

  for key in ["enter", "left", "enter", "down", "right", "enter", "3", "enter"] { tab.press(key) }
  for _ in 0..5 { tab.press("down") }
  expect player.message(tab) == "A limb has to be 40 to 220 mm long."
  tab.press("enter")
  expect saved_layout(tab).trees[1].x == 430
  expect saved_layout(tab).stems[1..] == [
    Stem { root: :trunk(1, 270), turn: 85, length: 110 },
    Stem { root: :limb(1), turn: 0, length: 40 },
  ]

  for key in ["left", "delete"] { tab.press(key) }
  expect saved_layout(tab).stems.size == 1
  tab.press("ctrl+z")
  expect saved_layout(tab).stems.size == 3
}

type Means = keys | touch

// Presses Tab until it comes round to the control.
fn tab_to(tab: BrowserTab, control: Str) {
  for _ in 0..40 {
    if tab.is_focused(control) { return }
    tab.press("tab")
  }

  expect tab.is_focused(control)
}

fn Means.reach(self, tab: BrowserTab, control: Str) {
  if self == :keys { tab_to(tab, control) } else { tab.tap(control) }
}

fn Means.push(self, tab: BrowserTab, button: Str) {
  @reach(tab, role(:button, button))
  if self == :keys { tab.press("enter") }
}

// Neither presses Enter, so each number is sent by going on to the next control.
fn Means.fill(self, tab: BrowserTab, fields: [(Str, Str)]) {
  for (field, typed) in fields {
    @reach(tab, role(:field, field))
    tab.type(role(:field, field), typed)
  }
}

// The keys go on by `steps` from the handle that's chosen, and a finger taps the place.
fn Means.choose(self, tab: BrowserTab, steps: Int, place: Vector) {
  if self == :keys {
    tab_to(tab, canopy())
    for _ in 0..steps { tab.press("right") }
  } else {
    // The first tap may only put the phone's keyboard away.
    for _ in 0..2 { drag_by(tab, true, place, Vector {}) }
  }
}

test "a whole grove is made and won by the keys alone, and by touch on the smallest phone" {
  set_time_limit(240s)
  means = each(Means.keys, Means.touch)
  tab = open_device(has_touch: means == :touch)
  screens.resize(tab, screens.smallest)
  for button in ["My groves", "New grove", "Name and stock"] { means.push(tab, button) }
  means.fill(tab, [("Twigs in stock", "2"), ("Leaves in stock", "0")])
  means.push(tab, "Close")
  means.push(tab, "Add a bough")
  means.fill(tab, [("Down", "200"), ("Length", "150")])
  means.push(tab, "Add a bough")
  means.fill(tab, [("Down", "380"), ("Length", "190")])
  means.choose(tab, 1, Vector(450.0, 100.0))
  means.fill(tab, [("Right of the tamarind, mm", "400")])
  means.push(tab, "Add a bough")
  means.fill(tab, [("Down", "260"), ("Length", "150")])
  means.choose(tab, 1, Vector(510.0, 200.0))
  if means == :keys {
    tab_to(tab, role(:field, "For"))
    tab.press("down")
  } else {
    select(tab, "For", "sun")
  }

  means.fill(tab, [("Down", "280"), ("Right", "240")])
  means.reach(tab, role(:field, "Down"))
  expect crossings(tab)
    == ["From the tamarind to the fig: 46 mm short", "From the fig to the tamarind: 53 mm short"]

  means.push(tab, "Play")
  expect player.stock(tab) == "2 0 0 0"
  if means == :keys {
    tab_to(tab, canopy())
    for key in ["right", "right", "right", "right", "enter", "enter"] { tab.press(key) }
  } else {
    drag_by(tab, true, Vector(238.0, 263.0), Vector {})
  }

  expect player.spots(tab) == ["Sun on the fig there and back"]
  expect player.target(tab) == ["★ Target: 1"]
  means.push(tab, "Share")
  expect tab.is_visible("The link is copied.")
}
