import test_tabs { BrowserTab, TestColor, css, wait }
import ./player { canopy, load, message, open_game, pixels_per_mm, point, press_at, spots, stock }
import ./rules/groves
import ./rules/moves
import ./rules/vector { Vector }

with test_tabs

test "the first grove can be won with the keys alone" {
  tab = open_game()
  tab.focus(canopy())
  for key in ["right", "right", "enter", "enter", "enter"] { tab.press(key) }
  for _ in 0..12 { tab.press("left") }
  expect spots(tab) == ["Flies in the fig no way there"]
  for _ in 0..12 { tab.press("right") }
  expect not tab.is_visible("Next grove")
  tab.press("enter")
  expect tab.is_visible("Next grove") and stock(tab) == "1 0 0 0"
  tab.press("ctrl+z")
  expect stock(tab) == "2 0 0 0"
  tab.press("ctrl+shift+z")
  expect stock(tab) == "1 0 0 0"
}

test "a key in the middle of a drag drops the twig" {
  tab = open_game()
  press_at(tab, 102.0, 123.0)
  tab.press(each("escape", "6", "g"))
  tab.pointer_up()
  expect stock(tab) == "3 0 0 0"
}

test "a number picks its tool, unless the grove has none of those" {
  tab = open_game()
  tab.press("6")
  tab.press("2")
  expect tab.texts(css(".tool[aria-pressed=true]")) == ["Prune"]
  tab.press_in(canopy(), "right")
  tab.press("enter")
  expect message(tab) == "Ancient wood can't be cut or turned."
}

test "the help gives the reach, and closes again" {
  tab = open_game()
  tab.click("How to play")
  expect tab.has_text(css("dialog"), "It reaches 40 mm")
  expect tab.has_text(css("dialog"), "holds up to 50")
    and tab.has_text(css("dialog"), "Add a bough")
  tab.click("Close")
  expect tab.count(css("dialog")) == 0
}

test "Enter leaves a twig alone while the pointer is holding it" {
  tab = open_game()
  press_at(tab, 102.0, 123.0)
  for _ in 0..2 { tab.press("enter") }
  point(tab, 172.0, 53.0)
  expect stock(tab) == "3 0 0 0"
  tab.pointer_up()
  expect stock(tab) == "2 0 0 0"
}

test "one Enter too many with Prune cuts nothing in another tree" {
  tab = open_game()
  load(tab, "First reach", [:place(:twig, 0, 0), :place(:twig, 5, 0)])
  for key in ["6", "right", "enter", "enter"] { tab.press_in(canopy(), key) }
  expect stock(tab) == "2 0 0 0" and message(tab) == "Ancient wood can't be cut or turned."
}

fn zoom_right_in(tab: BrowserTab) {
  for _ in 0..2 { tab.press_in("Zoom in", "enter") }
  tab.focus(canopy())
}

fn closest_scale(tab: BrowserTab) -> F64 { 4.0 * pixels_per_mm(tab) }

// Whether the tool's white ring shows this many millimeters from the middle, when zoomed right in.
fn has_cursor(tab: BrowserTab, offset: Vector) -> Bool {
  wait(200ms)
  box = tab.bounding_box(css(".clearing"))
  scale = closest_scale(tab)
  [-11.0, 11.0].all(down => {
    at = Vector(box.width, box.height) * 0.5 + (offset + Vector(0.0, down)) * scale
    0.0 < at.x < box.width
      and 0.0 < at.y < box.height
      and tab.color_at(canopy(), box.x + at.x, box.y + at.y)
        == TestColor { r: 255, g: 255, b: 255, a: 255 }
  })
}

test "a limb that the keys choose is brought into view" {
  tab = open_game()
  zoom_right_in(tab)
  tab.press("right")
  expect has_cursor(tab, Vector {})
}

test "the tool stays in view at every bud, and on each twig that it grows" {
  set_time_limit(120s)
  (tab, puzzle) = (open_game(), groves.all[0])
  zoom_right_in(tab)

  // Each step is its keys, and the limb that they leave the tool on.
  buds = [0, 1, 4, 3, 2, 5].map(limb => ("right", limb))
  var grown = puzzle.start, middle = Vector {}
  for (keys, limb) in buds + [6, 7, 8].map(limb => ("enter enter", limb)) {
    for key in keys.words() { tab.press(key) }
    if limb == grown.limbs.size {
      grown = moves.after(grown, :place(:twig, limb - 1, 0), puzzle.stock)
      wait(2s)
    }

    bud = bending.pose(grown, 0)[limb].end
    if not has_cursor(tab, bud - middle) { middle = bud }
    expect has_cursor(tab, bud - middle)
  }
}

test "Shift and an arrow pan by a tenth of the view, and leave the tool where it is" {
  set_time_limit(120s)
  tab = open_game()
  zoom_right_in(tab)
  tab.press("right")
  box = tab.bounding_box(css(".clearing"))
  tenth = Vector(box.width, box.height) * (0.1 / closest_scale(tab))
  for (key, x, y) in [
    ("right", -1.0, 0.0), ("down", -1.0, -1.0), ("left", 0.0, -1.0), ("up", 0.0, 0.0),
  ] {
    tab.press("shift+{key}")
    expect has_cursor(tab, Vector(x * tenth.x, y * tenth.y))
  }
}
