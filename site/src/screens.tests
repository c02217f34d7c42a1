// The sizes of screen that the page is tested on, and the checks of whether things fit one.
import test_tabs { BoundingBox, BrowserTab }

pub const smallest = (320, 568)
pub const smallest_on_its_side = (568, 320)
pub const phone = (390, 800)
pub const desktop = (1280, 800)

pub const upright_phones: List<(Int, Int)> = [smallest, (360, 740), phone, (430, 900)]

const phones_on_their_sides: List<(Int, Int)> = [
  smallest_on_its_side,
  (667, 331),
  (640, 360),
  (800, 390),
  (844, 390),
  (932, 430),
]

// These are on both sides of each size at which style.css changes the layout.
const thresholds: List<(Int, Int)> = [
  (359, 568), (360, 568), (568, 380), (568, 381), (568, 520), (568, 521), (568, 567), (568, 568),
  (760, 521), (761, 521), (1150, 521), (1151, 521),
]

const large: List<(Int, Int)> = [(768, 1024), (1024, 700), (1280, 320), desktop]

const all = upright_phones + phones_on_their_sides + thresholds + large

// Each of the layouts is among these, for checks that are too slow to run on all.
pub const each_layout: List<(Int, Int)> = [
  smallest,
  smallest_on_its_side,
  phone,
  (761, 521),
  desktop,
]

pub fn resize(tab: BrowserTab, size: (Int, Int)) { tab.resize(size.0, size.1) }

// Runs a check on each screen in turn, and gives it the window.
pub fn on_each(tab: BrowserTab, check: fn(BoundingBox)) {
  for (width, height) in all {
    tab.resize(width, height)
    check(BoundingBox { x: 0.0, y: 0.0, width: F64(width), height: F64(height) })
  }
}

fn is_inside(inner: BoundingBox, outer: BoundingBox) -> Bool {
  inner.x >= outer.x
    and inner.x + inner.width <= outer.x + outer.width
    and inner.y >= outer.y
    and inner.y + inner.height <= outer.y + outer.height
}

// There has to be at least one box, so that a stale selector can't pass.
pub fn check_inside(boxes: [BoundingBox], outer: BoundingBox) {
  expect not boxes.is_empty()
  expect (outer, boxes.filter(box => not is_inside(box, outer))) == (outer, [])
}

pub fn check_apart(boxes: [BoundingBox], others: [BoundingBox]) {
  expect boxes.filter(box => others.any(other => other.overlaps(box))) == []
}
