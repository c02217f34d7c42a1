// Steps for the page's tests. They take one of the nine by its name, and places in the grove's own
// millimeters.
import json
import test_tabs { BrowserTab, TestColor, css, open_blank_tab, open_tab, role, wait }
import ./camera { Clearing }
import ./entry { Entry, played_copy }
import ./progress { Progress }
import ./record
import ./rules/design { Layout }
import ./rules/grove { Grove }
import ./rules/groves
import ./rules/moves { Move }
import ./rules/vector { Vector }

// These are written out here, and not imported, since old saves depend on them.
pub const progress_key = "chameleon-progress"
pub const last_grove_key = "chameleon-grove"
const last_own_grove_key = "chameleon-own-grove"
pub fn own_key(id: Str) -> Text { "chameleon-made/{id}" }
pub fn set_aside_key(id: Str) -> Text { "chameleon-damaged/{id}" }

// The id that `load_own` gives a grove, unless it's told another.
pub const loaded = "loaded"

pub fn canopy() -> Text { css("#canopy") }

pub fn open_game() -> BrowserTab {
  tab = open_tab("/")
  tab.set_frame_rate(10)
  wait(300ms)
  tab
}

// Frames take most of a test's time, so this is for those that read no pixels.
pub fn open_still(address: Str = "/", browser: Str = "tab") -> BrowserTab {
  tab = open_tab(address, browser: browser)
  tab.set_frame_rate(1)
  wait(100ms)
  tab
}

// Opens the page on this text as the save of the nine.
pub fn open_on(saved: Str) -> BrowserTab {
  tab = open_game()
  tab.store(:local, progress_key, saved, is_heard: false)
  tab.reload()
  tab
}

// A phone's controls are larger than a desktop's.
pub fn open_device(has_touch: Bool) -> BrowserTab {
  tab = open_blank_tab()
  if has_touch { tab.add_touch_screen() }
  tab.visit("/")
  tab.set_frame_rate(1)
  wait(100ms)
  tab
}

fn position_of(grove: Str) -> Size {
  groves.all.find_where(puzzle => puzzle.name == grove) else panic("it's one of the nine")
}

pub fn open_grove(tab: BrowserTab, grove: Str) {
  tab.click(css(".grove", text: "{position_of(grove) + 1}"))
}

// Reloads the page on a grove that has had these moves.
pub fn load(tab: BrowserTab, grove: Str, moves_made: [Move]) {
  var saved = Progress()
  saved.set_moves(grove, moves_made)
  tab.store(:local, progress_key, json.encode(saved))
  tab.store(:local, last_grove_key, "{position_of(grove)}")
  tab.reload()
  wait(300ms)
}

pub fn saved_text(tab: BrowserTab, key: Str) -> Text {
  tab.stored(:local, key) else panic("it's saved")
}

pub fn saved_in(tab: BrowserTab) -> Progress {
  json.decode<Progress>(tab.stored(:local, progress_key) else "\{}")
}

// Saves one twig as another tab would. Its turns make each step's list a new one.
pub fn replant(tab: BrowserTab, grove: Str, step: Size, is_heard: Bool) {
  var saved = saved_in(tab)
  twig = groves.all[position_of(grove)].start.limbs.size
  saved.set_moves(grove, [Move.place(:twig, 1, 0)] + List.filled(step + 1, Move.turn(twig, 0)))
  tab.store(:local, progress_key, json.encode(saved), is_heard: is_heard)
  wait(100ms)
}

// The storage's keys for My groves, oldest first.
pub fn own_keys(tab: BrowserTab) -> List<Text> {
  keys = tab.stored_keys(:local).filter(key => key.starts_with(own_key("")))
  keys.sorted_by(key => record.read(tab.stored(:local, key) else "").0?.added else 0)
}

// The one of My groves that was opened last, as it's saved.
pub fn saved_own(tab: BrowserTab) -> Entry? {
  id = json.decode<Text>(try tab.stored(:local, last_own_grove_key))
  record.read(try tab.stored(:local, own_key(id))).0
}

pub fn saved_layout(tab: BrowserTab) -> Layout {
  saved_own(tab)?.design.layout else panic("it's saved")
}

// Saves this many copies of First reach, as a tab that this one doesn't hear from.
pub fn fill_my_groves(tab: BrowserTab, count: Size) {
  text = record.write(played_copy(0, []))
  for i in 0..count { tab.store(:local, own_key("{i}"), text, is_heard: false) }
}

fn open_puzzle(tab: BrowserTab) -> Grove {
  heading = tab.texts(css(".brief h2"))[0]
  if saved_own(tab) is some(kept) and kept.design.name == heading { return kept.grove() }
  groves.all.first_where(it => heading.ends_with(it.name)) else panic("no grove is named")
}

// Where a place in the grove is on the screen, as long as nobody has zoomed.
pub fn pixel(tab: BrowserTab, x: F64, y: F64) -> Vector {
  puzzle = open_puzzle(tab)
  box = tab.bounding_box(css(".clearing"))
  lens =
    camera.fit(puzzle, Clearing { left: box.x, top: box.y, width: box.width, height: box.height })
  Vector(lens.x + x * lens.scale, lens.y + y * lens.scale)
}

pub fn color(tab: BrowserTab, x: F64, y: F64) -> TestColor {
  at = pixel(tab, x, y)
  tab.color_at(canopy(), at.x, at.y)
}

// Whether the chameleon is standing on a level perch here, going by the solid, bright paint above
// it.
pub fn has_chameleon(tab: BrowserTab, x: F64, y: F64) -> Bool {
  flank = [-8.0, 0.0, 8.0].map(across => color(tab, x + across, y - 26.0))
  flank.all(paint => paint.a == 255 and paint.r + paint.g + paint.b > 200)
}

// Bark is solid, dark and no more green than red. The sky is on another canvas.
fn is_bark(paint: TestColor) -> Bool { paint.a > 200 and paint.g <= paint.r < 175 }
pub fn has_wood(tab: BrowserTab, x: F64, y: F64) -> Bool { is_bark(color(tab, x, y)) }

pub fn point(tab: BrowserTab, x: F64, y: F64) {
  at = pixel(tab, x, y)
  tab.point_at(canopy(), at.x, at.y)
}

pub fn press_at(tab: BrowserTab, x: F64, y: F64) {
  point(tab, x, y)
  tab.pointer_down()
}

pub fn click_at(tab: BrowserTab, x: F64, y: F64) {
  press_at(tab, x, y)
  tab.pointer_up()
}

// Presses at a pixel, visits each of these offsets from it, and lets go.
pub fn stroke(tab: BrowserTab, is_finger: Bool, from: Vector, offsets: [Vector]) {
  if is_finger {
    tab.finger_down(canopy(), from.x, from.y)
    for by in offsets { tab.finger_move(canopy(), from.x + by.x, from.y + by.y) }
    tab.finger_up()
  } else {
    tab.point_at(canopy(), from.x, from.y)
    tab.pointer_down()
    for by in offsets { tab.point_at(canopy(), from.x + by.x, from.y + by.y) }
    tab.pointer_up()
  }

  wait(100ms)
}

// The same from a place in the grove, by this many millimeters.
pub fn drag_by(tab: BrowserTab, is_finger: Bool, from: Vector, by: Vector) {
  stroke(tab, is_finger, pixel(tab, from.x, from.y), [by * pixels_per_mm(tab)])
}

// The same with the mouse, by this many pixels to the right. It then waits for the picture.
pub fn drag_from(tab: BrowserTab, x: F64, y: F64, pixels: F64) {
  stroke(tab, false, pixel(tab, x, y), [Vector(pixels, 0.0)])
  wait(100ms)
}

pub fn pixels_per_mm(tab: BrowserTab) -> F64 { pixel(tab, 1.0, 0.0).x - pixel(tab, 0.0, 0.0).x }

pub fn choose(tab: BrowserTab, tool: Str) { tab.click(css(".tool-{tool}")) }
pub fn message(tab: BrowserTab) -> Text { tab.texts(css(".message"))[0] }

// The twigs, forks, leaves and fruit that are left, as in "3 0 0 0".
pub fn stock(tab: BrowserTab) -> Text { tab.texts(css(".count")).join(" ") }

pub fn grow_by_keys(tab: BrowserTab) {
  for key in ["right", "enter", "enter"] { tab.press_in(canopy(), key) }
}

pub fn win_first_grove(tab: BrowserTab) {
  click_at(tab, 102.0, 123.0)
  click_at(tab, 182.0, 121.0)
}

pub fn notices(tab: BrowserTab) -> List<Text> { tab.texts(role(:alert)) }
pub fn spots(tab: BrowserTab) -> List<Text> { tab.texts(css(".checklist li")) }
pub fn crossings(tab: BrowserTab) -> List<Text> { tab.texts(css(".crossings li")) }
pub fn brief(tab: BrowserTab) -> List<Text> { tab.texts(css(".brief h2, .brief p")) }
pub fn target(tab: BrowserTab) -> List<Text> { tab.texts(css(".target")) }

// Reloads the page on one of My groves.
pub fn load_own(tab: BrowserTab, kept: Entry, id: Str = loaded) {
  tab.store(:local, own_key(id), record.write(kept), is_heard: false)
  tab.store(:local, last_own_grove_key, json.quote(id), is_heard: false)
  tab.reload()
  wait(300ms)
}

pub fn listed(tab: BrowserTab) -> List<Text> {
  tab.click("My groves")
  rows = tab.texts(css(".shelf .name"))
  tab.click("Close")
  rows
}

// Clicks a button of My groves.
pub fn pick(tab: BrowserTab, button: Str) {
  tab.click("My groves")
  tab.click(button)
  wait(200ms)
}

// A button in a row of My groves, which are numbered from 1.
pub fn in_list(row: Int, button: Str) -> Text { css(".shelf li:nth-child({row}) .{button}") }

// Makes a copy of First reach, and goes from the maker to play.
pub fn play_copy(tab: BrowserTab) {
  pick(tab, "Copy First reach")
  tab.click("Play")
}

pub fn delete_row(tab: BrowserTab, row: Int) {
  pick(tab, in_list(row, "delete"))
  tab.click(css(".confirm .danger"))
  tab.click("Close")
}

pub fn enter(tab: BrowserTab, field: Str, typed: Str) {
  tab.type(role(:field, field), typed)
  tab.press("enter")
}

pub fn select(tab: BrowserTab, field: Str, option: Str) { tab.type(role(:field, field), option) }

// Types in the dialog that has the name, the hint and the stock.
pub fn enter_detail(tab: BrowserTab, field: Str, typed: Str) {
  tab.click("Name and stock")
  enter(tab, field, typed)
  tab.click("Close")
}

// Clicks Share, and returns the path and fragment of the link that it shows and copies.
pub fn share(tab: BrowserTab) -> Text {
  tab.click("Share")
  copied = tab.copied() else panic("Share copies a link")
  expect tab.texts(css(".address")) == [copied] and tab.is_visible("The link is copied.")
  tab.click("Close")
  (address, some(fragment)) = copied.cut('#') else panic("the grove is in the fragment")
  expect address.starts_with("http") and address.ends_with("/")
  "/#{fragment}"
}

pub const unwon = "Win it as it stands to share it."

// Why Share is unavailable.
pub fn why_not_shared(tab: BrowserTab) -> Text? {
  reason = tab.texts(css("#standing")).first()
  expect tab.is_disabled("Share") == (reason is not none)
  reason
}
