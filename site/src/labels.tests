import json
import random
import test_tabs { BoundingBox, BrowserTab, css, wait }
import ./camera { Clearing }
import ./entry { Entry }
import ./paint/lettering
import ./player { canopy, load, open_device, open_game, progress_key }
import ./progress { Progress }
import ./rules/design { Design, Ring, Stem }
import ./rules/edits { Edit }
import ./rules/groves
import ./rules/moves { Move }
import ./rules/samples
import ./rules/spoilers
import ./rules/steps { Gap }
import ./screens

test "no grove starts with a label over another label, or over a perch" {
  puzzle = groves.all[each(0..groves.all.size)]
  lens = Placement { x: 200.0, y: 100.0 }
  screen = Screen { lens, window: Area { right: 1500.0, bottom: 800.0 }, panels: [] }
  findings = Survey(puzzle.start, puzzle.spots)
  laid = lay_out(puzzle, puzzle.start, findings, false, screen)
  check_layout(laid, puzzle, findings, screen)
  for arc in bending.pose(puzzle.start, none) {
    expect laid.all(label => pixels_between(label.area, pixel_of(lens, arc.end)) > 0.0)
  }
}

fn area_of(box: BoundingBox) -> Area {
  Area { left: box.x, top: box.y, right: box.x + box.width, bottom: box.y + box.height }
}

// These two share nothing with the layout.
fn touches(a: Area, b: Area) -> Bool {
  max(a.left, b.left) <= min(a.right, b.right) and max(a.top, b.top) <= min(a.bottom, b.bottom)
}

fn pixels_between(a: Area, point: Vector) -> F64 {
  max(max(a.left - point.x, point.x - a.right), 0.0)
    .hypot(max(max(a.top - point.y, point.y - a.bottom), 0.0))
}

fn check_layout(laid: [Label], puzzle: Grove, findings: Survey, screen: Screen) {
  Screen { lens, window, panels } = screen
  expect laid.filter(label => label.topic is :crossing(_)).map(label => label.text)
    == findings.crossings.map(words.crossing_label)
  for i, label in laid {
    covered = label.area
    expect 0.0 <= covered.left < covered.right <= window.right
    expect 0.0 <= covered.top and covered.top + 14.0 <= covered.bottom <= window.bottom
    expect not laid[..i].any(other => touches(covered, other.area))
    expect not panels.any(panel => touches(covered, panel))
    expect puzzle.spots.all(
      spot => pixels_between(covered, pixel_of(lens, spot.center)) > 43.25 * lens.scale
    )
  }
}

// Its snout, crest, back and tail, as it sleeps on a bare bough.
const sleeper = [(-38.0, 188.0), (-65.0, 161.0), (-79.0, 160.0), (-135.0, 230.0)]

test "in The grand tour, the rings' labels keep off the sleeping chameleon" with test_tabs {
  tab = open_game()
  player.open_grove(tab, "The grand tour")
  for size in screens.upright_phones {
    screens.resize(tab, size)
    wait(300ms)
    lens = screen_of(tab, groves.all[7]).lens
    rings = check_page(tab, groves.all[7], []).filter(label => label.topic is :ring(_))
    expect rings.any(label => label.text == "no fig perch")
    for (x, y) in sleeper {
      expect rings.all(label => pixels_between(label.area, pixel_of(lens, Vector(x, y))) > 0.0)
    }
  }
}

fn screen_of(tab: BrowserTab, puzzle: Grove) -> Screen {
  box = tab.bounding_box(css(".clearing"))
  lens =
    camera.fit(puzzle, Clearing { left: box.x, top: box.y, width: box.width, height: box.height })
  window = area_of(tab.bounding_box(canopy()))
  panels = tab.bounding_boxes(css(".panel, .message, .clearing > :has(button)")).map(area_of)
  Screen { lens, window, panels }
}

// Lays the labels out round the page's real panels, and finds each one's two ends on its canvas.
fn check_page(tab: BrowserTab, puzzle: Grove, played: [Move]) -> ignorable List<Label> {
  screen = screen_of(tab, puzzle)
  grown = moves.replay(puzzle.start, played, puzzle.stock)
  findings = Survey(grown, puzzle.spots)
  laid =
    lay_out(puzzle, grown, findings, puzzle.name == "First reach" and played.is_empty(), screen)
  check_layout(laid, puzzle, findings, screen)

  // The line from a label to its gap can be followed all the way.
  for label in laid {
    end = label.target else continue
    line = List.filled_by(20, i => end.mixed_with(label.area.nearest_to(end), F64(i) / 20.0))
    expect laid.all(other => line.all(dot => pixels_between(other.area, dot) > 0.0))
  }

  // A grove that's won shows its labels only while a move is in hand.
  if findings.statuses.all(status => status == :on_trip) { return laid }
  for label in laid {
    for x in [label.area.left + 2.0, label.area.right - 2.0] {
      paint = tab.color_at(canopy(), x, label.area.center().y)
      expect "#{paint.r.hex(2)}{paint.g.hex(2)}{paint.b.hex(2)}" == lettering.ink(label.topic)
    }
  }

  laid
}

test "no label is covered, cut off or over a ring, after any move of any answer" with test_tabs {
  set_time_limit(300s)
  tab = open_game()
  screens.resize(tab, each(screens.smallest, screens.phone, screens.desktop))
  for number, puzzle in groves.all {
    load(tab, puzzle.name, [])
    for count in 0..=spoilers.answers[number].size {
      var saved = Progress()
      saved.set_moves(puzzle.name, spoilers.answers[number][..count])
      tab.store(:local, progress_key, json.encode(saved))
      wait(200ms)
      check_page(tab, puzzle, saved.moves_in(puzzle.name))
    }
  }
}

test "The grand tour's three gaps are labeled on a phone, and clear of a notice" with test_tabs {
  tab = open_game()
  screens.resize(tab, each(screens.smallest, screens.phone, screens.smallest_on_its_side))
  tab.set_storage_full(true)
  player.open_grove(tab, "The grand tour")
  wait(300ms)
  expect player.notices(tab).size == 1
  expect check_page(tab, groves.all[7], [])[..3].map(label => label.text)
    == ["← 135 mm short", "128 mm short →", "← 122 mm short"]
}

// The panels of a phone that's 320 by 568, with three lines in its status.
fn smallest_phone(puzzle: Grove, top: F64 = 198.0) -> Screen {
  Screen {
    lens: camera.fit(puzzle, Clearing { top: 228.0, width: 320.0, height: 168.0 }),
    window: Area { right: 320.0, bottom: 568.0 },
    panels: [
      Area { right: 320.0, bottom: top },
      Area { left: 208.0, top: 356.0, right: 312.0, bottom: 388.0 },
      Area { top: 370.0, right: 320.0, bottom: 568.0 },
    ],
  }
}

// The same findings, with this many of the longest labels.
fn crowded(grown: Canopy, puzzle: Grove, count: Size) -> Survey {
  crossings = List.filled_by(count, i => Crossing {
    gap: Gap { from: (1 + 7 * i) % grown.limbs.size, to: 0, width: 180.0 },
    from_tree: 1,
    to_tree: 0,
    passage: :closed,
  })

  Survey { ..Survey(grown, puzzle.spots), crossings }
}

test "the smallest phone has room for 12 crossings in any grove" {
  puzzle = groves.all[each(0..groves.all.size)]
  (findings, screen) = (crowded(puzzle.start, puzzle, each(1..=12)), smallest_phone(puzzle))
  check_layout(lay_out(puzzle, puzzle.start, findings, false, screen), puzzle, findings, screen)
}

test "the smallest phone on its side has room for 12 crossings in any grove" with test_tabs {
  set_time_limit(120s)
  tab = open_game()
  screens.resize(tab, screens.smallest_on_its_side)
  for puzzle in groves.all {
    load(tab, puzzle.name, [])

    // With Turn, an arrow key brings up a limb's facts, which are the longest status.
    for keys in [List<Text>(), ["5", "right"]] {
      for key in keys { tab.press_in(canopy(), key) }
      (findings, screen) = (crowded(puzzle.start, puzzle, 12), screen_of(tab, puzzle))
      check_layout(lay_out(puzzle, puzzle.start, findings, false, screen), puzzle, findings, screen)
    }
  }
}

test "each label points at its own gap, even one that has grown off the screen" {
  (puzzle, grown) = (groves.all[8], samples.overgrown(u64(each(0..12))))
  findings = if each(true, false) {
    Survey(grown, puzzle.spots)
  } else {
    crowded(grown, puzzle, 12)
  }

  screen = smallest_phone(puzzle)
  laid = lay_out(puzzle, grown, findings, false, screen)
  check_layout(laid, puzzle, findings, screen)
  for i, crossing in findings.crossings {
    from = crossing.gap.from
    if findings.crossings.count(it => it.gap.from == from) == 1 {
      expect laid[i].target == pixel_of(screen.lens, bending.pose(grown, from)[from].end)
    }

    expect laid[i].target is not none and laid.count(label => label.target == laid[i].target) == 1
  }
}

test "with no room at all, the rings' labels are left out, and the crossings' aren't" {
  puzzle = groves.all[7]
  screen = smallest_phone(puzzle, top: 568.0)
  laid = lay_out(puzzle, puzzle.start, Survey(puzzle.start, puzzle.spots), false, screen)
  expect laid.size == 3
    and laid.all(it => it.topic == :crossing(:closed) and it.area.is_within(screen.window))
}

test "with room to spare each ring has its label, and a close view has none for what it leaves out" {
  puzzle = groves.all[7]
  (scale, count) = each((1.0, 6), (4.0, 2))
  screen = Screen {
    lens: Placement { x: 160.0, scale },
    window: Area { right: 1280.0, bottom: 800.0 },
    panels: [],
  }

  expect lay_out(puzzle, puzzle.start, Survey(puzzle.start, puzzle.spots), false, screen).size
    == count
}

// A design with as much as its limits let a run of random edits put in.
fn random_design(seed: u64) -> Design {
  var dice = random.new(seed), made = design.blank()
  widest = if seed % 2 == 0 { 40 } else { 401 }
  made = edits.after(made, :move_tree(1, i32(300 + dice.below(widest))))
  for step in 0..80 {
    (trees, length) = (made.layout.trees, 40 + dice.below(181))
    (tree, down) = (dice.below(trees.size), dice.below(521))
    change: Edit = match dice.below(6) {
      _ if step < 2 => :add_tree(i32(trees[trees.size - 1].x + 300 + dice.below(widest)))
      0 => :add_ring(Ring { treat: :sun, tree, x: trees[tree].x + dice.below(401) - 200, y: down })
      1 | 2 => :add_stem(Stem { root: :trunk(tree, down), turn: dice.below(301) - 150, length })
      else => {
        parent = dice.below(made.layout.stems.size)
        :add_stem(Stem { root: :limb(parent), turn: dice.below(121) - 60, length })
      }
    }

    made = edits.after(made, change) catch _ { continue }
  }

  made
}

// A long hint takes the top panels of a made grove down to 222 pixels.
test "on the smallest phone, a made grove's labels are as clear as the nine's" {
  puzzle = random_design(u64(each(0..60))).grove(0)
  screen = smallest_phone(puzzle, top: 222.0)
  findings = if each(true, false) {
    Survey(puzzle.start, puzzle.spots)
  } else {
    crowded(puzzle.start, puzzle, 12)
  }

  check_layout(lay_out(puzzle, puzzle.start, findings, false, screen), puzzle, findings, screen)
}

// It has the longest name and hint, and the longest lines in its checklist.
pub fn wordiest_design() -> Design {
  var made = Design { ..random_design(2), name: "🦎".repeat(30), hint: "語".repeat(120) }
  for edit ring in made.layout.rings { (ring.treat, ring.tree) = (:flies, 3) }
  made
}

test "the wordiest made grove's labels keep clear of its panels" with test_tabs {
  set_time_limit(180s)
  (tab, made) = (open_device(has_touch: true), wordiest_design())
  tab.set_frame_rate(5)
  player.load_own(tab, Entry.made(made, 0))
  for mode in ["Edit", "Play"] {
    tab.click(mode)
    for size in screens.each_layout {
      screens.resize(tab, size)
      if mode == "Edit" { player.select(tab, "Part", "Ring 1, flame tree") }
      wait(500ms)
      check_page(tab, made.grove(0), [])
    }
  }
}

test "on the smallest phone on its side, a made grove's labels are clear of the longest status"
    with test_tabs {
  set_time_limit(180s)
  tab = open_game()
  screens.resize(tab, screens.smallest_on_its_side)
  player.load_own(
    tab,
    Entry.made(Design { ..design.copy_of(groves.all[8]), hint: "語".repeat(120) }, 0),
  )
  if each(true, false) {
    for key in ["5", "right"] { tab.press_in(canopy(), key) }
  } else {
    tab.click("Edit")
    player.select(tab, "Part", "Bough 1, tamarind")
    for key in ["left", "enter"] { tab.press_in(canopy(), key) }
  }

  expect player.message(tab).size >= 75
  for seed in 0..60 {
    puzzle = random_design(u64(seed)).grove(0)
    (findings, screen) = (crowded(puzzle.start, puzzle, 12), screen_of(tab, puzzle))
    check_layout(lay_out(puzzle, puzzle.start, findings, false, screen), puzzle, findings, screen)
  }
}
