import json
import test_tabs { BoundingBox, BrowserTab, css, wait }
import ./camera { Clearing }
import ./paint/lettering
import ./player { canopy, load, open_game }
import ./progress { Progress }
import ./rules/groves
import ./rules/moves { Move }
import ./rules/spoilers

test "no grove starts with a label over another label, or over a perch" {
  puzzle = groves.all[each(0..groves.all.size)]
  placed = places(puzzle.start, Survey(puzzle.start, puzzle.spots).crossings, 1.0)
  perches = bending.pose(puzzle.start, none).map(arc => arc.end)
  for place in placed {
    expect count_near(placed, place, half_label * 2.0) == 1
    expect count_near(perches, place, half_label) == 0
  }
}

fn area_of(box: BoundingBox) -> Area {
  Area { left: box.x, top: box.y, right: box.x + box.width, bottom: box.y + box.height }
}

// These two share nothing with the layout.
fn touches(a: Area, b: Area) -> Bool {
  max(a.left, b.left) <= min(a.right, b.right) and max(a.top, b.top) <= min(a.bottom, b.bottom)
}

fn pixels_between(a: Area, point: Vector) -> F64 {
  max(max(a.left - point.x, point.x - a.right), 0.0)
    .hypot(max(max(a.top - point.y, point.y - a.bottom), 0.0))
}

fn check_layout(
  laid: [Label],
  puzzle: Grove,
  findings: Survey,
  lens: Placement,
  window: Area,
  panels: [Area],
) {
  expect laid.filter(label => label.topic is :crossing(_)).map(label => label.text)
    == findings.crossings.map(words.crossing_label)
  for i, label in laid {
    covered = label.area
    expect 0.0 <= covered.left < covered.right <= window.right
    expect 0.0 <= covered.top and covered.top + 14.0 <= covered.bottom <= window.bottom
    expect not laid[..i].any(other => touches(covered, other.area))
    expect not panels.any(panel => touches(covered, panel))
    expect puzzle.spots.all(
      spot => pixels_between(covered, pixel_of(lens, spot.center)) > 43.25 * lens.scale
    )
  }
}

// Lays the labels out round the page's real panels, and finds each one's two ends on its canvas.
fn check_page(tab: BrowserTab, puzzle: Grove, played: [Move]) -> ignorable List<Label> {
  box = tab.bounding_box(css(".clearing"))
  lens =
    camera.fit(puzzle, Clearing { left: box.x, top: box.y, width: box.width, height: box.height })
  window = area_of(tab.bounding_box(canopy()))
  panels = tab.bounding_boxes(css(".panel, .message, .clearing > :has(button)")).map(area_of)
  grown = moves.replay(puzzle.start, played, puzzle.stock)
  findings = Survey(grown, puzzle.spots)
  laid = lay_out(puzzle, grown, findings, puzzle.name == "First reach" and played.is_empty(), lens)
  check_layout(laid, puzzle, findings, lens, window, panels)

  // A grove that's won shows its labels only while a move is in hand.
  if findings.statuses.all(status => status == :on_trip) { return laid }
  for label in laid {
    for x in [label.area.left + 2.0, label.area.right - 2.0] {
      paint = tab.color_at(canopy(), x, label.area.center().y)
      expect "#{paint.r.hex(2)}{paint.g.hex(2)}{paint.b.hex(2)}" == lettering.ink(label.topic)
    }
  }

  laid
}

test "no label is covered, cut off or over a ring, after any move of any answer" with test_tabs {
  set_time_limit(300s)
  (width, height) = each((320, 568), (390, 800), (1280, 800))
  tab = open_game()
  tab.resize(width, height)
  for number, puzzle in groves.all {
    load(tab, number, [])
    for count in 0..=spoilers.answers[number].size {
      var saved = Progress()
      saved.set_moves(puzzle.name, spoilers.answers[number][..count])
      tab.store(:local, "chameleon-progress", json.encode(saved))
      wait(200ms)
      check_page(tab, puzzle, saved.moves_in(puzzle.name))
    }
  }
}
