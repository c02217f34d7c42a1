// What the labels on the canvas say, and where they go on the screen.
import extra/gestures { Placement }
import ./aiming { fruit_drop }
import ./area { Area }
import ./camera { pixel_of }
import ./room { Clutter, Room, Wish }
import ./rules/bending
import ./rules/canopy { Canopy }
import ./rules/grove { Grove }
import ./rules/steps { reach }
import ./rules/survey { Crossing, Passage, Survey }
import ./rules/trip { Treat, spot_radius }
import ./rules/vector { Vector }
import ./words

pub type Topic = crossing(Passage) | ring(Treat) | invitation

// A line joins a label to its `target`.
pub data Label { topic: Topic, text: Text, area: Area, target: Vector? }

// The panels are all that floats over the canvas.
pub data Screen { lens: Placement, window: Area, panels: List<Area> }

// The bud that a newcomer is asked to begin with.
pub const first_bud = 1

// Half of a label's width and height, with lettering of 12 pixels. A wider font is squeezed to fit,
// so that the layout is the same on every device.
fn half_size(text: Str) -> Vector { Vector(3.5 * F64(text.char_count()) + 11.0, 10.0) }

// Labels shrink with the grove only as far as they can still be read, or a little more in a crowd.
const usual_size = 0.85
const crowded_size = 0.72

// This holds "140 mm short →" at that size, with a margin.
const crowded_cell = Vector(90.0, 16.0)

pub fn lay_out(
  puzzle: Grove,
  grown: Canopy,
  findings: Survey,
  is_inviting: Bool,
  screen: Screen,
) -> List<Label> {
  is_whole = camera.shows_whole(screen.lens, puzzle, screen.window)
  gaps = findings.crossings.map(crossing => crossing_subject(grown, crossing, findings.crossings))
  var subjects = gaps + ring_subjects(puzzle, findings)
  if is_inviting {
    subjects.push(Subject {
      topic: :invitation,
      text: "Drag from here",
      center: bending.pose(grown, trip.home)[first_bud].end,
      radius: 20.0,
    })
  }

  subjects.retain(
    it => is_whole or not screen.square(it.center, it.radius).is_clear_of(screen.window)
  )
  rings = puzzle.spots.map(spot => screen.square(spot.center, ring_radius))
  empty = Room(screen.window, screen.panels + rings, clutter(puzzle, grown, findings, screen))
  sleeper = sleeper_area(grown, screen.lens)
  (laid, has_fitted) = arrange(subjects, empty, sleeper, screen.lens, is_crowded: false)
  if has_fitted {
    laid
  } else {
    arrange(subjects, empty, sleeper, screen.lens, is_crowded: true).0
  }
}

// The corners of the chameleon as it's painted, from its feet, when it faces right on the level.
const sleeper_corners = [(-62.0, -50.0), (46.0, -50.0), (46.0, 5.0), (-62.0, 38.0)]

// It faces the trunk, and tilts with its bough.
fn sleeper_area(grown: Canopy, lens: Placement) -> Area {
  bough = bending.pose(grown, trip.home)[trip.home]
  tilt = bough.end_heading() + 90.0.to_radians()
  area.holding(
    sleeper_corners.map(((x, y)) => pixel_of(lens, bough.end + Vector(x, y).rotated(tilt)))
  )
}

// What a label is about, in the grove's millimeters.
data Subject { topic: Topic, text: Text, center: Vector, radius: F64, target: Vector? = none }

// The label points at the perch that's left, or well along its own arrow if others start there too.
fn crossing_subject(grown: Canopy, crossing: Crossing, all: [Crossing]) -> Subject {
  is_alone = all.count(other => other.gap.from == crossing.gap.from) == 1
  (from, to) = ends_of(grown, crossing)
  Subject {
    topic: :crossing(crossing.passage),
    text: words.crossing_label(crossing),
    center: from,
    radius: reach,
    target: if is_alone { from } else { from.mixed_with(to, 0.75) },
  }
}

// This takes in the ring's outline.
const ring_radius = spot_radius + 2.0

fn ring_subjects(puzzle: Grove, findings: Survey) -> List<Subject> {
  var subjects = List<Subject>()
  for i, spot in puzzle.spots {
    (status, has_candidate) = (findings.statuses[i], findings.perches[i] is not none)
    text = words.ring_label(puzzle.tree_name(spot.tree), status, has_candidate) else continue
    subjects.push(Subject {
      topic: :ring(spot.treat),
      text,
      center: spot.center,
      radius: ring_radius,
    })
  }

  subjects
}

// Also returns whether every crossing found room. One that didn't is still labeled.
fn arrange(
  subjects: [Subject],
  take free: Room,
  sleeper: Area,
  lens: Placement,
  is_crowded: Bool,
) -> (List<Label>, Bool) {
  size = if is_crowded { crowded_size } else { max(lens.scale, usual_size) }
  var laid = List<Label>(), has_fitted = true
  for subject in subjects {
    share = if subject.topic is :ring(_) and not is_crowded { 0.9 } else { 1.0 }
    wish = Wish {
      half: half_size(subject.text) * size * share,
      center: pixel_of(lens, subject.center),
      radius: subject.radius * lens.scale,
      target: subject.target.map(place => pixel_of(lens, place)),
      cell: if is_crowded and subject.topic is :crossing(_) { crowded_cell } else { none },
      keeps_off: if subject.topic is :ring(_) { sleeper } else { none },
    }

    found = free.fit(wish)
    if found is none {
      if subject.topic is not :crossing(_) { continue }
      has_fitted = false
    }

    covered = found else free.beside(wish, Vector(0.0, 1.0), 0.0)
    laid.push(Label {
      topic: subject.topic,
      text: subject.text,
      area: covered,
      target: wish.target,
    })
  }

  (laid, has_fitted)
}

// What a label should leave in sight if it can.
fn clutter(puzzle: Grove, grown: Canopy, findings: Survey, screen: Screen) -> List<Clutter> {
  arcs = bending.pose(grown, trip.home)
  var sights: List<(Sight, Vector)> = [(:sleeper, arcs[trip.home].end - Vector(10.0, 10.0))]
  for arc in arcs {
    sights.push((:perch, arc.end))
    sights.push((:room_for_fruit, arc.end + fruit_drop))
    for share in [0.25, 0.6] { sights.push((:wood, arc.point_at(share))) }
  }

  for crossing in findings.crossings {
    (from, to) = ends_of(grown, crossing)
    sights.push((:reach, from))
    for share in [0.4, 0.6, 0.8] { sights.push((:arrow, from.mixed_with(to, share))) }
  }

  for tree in puzzle.trees { sights.push((:tree_name, Vector(F64(tree.x), 42.0))) }
  for spot in puzzle.spots {
    if spot.treat == :flies { sights.push((:swarm, spot.center - Vector(0.0, 70.0))) }
  }

  sights.map(((sight, center)) => Clutter {
    area: screen.area(center, Vector(sight.width, sight.height) * 0.5),
    cost: sight.cost,
  })
}

// The sizes are roughly as they're painted, in millimeters.
table Sight      | width: F64 | height: F64 | cost: F64 {
  wood           | 24.0       | 24.0        | 8.0
  swarm          | 112.0      | 40.0        | 10.0
  room_for_fruit | 36.0       | 36.0        | 12.0
  arrow          | 16.0       | 16.0        | 15.0
  perch          | 24.0       | 24.0        | 25.0
  sleeper        | 110.0      | 80.0        | 40.0
  reach          | 80.0       | 80.0        | 150.0
  tree_name      | 84.0       | 24.0        | 150.0
}

fn ends_of(grown: Canopy, crossing: Crossing) -> (Vector, Vector) {
  loaded = bending.pose(grown, crossing.gap.from)
  (loaded[crossing.gap.from].end, loaded[crossing.gap.to].end)
}

fn Screen.area(self, center: Vector, half: Vector) -> Area {
  area.around(pixel_of(@lens, center), half * @lens.scale)
}

fn Screen.square(self, center: Vector, radius: F64) -> Area {
  @area(center, Vector(radius, radius))
}
