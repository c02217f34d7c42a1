// A slow model of bending, with the numbers and the formula that README.md gives. It shares no
// function or constant with the game, so that a slip in one shows up against the other.
import ./canopy { Limb, Wood }

pub data Point { x: F64, y: F64 }
data Stick { start: Point, end: Point, end_heading: F64 }

table mm(wood: Wood) -> F64 {
  :ancient(length) => F64(length)
  :twig            => 80.0
  else             => 52.0
}

table splay(wood: Wood) -> Int {
  :left_prong  => -27
  :right_prong => 27
  else         => 0
}

// A limb, its parent, and so on down to the trunk.
fn lineage(limbs: [Limb], limb: Size) -> List<Size> {
  var line: List<Size> = [limb]
  while limbs[line[line.size - 1]].base is :limb(parent) { line.push(parent) }
  line
}

fn sticks(limbs: [Limb], bends: [F64]) -> List<Stick> {
  var laid = List<Stick>()
  for i, limb in limbs {
    (start, heading) = match limb.base {
      :trunk(x, y) => (Point { x: F64(x), y: F64(y) }, 0.0)
      :limb(parent) => (laid[parent].end, laid[parent].end_heading)
    }

    chord = heading + F64(limb.turn + splay(limb.wood)).to_radians() + bends[i] / 2.0
    (x, y) = (start.x + mm(limb.wood) * chord.sin(), start.y - mm(limb.wood) * chord.cos())
    laid.push(Stick { start, end: Point { x, y }, end_heading: chord + bends[i] / 2.0 })
  }

  laid
}

// Where the end of each limb is, with the chameleon on the perch `rider`.
pub fn perches(limbs: [Limb], rider: Size?) -> List<Point> {
  var bends = List.filled(limbs.size, 0.0)
  unbent = sticks(limbs, bends)
  lines = List.filled_by(limbs.size, i => lineage(limbs, i))
  for i, limb in limbs {
    var tips = 0, x = 0.0, y = 0.0
    for j, other in limbs {
      if not lines[j].has(i) { continue }
      if limbs.all(child => child.base != :limb(j)) { tips += 1 }
      (pivot, start, end) = (unbent[i].start, unbent[j].start, unbent[j].end)
      (wood, load) = (0.009 * mm(other.wood), grams_on(other, rider == j))
      x += wood * ((start.x + end.x) / 2.0 - pivot.x) + load * (end.x - pivot.x)
      y += wood * ((start.y + end.y) / 2.0 - pivot.y) + load * (end.y - pivot.y)
    }

    tilt = lines[i][1..].sum(behind => bends[behind])
    (across, down) = (x * tilt.cos() - y * tilt.sin(), x * tilt.sin() + y * tilt.cos())
    give = 0.0000032 * mm(limb.wood) / F64(tips).pow(1.5)
    bends[i] = (give * across / (1.0 + give * max(down, 0.0))).atan()
  }

  sticks(limbs, bends).map(stick => stick.end)
}

fn grams_on(limb: Limb, has_rider: Bool) -> F64 {
  [(has_rider, 10.0), (limb.has_fruit, 9.0), (limb.has_leaves, 1.5)].sum(
    ((is_there, grams)) => if is_there { grams } else { 0.0 }
  )
}
