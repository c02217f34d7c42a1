// How far each limb bends under what it carries. A canopy and a place for the chameleon always give
// the same shape, so no crossing depends on timing or on how the picture happens to be swaying.
import ./canopy { Canopy, Limb, Wood }
import ./vector { Vector, toward }

const chameleon_grams = 10.0
const fruit_grams = 9.0
const leaf_grams = 1.5
const wood_grams_per_mm = 0.009

// How readily a limb with one tip bends: radians per millimeter of wood, per gram-millimeter of
// load.
const suppleness = 0.0000032

pub table length(wood: Wood) -> F64 {
  :ancient(mm)                => F64(mm)
  :twig                       => 80.0
  :left_prong or :right_prong => 52.0
}

table splay_degrees(wood: Wood) -> F64 {
  :left_prong  => -27.0
  :right_prong => 27.0
  else         => 0.0
}

// The angle between a limb and what it grows from, in radians.
fn joint_angle(limb: Limb) -> F64 { (F64(limb.turn) + splay_degrees(limb.wood)).to_radians() }

// Where a limb is. It leaves `start` at `heading`, and has curved clockwise by `bend` at its end.
pub data Arc { start: Vector, end: Vector, heading: F64, bend: F64 }

pub fn Arc.end_heading(self) -> F64 { @heading + @bend }

// Where the tangents at a limb's two ends meet.
pub fn Arc.elbow(self) -> Vector {
  @start + toward(@heading) * (@start.distance_to(@end) / 2.0 / (@bend / 2.0).cos())
}

pub fn Arc.point_at(self, share: F64) -> Vector {
  @start.mixed_with(@elbow(), share).mixed_with(@elbow().mixed_with(@end, share), share)
}

// Where every limb comes to rest, with the chameleon on the perch `rider`, or off the trees.
pub fn pose(grown: Canopy, rider: Size?) -> List<Arc> {
  claim result.size == grown.limbs.size
  claim terminates
  claim never panics except ["deep recursion"]

  lay_out(grown, bends(grown, rider))
}

// Where the limbs would be if nothing weighed anything.
pub fn unbent(grown: Canopy) -> List<Arc> { lay_out(grown, List.filled(grown.limbs.size, 0.0)) }

// Joins the limbs end to end, with each one curved by its entry in `curves`.
pub fn lay_out(grown: Canopy, curves: [F64]) -> List<Arc> {
  require curves.size >= grown.limbs.size
  claim result.size == grown.limbs.size

  var arcs = List<Arc>()
  for i, limb in grown.limbs {
    (start, parent_heading) = match limb.base {
      :trunk(x, y) => (Vector(F64(x), F64(y)), 0.0)
      :limb(parent) => (arcs[parent].end, arcs[parent].end_heading())
    }

    heading = parent_heading + joint_angle(limb)
    end = start + toward(heading + curves[i] / 2.0) * length(limb.wood)
    arcs.push(Arc { start, end, heading, bend: curves[i] })
  }

  arcs
}

// How far each limb curves, in radians. Working outward from the trunks, each load is first tilted
// by the bends that hold it up, since a bough that already droops has less leverage.
pub fn bends(grown: Canopy, rider: Size?) -> List<F64> {
  claim result.size == grown.limbs.size

  tips = grown.tip_counts()
  carried = loads(grown, rider)
  var curves = List<F64>(), tilts = List<F64>()
  for i, limb in grown.limbs {
    tilt = if limb.parent() is some(parent) { tilts[parent] } else { 0.0 }
    give = suppleness * length(limb.wood) / stiffness(tips[i])
    pull = carried[i].moment.rotated(tilt) * give

    // However heavy a load is, this never swings it past hanging straight down.
    curve = pull.x.atan2(1.0 + max(pull.y, 0.0))
    curves.push(curve)
    tilts.push(tilt + curve)
  }

  curves
}

// Stiffness goes with the cube of a limb's thickness.
fn stiffness(tips: Int) -> F64 { (canopy.thickness(tips) / canopy.thickness(1)).powi(3) }

// All that a limb carries. `moment` sums each weight times its offset from the limb's start.
data Load { grams: F64 = 0.0, moment: Vector = Vector {} }

fn Load.add(edit self, other: Load, offset: Vector) {
  @grams += other.grams
  @moment = @moment + other.moment + offset * other.grams
}

fn loads(grown: Canopy, rider: Size?) -> List<Load> {
  spans = unbent(grown).map(arc => arc.end - arc.start)
  var carried = List.filled(grown.limbs.size, Load {})
  for i, limb in reverse grown.limbs {
    carried[i].add(Load { grams: wood_grams_per_mm * length(limb.wood) }, spans[i] * 0.5)
    carried[i].add(Load { grams: grams_at_end(limb, rider == i) }, spans[i])
    whole = carried[i]
    if limb.parent() is some(parent) { carried[parent].add(whole, spans[parent]) }
  }

  carried
}

fn grams_at_end(limb: Limb, has_rider: Bool) -> F64 {
  var grams = 0.0
  if has_rider { grams += chameleon_grams }
  if limb.has_fruit { grams += fruit_grams }
  if limb.has_leaves { grams += leaf_grams }
  grams
}
