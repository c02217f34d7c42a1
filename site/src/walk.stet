// Plays an itinerary out in time, as a list of things that the chameleon does one after another.
import math { pi }
import ./rules/bending { Arc }
import ./rules/canopy { Canopy }
import ./rules/itinerary { Ending, Itinerary }
import ./rules/steps { can_move }
import ./rules/trip { Spot }
import ./rules/vector { Vector }

pub type Act =
  | follow(limb: Size, is_outward: Bool)
  | climb(from: Size, to: Size)
  | cross(from: Size, to: Size)
  | strain(from: Size, to: Size)
  | enjoy(perch: Size, spot: Size)
  | rest(perch: Size)

// Between trees, it only crosses within reach. It never climbs from one trunk onto another.
spec fn Act.is_possible(self, grown: Canopy) -> Bool {
  match self {
    :cross(from, to) => can_move(grown, from, to)
    :climb(from, to) => grown.limbs.get(from)?.tree == grown.limbs.get(to)?.tree
    else => true
  }
}

const mm_per_second = 95.0

data Scene { act: Act, seconds: F64 }

pub type Walk { pub readonly ending: Ending, scenes: List<Scene>, at: Size = 0, elapsed: F64 = 0.0 }

pub fn Walk.new(grown: Canopy, spots: [Spot]) -> Walk {
  claim every scene in result.scenes { scene.act.is_possible(grown) }

  planned = itinerary.plan(grown, spots)
  arcs = bending.pose(grown, none)
  scenes = acts_of(grown, spots, planned).map(act => Scene { act, seconds: duration(act, arcs) })
  Walk { ending: planned.ending, scenes }
}

fn acts_of(grown: Canopy, spots: [Spot], planned: Itinerary) -> List<Act> {
  proved require every i in 1..planned.path.size {
    can_move(grown, planned.path[i - 1], planned.path[i])
  }

  claim every act in result { act.is_possible(grown) }

  seats = trip.seats_in(grown)
  var acts = List<Act>(), enjoyed = Set<Size>()
  for i, perch in planned.path {
    if i > 0 { acts.append(acts_of_step(grown, planned.path[i - 1], perch)) }
    for number, spot in spots {
      if seats[perch].serves(spot) and enjoyed.add(number) { acts.push(:enjoy(perch, number)) }
    }
  }

  if planned.ending is :blocked(gap) | :stranded(gap) { acts.push(:strain(gap.from, gap.to)) }
  acts.push(:rest(planned.path[planned.path.size - 1]))
  acts
}

fn acts_of_step(grown: Canopy, from: Size, to: Size) -> List<Act> {
  (here, there) = (grown.limbs[from], grown.limbs[to])
  if here.tree != there.tree { return [:cross(from, to)] }
  if there.parent() == from { return [:follow(to, true)] }
  if here.parent() == to { return [:follow(from, false)] }
  [:follow(from, false), :climb(from, to), :follow(to, true)]
}

fn duration(act: Act, arcs: [Arc]) -> F64 {
  match act {
    :follow(limb, _) => arcs[limb].start.distance_to(arcs[limb].end) / mm_per_second
    :climb(from, to) => arcs[from].start.distance_to(arcs[to].start) / mm_per_second
    :cross(..) | :strain(..) => 2.2
    :enjoy(..) => 3.3
    :rest(_) => F64.infinity()
  }
}

pub fn Walk.advance(edit self, seconds: F64) {
  @elapsed += seconds
  while @elapsed >= @scenes[@at].seconds {
    @elapsed -= @scenes[@at].seconds
    @at += 1
  }
}

pub fn Walk.act(self) -> Act { @scenes[@at].act }

// How far it is through the act, from 0 to 1.
pub fn Walk.progress(self) -> F64 { @elapsed / @scenes[@at].seconds }

// How much of its stay at a spot is over, from 0 to 1.
pub fn Walk.share_enjoyed(self, spot: Size) -> F64 {
  stay =
    @scenes.find_where(scene => scene.act is :enjoy(_, number) and number == spot) else return 0.0
  if stay == @at { @progress() } else if stay < @at { 1.0 } else { 0.0 }
}

// The chameleon's weight is `share` of the way from one perch to another. None stands for a trunk.
pub data Weight { from: Size?, to: Size?, share: F64 = 0.0 }

fn all_on(perch: Size?) -> Weight { Weight { from: perch, to: perch } }

// At a crossing, it waits for the twig to settle, reaches over, and only then lets go.
const starts_reaching = 0.25
const lets_go = 0.85

pub fn Act.weight(self, grown: Canopy, progress: F64) -> Weight {
  match self {
    :follow(limb, true) => Weight { from: grown.limbs[limb].parent(), to: limb, share: progress }
    :follow(limb, false) => Weight { from: limb, to: grown.limbs[limb].parent(), share: progress }
    :climb(..) => all_on(none)
    :cross(from, to) => all_on(if progress < lets_go { from } else { to })
    :strain(perch, _) | :enjoy(perch, _) | :rest(perch) => all_on(perch)
  }
}

pub fn Weight.bends(self, grown: Canopy) -> List<F64> {
  (before, after) = (bending.bends(grown, @from), bending.bends(grown, @to))
  List.filled_by(before.size, i => before[i] + (after[i] - before[i]) * @share)
}

// Over a gap, its feet stretch toward the perch behind and the one ahead, by `amount` from 0 to 1.
pub data Straddle { behind: Vector, ahead: Vector, amount: F64 }

// Where its feet are, and which way it's going.
pub data Footing { place: Vector, direction: Vector, straddle: Straddle? = none }

pub fn Act.footing(self, arcs: [Arc], progress: F64) -> Footing {
  match self {
    :follow(limb, true) => on_limb(arcs[limb], progress, 1.0)
    :follow(limb, false) => on_limb(arcs[limb], 1.0 - progress, -1.0)
    :climb(from, to) => between(arcs[from].start, arcs[to].start, progress)
    :cross(from, to) => over_gap(arcs[from], arcs[to], progress)
    :strain(from, to) => straining(arcs[from].end, arcs[to].end, progress)
    :enjoy(perch, _) => on_limb(arcs[perch], 1.0, 1.0)
    :rest(perch) => on_limb(arcs[perch], 1.0, -1.0)
  }
}

fn on_limb(arc: Arc, share: F64, way: F64) -> Footing {
  between(arc.point_at(share), arc.point_at(share + 0.01 * way), 0.0)
}

fn between(from: Vector, to: Vector, share: F64) -> Footing {
  Footing { place: from.mixed_with(to, share), direction: to - from }
}

fn over_gap(from: Arc, to: Arc, progress: F64) -> Footing {
  (behind, ahead) = (from.end, to.end)
  share = ((progress - starts_reaching) / (lets_go - starts_reaching)).clamp(0.0, 1.0)
  amount = min(2.0 * (share * pi).sin(), 1.0)

  // Its body is longer than the gap, so it lies along both twigs.
  direction = to.point_at(0.8) - from.point_at(0.8)
  Footing {
    place: behind.mixed_with(ahead, share),
    direction,
    straddle: Straddle { behind, ahead, amount },
  }
}

fn straining(behind: Vector, ahead: Vector, progress: F64) -> Footing {
  amount = (progress * 2.0 * pi).sin().abs()
  lean = 10.0 * amount / max(behind.distance_to(ahead), 10.0)
  Footing { ..between(behind, ahead, lean), straddle: Straddle { behind, ahead, amount } }
}
