// Where the chameleon can go from a perch in one step. It walks along wood, or reaches over a gap.
import ./bending { Arc, pose }
import ./canopy { Canopy }
import ./reaching { are_exits_of }
import ./vector { mm_between }

// The widest gap that the chameleon can cross, in millimeters.
pub const reach = 40.0

// Whether two perches are the ends of one limb, or of two boughs that a trunk joins.
pub fn are_joined(grown: Canopy, from: Size, to: Size) -> Bool {
  claim if result { grown.limbs[from].tree == grown.limbs[to].tree }

  (here, there) = (grown.limbs[from], grown.limbs[to])
  share_a_trunk = here.tree == there.tree and here.base is :trunk(..) and there.base is :trunk(..)
  here.base == :limb(to) or there.base == :limb(from) or (share_a_trunk and from != to)
}

pub fn span(arcs: [Arc], from: Size, to: Size) -> F64 { arcs[from].end.distance_to(arcs[to].end) }

// It can cross to another tree just when the gap is within reach with its weight where it leaves.
pub spec fn can_move(grown: Canopy, from: Size, to: Size) -> Bool {
  if from >= grown.limbs.size or to >= grown.limbs.size { return false }
  if grown.limbs[from].tree == grown.limbs[to].tree { return are_joined(grown, from, to) }
  true_width(grown, from, to) <= 40.0
}

pub spec fn true_width(grown: Canopy, from: Size, to: Size) -> F64 {
  require from < grown.limbs.size and to < grown.limbs.size

  loaded = pose(grown, from)
  mm_between(loaded[from].end, loaded[to].end)
}

pub fn exits_from(grown: Canopy, from: Size) -> List<Size> {
  require from < grown.limbs.size

  claim every to in result { to < grown.limbs.size }
  claim every to in 0..grown.limbs.size { result.has(to) == can_move(grown, from, to) }

  loaded = pose(grown, from)
  var exits = List<Size>()
  for to, limb in grown.limbs {
    is_crossing = limb.tree != grown.limbs[from].tree and span(loaded, from, to) <= reach
    if is_crossing or are_joined(grown, from, to) { exits.push(to) }
  }

  exits
}

pub fn all_exits(grown: Canopy) -> List<List<Size>> {
  claim result.size == grown.limbs.size
  claim every from in 0..result.size {
    every to in result[from] { can_move(grown, from, to) }
  }

  claim every from in 0..result.size {
    every to in 0..result.size {
      if can_move(grown, from, to) { result[from].has(to) }
    }
  }

  claim are_exits_of(grown, result)

  var exits = List<List<Size>>()
  for from in 0..grown.limbs.size { exits.push(exits_from(grown, from)) }

  proof reaching.same_steps_lead_alike(grown, exits)
  exits
}

// The distance between two perches, measured with the chameleon on the first.
pub data Gap { from: Size, to: Size, width: F64 }

// Whether the canopy has this gap between two of its trees, at just this width.
pub spec fn Gap.is_in(self, grown: Canopy) -> Bool {
  @from < grown.limbs.size
    and @to < grown.limbs.size
    and grown.limbs[@from].tree != grown.limbs[@to].tree
    and identical(@width, true_width(grown, @from, @to))
}

pub fn Gap.is_open(self) -> Bool { @width <= reach }

// This rounds up, so that a gap that's closed is never said to be 0 mm short.
pub fn Gap.mm_short(self) -> Int {
  claim if 40.0 < @width <= 1e9 { result >= 1 and F64(result) == (@width - 40.0).ceil() }

  (@width - reach).ceil().to_int_clamped(low: 0)
}

pub spec fn trees_of(grown: Canopy, from: Size, to: Size) -> (Size, Size) {
  require from < grown.limbs.size and to < grown.limbs.size

  (grown.limbs[from].tree, grown.limbs[to].tree)
}

pub spec fn are_filed_by_trees(grown: Canopy, gaps: Map<(Size, Size), Gap>) -> Bool {
  every trees, gap in gaps {
    gap.is_in(grown) and trees == trees_of(grown, gap.from, gap.to)
  }
}

// If the perches are in two trees, there's a gap for those trees, and this one is no narrower.
pub spec fn is_covered(grown: Canopy, gaps: Map<(Size, Size), Gap>, from: Size, to: Size) -> Bool {
  if from >= grown.limbs.size or to >= grown.limbs.size { return true }
  trees = trees_of(grown, from, to)
  trees.0 == trees.1
    or (gaps.get(trees) is some(gap) and not true_width(grown, from, to) < gap.width)
}

// The narrowest gap from each tree to each other tree, under the key (from, to).
pub fn narrowest_gaps(grown: Canopy) -> Map<(Size, Size), Gap> {
  claim are_filed_by_trees(grown, result)
  claim every from in 0..grown.limbs.size {
    every to in 0..grown.limbs.size { is_covered(grown, result, from, to) }
  }

  var narrowest = Map<(Size, Size), Gap>()
  for from, here in grown.limbs {
    invariant are_filed_by_trees(grown, narrowest)
    invariant every done in 0..from {
      every to in 0..grown.limbs.size { is_covered(grown, narrowest, done, to) }
    }

    loaded = pose(grown, from)
    for to, there in grown.limbs {
      invariant are_filed_by_trees(grown, narrowest)
      invariant every done in 0..from {
        every other in 0..grown.limbs.size { is_covered(grown, narrowest, done, other) }
      }

      invariant every done in 0..to { is_covered(grown, narrowest, from, done) }

      if here.tree == there.tree { continue }
      gap = Gap { from, to, width: span(loaded, from, to) }
      edit best = narrowest.get_or_insert((here.tree, there.tree), gap)
      if gap.width < best.width { best = gap }
    }
  }

  narrowest
}
