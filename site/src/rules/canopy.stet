// The wood of a whole grove, and the rule for how thick each limb is.

// A limb starts at a point on a trunk, or at the end of another limb.
pub type Base = trunk(x: Int, y: Int) | limb(Size)

// Ancient wood was there before the player came. A fork is a pair of prongs.
pub type Wood = ancient(length: Int) | twig | left_prong | right_prong

pub data Limb {
  tree: Size,
  base: Base,
  wood: Wood,
  // Degrees clockwise from the way that its parent points, or from straight up on a trunk.
  turn: Int,
  has_leaves: Bool = false,
  has_fruit: Bool = false,
}

pub fn Limb.parent(self) -> Size? {
  if @base is :limb(parent) { parent } else { none }
}

// A limb is known by its position in the list. Its far end is a perch, which has the same number.
pub type Canopy { pub readonly limbs: List<Limb> }
  // Every limb comes after its parent, so wood never grows in a ring.
  claim every i in 0..@limbs.size {
    if @limbs[i].base is :limb(parent) { parent < i }
  }
  // No wood joins one tree to another.
  claim every limb in @limbs {
    if limb.base is :limb(parent) { @limbs.get(parent)?.tree == limb.tree }
  }

pub fn Canopy.new() -> Canopy { Canopy { limbs: [] } }

pub fn Canopy.add(edit self, limb: Limb) {
  require if limb.base is :limb(parent) { @limbs.get(parent)?.tree == limb.tree } else { true }

  @limbs.push(limb)
}

pub fn Canopy.set_leaves(edit self, limb: Size, has_leaves: Bool) {
  @limbs[limb].has_leaves = has_leaves
}

pub fn Canopy.set_fruit(edit self, limb: Size, has_fruit: Bool) {
  @limbs[limb].has_fruit = has_fruit
}

// Turns what grows from a perch, which is one twig or both prongs of a fork.
pub fn Canopy.turn_at(edit self, perch: Size, turn: Int) {
  for edit limb in @limbs {
    if limb.base == :limb(perch) { limb.turn = turn }
  }
}

// The canopy without anything that grows beyond a perch. The later limbs are renumbered.
pub fn Canopy.cut_at(self, perch: Size) -> Canopy {
  claim @is_left_by_cut(perch, @limbs.size, result.limbs)
  claim has_no_more_tiles(result.limbs, @limbs)

  var kept = Canopy(), new_numbers = List<Size>()
  for at, limb in @limbs {
    invariant @is_left_by_cut(perch, at, kept.limbs)
    invariant has_no_more_tiles(kept.limbs, @limbs[..at])
    invariant new_numbers.size == at
    invariant every i in 0..at { new_numbers[i] == @number_after_cut(perch, i) }

    new_numbers.push(kept.limbs.size)
    match limb.base {
      :trunk(..) => kept.add(limb)
      :limb(parent) if @carries(perch, parent) => continue
      :limb(parent) => kept.add(Limb { ..limb, base: :limb(new_numbers[parent]) })
    }
  }

  kept
}

// Whether a cut at the perch leaves just `kept` of the first `count` limbs. Each one that's spared
// is as it was, and still grows on the same limb.
pub spec fn Canopy.is_left_by_cut(self, perch: Size, count: Size, kept: [Limb]) -> Bool {
  count <= @limbs.size and kept.size == @number_after_cut(perch, count) and every i in 0..count {
    if @is_spared(perch, i) {
      kept.get(@number_after_cut(perch, i)) is some(now) and @is_renumbered(perch, @limbs[i], now)
    }
  }
}

pub spec fn Canopy.is_spared(self, perch: Size, limb: Size) -> Bool {
  limb == perch or not @carries(perch, limb)
}

pub spec fn Canopy.number_after_cut(self, perch: Size, limb: Size) -> Int {
  range_list(0, limb).count(earlier => @is_spared(perch, earlier))
}

spec fn Canopy.is_renumbered(self, perch: Size, was: Limb, now: Limb) -> Bool {
  match (was.base, now.base) {
    (:limb(parent), :limb(moved)) => moved == @number_after_cut(perch, parent)
      and now == Limb { ..was, base: now.base }
    else => now == was
  }
}

pub spec fn has_no_more_tiles(now: [Limb], was: [Limb]) -> Bool {
  now.count(limb => limb.wood == :twig) <= was.count(limb => limb.wood == :twig)
    and now.count(limb => limb.wood == :left_prong) <= was.count(limb => limb.wood == :left_prong)
    and now.count(limb => limb.has_leaves) <= was.count(limb => limb.has_leaves)
    and now.count(limb => limb.has_fruit) <= was.count(limb => limb.has_fruit)
}

// A tip is the end of a limb from which no more wood grows.
pub fn Canopy.is_tip(self, limb: Size) -> Bool {
  claim result == every other in @limbs { other.parent() != limb }

  not @limbs.any(other => other.base == :limb(limb))
}

// Whether `other` is this limb, or grows somewhere beyond it.
pub fn Canopy.carries(self, limb: Int, other: Int) -> Bool {
  claim if result { limb <= other }
  claim terminates
  decreases max(other, 0)

  if other == limb { return true }
  if not 0 <= other < @limbs.size { return false }
  @limbs[other].base is :limb(parent) and @carries(limb, parent)
}

// For each limb, the number of tips beyond it. A limb that ends in a tip counts that one.
pub fn Canopy.tip_counts(self) -> List<Int> {
  claim result.size == @limbs.size
  claim every limb in 0..@limbs.size {
    result[limb] == range_list(0, @limbs.size).count(end => @is_tip(end) and @carries(limb, end))
  }

  var counts = List.filled(@limbs.size, 0)
  for end in 0..@limbs.size {
    invariant every limb in 0..@limbs.size {
      counts[limb] == range_list(0, end).count(done => @is_tip(done) and @carries(limb, done))
    }

    if @is_tip(end) { @count_down_to_trunk(end, edit counts) }
  }

  counts
}

fn Canopy.count_down_to_trunk(self, from: Size, edit counts: List<Int>) {
  require from < @limbs.size and counts.size == @limbs.size
  proved require every limb in 0..=from { counts[limb] < @limbs.size }
  claim counts.size == @limbs.size
  claim every limb in 0..counts.size {
    counts[limb] == (old counts)[limb] + (if @carries(limb, from) { 1 } else { 0 })
  }

  claim terminates
  decreases from

  counts[from] += 1
  if @limbs[from].base is :limb(parent) { @count_down_to_trunk(parent, edit counts) }
}

const tip_thickness = 7.0

// This is Leonardo's rule: a limb's cross-section is the sum of those of the tips beyond it.
pub fn thickness(tips: Int) -> F64 {
  claim if 1 <= tips <= 1000 { (result * result - 49.0 * F64(tips)).abs() <= 0.000001 }
  claim if 1 <= tips <= 1000 { result > 0.0 }

  tip_thickness * F64(tips).sqrt()
}

pub fn Canopy.thicknesses(self) -> List<F64> {
  claim result.size == @limbs.size
  claim every limb in 0..@limbs.size { identical(result[limb], thickness(@tip_counts()[limb])) }

  @tip_counts().map(thickness)
}
