// What it takes to win, and what each line of the checklist means, for the claims. None of this
// is in the page.
import ./bending { pose }
import ./canopy { Canopy }
import ./reaching { by_way_of, can_reach, can_walk, within_a_tree }
import ./trip { Spot, Status, home }
import ./vector { mm_between }

// A spot needs a perch in its own tree that's inside the ring with the chameleon on it. That has to
// have leaves for flies, and none for sun.
pub spec fn can_use(grown: Canopy, perch: Size, spot: Spot) -> Bool {
  perch < grown.limbs.size
    and is_in_ring(grown, perch, spot)
    and grown.limbs[perch].has_leaves == (spot.treat == :flies)
}

pub spec fn is_in_ring(grown: Canopy, perch: Size, spot: Spot) -> Bool {
  perch < grown.limbs.size
    and grown.limbs[perch].tree == spot.tree
    and mm_between(pose(grown, perch)[perch].end, spot.center) <= 42.0
}

pub spec fn is_round_trip(grown: Canopy, spots: [Spot], path: [Size]) -> Bool {
  can_walk(grown, path, home, home) and every spot in spots {
    any perch in path { can_use(grown, perch, spot) }
  }
}

pub spec fn is_there_and_back(grown: Canopy, perch: Size) -> Bool {
  can_reach(grown, home, perch) and can_reach(grown, perch, home)
}

pub spec fn has_perch(grown: Canopy, spot: Spot) -> Bool {
  any perch in 0..grown.limbs.size { can_use(grown, perch, spot) }
}

// Only one status is ever true of a spot.
pub spec fn is_true_of(grown: Canopy, spot: Spot, status: Status) -> Bool {
  is_occupied = any perch in 0..grown.limbs.size { is_in_ring(grown, perch, spot) }
  match status {
    :no_perch => not is_occupied
    :no_cover => is_occupied and not has_perch(grown, spot) and spot.treat == :flies
    :shaded => is_occupied and not has_perch(grown, spot) and spot.treat == :sun
    else => has_perch(grown, spot) and every perch in 0..grown.limbs.size {
      if can_use(grown, perch, spot) { status == status_by_way_of(grown, perch) }
    }
  }
}

pub spec fn status_by_way_of(grown: Canopy, perch: Size) -> Status {
  if not can_reach(grown, home, perch) { return :cut_off }
  if can_reach(grown, perch, home) { :on_trip } else { :one_way }
}

// The code tries only the first perch that a spot can use. That's enough, since they're all in one
// tree.
pub proof fn any_perch_will_do(grown: Canopy, spot: Spot, perch: Size) {
  require can_use(grown, perch, spot)
  claim is_true_of(grown, spot, status_by_way_of(grown, perch))

  // Each of the two leads to the other, so they share their ways there and their ways back.
  prove every other in 0..grown.limbs.size {
    if can_use(grown, other, spot) {
      status_by_way_of(grown, other) == status_by_way_of(grown, perch)
    }
  } by {
    within_a_tree(grown, perch, other)
    within_a_tree(grown, other, perch)
    by_way_of(grown, home, perch, other)
    by_way_of(grown, home, other, perch)
    by_way_of(grown, perch, other, home)
    by_way_of(grown, other, perch, home)
  }
}

pub proof fn a_trip_serves_each_spot(grown: Canopy, spots: [Spot], path: [Size]) {
  require is_round_trip(grown, spots, path)
  claim every spot in spots { is_true_of(grown, spot, :on_trip) }

  prove every i in 0..path.size { is_there_and_back(grown, path[i]) } by {
    reaching.along(grown, path, home, home, i)
  }

  prove every spot in spots { is_true_of(grown, spot, :on_trip) } by {
    prove every i in 0..path.size {
      if can_use(grown, path[i], spot) { is_true_of(grown, spot, :on_trip) }
    } by {
      any_perch_will_do(grown, spot, path[i])
    }
  }
}
