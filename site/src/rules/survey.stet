// All that the page shows about a canopy, worked out once each time it changes.
import ./bending { pose }
import ./canopy { Canopy }
import ./reaching { are_exits_of, can_reach, can_walk }
import ./routes
import ./steps { Gap, can_move, trees_of, true_width }
import ./trip { Seat, Spot, Status }
import ./trip_rules { can_use, has_perch, is_true_of }
import ./vector { mm_between }

// A crossing is `looped` if some route, by any crossings, leads back to where it began.
pub type Passage = closed | one_way | looped
pub data Crossing { gap: Gap, from_tree: Size, to_tree: Size, passage: Passage }

spec fn Crossing.is_in(self, grown: Canopy) -> Bool {
  (from, to) = (@gap.from, @gap.to)
  @gap.is_in(grown) and (@from_tree, @to_tree) == trees_of(grown, from, to) and match @passage {
    :closed => not can_move(grown, from, to)
    :one_way => can_move(grown, from, to) and not can_reach(grown, to, from)
    :looped => can_move(grown, from, to) and can_reach(grown, to, from)
  }
}

spec fn is_narrowest(grown: Canopy, gap: Gap) -> Bool {
  gap.is_in(grown) and every from in 0..grown.limbs.size {
    every to in 0..grown.limbs.size {
      if trees_of(grown, from, to) == trees_of(grown, gap.from, gap.to) {
        not true_width(grown, from, to) < gap.width
      }
    }
  }
}

spec fn is_step_of(path: [Size], gap: Gap) -> Bool {
  any i in 1..path.size { gap.from == path[i - 1] and gap.to == path[i] }
}

spec fn has_each_crossing(grown: Canopy, path: [Size], gaps: [Gap]) -> Bool {
  every i in 1..path.size {
    grown.limbs.get(path[i - 1])?.tree == grown.limbs.get(path[i])?.tree
      or any gap in gaps { gap.from == path[i - 1] and gap.to == path[i] }
  }
}

spec fn rests_in_ring(grown: Canopy, perch: Size, spot: Spot) -> Bool {
  perch < grown.limbs.size
    and grown.limbs[perch].tree == spot.tree
    and mm_between(pose(grown, none)[perch].end, spot.center) <= 42.0
}

spec fn is_likely_perch(grown: Canopy, spot: Spot, found: Size?) -> Bool {
  if has_perch(grown, spot) {
    return found is some(usable) and can_use(grown, usable, spot)
  }

  if found is some(perch) { return rests_in_ring(grown, perch, spot) }
  every perch in 0..grown.limbs.size { not rests_in_ring(grown, perch, spot) }
}

pub data Survey {
  statuses: List<Status>,
  crossings: List<Crossing>,
  // For each spot, the perch that serves it, or else one that's in its ring while nobody is on it.
  perches: List<Size?>,
}

// A closed crossing is worth showing if it's short by at most this many millimeters.
const near_miss = 140

pub fn Survey.new(grown: Canopy, spots: [Spot]) -> Survey {
  claim never panics except ["deep recursion"]
  claim result.statuses.size == spots.size and result.perches.size == spots.size
  claim every i, spot in spots { is_true_of(grown, spot, result.statuses[i]) }
  claim every i, spot in spots { is_likely_perch(grown, spot, result.perches[i]) }
  claim every crossing in result.crossings { crossing.is_in(grown) }

  // A grove that's won shows just the crossings of its round trip, and calls each of them open.
  claim if trip.round_trip(grown, spots) is some(path) {
    has_each_crossing(grown, path, result.crossings.map(crossing => crossing.gap))
      and every crossing in result.crossings {
        is_step_of(path, crossing.gap) and crossing.passage == :looped
      }
  }

  claim if trip.round_trip(grown, spots) is none {
    every crossing in result.crossings { is_narrowest(grown, crossing.gap) }
  }

  (seats, exits) = (trip.seats_in(grown), steps.all_exits(grown))
  round_trip = trip.round_trip(grown, spots)
  gaps = if round_trip is some(path) { gaps_along(grown, path) } else { promising_gaps(grown) }
  Survey {
    statuses: trip.statuses(grown, spots),
    crossings: gaps.map(gap => crossing_at(grown, exits, gap)),
    perches: spots.map(spot => likely_perch(grown, seats, spot)),
  }
}

fn likely_perch(grown: Canopy, seats: [Seat], spot: Spot) -> Size? {
  proved require trip.are_seats_of(grown, seats)
  claim is_likely_perch(grown, spot, result)

  if trip.perch_for(seats, spot) is some(perch) { return perch }
  for perch, arc in pose(grown, none) {
    if spot.holds(grown.limbs[perch].tree, arc.end) { return perch }
  }

  none
}

fn promising_gaps(grown: Canopy) -> List<Gap> {
  claim every gap in result { is_narrowest(grown, gap) }

  steps.narrowest_gaps(grown).values().filter(gap => gap.mm_short() <= near_miss)
}

fn gaps_along(grown: Canopy, path: [Size]) -> List<Gap> {
  proved require can_walk(grown, path, trip.home, trip.home)
  claim every gap in result { gap.is_in(grown) and is_step_of(path, gap) }
  claim every gap in result {
    can_move(grown, gap.from, gap.to) and can_reach(grown, gap.to, gap.from)
  }

  claim has_each_crossing(grown, path, result)

  proof reaching.round_a_loop(grown, path, trip.home)
  var gaps = List<Gap>()
  for i in 1..path.size {
    (from, to) = (path[i - 1], path[i])
    if grown.limbs[from].tree == grown.limbs[to].tree { continue }
    taken = Gap { from, to, width: steps.span(pose(grown, from), from, to) }
    if not gaps.has(taken) { gaps.push(taken) }
  }

  gaps
}

fn crossing_at(grown: Canopy, exits: [List<Size>], gap: Gap) -> Crossing {
  proved require are_exits_of(grown, exits) and gap.is_in(grown)
  claim identical(result.gap, gap) and result.is_in(grown)

  passage: Passage = if not gap.is_open() {
    :closed
  } else if routes.route(exits, gap.to, gap.from) is none {
    :one_way
  } else {
    :looped
  }

  Crossing {
    gap,
    from_tree: grown.limbs[gap.from].tree,
    to_tree: grown.limbs[gap.to].tree,
    passage,
  }
}
