// All that the page shows about a canopy, worked out once each time it changes.
import ./bending { pose }
import ./canopy { Canopy }
import ./routes
import ./steps { Gap }
import ./trip { Seat, Spot, Status }

// A crossing is `looped` if some route, by any crossings, leads back to where it began.
pub type Passage = closed | one_way | looped
pub data Crossing { gap: Gap, from_tree: Size, to_tree: Size, passage: Passage }

pub data Survey {
  statuses: List<Status>,
  crossings: List<Crossing>,
  // For each spot, the perch that serves it, or else one that's in its ring while nobody is on it.
  perches: List<Size?>,
}

// A closed crossing is worth showing if it's short by at most this many millimeters.
const near_miss = 140

pub fn Survey.new(grown: Canopy, spots: [Spot]) -> Survey {
  (seats, exits) = (trip.seats_in(grown), steps.all_exits(grown))
  round_trip = trip.round_trip(grown, spots)
  gaps = if round_trip is some(path) { gaps_along(grown, path) } else { promising_gaps(grown) }
  Survey {
    statuses: trip.statuses(grown, spots),
    crossings: gaps.map(gap => crossing_at(grown, exits, gap)),
    perches: spots.map(spot => likely_perch(grown, seats, spot)),
  }
}

fn likely_perch(grown: Canopy, seats: [Seat], spot: Spot) -> Size? {
  if trip.perch_for(seats, spot) is some(perch) { return perch }
  for perch, arc in pose(grown, none) {
    if spot.holds(grown.limbs[perch].tree, arc.end) { return perch }
  }

  none
}

fn promising_gaps(grown: Canopy) -> List<Gap> {
  steps.narrowest_gaps(grown).values().filter(gap => gap.mm_short() <= near_miss)
}

fn gaps_along(grown: Canopy, path: [Size]) -> List<Gap> {
  var gaps = List<Gap>()
  for i in 1..path.size {
    (from, to) = (path[i - 1], path[i])
    if grown.limbs[from].tree == grown.limbs[to].tree { continue }
    taken = Gap { from, to, width: steps.span(pose(grown, from), from, to) }
    if not gaps.has(taken) { gaps.push(taken) }
  }

  gaps
}

fn crossing_at(grown: Canopy, exits: [List<Size>], gap: Gap) -> Crossing {
  passage: Passage = if not gap.is_open() {
    :closed
  } else if routes.route(exits, gap.to, gap.from) is none {
    :one_way
  } else {
    :looped
  }

  Crossing {
    gap,
    from_tree: grown.limbs[gap.from].tree,
    to_tree: grown.limbs[gap.to].tree,
    passage,
  }
}
