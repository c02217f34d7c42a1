// The aim of the game, which is a round trip through every feeding and basking spot.
import ./bending { pose }
import ./canopy { Canopy }
import ./reaching { are_exits_of }
import ./routes
import ./steps { can_move }
import ./trip_rules { can_use, is_round_trip, is_true_of }
import ./vector { Vector, mm_between }

// The chameleon sleeps at the end of the grove's first bough.
pub const home: Size = 0

pub const spot_radius = 42.0

pub type Treat = flies | sun
pub data Spot { treat: Treat, tree: Size, center: Vector }

pub fn Spot.holds(self, tree: Size, place: Vector) -> Bool {
  // The radius is written out, so that this doesn't change with the constant.
  claim result == (tree == @tree and mm_between(place, @center) <= 42.0)

  tree == @tree and place.distance_to(@center) <= spot_radius
}

// A perch as the chameleon finds it, which is at the place that it has sagged to.
pub data Seat { tree: Size, place: Vector, has_leaves: Bool }

pub spec fn are_seats_of(grown: Canopy, seats: [Seat]) -> Bool {
  seats.size == grown.limbs.size and every perch, seat in seats {
    seat.tree == grown.limbs[perch].tree
      and seat.has_leaves == grown.limbs[perch].has_leaves
      and identical(seat.place, pose(grown, perch)[perch].end)
  }
}

pub fn seats_in(grown: Canopy) -> List<Seat> {
  claim are_seats_of(grown, result)

  var seats = List<Seat>()
  for perch, limb in grown.limbs {
    place = pose(grown, perch)[perch].end
    seats.push(Seat { tree: limb.tree, place, has_leaves: limb.has_leaves })
  }

  seats
}

// It needs leaves to hide it from flies, and a perch without them to bask on.
pub fn Seat.serves(self, spot: Spot) -> Bool {
  spot.holds(@tree, @place) and @has_leaves == (spot.treat == :flies)
}

pub fn perch_for(seats: [Seat], spot: Spot) -> Size? { seats.find_where(seat => seat.serves(spot)) }

// The perches of a walk that wins the grove, if there is one.
pub fn round_trip(grown: Canopy, spots: [Spot]) -> List<Size>? {
  claim terminates
  claim never panics except ["deep recursion"]
  claim if result is some(path) { path.first() == home and path.last() == home }
  claim if result is some(path) {
    every spot in spots {
      any perch in path { can_use(grown, perch, spot) }
    }
  }

  // The chameleon never has to jump, or to go back over a crossing that's only open one way.
  claim if result is some(path) {
    every i in 1..path.size { can_move(grown, path[i - 1], path[i]) }
  }

  // A win is never withheld, and it comes just when the checklist says "there and back" throughout.
  claim if result is none {
    every path: List<Size> { not is_round_trip(grown, spots, path) }
  }

  claim (result is not none) == every spot in spots { is_true_of(grown, spot, :on_trip) }

  prove every path: List<Size> {
    if is_round_trip(grown, spots, path) {
      every spot in spots { is_true_of(grown, spot, :on_trip) }
    }
  } by {
    trip_rules.a_trip_serves_each_spot(grown, spots, path)
  }

  seats = seats_in(grown)
  var stops = List<Size>()
  for at, spot in spots {
    invariant stops.size == at
    invariant every i in 0..at { can_use(grown, stops[i], spots[i]) }

    stops.push(try perch_for(seats, spot))
  }

  exits = steps.all_exits(grown)
  proof reaching.by_way_of_home(grown, exits, home, stops, home)
  routes.route_through(exits, home, stops, home)
}

// How close a spot is to being on a round trip.
pub type Status = no_perch | no_cover | shaded | cut_off | one_way | on_trip

pub fn statuses(grown: Canopy, spots: [Spot]) -> List<Status> {
  claim result.size == spots.size
  claim every i, spot in spots { is_true_of(grown, spot, result[i]) }

  (seats, exits) = (seats_in(grown), steps.all_exits(grown))
  spots.map(spot => status(grown, seats, exits, spot))
}

fn status(grown: Canopy, seats: [Seat], exits: [List<Size>], spot: Spot) -> Status {
  proved require are_seats_of(grown, seats) and are_exits_of(grown, exits)
  claim is_true_of(grown, spot, result)

  perch = perch_for(seats, spot) else {
    if not seats.any(seat => spot.holds(seat.tree, seat.place)) { return :no_perch }
    return if spot.treat == :flies { :no_cover } else { :shaded }
  }

  proof trip_rules.any_perch_will_do(grown, spot, perch)
  match routes.access(exits, home, perch) {
    :cut_off => :cut_off
    :one_way => :one_way
    :both_ways => :on_trip
  }
}
