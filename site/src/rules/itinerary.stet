// Where the chameleon goes when it's sent out, whether or not the canopy is finished.
import ./canopy { Canopy }
import ./routes
import ./steps { Gap, can_move }
import ./trip { Spot, home }

// It's `hungry` if it gets home without visiting every spot. It's `blocked` at a gap that's too
// wide, and `stranded` there if it has no way home either.
pub type Ending = content | hungry | blocked(Gap) | stranded(Gap)
pub data Itinerary { path: List<Size>, ending: Ending }

pub fn plan(grown: Canopy, spots: [Spot]) -> Itinerary {
  claim result.path.first() == home
  claim every i in 1..result.path.size { can_move(grown, result.path[i - 1], result.path[i]) }

  if trip.round_trip(grown, spots) is some(path) { return Itinerary { path, ending: :content } }

  exits = steps.all_exits(grown)
  stops = reachable_stops(grown, exits, spots)
  gap = obstacle(grown, exits, stops.last() else home)
  path = routes.route_through(exits, home, stops, gap?.from else home)
    else panic("every stop is reachable")
  Itinerary { path, ending: ending_at(exits, gap) }
}

// The spots that it can come home from, and then one that it can't, since it doesn't think ahead.
fn reachable_stops(grown: Canopy, exits: [List<Size>], spots: [Spot]) -> List<Size> {
  seats = trip.seats_in(grown)
  perches = spots.filter_map(spot => trip.perch_for(seats, spot))
  var stops = perches.filter(perch => routes.access(exits, home, perch) == :both_ways)
  trap = perches.first_where(perch => routes.access(exits, home, perch) == :one_way)
  if trap is some(perch) { stops.push(perch) }
  stops
}

// The narrowest gap between where it can get to and where it can't.
fn obstacle(grown: Canopy, exits: [List<Size>], from: Size) -> Gap? {
  gaps = steps.narrowest_gaps(grown).values().filter(gap => {
    routes.route(exits, from, gap.from) is not none and routes.route(exits, from, gap.to) is none
  })

  gaps.min_by(gap => gap.mm_short())
}

fn ending_at(exits: [List<Size>], last_gap: Gap?) -> Ending {
  gap = last_gap else return :hungry
  if routes.route(exits, gap.from, home) is none { :stranded(gap) } else { :blocked(gap) }
}
