// Where the chameleon goes when it's sent out, whether or not the canopy is finished.
import ./canopy { Canopy }
import ./reaching { are_exits_of, can_reach }
import ./routes
import ./steps { Gap, can_move }
import ./trip { Spot, home }
import ./trip_rules { can_use, has_perch, is_round_trip, is_true_of }

// It's `hungry` if it gets home without visiting every spot. It's `blocked` at a gap that's too
// wide, and `stranded` there if it has no way home either.
pub type Ending = content | hungry | blocked(Gap) | stranded(Gap)
pub data Itinerary { path: List<Size>, ending: Ending }

// Whether an ending is the truth about a walk that stops at the perch `last`.
spec fn is_true_ending(grown: Canopy, spots: [Spot], last: Size, ending: Ending) -> Bool {
  match ending {
    :content => last == home
    :hungry => last == home and any spot in spots { not has_perch(grown, spot) }
    :blocked(gap) => last == gap.from and is_impassable(grown, gap) and can_reach(grown, last, home)
    :stranded(gap) =>
      last == gap.from and is_impassable(grown, gap) and not can_reach(grown, last, home)
  }
}

// The gap is too wide, and there's no way round it either.
spec fn is_impassable(grown: Canopy, gap: Gap) -> Bool {
  gap.is_in(grown)
    and not can_move(grown, gap.from, gap.to)
    and not can_reach(grown, gap.from, gap.to)
}

pub fn plan(grown: Canopy, spots: [Spot]) -> Itinerary {
  claim never panics except ["deep recursion"]
  claim result.path.first() == home
  claim every i in 1..result.path.size { can_move(grown, result.path[i - 1], result.path[i]) }
  claim (result.ending == :content) == every spot in spots { is_true_of(grown, spot, :on_trip) }
  claim if result.ending == :content { is_round_trip(grown, spots, result.path) }
  claim if grown.limbs.size > 0 {
    result.path.last() is some(last) and is_true_ending(grown, spots, last, result.ending)
  }

  if trip.round_trip(grown, spots) is some(path) { return Itinerary { path, ending: :content } }

  exits = steps.all_exits(grown)
  stops = reachable_stops(grown, exits, spots)
  gap = obstacle(grown, exits, stops.last() else home)
  prove if gap is none and grown.limbs.size > 0 {
    every spot in spots {
      not has_perch(grown, spot) or is_true_of(grown, spot, :on_trip)
    }
  } by {
    nothing_is_in_the_way(grown, spots, stops.last() else home)
  }

  proof reaching.by_way_of_home(grown, exits, home, stops, gap?.from else home)
  path = routes.route_through(exits, home, stops, gap?.from else home)
    else panic("every stop is reachable")
  Itinerary { path, ending: ending_at(exits, gap) }
}

// With no obstacle, only the lack of a perch can keep a spot off the trip.
proof fn nothing_is_in_the_way(grown: Canopy, spots: [Spot], last: Size) {
  require can_reach(grown, home, last) and grown.limbs.size > 0
  require every perch in 0..grown.limbs.size { can_reach(grown, last, perch) }
  require if can_reach(grown, last, home) { has_no_trap(grown, spots) }
  claim every spot in spots {
    not has_perch(grown, spot) or is_true_of(grown, spot, :on_trip)
  } by {
    prove every perch in 0..grown.limbs.size {
      if can_use(grown, perch, spot) { is_true_of(grown, spot, :on_trip) }
    } by {
      reaching.by_way_of(grown, home, last, perch)
      trip_rules.any_perch_will_do(grown, spot, perch)
    }
  }
}

spec fn has_no_trap(grown: Canopy, spots: [Spot]) -> Bool {
  every spot in spots { not is_true_of(grown, spot, :one_way) }
}

// The spots that it can come home from, and then one that it can't, since it doesn't think ahead.
fn reachable_stops(grown: Canopy, exits: [List<Size>], spots: [Spot]) -> List<Size> {
  proved require are_exits_of(grown, exits)
  claim every stop in result { stop < grown.limbs.size and can_reach(grown, home, stop) }
  claim every i in 1..result.size { can_reach(grown, result[i - 1], home) }
  claim if can_reach(grown, result.last() else home, home) { has_no_trap(grown, spots) }

  seats = trip.seats_in(grown)
  perches = spots.filter_map(spot => trip.perch_for(seats, spot))
  prove every spot in spots {
    if has_perch(grown, spot) {
      trip.perch_for(seats, spot) is some(perch)
        and perches.has(perch)
        and can_use(grown, perch, spot)
    }
  }

  var stops = perches.filter(perch => routes.access(exits, home, perch) == :both_ways)
  trap = perches.first_where(perch => routes.access(exits, home, perch) == :one_way)
  if trap is some(perch) { stops.push(perch) }
  stops
}

// The narrowest gap between where it can get to and where it can't.
fn obstacle(grown: Canopy, exits: [List<Size>], from: Size) -> Gap? {
  proved require are_exits_of(grown, exits)
  claim if result is some(gap) {
    can_reach(grown, from, gap.from) and is_impassable(grown, gap)
  }

  claim if result is none and from < grown.limbs.size {
    every perch in 0..grown.limbs.size { can_reach(grown, from, perch) }
  }

  narrowest = steps.narrowest_gaps(grown)
  gaps = narrowest.values().filter(gap => {
    routes.route(exits, from, gap.from) is not none and routes.route(exits, from, gap.to) is none
  })

  prove every gap in gaps { is_impassable(grown, gap) } by {
    reaching.by_one_step(grown, gap.from, gap.to)
    reaching.by_way_of(grown, from, gap.from, gap.to)
  }

  prove every perch in 0..grown.limbs.size {
    if gaps.is_empty() and from < grown.limbs.size { can_reach(grown, from, perch) }
  } by {
    over_the_narrowest(grown, narrowest, from, perch)
  }

  gaps.min_by(gap => gap.mm_short())
}

proof fn over_the_narrowest(grown: Canopy, gaps: Map<(Size, Size), Gap>, from: Size, to: Size) {
  require from < grown.limbs.size and to < grown.limbs.size
  require steps.are_filed_by_trees(grown, gaps) and steps.is_covered(grown, gaps, from, to)
  require every gap in gaps.values() {
    if can_reach(grown, from, gap.from) { can_reach(grown, from, gap.to) }
  }

  claim can_reach(grown, from, to)

  // It walks to the narrowest gap, gets past that, and walks on. In one tree, it just walks.
  if gaps.get(steps.trees_of(grown, from, to)) is some(gap) {
    reaching.within_a_tree(grown, from, gap.from)
    reaching.within_a_tree(grown, gap.to, to)
    reaching.by_way_of(grown, from, gap.to, to)
  } else {
    reaching.within_a_tree(grown, from, to)
  }
}

fn ending_at(exits: [List<Size>], last_gap: Gap?) -> Ending {
  gap = last_gap else return :hungry
  if routes.route(exits, gap.from, home) is none { :stranded(gap) } else { :blocked(gap) }
}
