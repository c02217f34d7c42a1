// Where the chameleon can get to in any number of steps, for the claims. None of this is in the
// page.
import ./canopy { Canopy }
import ./routes { Trail, can_step, leads }
import ./steps { can_move }

pub spec fn can_walk(grown: Canopy, path: [Size], from: Size, to: Size) -> Bool {
  path.size > 0
    and path[0] == from
    and path[path.size - 1] == to
    and every i in 1..path.size { can_move(grown, path[i - 1], path[i]) }
}

pub spec fn can_reach(grown: Canopy, from: Size, to: Size) -> Bool {
  opaque

  any trail: Trail { can_walk(grown, trail.perches, from, to) }
}

// Whether a search through `exits` tells the truth about the canopy.
pub spec fn are_exits_of(grown: Canopy, exits: [List<Size>]) -> Bool {
  every from: Size {
    every to: Size { leads(exits, from, to) == can_reach(grown, from, to) }
  }
}

pub proof fn same_steps_lead_alike(grown: Canopy, exits: [List<Size>]) {
  require every from: Size {
    every to: Size { can_step(exits, from, to) == can_move(grown, from, to) }
  }

  claim are_exits_of(grown, exits)
}

proof fn by_trail(grown: Canopy, trail: Trail, from: Size, to: Size) {
  claim if can_walk(grown, trail.perches, from, to) { can_reach(grown, from, to) }
}

pub proof fn by_one_step(grown: Canopy, from: Size, to: Size) {
  claim if from == to or can_move(grown, from, to) { can_reach(grown, from, to) }

  by_trail(grown, Trail { perches: [from] }, from, to)
  by_trail(grown, Trail { perches: [from, to] }, from, to)
}

// Each perch of a walk can be reached from its start, and leads to its end.
pub proof fn along(grown: Canopy, path: [Size], from: Size, to: Size, at: Int) {
  require can_walk(grown, path, from, to) and 0 <= at < path.size
  claim can_reach(grown, from, path[at]) and can_reach(grown, path[at], to)

  by_trail(grown, Trail { perches: path[..at + 1] }, from, path[at])
  by_trail(grown, Trail { perches: path[at..] }, path[at], to)
}

pub proof fn by_way_of(grown: Canopy, from: Size, via: Size, to: Size) {
  claim if can_reach(grown, from, via) and can_reach(grown, via, to) { can_reach(grown, from, to) }

  prove every first: Trail {
    every second: Trail {
      if can_walk(grown, first.perches, from, via) and can_walk(grown, second.perches, via, to) {
        can_reach(grown, from, to)
      }
    }
  } by {
    joined = first.perches + second.perches[1..]
    prove can_walk(grown, joined, from, to)
  }
}

// Each step of a walk that comes home can be undone, by going the rest of the way round.
pub proof fn round_a_loop(grown: Canopy, path: [Size], home: Size) {
  require can_walk(grown, path, home, home)
  claim every i in 1..path.size { can_reach(grown, path[i], path[i - 1]) } by {
    along(grown, path, home, home, i)
    along(grown, path, home, home, i - 1)  // From home, it can get back to the step's start.
    by_way_of(grown, path[i], home, path[i - 1])
  }
}

// It can get from any perch to any other in the same tree, by going down to the trunk and out
// again.
pub proof fn within_a_tree(grown: Canopy, from: Size, to: Size) {
  require from < grown.limbs.size and to < grown.limbs.size
  require grown.limbs[from].tree == grown.limbs[to].tree
  claim can_reach(grown, from, to)
  decreases from + to

  // Each end steps toward the trunk, until both are boughs that the trunk joins.
  if grown.limbs[from].base is :limb(parent) {
    by_one_step(grown, from, parent)
    within_a_tree(grown, parent, to)
    by_way_of(grown, from, parent, to)
  } else if grown.limbs[to].base is :limb(parent) {
    within_a_tree(grown, from, parent)
    by_one_step(grown, parent, to)
    by_way_of(grown, from, parent, to)
  } else {
    by_one_step(grown, from, to)
  }
}

// It can get from each stop to the next, if it can always go home in between.
pub proof fn by_way_of_home(
  grown: Canopy,
  exits: [List<Size>],
  home: Size,
  stops: [Size],
  to: Size,
) {
  require are_exits_of(grown, exits)

  spec can_go = every stop in stops { can_reach(grown, home, stop) }
  spec can_return = every i in 1..stops.size { can_reach(grown, stops[i - 1], home) }
  spec last = stops.last() else home
  claim if can_go and can_return and (last == to or can_reach(grown, last, to)) {
    routes.leads_through(exits, home, stops, to)
  }

  by_one_step(grown, to, to)
  if can_go and can_return {
    prove every i in 1..stops.size { can_reach(grown, stops[i - 1], stops[i]) } by {
      by_way_of(grown, stops[i - 1], home, stops[i])
    }
  }
}
