// Walks through a canopy. `exits[perch]` lists where one step leads, and a step may have no way
// back.

pub spec fn can_step(exits: [List<Size>], from: Int, to: Int) -> Bool {
  0 <= from < exits.size and exits[from].has(to)
}

// Whether `path` leads from one perch to the other, and takes every step in its own direction.
pub spec fn is_walk(exits: [List<Size>], path: [Size], from: Int, to: Int) -> Bool {
  path.size > 0
    and path[0] == from
    and path[path.size - 1] == to
    and every i in 1..path.size { can_step(exits, path[i - 1], path[i]) }
}

// A proof's list has no limit on its size, so two trails can always be joined into one.
pub spec data Trail { perches: List<Size> }

pub spec fn leads(exits: [List<Size>], from: Size, to: Size) -> Bool {
  any trail: Trail { is_walk(exits, trail.perches, from, to) }
}

// The walk with the fewest steps.
pub fn route(exits: [List<Size>], from: Size, to: Size) -> List<Size>? {
  claim if result is some(path) { is_walk(exits, path, from, to) }
  claim if result is none {
    every path: List<Size> { not is_walk(exits, path, from, to) }
  }

  claim (result is not none) == leads(exits, from, to)
  claim terminates

  var reached: List<Size> = [from]
  var paths: List<List<Size>> = [[from]]
  var next = 0
  while next < reached.size {
    invariant 0 <= next <= reached.size and paths.size == reached.size and reached.has(from)
    invariant every i in 0..reached.size { is_walk(exits, paths[i], from, reached[i]) }
    invariant every i in 0..next {
      reached[i] != to and leads_within(exits, reached[i], reached)
    }

    decreases (unexplored(exits.size, reached[..next]), reached.size - next)

    here = reached[next]
    if here == to { return paths[next] }

    // Either this perch is explored for the first time, or it adds nothing to the queue.
    spec before = reached
    spec is_new = here < exits.size and not before[..next].has(here)
    proof explores_one_more(exits.size, before, next)
    prove is_new or leads_within(exits, here, before)
    fresh = unvisited_exits(exits, here, reached)
    prove is_new or fresh.size == 0
    for there in fresh {
      reached.push(there)
      paths.push(paths[next] + [there])
    }

    prove reached[..next + 1] == before[..next + 1]
    next += 1
  }

  prove every path: List<Size> { not is_walk(exits, path, from, to) } by {
    no_walk_leaves(exits, reached, path, from, to)
  }

  none
}

spec fn unexplored(perch_count: Int, explored: [Size]) -> Int {
  range_list(0, perch_count).count(perch => not explored.has(perch))
}

proof fn explores_one_more(perch_count: Size, queue: [Size], next: Int) {
  require 0 <= next < queue.size

  spec is_new = queue[next] < perch_count and not queue[..next].has(queue[next])
  claim unexplored(perch_count, queue[..next + 1])
    == unexplored(perch_count, queue[..next]) - (if is_new { 1 } else { 0 })

  if perch_count > 0 { explores_one_more(perch_count - 1, queue, next) }
}

fn unvisited_exits(exits: [List<Size>], here: Size, reached: [Size]) -> List<Size> {
  if here < exits.size { exits[here].filter(there => not reached.has(there)) } else { [] }
}

spec fn leads_within(exits: [List<Size>], from: Int, perches: [Size]) -> Bool {
  if 0 <= from < exits.size {
    every to in exits[from] { perches.has(to) }
  } else {
    true
  }
}

proof fn no_walk_leaves(exits: [List<Size>], closed: [Size], path: [Size], from: Size, to: Size) {
  require closed.has(from)
  require every perch in closed { leads_within(exits, perch, closed) }
  claim if is_walk(exits, path, from, to) { closed.has(to) }

  if path.size > 1 {
    no_walk_leaves(exits, closed, path[..path.size - 1], from, path[path.size - 2])
  }
}

pub type Access = cut_off | one_way | both_ways

pub fn access(exits: [List<Size>], home: Size, perch: Size) -> Access {
  spec can_go = any path: List<Size> { is_walk(exits, path, home, perch) }
  spec can_return = any path: List<Size> { is_walk(exits, path, perch, home) }
  claim (result == :both_ways) == (can_go and can_return)
  claim (result == :one_way) == (can_go and not can_return)

  if route(exits, home, perch) is none { return :cut_off }
  if route(exits, perch, home) is none { :one_way } else { :both_ways }
}

pub spec fn leads_through(exits: [List<Size>], from: Size, stops: [Size], to: Size) -> Bool {
  if stops.size == 0 { return leads(exits, from, to) }
  leads(exits, from, stops[0])
    and leads(exits, stops[stops.size - 1], to)
    and every i in 1..stops.size { leads(exits, stops[i - 1], stops[i]) }
}

// A walk that calls at each of the stops in turn.
pub fn route_through(exits: [List<Size>], from: Size, stops: [Size], to: Size) -> List<Size>? {
  claim if result is some(path) { is_walk(exits, path, from, to) }
  claim if result is some(path) {
    every stop in stops { path.has(stop) }
  }

  claim if leads_through(exits, from, stops, to) { result is not none }
  claim terminates

  stop = stops.first() else return route(exits, from, to)
  leg = try route(exits, from, stop)
  rest = try route_through(exits, stop, stops[1..], to)
  leg[..leg.size - 1] + rest
}
