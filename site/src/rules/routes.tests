const slide: List<List<Size>> = [[1], [2], [1], []]
const ring: List<List<Size>> = [[1], [2], [0]]

test "a one-way step isn't a way home" {
  expect [0, 1, 2, 3].map(perch => access(slide, 0, perch))
    == [:both_ways, :one_way, :one_way, :cut_off]
  expect route_through(slide, 0, [2], 0) is none
}

test "one-way steps make a round trip if they form a ring" {
  expect route_through(ring, 0, [1, 2], 0) == some([0, 1, 2, 0])
  expect route_through(ring, 0, [2, 1], 0) == some([0, 1, 2, 0, 1, 2, 0])
}

expect route_through(ring, 1, [], 1) == some([1])
expect route([[1, 3], [2], [3], []], 0, 3) == some([0, 3])

type Perch = Size where it < 6

test "there's a round trip just when every stop can be reached both ways" (
  links: List<(Perch, Perch)>,
  stops: List<Perch>,
) {
  var exits = List.filled(6, List<Size>())
  for (from, to) in links { exits[from].push(to) }
  has_trip = route_through(exits, 0, stops.map(stop => Size(stop)), 0) is not none
  expect has_trip == stops.all(stop => access(exits, 0, stop) == :both_ways)
}
