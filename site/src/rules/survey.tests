import ./canopy { Limb }
import ./plain_grove { PlainGrove }
import ./samples { Attempt, Position, bough, canopy_of }
import ./vector { Vector }

const sun = Spot { treat: :sun, tree: 1, center: Vector(188.0, 160.0) }

fn passages(limbs: [Limb]) -> List<Text> {
  Survey(canopy_of(limbs), [sun]).crossings
    .map(it => "{it.from_tree} to {it.to_tree}: {it.passage.name}")
}

test "a crossing is one-way until another leads back" {
  way_out: List<Limb> = [bough(0, 0, 0, 200), bough(1, 330, 111, 150)]
  expect passages(way_out) == ["0 to 1: one_way", "1 to 0: closed"]
  both = way_out + [bough(1, 330, 300, 200), bough(0, 0, 411, 150)]
  expect passages(both) == ["0 to 1: looped", "1 to 0: looped"]
}

expect passages([bough(0, 0, 0, 50), bough(1, 500, 0, 50)]) == []

test "a ring points out the perch that it can use, or one of its own tree's that sags out of it" {
  grown = canopy_of([bough(0, 0, 300, 50), bough(0, 0, 0, 200)])
  sagged = Spot { treat: :sun, tree: 0, center: Vector(178.0, 91.0) }
  at_rest = Spot { ..sagged, center: Vector(199.0, 13.0) }
  found = Survey(grown, [sagged, at_rest, Spot { ..at_rest, tree: 1 }])
  expect found.statuses == [:on_trip, :no_perch, :no_perch]
  expect found.perches == [some(1), some(1), none]
}

// Upright boughs don't bend, so the gap between these is just `apart`.
fn posts(apart: Int) -> Survey {
  post = Limb { ..bough(0, 0, 0, 100), turn: 0 }
  grown = canopy_of([post, Limb { ..post, tree: 1, base: :trunk(apart, 0) }])
  Survey(grown, [Spot { ..sun, center: Vector(F64(apart), -100.0) }])
}

test "a grove that's won gives each crossing its full width" {
  expect posts(38).crossings == [
    Crossing {
      gap: Gap { from: 0, to: 1, width: 38.0 },
      from_tree: 0,
      to_tree: 1,
      passage: :looped,
    },
    Crossing {
      gap: Gap { from: 1, to: 0, width: 38.0 },
      from_tree: 1,
      to_tree: 0,
      passage: :looped,
    },
  ]
}

test "a closed gap is shown until it's more than 140 mm short" {
  expect posts(41).crossings.map(it => it.gap.mm_short()) == [1, 1]
  expect posts(180).crossings.map(it => it.gap.mm_short()) == [140, 140]
  expect posts(181).crossings == []
}

// The steps that ought to be shown. Those are the round trip's crossings, or else the narrowest
// gaps.
fn worth_showing(model: PlainGrove, round_trip: List<Size>?) -> Set<(Size, Size)> {
  trees = model.limbs.map(limb => limb.tree)
  if round_trip is some(path) {
    taken = List.filled_by(path.size - 1, i => (path[i], path[i + 1]))
    return Set.of(taken.filter(((from, to)) => trees[from] != trees[to]))
  }

  perches = List.filled_by(trees.size, perch => Size(perch))
  pairs = perches.flat_map(from => perches.map(to => (from, to)))
  var shown = Set<(Size, Size)>(), linked = Set<(Size, Size)>()
  for (from, to) in pairs.sorted_by(((a, b)) => model.gaps[a][b]) {
    if trees[from] == trees[to] or model.gaps[from][to] > 180.0 { continue }
    if linked.add((trees[from], trees[to])) { shown.add((from, to)) }
  }

  shown
}

fn check_crossings(position: Position) -> ignorable List<Passage> {
  (grown, spots) = position.laid_out()
  (model, shown) = (PlainGrove(grown.limbs), Survey(grown, spots).crossings)
  expected = worth_showing(model, trip.round_trip(grown, spots))
  expect shown.size == expected.size
    and Set.of(shown.map(it => (it.gap.from, it.gap.to))) == expected
  for crossing in shown {
    (from, to) = (crossing.gap.from, crossing.gap.to)
    expect crossing.gap.width.is_near(model.gaps[from][to], 0.000001)
    expect crossing.from_tree == grown.limbs[from].tree and crossing.to_tree == grown.limbs[to].tree
    expect (crossing.passage != :closed) == model.can_move(from, to)
    expect (crossing.passage == :looped) == (model.can_move(from, to) and model.can_reach[to][from])
  }

  shown.map(crossing => crossing.passage)
}

test "the crossings that are shown agree with the plain model" (position: Position) {
  check_crossings(position)
}

test "the survey and the slow model agree for each grove's answer" {
  check_crossings(:real(Attempt { number: u8(each(0..9)), changes: [] }))
}

test "the survey and the slow model agree in 200 glades, which have every kind of passage among them" {
  seen = List.filled_by(200, seed => check_crossings(:made_up(u64(seed))))
  expect Passage.all.all(wanted => seen.count(found => found.has(wanted)) >= 5)
}
