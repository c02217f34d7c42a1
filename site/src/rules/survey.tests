import ./canopy { Limb }
import ./samples { bough, canopy_of }
import ./vector { Vector }

const sun = Spot { treat: :sun, tree: 1, center: Vector(188.0, 160.0) }

fn passages(limbs: [Limb]) -> List<Text> {
  Survey(canopy_of(limbs), [sun]).crossings
    .map(it => "{it.from_tree} to {it.to_tree}: {it.passage.name}")
}

test "a crossing is one-way until another leads back" {
  way_out: List<Limb> = [bough(0, 0, 0, 200), bough(1, 330, 111, 150)]
  expect passages(way_out) == ["0 to 1: one_way", "1 to 0: closed"]
  both = way_out + [bough(1, 330, 300, 200), bough(0, 0, 411, 150)]
  expect passages(both) == ["0 to 1: looped", "1 to 0: looped"]
}

expect passages([bough(0, 0, 0, 50), bough(1, 500, 0, 50)]) == []
