test "a save reads back as it was written" (saved: Progress) {
  expect read(json.encode(saved)) == (saved, [])
}

// None of these is a move, a list of moves or a count of tiles.
const junk: List<Text> = [
  `null`,
  `1.5`,
  `1e99`,
  `"twig"`,
  `{}`,
  `{"graft":[1,2]}`,
  `{"prune":-1}`,
  `{"turn":[6]}`,
  `{"place":["vine",1,0]}`,
  `{"place":["twig",1,-61]}`,
]

test "a bad entry anywhere in a save costs only itself, and the Undo of any moves" (
  saved: Progress,
  grove: u8,
  at: u8,
) {
  bad = json.Tree.read_json(junk[each(0..junk.size)]) else panic("the junk is JSON")
  not_a_map: json.Tree = if bad is :object(_) { :list([bad]) } else { bad }
  var damaged = json.Tree.read_json(json.encode(saved)) else panic("a save is JSON")
  var expected = saved, damage = List<Damage>()
  names = saved.played.keys() + saved.fewest_tiles.keys() + ["another"]
  name = names[Int(grove) % names.size]
  match each("move", "canopy", "star", "history", "canopies", "histories", "stars") {
    "move" => {
      if saved.played.has(name) { damage = [:grove(name)] }
      _ = damaged.edit_at(["played", name], list => {
        if edit list is :list(items) { items.insert(Int(at) % (items.size + 1), bad) }
      })

      _ = expected.histories.swap_remove(name)
    }
    "canopy" => {
      damage = [:grove(name)]
      expect damaged.put_at(["played", name], bad)
      _ = expected.histories.swap_remove(name)
      _ = expected.played.swap_remove(name)
    }
    "star" => {
      damage = [:grove(name)]
      expect damaged.put_at(["fewest_tiles", name], bad)
      _ = expected.fewest_tiles.swap_remove(name)
    }
    "history" => {
      damage = [:grove(name)]
      expect damaged.put_at(["histories", name], not_a_map)
      _ = expected.histories.swap_remove(name)
    }
    "histories" => {
      damage = [:all_steps]
      expect damaged.put("histories", not_a_map)
      expected.histories = Map()
    }
    "canopies" => {
      damage = [:all_canopies]
      expect damaged.put("played", not_a_map)
      expected = Progress { fewest_tiles: saved.fewest_tiles }
    }
    else => {
      damage = [:all_records]
      expect damaged.put("fewest_tiles", not_a_map)
      expected.fewest_tiles = Map()
    }
  }

  expect read(damaged.json()) == (expected, damage)
}

expect ["", `{"played":{"First re`, "[]", "null"].all(
  text => read(text) == (Progress(), [:everything])
)
