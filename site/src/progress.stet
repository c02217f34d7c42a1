// What's saved in the browser.
import json { Json }
import ./history { History }
import ./rules/moves { Move }

// All of these are filed under a grove's name.
pub type Progress {
  played: Map<Text, List<Move>> = Map(),
  pub readonly fewest_tiles: Map<Text, Int> = Map(),
  pub readonly histories: Map<Text, History> = Map(),
}
  claim every grove, _ in @histories { @played.has(grove) }

pub Progress is Json

pub fn Progress.new() -> Progress { Progress {} }

pub fn Progress.moves_in(self, grove: Str) -> List<Move> { @played.get(grove) else [] }

pub fn Progress.set_moves(edit self, grove: Str, wanted: [Move], steps: History = History()) {
  @played[grove] = wanted
  @histories[grove] = steps
}

pub fn Progress.record_win(edit self, grove: Str, tiles: Int) {
  // The best win is kept, so no star is ever taken away.
  claim @fewest_tiles.get(grove) == min((old @fewest_tiles).get(grove) else tiles, tiles)
  claim every other: Text {
    other == grove or @fewest_tiles.get(other) == (old @fewest_tiles).get(other)
  }

  claim identical(@played, old @played)
  claim identical(@histories, old @histories)

  @fewest_tiles[grove] = min(@fewest_tiles.get(grove) else tiles, tiles)
}

// What couldn't be read. A grove has lost some of its moves, or its record. One of My groves is
// gone with its design, and perhaps its name.
pub type Loss = grove(Text) | all_canopies | all_records | everything | design(name: Text?)

// A grove whose unsaved work gave way to another tab's, which may have changed its name too.
pub data LostWork { name: Text, new_name: Text }

pub fn read(text: Str) -> (Progress, List<Loss>) {
  saved = json.parse(text) catch _ { return (Progress {}, [:everything]) }
  parts = saved.root().as_object() else return (Progress {}, [:everything])

  // Decoding would take a null for an empty map, and so hide its loss.
  has_null = parts.any(part => part.value.value() is :null)
  if not has_null and json.try_decode<Progress>(text) is some(sound) { return (sound, []) }
  salvaged(saved)
}

// All nine groves share one save, so an entry that can't be read is left out and the rest is kept.
fn salvaged(saved: json.Doc) -> (Progress, List<Loss>) {
  var kept = Progress {}, losses = List<Loss>()
  for grove in members(saved, "played", :all_canopies, edit losses) {
    if not kept.read_moves(grove, saved.at("histories").at(grove.name)) {
      losses.push(:grove(grove.name))
    }
  }

  for grove in members(saved, "fewest_tiles", :all_records, edit losses) {
    match grove.value.as_int() {
      some(tiles) => kept.fewest_tiles[grove.name] = tiles
      none => losses.push(:grove(grove.name))
    }
  }

  (kept, losses)
}

// Returns whether every move could be read.
fn Progress.read_moves(edit self, grove: json.Member, steps: json.Node) -> Bool {
  entries = grove.value.as_list() else return false
  found = entries.map(entry => json.try_decode<Move>(entry.json()))
  @played[grove.name] = found.filter_map(move => move)

  // The steps count moves, so they're no good once one is missing.
  if found.has(none) { return false }
  if json.try_decode<History>(steps.json()) is some(past) { @histories[grove.name] = past }
  true
}

fn members(
  saved: json.Doc,
  part: Str,
  if_unreadable: Loss,
  edit losses: List<Loss>,
) -> List<json.Member> {
  object = saved.root().get(part) else return []
  if object.as_object() is some(found) { return found.list() }
  losses.push(if_unreadable)
  []
}
