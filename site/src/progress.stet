// What's saved in the browser.
import json { Json }
import ./history { History }
import ./rules/moves { Move }

// All of these are filed under a grove's name.
pub type Progress {
  played: Map<Text, List<Move>> = Map(),
  pub readonly fewest_tiles: Map<Text, Int> = Map(),
  pub readonly histories: Map<Text, History> = Map(),
}
  claim every grove, _ in @histories { @played.has(grove) }

pub Progress is Json

pub fn Progress.new() -> Progress { Progress {} }

pub fn Progress.moves_in(self, grove: Str) -> List<Move> { @played.get(grove) else [] }

pub fn Progress.set_moves(edit self, grove: Str, wanted: [Move], steps: History = History()) {
  @played[grove] = wanted
  @histories[grove] = steps
}

pub fn Progress.record_win(edit self, grove: Str, tiles: Int) {
  // The best win is kept, so no star is ever taken away.
  claim @fewest_tiles.get(grove) == min((old @fewest_tiles).get(grove) else tiles, tiles)
  claim every other: Text {
    other == grove or @fewest_tiles.get(other) == (old @fewest_tiles).get(other)
  }

  claim identical(@played, old @played)

  @fewest_tiles[grove] = min(@fewest_tiles.get(grove) else tiles, tiles)
}

pub fn from_text(text: Str) -> Progress? { json.try_decode<Progress>(text) else salvaged(text) }

// All nine groves share one save, so an entry that can't be read is left out and the rest is kept.
fn salvaged(text: Str) -> Progress? {
  saved = json.parse(text) catch _ { return none }
  if saved.root().as_object() is none { return none }

  var kept = Progress {}
  for grove in members(saved.at("played")) {
    entries = grove.value.as_list() else continue
    read = entries.map(entry => json.try_decode<Move>(entry.json()))
    kept.played[grove.name] = read.filter_map(move => move)

    // The steps count moves, so they're no good once one is missing.
    if read.has(none) { continue }
    steps = saved.at("histories").get(grove.name) else continue
    kept.histories[grove.name] = json.try_decode<History>(steps.json()) else continue
  }

  for grove in members(saved.at("fewest_tiles")) {
    kept.fewest_tiles[grove.name] = grove.value.as_int() else continue
  }

  kept
}

fn members(object: json.Node) -> List<json.Member> { object.as_object()?.list() else [] }
