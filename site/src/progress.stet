// What's saved in the browser.
import json { Json }
import ./rules/moves { Move }

// Both of these are filed under a grove's name.
pub data Progress { played: Map<Text, List<Move>> = Map(), fewest_tiles: Map<Text, Int> = Map() }
pub Progress is Json

pub fn from_text(text: Str) -> Progress? { json.try_decode<Progress>(text) else salvaged(text) }

// All nine groves share one save, so an entry that can't be read is left out and the rest is kept.
fn salvaged(text: Str) -> Progress? {
  saved = json.parse(text) catch _ { return none }
  if saved.root().as_object() is none { return none }

  var kept = Progress {}
  for grove in members(saved.at("played")) {
    entries = grove.value.as_list() else continue
    kept.played[grove.name] = entries.filter_map(entry => json.try_decode<Move>(entry.json()))
  }

  for grove in members(saved.at("fewest_tiles")) {
    kept.fewest_tiles[grove.name] = grove.value.as_int() else continue
  }

  kept
}

fn members(object: json.Node) -> List<json.Member> { object.as_object()?.list() else [] }
