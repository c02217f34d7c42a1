// What's saved of the nine, which is one text for them all, and how that's read back.
import json { Json }
import ./history { History }
import ./mishaps { Damage, strays }
import ./rules/moves { Move }

// All of these are filed under a grove's name.
pub type Progress {
  played: Map<Text, List<Move>> = Map(),
  pub readonly fewest_tiles: Map<Text, Int> = Map(),
  pub readonly histories: Map<Text, History> = Map(),
}
  claim every grove, _ in @histories { @played.has(grove) }

pub Progress is Json

pub fn Progress.new() -> Progress { Progress {} }

pub fn Progress.moves_in(self, grove: Str) -> List<Move> { @played.get(grove) else [] }

pub fn Progress.set_moves(edit self, grove: Str, wanted: [Move], steps: History = History()) {
  @played[grove] = wanted
  @histories[grove] = steps
}

pub fn Progress.record_win(edit self, grove: Str, tiles: Int) {
  // The best win is kept, so no star is ever taken away.
  claim @fewest_tiles.get(grove) == min((old @fewest_tiles).get(grove) else tiles, tiles)
  claim every other: Text {
    other == grove or @fewest_tiles.get(other) == (old @fewest_tiles).get(other)
  }

  claim identical(@played, old @played)
  claim identical(@histories, old @histories)

  @fewest_tiles[grove] = min(@fewest_tiles.get(grove) else tiles, tiles)
}

// Every grove that has anything filed under its name.
pub fn Progress.grove_names(self) -> List<Text> { @played.keys() + @fewest_tiles.keys() }

pub fn Progress.forget(edit self, grove: Str) {
  _ = @played.swap_remove(grove)
  _ = @fewest_tiles.swap_remove(grove)
  _ = @histories.swap_remove(grove)
}

pub fn read(text: Str) -> (Progress, List<Damage>) {
  saved = json.parse(text) catch _ { return (Progress {}, [:everything]) }
  if saved.root().as_object() is none { return (Progress {}, [:everything]) }

  // Plain decoding would skip a stray name, and take a null for an empty map.
  (json.decode_strict<Progress>(text) catch _ { return salvaged(saved) }, [])
}

const part_names: [Str] = ["played", "fewest_tiles", "histories"]

// All nine groves share one save, so an entry that can't be read is left out and the rest is kept.
fn salvaged(saved: json.Doc) -> (Progress, List<Damage>) {
  var kept = Progress {}, damage = strays(saved, part_names)
  for grove in members(saved, "played", :all_canopies, edit damage) {
    if not kept.read_moves(grove) { damage.push(:grove(grove.name)) }
  }

  for grove in members(saved, "histories", :all_steps, edit damage) {
    // The steps count moves, so they're no good once one is missing.
    if damage.has(:all_canopies) or damage.has(:grove(grove.name)) { continue }
    if not kept.read_steps(grove) { damage.push(:grove(grove.name)) }
  }

  for grove in members(saved, "fewest_tiles", :all_records, edit damage) {
    match grove.value.as_int() {
      some(tiles) => kept.fewest_tiles[grove.name] = tiles
      none => damage.push(:grove(grove.name))
    }
  }

  (kept, damage)
}

// These two return whether all of the entry could be read.
fn Progress.read_moves(edit self, grove: json.Member) -> Bool {
  entries = grove.value.as_list() else return false
  found = entries.map(entry => json.try_decode<Move>(entry.json()))
  @played[grove.name] = found.filter_map(move => move)
  not found.has(none)
}

fn Progress.read_steps(edit self, grove: json.Member) -> Bool {
  if not @played.has(grove.name) { return false }
  (steps, is_whole) = history.read(grove.value)
  if steps is some(past) { @histories[grove.name] = past }
  is_whole
}

fn members(
  saved: json.Doc,
  part: Str,
  if_unreadable: Damage,
  edit damage: List<Damage>,
) -> List<json.Member> {
  if saved.at(part).as_object() is some(found) { return found.list() }

  // An early save lacks a part, but beside a stray name it's likelier to have been misspelled.
  if saved.root().get(part) is not none or damage.any(harm => harm is :stray(_)) {
    damage.push(if_unreadable)
  }

  []
}
