// How one of My groves is saved. Each has a text of its own, so damage to one costs no other.
import json { Json }
import ./entry { Entry }
import ./history { History }
import ./link { Shared }
import ./mishaps { Damage, allowed_of, strays }
import ./rules/limits
import ./rules/moves { Move }

data Record {
  // This is only for saying which grove was lost.
  name: Text,
  // It's written as a link is, with an answer only if it was received. A link has a checksum, so a
  // damaged number can't pass for another design and take over this one's play.
  design: Text,
  added: Int,
  best: List<Move>?,
  played: List<Move>,
  history: History,
}

Record is Json {
  is_saved = true
  writes_null = true
}

pub fn write(kept: Entry) -> Text {
  json.encode(Record {
    name: kept.design.name,
    design: link.write(Shared { design: kept.design, answer: kept.given else [] }),
    added: kept.added,
    best: kept.best,
    played: kept.played,
    history: kept.history,
  })
}

// Both of these are filed under a grove's id.
pub data Reading { entries: Map<Text, Entry> = Map(), damage: Map<Text, Damage> = Map() }

pub fn read_all(texts: Map<Text, Text>) -> Reading {
  var found = Reading {}
  for id, text in texts {
    (readable, damage) = read(text)
    if readable is some(kept) { found.entries[id] = kept }
    if damage is some(harm) { found.damage[id] = harm }
  }

  found
}

// What can be played of a record, and what can't.
pub fn read(text: Str) -> (Entry?, Damage?) {
  saved = json.parse(text) catch _ { return (none, :design(none)) }
  var kept = designed(saved) else return (none, :design(name_in(saved)))
  has_moves = read_moves(edit kept, saved)
  has_best = read_best(edit kept, saved)
  damage: Damage? = if has_moves and has_best {
    stray_in(saved, kept.design.name)
  } else {
    :grove(kept.design.name)
  }

  (kept, damage)
}

fn stray_in(saved: json.Doc, true_name: Str) -> Damage? {
  if saved.at("name").as_text() is some(name) and name != true_name { return :stray(name) }
  strays(saved, ["name", "design", "added", "best", "played", "history"]).first()
}

fn name_in(saved: json.Doc) -> Text? {
  name = try saved.at("name").as_text()
  if limits.name_length.has(name.char_count()) { name } else { none }
}

fn designed(saved: json.Doc) -> Entry? {
  shared = try link.read(try saved.at("design").as_text())

  // This only orders the list, so it isn't worth a grove or a notice.
  added = saved.at("added").as_int() else 0
  if shared.answer.is_empty() {
    return Entry.made(shared.design, added) catch _ { return none }
  }

  if shared.flaw() is none { Entry.received(shared, added) } else { none }
}

// Returns whether every move and step was kept. The steps of Undo count moves, so they go if one
// does.
fn read_moves(edit kept: Entry, saved: json.Doc) -> Bool {
  listed = saved.at("played").as_list() else return false
  found = listed.map(item => json.try_decode<Move>(item.json()))
  readable = found.filter_map(move => move)

  // Moves may date from the days of a larger stock, so only their canopy is held to this one.
  allowed = allowed_of(readable, kept.design.layout.start(), limits.largest_stock)
  (steps, is_whole): (History?, Bool) = if allowed.size == found.size {
    history.read(saved.at("history"))
  } else {
    (none, false)
  }

  kept.set_moves(allowed, steps else History()) catch _ {
    keep_within_stock(edit kept, readable)
    return false
  }

  is_whole
}

// Leaves out each move that the grove's own stock refuses.
fn keep_within_stock(edit kept: Entry, played: [Move]) {
  allowed = allowed_of(played, kept.design.layout.start(), kept.design.layout.stock)
  kept.set_moves(allowed, History()) catch _ {
    panic("moves that a stock allows never overdraw it")
  }
}

// Returns false if there was a win that can't be read, or that doesn't win.
fn read_best(edit kept: Entry, saved: json.Doc) -> Bool {
  best = saved.root().get("best") else return false
  if best.value() is :null { return true }
  win = json.try_decode<List<Move>>(best.json()) else return false
  kept.record_if_won(win)
  kept.best is not none
}
