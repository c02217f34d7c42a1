// Keeps the nine in the browser's storage, as one text. saving.stet says when to read and write it.
import json
import storage
import ./history { Change }
import ./inspection { inspect }
import ./mishaps { LostWork, Mishaps }
import ./progress { Progress }
import ./rules/moves { Move }
import ./session { Session }

pub const key = "chameleon-progress"

// This is only written to, since a slot whose save has failed stops hearing of other tabs. It sets
// a damaged text aside before it saves over that.
live slot = storage.slot(key, Progress(), from_text: inspection.from_text)
pub live has_failed = @slot.has_failed

var text_last_seen = Storage.get(:local, key)
var first_reading = inspect(@text_last_seen)
pub live first_damage = @first_reading.1
pub var shown = Session(@first_reading.0)

pub fn catch_up() -> Mishaps {
  text = Storage.get(:local, key)
  if text == @text_last_seen { return Mishaps {} }
  (newest, damage) = inspect(text)
  overtaken = @shown.catch_up(newest)
  @text_last_seen = text
  Mishaps { damage, lost_work: overtaken.map(name => LostWork { name, new_name: name }) }
}

pub fn make(change: Change, grove: Str, seen: [Move]) -> Bool { @shown.make(change, grove, seen) }
pub fn record_win(grove: Str, tiles: Int) { @shown.record_win(grove, tiles) }

pub fn save() {
  whole = @shown.to_save()
  @slot.set(whole)
  if @slot.has_failed { return }
  @shown.mark_saved()
  @text_last_seen = json.encode(whole)
}
