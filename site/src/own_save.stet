// Keeps My groves in the browser's storage, as a text for each. saving.stet says when to read and
// write them.
import ./entry { Entry }
import ./history { Change }
import ./mishaps { LostWork, Mishaps }
import ./record
import ./shelf { Revision, Shelf }

// A grove's id follows each of these.
pub const key_prefix = "chameleon-made/"
const set_aside_prefix = "chameleon-damaged/"

// Whether the latest save left any grove out, until the player dismisses that.
pub var has_failed = false

var texts_last_seen = stored_texts()
var first_reading = record.read_all(@texts_last_seen)
pub live first_damage = @first_reading.damage.values()
pub var shown = Shelf(@first_reading.entries)

// The groves whose texts are damaged, which the next save has to write afresh or take out.
pub var ids_to_mend = @first_reading.damage.keys()

pub fn dismiss_failure() { @has_failed = false }

fn stored_texts() -> Map<Text, Text> {
  var texts = Map<Text, Text>()
  for key in Storage.keys(:local) {
    id = key.strip_prefix(key_prefix) else continue
    texts[id] = Storage.get(:local, key) else continue
  }

  texts
}

pub fn catch_up() -> Mishaps {
  texts = stored_texts()
  var found = Mishaps {}
  for id in @texts_last_seen.keys().filter(id => not texts.has(id)) {
    take_in(id, none, edit found)
  }

  for id, text in texts {
    if @texts_last_seen.get(id) == text { continue }
    (newest, damage) = record.read(text)
    take_in(id, newest, edit found)
    if damage is some(harm) {
      @ids_to_mend.push(id)
      found.damage.push(harm)
    }
  }

  @texts_last_seen = texts
  found
}

fn take_in(id: Str, newest: Entry?, edit found: Mishaps) {
  known_as: Text? = @shown.entries.get(id)?.design.name
  if @shown.catch_up(id, newest) and known_as is some(name) {
    found.lost_work.push(LostWork { name, new_name: @shown.entries.get(id)?.design.name else name })
  }

  @ids_to_mend.retain(other => other != id)
}

pub fn make(change: Change, id: Str, seen: Entry) -> Bool { @shown.make(id, change, seen) }

pub fn revise(revision: Revision, id: Str, seen: Entry) -> Bool {
  @shown.revise(id, revision, seen)
}

pub fn add(id: Str, fresh: Entry) -> Bool { @shown.add(id, fresh) }
pub fn delete(id: Str) { @shown.remove(id) }

pub fn save() {
  @has_failed = false
  unsaved = @shown.unsaved()
  for id in unsaved + @ids_to_mend.filter(other => not unsaved.has(other)) { save_grove(id) }
}

fn save_grove(id: Str) {
  text = @shown.entries.get(id).map(kept => record.write(kept))
  if not Storage.set(:local, "{key_prefix}{id}", text) {
    @has_failed = true
    return
  }

  @shown.mark_saved(id)
  replaced = @texts_last_seen.swap_remove(id)
  if text is some(written) { @texts_last_seen[id] = written }

  // A damaged text is set aside if there's room, in case someone wants to mend it.
  if @ids_to_mend.has(id) { _ = Storage.set(:local, "{set_aside_prefix}{id}", replaced) }
  @ids_to_mend.retain(other => other != id)
}
