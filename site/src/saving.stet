// Keeps this tab's work in the browser, and holds on to it while there's no room there.
import json
import storage
import ./entry { Entry }
import ./history { Change }
import ./inspection { inspect }
import ./mishaps { LostWork }
import ./progress { Progress }
import ./record
import ./session { Session }
import ./shelf { Revision, Shelf }

pub const save_key = "chameleon-progress"

// Each of My groves is saved under this and its id.
pub const record_prefix = "chameleon-made/"
const set_aside_prefix = "chameleon-damaged/"

// This is only written to, since a slot whose save has failed stops hearing of other tabs. It sets
// a damaged text aside before it saves over that.
live progress_slot = storage.slot(save_key, Progress(), from_text: inspection.from_text)
live grove_slot = storage.slot("chameleon-grove", 0)
pub live last_opened = @grove_slot.value

// This is empty if one of the nine was opened last.
live own_slot = storage.slot("chameleon-own-grove", "")
pub live last_own_opened = @own_slot.value

var text_last_seen = Storage.get(:local, save_key)
var first_reading = inspect(@text_last_seen)
pub var shown = Session(@first_reading.0)

var records_last_seen = stored_records()
var first_records = record.read_all(@records_last_seen)
pub var own = Shelf(@first_records.entries)

// The records that the next save has to mend or take out.
pub var damaged = @first_records.damage.keys()

// Whether one of My groves couldn't be saved, until the player dismisses that.
var has_record_failed = false

// A slot that fails raises a notice by itself, and one is enough.
pub live is_out_of_room = @has_record_failed
  and not (@progress_slot.has_failed or @grove_slot.has_failed or @own_slot.has_failed)

// What damaged saves have lost, until the player dismisses it.
pub var losses = @first_reading.1 + @first_records.damage.values()

// The groves whose unsaved work has given way to another tab's, until the player dismisses them.
pub var lost_work = List<LostWork>()

pub fn dismiss_losses() { @losses = [] }
pub fn dismiss_lost_work() { @lost_work = [] }
pub fn dismiss_lack_of_room() { @has_record_failed = false }

fn stored_records() -> Map<Text, Text> {
  var texts = Map<Text, Text>()
  for key in Storage.keys(:local) {
    id = key.strip_prefix(record_prefix) else continue
    texts[id] = Storage.get(:local, key) else continue
  }

  texts
}

pub fn catch_up() {
  catch_up_with_progress()
  catch_up_with_records()
}

fn catch_up_with_records() {
  texts = stored_records()
  for id in @records_last_seen.keys().filter(id => not texts.has(id)) { take_in(id, none) }

  for id, text in texts {
    if @records_last_seen.get(id) == text { continue }
    (newest, lost) = record.read(text)
    take_in(id, newest)
    if lost is some(loss) {
      @damaged.push(id)
      @losses.push(loss)
    }
  }

  @records_last_seen = texts
}

fn take_in(id: Str, newest: Entry?) {
  known_as: Text? = @own.entries.get(id)?.design.name
  if @own.catch_up(id, newest) and known_as is some(name) {
    report(LostWork { name, new_name: @own.entries.get(id)?.design.name else name })
  }

  @damaged.retain(other => other != id)
}

fn report(grove: LostWork) {
  if not @lost_work.has(grove) { @lost_work.push(grove) }
}

fn catch_up_with_progress() {
  text = Storage.get(:local, save_key)
  if text == @text_last_seen { return }
  (newest, lost) = inspect(text)
  for name in @shown.catch_up(newest) { report(LostWork { name, new_name: name }) }
  @losses += lost.filter(loss => not @losses.has(loss))
  @text_last_seen = text
}

// A tab that was frozen may not have heard of another's moves. If so, it shows those and returns
// false.
pub fn make(change: Change, grove: Str) -> Bool {
  seen = @shown.moves_in(grove)
  catch_up()
  is_made = @shown.make(change, grove, seen)
  save()
  is_made
}

pub fn record_win(grove: Str, tiles: Int) {
  catch_up()
  @shown.record_win(grove, tiles)
  save()
}

// These three return false if they've changed nothing. This one fails with a Shortage.
pub fn make_in_own(id: Str, change: Change, seen: Entry) -> Bool {
  catch_up()
  is_made = @own.make(id, change, seen)
  save()
  is_made
}

// It fails with a Breach.
pub fn revise(id: Str, revision: Revision, seen: Entry) -> Bool {
  catch_up()
  is_made = @own.revise(id, revision, seen)
  save()
  is_made
}

pub fn add(id: Str, fresh: Entry) -> Bool {
  catch_up()
  is_added = @own.add(id, fresh)
  if is_added { save() }
  is_added
}

pub fn delete(id: Str) {
  catch_up()
  @own.remove(id)
  save()
}

pub fn remember_grove(number: Size) {
  @grove_slot.set(number)
  @own_slot.set("")
}

pub fn remember_own_grove(id: Str) { @own_slot.set(id) }

fn save() {
  @has_record_failed = false
  unsaved = @own.unsaved()
  for id in unsaved + @damaged.filter(other => not unsaved.has(other)) { save_record(id) }
  if @grove_slot.has_failed { @grove_slot.set(@last_opened) }
  if @own_slot.has_failed { @own_slot.set(@last_own_opened) }
  save_progress()
}

fn save_record(id: Str) {
  text = @own.entries.get(id).map(kept => record.write(kept))
  if not Storage.set(:local, "{record_prefix}{id}", text) {
    @has_record_failed = true
    return
  }

  @own.mark_saved(id)
  replaced = @records_last_seen.swap_remove(id)
  if text is some(written) { @records_last_seen[id] = written }

  // A damaged text is set aside if there's room, in case someone wants to mend it.
  if @damaged.has(id) { _ = Storage.set(:local, "{set_aside_prefix}{id}", replaced) }
  @damaged.retain(other => other != id)
}

fn save_progress() {
  whole = @shown.to_save()
  @progress_slot.set(whole)
  if @progress_slot.has_failed { return }
  @shown.mark_saved()
  @text_last_seen = json.encode(whole)
}
