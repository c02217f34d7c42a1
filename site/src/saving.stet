// Keeps this tab's work in the browser, and holds on to it while there's no room there.
import json
import storage
import ./history { Change }
import ./inspection { inspect }
import ./progress { Progress }
import ./session { Session }

pub const save_key = "chameleon-progress"

// This is only written to, since a slot whose save has failed stops hearing of other tabs. It sets
// a damaged text aside before it saves over that.
live progress_slot = storage.slot(save_key, Progress(), from_text: inspection.from_text)
live grove_slot = storage.slot("chameleon-grove", 0)
pub live last_opened = @grove_slot.value

var text_last_seen = Storage.get(:local, save_key)
var first_reading = inspect(@text_last_seen)
pub var shown = Session(@first_reading.0)

// What damaged saves have lost, until the player dismisses it.
pub var losses = @first_reading.1

pub fn dismiss_losses() { @losses = [] }

pub fn catch_up() {
  text = Storage.get(:local, save_key)
  if text == @text_last_seen { return }
  (newest, lost) = inspect(text)
  @shown.catch_up(newest)
  @losses += lost.filter(loss => not @losses.has(loss))
  @text_last_seen = text
}

// A tab that was frozen may not have heard of another's moves. If so, it shows those and returns
// false.
pub fn make(change: Change, grove: Str) -> Bool {
  seen = @shown.moves_in(grove)
  catch_up()
  is_made = @shown.make(change, grove, seen)
  save()
  is_made
}

pub fn record_win(grove: Str, tiles: Int) {
  catch_up()
  @shown.record_win(grove, tiles)
  save()
}

pub fn remember_grove(number: Size) { @grove_slot.set(number) }

fn save() {
  if @grove_slot.has_failed { @grove_slot.set(@last_opened) }
  whole = @shown.to_save()
  @progress_slot.set(whole)
  if @progress_slot.has_failed { return }
  @shown.mark_saved()
  @text_last_seen = json.encode(whole)
}
