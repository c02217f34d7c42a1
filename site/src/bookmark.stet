// Remembers the grove that any tab opened last, for the next time that the page loads.
import storage

// This is the latest of the nine, even if one of My groves was opened after it.
live number_slot = storage.slot("chameleon-grove", 0)
pub live number = @number_slot.value

// This is empty if one of the nine was opened last.
live own_id_slot = storage.slot("chameleon-own-grove", "")
pub live own_id = @own_id_slot.value

pub live has_failed = @number_slot.has_failed or @own_id_slot.has_failed

pub fn mark_nine(opened: Size) {
  @number_slot.set(opened)
  @own_id_slot.set("")
}

pub fn mark_own(id: Str) { @own_id_slot.set(id) }

pub fn retry() {
  if @number_slot.has_failed { @number_slot.set(@number) }
  if @own_id_slot.has_failed { @own_id_slot.set(@own_id) }
}
