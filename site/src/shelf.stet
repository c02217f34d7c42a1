// My groves as one tab shows them, beside what it last saw of them in the save.
import extra/undo
import ./entry { Entry }
import ./history { Change, History }
import ./link { Shared }
import ./lost_work { is_any_lost }
import ./merging { merge }
import ./rules/answers
import ./rules/edits { Edit }

pub const max_groves = 50

pub type Revision = make(Edit) | undo | redo

// These are frozen so that it's cheap to try a step on a copy.
type Versions = undo.History<Frozen<Entry>>

// Everything is filed under a grove's id, and never under its name.
pub type Shelf {
  pub readonly entries: Map<Text, Entry>,
  pub readonly saved: Map<Text, Entry>,
  // Another tab made the latest move in these, so their saved Undo isn't this tab's to use.
  overtaken: Set<Text> = Set(),
  versions: Map<Text, Versions> = Map(),
}

pub fn Shelf.new(saved: Map<Text, Entry>) -> Shelf { Shelf { entries: saved, saved } }

spec fn Shelf.differs_only_in(self, id: Str, was: Shelf) -> Bool {
  every other: Text {
    other == id
      or (@entries.get(other) == was.entries.get(other)
        and @history_in(other) == was.history_in(other))
  }
}

pub fn Shelf.oldest_first(self) -> List<Text> {
  @entries.keys().sorted_by(id => (@entries[id].added, copy id))
}

pub fn Shelf.history_in(self, id: Str) -> History {
  if @overtaken.has(id) { History() } else { @entries.get(id)?.history else History() }
}

pub fn Shelf.can_undo_edit(self, id: Str) -> Bool { @versions.get(id)?.can_undo() == true }
pub fn Shelf.can_redo_edit(self, id: Str) -> Bool { @versions.get(id)?.can_redo() == true }

// Returns false if there's no room.
pub fn Shelf.add(edit self, id: Str, fresh: Entry) -> Bool {
  require not @entries.has(id)
  claim result == (old @entries.size < 50)
  claim if result { @entries.get(id) == fresh } else { identical(self, old self) }
  claim @differs_only_in(id, old self)

  if @entries.size >= max_groves { return false }
  @entries[id] = fresh
  true
}

// The entry that this link has added already.
pub fn Shelf.find(self, shared: Shared) -> Text? {
  claim if result is some(id) {
    @entries.get(id) is some(kept) and kept.design == shared.design and kept.given == shared.answer
  } else {
    every _, kept in @entries { kept.design != shared.design or kept.given != shared.answer }
  }

  for id, kept in @entries {
    if kept.design == shared.design and kept.given == shared.answer { return id }
  }

  none
}

pub fn Shelf.remove(edit self, id: Str) {
  claim not @entries.has(id) and @differs_only_in(id, old self)

  _ = @entries.swap_remove(id)
  _ = @versions.swap_remove(id)
}

// `seen` is what the player was looking at. Returns false if the grove isn't like that. It fails
// with a Shortage.
pub fn Shelf.make(edit self, id: Str, change: Change, seen: Entry) -> Bool {
  // No move lands on a canopy that the player hasn't seen, or brings back a deleted grove.
  spec wanted = (old @history_in(id)).after(change, seen.played)
  claim if (old @entries).get(id) is some(was) and was.looks_like(seen) {
    if answers.shortage(was.design.layout, wanted.1) is none { succeeds and result } else { fails }
  } else {
    succeeds and not result
  }

  claim if fails or not result { identical(self, old self) }
  claim if succeeds and result {
    @entries.get(id) is some(now)
      and now.design == (old @entries).get(id)?.design
      and (@history_in(id), now.played) == wanted
  }

  claim @differs_only_in(id, old self)

  var now = copy (@entries.get(id) else return false)
  if not now.looks_like(seen) { return false }
  if @overtaken.has(id) { now.forget_steps() }
  now.make(change)
  @entries[id] = now
  _ = @overtaken.swap_remove(id)
  true
}

// Returns false if the grove isn't as it was seen, or was received. It fails with a Breach.
pub fn Shelf.revise(edit self, id: Str, revision: Revision, seen: Entry) -> Bool {
  claim if fails or not result { identical(self, old self) }
  claim if succeeds {
    result
      == ((old @entries).get(id) is some(was) and was.looks_like(seen) and not was.is_received())
  }

  // An edit keeps the play if it's only to the words or the stock, and otherwise clears it all.
  claim if succeeds and result and revision is :make(change) {
    (old @entries).get(id) is some(was)
      and @entries.get(id) is some(now)
      and now.design == edits.after(was.design, change)
      and (now.design.layout.has_terrain_of(was.design.layout) or now.is_unplayed())
  }

  // A change of stock never changes what's on the trees, whether it's made, undone or redone.
  claim if (old @entries).get(id) is some(was) {
    @entries.get(id) is some(now)
      and if now.design.layout.has_terrain_of(was.design.layout) { now.has_play_of(was) }
  }

  claim @differs_only_in(id, old self)

  was = copy (@entries.get(id) else return false)
  if not was.looks_like(seen) or was.is_received() { return false }
  var version = Frozen.of(if revision is :make(change) { was.edited(change) } else { copy was })

  // An Undo or Redo may be refused, and then its step has to stay.
  var steps = copy (@versions.get(id) else Versions.new(max_steps: Size.largest()))
  match revision {
    :make(_) => if version.value != was { steps.record(Frozen.of(was)) }
    :undo => steps.undo(edit version)
    :redo => steps.redo(edit version)
  }

  @entries[id] = was.turned_to(version.value)
  @versions[id] = steps
  true
}

// Takes in what's saved for a grove now, which another tab may have changed or deleted. Returns
// whether that cost any unsaved work.
pub fn Shelf.catch_up(edit self, id: Str, newest: Entry?) -> Bool {
  claim @saved.get(id) == newest and @differs_only_in(id, old self)
  claim if newest == (old @saved).get(id) {
    identical(self, old self)
  } else {
    not @can_undo_edit(id) and match (@entries.get(id), newest) {
      (some(now), some(theirs)) => now.design.layout.has_terrain_of(theirs.design.layout)
      (now, theirs) => now is none and theirs is none
    }
  }

  // Only unsaved work can be lost, and only if the grove is no longer as it was.
  claim if result {
    old @entries.get(id) != old @saved.get(id) and @entries.get(id) != old @entries.get(id)
  }

  // Unless it's said to be lost, an unsaved edit still shows, and an unsaved win still counts.
  claim if not result
      and (old @entries).get(id) is some(mine)
      and (old @saved).get(id) is some(was) {
    now = @entries.get(id)
    (mine.design.name == was.design.name or now?.design.name == mine.design.name)
      and (mine.design.hint == was.design.hint or now?.design.hint == mine.design.hint)
      and (mine.design.layout.has_terrain_of(was.design.layout)
        or now?.design.layout.has_terrain_of(mine.design.layout) == true)
      and (mine.best is none or was.best is not none or now?.best is not none)
  }

  if newest == @saved.get(id) { return false }
  _ = @versions.swap_remove(id)
  shown = @entries.swap_remove(id)

  // Two tabs may each have opened the same link, before either could save.
  was = @saved.swap_remove(id) else shown?.unplayed()
  if newest is some(theirs) {
    var merged = copy theirs
    if shown is some(mine) and was is some(base) { merged = merge(mine, theirs, base) }
    if shown?.looks_like(merged) != true { _ = @overtaken.add(id) }
    @saved[id] = theirs
    @entries[id] = merged
  }

  shown is some(mine) and was is some(base) and is_any_lost(mine, base, @entries.get(id))
}

// The groves that have to be taken out of the save, which makes room, and then those to write.
pub fn Shelf.unsaved(self) -> List<Text> {
  claim every id: Text { result.has(id) == (@entries.get(id) != @saved.get(id)) }

  @saved.keys().filter(id => not @entries.has(id))
    + @entries.keys().filter(id => @entries.get(id) != @saved.get(id))
}

pub fn Shelf.mark_saved(edit self, id: Str) {
  claim @saved.get(id) == @entries.get(id) and identical(@entries, old @entries)
  claim every other: Text { other == id or @saved.get(other) == (old @saved).get(other) }

  if @entries.get(id) is some(kept) { @saved[id] = kept } else { _ = @saved.swap_remove(id) }
}
