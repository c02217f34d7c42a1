// The grove that's open, whether it's one of the nine or of My groves, and all that the player can
// do to it or to the list.
import codec
import page
import sha256
import storage
import ./bookmark
import ./entry { Entry }
import ./hand
import ./history { Change }
import ./link { Shared }
import ./maker
import ./nine_save
import ./outing
import ./own_save
import ./rules/design { Design }
import ./rules/groves
import ./rules/moves { Move }
import ./rules/trip
import ./saving
import ./shelf { Revision }
import ./words

live nine_watch = storage.watch(nine_save.key, on.outside_change: catch_up())
live own_watch = storage.watch(own_save.key_prefix, on.outside_change: catch_up())

// The latest of the nine to be opened. It's the grove that shows, unless one of My groves is open.
pub var number: Size = bookmark.number.clamp(0, groves.all.size - 1)
pub var own_id: Text? = own_save.shown.entries.keys().first_where(id => id == bookmark.own_id)
pub live own: Entry? = if @own_id is some(id) { own_save.shown.entries.get(id) } else { none }

// The maker works on a grove's start. Watching shows its answer, and changes nothing.
pub type Mode = playing | making | watching
pub var mode = Mode.playing

// What the player has to be told about a grove or a link, until they dismiss it.
pub var news: Text? = none

live snapshot = saving.snapshot(@own_id, @number)

// The camera goes by this, so that it holds still while the maker drags something.
pub live settled = @snapshot.puzzle
pub live puzzle = maker.draft?.grove(0) else @settled
live played = @snapshot.played

live shown_moves: List<Move> = match @mode {
  :playing => @played
  :making => []
  :watching => @own?.answer() else []
}

pub live grown = moves.replay(@puzzle.start, @shown_moves, @snapshot.replay_stock)
pub live is_won = trip.round_trip(@grown, @puzzle.spots) is not none
pub live can_undo = @mode == :playing and @snapshot.steps.can_undo(@played)
pub live can_redo = @mode == :playing and @snapshot.steps.can_redo(@played)
pub live is_untouched = @played.is_empty()
pub live can_start_over = @mode == :playing and not @is_untouched
pub live can_undo_edit = @own_id is some(id) and own_save.shown.can_undo_edit(id)
pub live can_redo_edit = @own_id is some(id) and own_save.shown.can_redo_edit(id)

pub fn open(chosen: Size) {
  if chosen == @number and @own_id is none { return }
  @number = chosen
  go_to(none)
  bookmark.mark_nine(chosen)
}

pub fn open_own(id: Str) {
  if id == @own_id { return }
  go_to(id)
  bookmark.mark_own(id)
}

fn go_to(id: Str?) {
  @own_id = id
  switch_to(:playing)
}

pub fn switch_to(wanted: Mode) {
  leave_the_canopy()
  @mode = wanted
  hand.choose(none)
  maker.begin()
  if wanted == :watching { outing.set_off() }
}

// Adds a grove to My groves, and opens it in the maker. Returns false if there's no room on the
// list.
pub fn create(made: Design) -> Bool {
  catch_up()
  fresh = Entry.made(made, Clock.now().ms()) catch _ { panic("a new grove is within the limits") }
  id = page.uuid()
  if not saving.add(id, fresh) { return false }
  open_own(id)
  switch_to(:making)
  true
}

// Opens the grove of a link, and adds it if it's new. Returns false if there's no room on the list.
pub fn receive(shared: Shared) -> Bool {
  proved require link.can_be_shared(shared)

  catch_up()
  known = own_save.shown.find(shared)

  // Two tabs that open one link while neither can save have to agree on its id.
  id = known else codec.base64_url(sha256.sha256(link.write(shared))[..16])
  if known is none and not saving.add(id, Entry.received(shared, Clock.now().ms())) { return false }
  open_own(id)
  true
}

pub fn delete(id: Str) {
  if id == @own_id { open(@number) }
  catch_up()
  saving.delete(id)
}

// Returns false if another tab got there first. It fails with a Breach.
pub fn revise(revision: Revision) -> Bool {
  seen = copy @snapshot
  catch_up()
  saving.revise(revision, seen)
}

pub fn tell(latest: Str?) { @news = latest }

pub fn play(move: Move) {
  if make(:play(move)) and @is_won {
    saving.record_win(@snapshot, moves.tile_count(@grown))
    outing.set_off()
  }
}

pub fn start_over() {
  if @can_start_over { make(:start_over) }
}

pub fn undo_move() {
  if @can_undo { make(:undo) }
}

pub fn redo_move() {
  if @can_redo { make(:redo) }
}

// Returns false if another tab got there first, or if the stock is too small.
fn make(change: Change) -> ignorable Bool {
  leave_the_canopy()
  (place, seen) = (copy @own_id, copy @snapshot)
  catch_up()
  is_made = saving.make(change, seen) catch short {
    hand.complain(words.shortage(short))
    return false
  }

  if not is_made and @own_id == place { hand.complain(words.overtaken) }
  is_made
}

// Takes in other tabs' work, and lets go of whatever it has made stale. Each change to the save
// calls this first, so that it never saves over work that this tab hasn't heard of.
fn catch_up() {
  (seen, seen_own) = (@shown_moves, @own)
  saving.catch_up()
  if @own_id is some(id) and @own is none {
    // The notice of damage has its own words for a grove that can't be read.
    if not own_save.ids_to_mend.has(id) { tell(words.deleted(seen_own?.design.name else "")) }
    go_to(none)
  } else if @own?.design.layout != seen_own?.design.layout {
    switch_to(if @mode == :making { :making } else { :playing })
  } else if @shown_moves != seen {
    if @mode == :watching { switch_to(:playing) } else { leave_the_canopy() }
  }
}

fn leave_the_canopy() {
  hand.let_go()
  outing.carry_home()
}
