// The grove that's being played, and the moves that have been made in each.
import codec
import page
import sha256
import storage
import ./entry { Entry }
import ./hand
import ./history { Change }
import ./link { Shared }
import ./maker
import ./outing
import ./rules/answers
import ./rules/design { Design }
import ./rules/groves
import ./rules/moves { Move }
import ./rules/trip
import ./saving
import ./shelf { Revision }
import ./words

live other_tabs = storage.watch(saving.save_key, on.outside_change: catch_up())
live other_makers = storage.watch(saving.record_prefix, on.outside_change: catch_up())

// The latest of the nine to be opened. It's the grove that shows, unless one of My groves is open.
pub var number: Size = saving.last_opened.clamp(0, groves.all.size - 1)
pub var own_id: Text? = saving.own.entries.keys().first_where(id => id == saving.last_own_opened)
pub live own: Entry? = if @own_id is some(id) { saving.own.entries.get(id) } else { none }

// The maker works on a grove's start. Watching shows its answer, and changes nothing.
pub type Mode = playing | making | watching
pub var mode = Mode.playing

// What the player has to be told about a grove or a link, until they dismiss it.
pub var news: Text? = none

// The camera goes by this, so that it holds still while the maker drags something.
pub live settled = @own?.grove() else groves.all[@number]
pub live puzzle = maker.draft?.grove(0) else @settled
live played = @own?.played else saving.shown.moves_in(@puzzle.name)

live steps = match @own_id {
  some(id) => saving.own.history_in(id)
  none => saving.shown.history_in(@puzzle.name)
}

live shown_moves: List<Move> = match @mode {
  :playing => @played
  :making => []
  :watching => @own?.answer() else []
}

pub live grown = match @own {
  some(kept) if @mode != :making => answers.grown_by(kept.design.layout, @shown_moves)
  else => moves.replay(@puzzle.start, @shown_moves, @puzzle.stock)
}

pub live is_won = trip.round_trip(@grown, @puzzle.spots) is not none
pub live can_undo = @mode == :playing and @steps.can_undo(@played)
pub live can_redo = @mode == :playing and @steps.can_redo(@played)
pub live is_untouched = @played.is_empty()
pub live can_start_over = @mode == :playing and not @is_untouched
pub live can_undo_edit = @own_id is some(id) and saving.own.can_undo_edit(id)
pub live can_redo_edit = @own_id is some(id) and saving.own.can_redo_edit(id)

pub fn open(chosen: Size) {
  if chosen == @number and @own_id is none { return }
  @number = chosen
  go_to(none)
  saving.remember_grove(chosen)
}

pub fn open_own(id: Str) {
  if id == @own_id { return }
  go_to(id)
  saving.remember_own_grove(id)
}

fn go_to(id: Str?) {
  @own_id = id
  switch_to(:playing)
}

pub fn switch_to(wanted: Mode) {
  leave_the_canopy()
  @mode = wanted
  hand.choose(none)
  maker.begin()
  if wanted == :watching { outing.set_off() }
}

// Adds a grove to My groves, and opens it in the maker. Returns false if there's no room on the
// list.
pub fn create(made: Design) -> Bool {
  catch_up()
  fresh = Entry.made(made, Clock.now().ms()) catch _ { panic("a new grove is within the limits") }
  id = page.uuid()
  if not saving.add(id, fresh) { return false }
  open_own(id)
  switch_to(:making)
  true
}

// Opens the grove of a link, and adds it if it's new. Returns false if there's no room on the list.
pub fn receive(shared: Shared) -> Bool {
  proved require link.can_be_shared(shared)

  catch_up()
  known = saving.own.find(shared)

  // Two tabs that open one link while neither can save have to agree on its id.
  id = known else codec.base64_url(sha256.sha256(link.write(shared))[..16])
  if known is none and not saving.add(id, Entry.received(shared, Clock.now().ms())) { return false }
  open_own(id)
  true
}

pub fn delete(id: Str) {
  if id == @own_id { open(@number) }
  catch_up()
  saving.delete(id)
}

// Returns false if another tab got there first. It fails with a Breach.
pub fn revise(revision: Revision) -> Bool {
  (some(id), some(seen)) = (copy @own_id, copy @own) else return false
  catch_up()
  saving.revise(id, revision, seen)
}

pub fn tell(latest: Str?) { @news = latest }

pub fn play(move: Move) {
  if make(:play(move)) and @is_won {
    // One of My groves has recorded its own win, along with the move.
    if @own is none { saving.record_win(@puzzle.name, moves.tile_count(@grown)) }
    outing.set_off()
  }
}

pub fn start_over() {
  if @can_start_over { make(:start_over) }
}

pub fn undo_move() {
  if @can_undo { make(:undo) }
}

pub fn redo_move() {
  if @can_redo { make(:redo) }
}

// Returns false if another tab got there first, or if the stock is too small.
fn make(change: Change) -> ignorable Bool {
  leave_the_canopy()
  place = @own_id
  is_made = if (place, copy @own) is (some(id), some(seen)) {
    catch_up()
    saving.make_in_own(id, change, seen) catch short {
      hand.complain(words.shortage(short))
      return false
    }
  } else {
    saving.make(change, @puzzle.name)
  }

  if not is_made and @own_id == place { hand.complain(words.overtaken) }
  is_made
}

fn catch_up() {
  (seen, seen_own) = (@shown_moves, @own)
  saving.catch_up()
  if @own_id is some(id) and @own is none {
    // The notice of damage has its own words for a grove that can't be read.
    if not saving.damaged.has(id) { tell(words.deleted(seen_own?.design.name else "")) }
    go_to(none)
  } else if @own?.design.layout != seen_own?.design.layout {
    switch_to(if @mode == :making { :making } else { :playing })
  } else if @shown_moves != seen {
    if @mode == :watching { switch_to(:playing) } else { leave_the_canopy() }
  }
}

fn leave_the_canopy() {
  hand.let_go()
  outing.carry_home()
}
