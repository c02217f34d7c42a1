// The grove that's being played, and the moves that have been made in each.
import storage
import ./hand
import ./history { Change }
import ./outing
import ./rules/groves
import ./rules/moves { Move }
import ./rules/trip
import ./saving
import ./words

live other_tabs = storage.watch(saving.save_key, on.outside_change: catch_up())

pub var number: Size = saving.last_opened.clamp(0, groves.all.size - 1)

pub live puzzle = groves.all[@number]
live played = saving.shown.moves_in(@puzzle.name)
pub live grown = moves.replay(@puzzle.start, @played, @puzzle.stock)
pub live is_won = trip.round_trip(@grown, @puzzle.spots) is not none
pub live can_undo = saving.shown.history_in(@puzzle.name).can_undo(@played)
pub live can_redo = saving.shown.history_in(@puzzle.name).can_redo(@played)
pub live is_untouched = @played.is_empty()

pub fn open(chosen: Size) {
  if chosen == @number { return }
  leave_the_canopy()
  @number = chosen
  saving.remember_grove(chosen)
  hand.choose(none)
}

pub fn play(move: Move) {
  if make(:play(move)) and @is_won {
    saving.record_win(@puzzle.name, moves.tile_count(@grown))
    outing.set_off()
  }
}

pub fn start_over() {
  if not @is_untouched { make(:start_over) }
}

pub fn undo_move() {
  if @can_undo { make(:undo) }
}

pub fn redo_move() {
  if @can_redo { make(:redo) }
}

// Returns false if another tab got there first.
fn make(change: Change) -> ignorable Bool {
  leave_the_canopy()
  is_made = saving.make(change, @puzzle.name)
  if not is_made { hand.complain(words.overtaken) }
  is_made
}

fn catch_up() {
  seen = @played
  saving.catch_up()
  if @played != seen { leave_the_canopy() }
}

fn leave_the_canopy() {
  hand.let_go()
  outing.carry_home()
}
