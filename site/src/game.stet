// The grove that's being played, and the moves that have been made in each.
import storage
import extra/undo
import ./hand
import ./outing
import ./rules/groves
import ./rules/moves { Move }
import ./rules/trip
import ./saving
import ./words

live other_tabs = storage.watch(saving.save_key, on.outside_change: catch_up())

pub var number: Size = saving.last_opened.clamp(0, groves.all.size - 1)

// The steps that Undo and Redo can take in one grove, which are only good while it has `latest`.
data Past { latest: List<Move>, history: undo.History<List<Move>> = undo.History.new() }

var pasts = groves.all.map(grove => Past { latest: saving.shown.moves_in(grove.name) })

pub live puzzle = groves.all[@number]
live played = saving.shown.moves_in(@puzzle.name)
pub live grown = moves.replay(@puzzle.start, @played, @puzzle.stock)
pub live is_won = trip.round_trip(@grown, @puzzle.spots) is not none
pub live can_undo = @pasts[@number].history.can_undo()
pub live can_redo = @pasts[@number].history.can_redo()
pub live is_untouched = @played.is_empty()

pub fn open(chosen: Size) {
  if chosen == @number { return }
  leave_the_canopy()
  @number = chosen
  catch_up()
  saving.remember_grove(chosen)
  hand.choose(none)
}

pub fn play(move: Move) {
  @pasts[@number].history.record(@played)
  if set_moves(@played + [move]) and @is_won {
    saving.record_win(@puzzle.name, moves.tile_count(@grown))
    outing.set_off()
  }
}

pub fn start_over() {
  if @is_untouched { return }
  @pasts[@number].history.record(@played)
  set_moves([])
}

pub fn undo_move() {
  var earlier = copy @played
  if @pasts[@number].history.undo(edit earlier) { set_moves(earlier) }
}

pub fn redo_move() {
  var later = copy @played
  if @pasts[@number].history.redo(edit later) { set_moves(later) }
}

// Returns false if another tab got there first.
fn set_moves(list: [Move]) -> ignorable Bool {
  leave_the_canopy()
  is_set = saving.replace_moves(@puzzle.name, list)
  if is_set {
    @pasts[@number].latest = list
  } else {
    catch_up()
    hand.complain(words.overtaken)
  }

  is_set
}

// If another tab has changed this grove, Undo mustn't erase that.
fn catch_up() {
  saving.catch_up()
  if @pasts[@number].latest == @played { return }
  @pasts[@number] = Past { latest: @played }
  leave_the_canopy()
}

fn leave_the_canopy() {
  hand.let_go()
  outing.carry_home()
}
