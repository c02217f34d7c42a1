// The grove that's being played, and the moves that have been made in it.
import extra/undo
import ./hand
import ./outing
import ./rules/groves
import ./rules/moves { Move }
import ./rules/trip

pub var number: Size = 0
var played: List<Move> = []
var history = undo.History<List<Move>>.new()

pub live puzzle = groves.all[@number]
pub live grown = moves.replay(@puzzle.start, @played, @puzzle.stock)
pub live is_won = trip.round_trip(@grown, @puzzle.spots) is not none
pub live can_undo = @history.can_undo()
pub live can_redo = @history.can_redo()
pub live is_untouched = @played.is_empty()

pub fn play(move: Move) {
  @history.record(@played)
  set_moves(@played + [move])
  if @is_won { outing.set_off() }
}

pub fn start_over() {
  if @is_untouched { return }
  @history.record(@played)
  set_moves([])
}

pub fn undo_move() {
  var earlier = @played
  if @history.undo(edit earlier) { set_moves(earlier) }
}

pub fn redo_move() {
  var later = @played
  if @history.redo(edit later) { set_moves(later) }
}

fn set_moves(take list: List<Move>) {
  hand.let_go()
  outing.carry_home()
  @played = list
}
