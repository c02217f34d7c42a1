// The grove that's being played, and the moves that have been made in each.
import storage
import extra/undo
import ./hand
import ./outing
import ./progress { Progress }
import ./rules/groves
import ./rules/moves { Move }
import ./rules/trip
import ./words

live save = storage.slot(
  "chameleon-progress",
  Progress(),
  from_text: progress.from_text,
  on.outside_change: catch_up(),
)

live last_opened = storage.slot("chameleon-grove", 0)

pub var number: Size = @last_opened.value.clamp(0, groves.all.size - 1)

// The steps that Undo and Redo can take in one grove, which are only good while it has `latest`.
data Past { latest: List<Move>, history: undo.History<List<Move>> = undo.History.new() }

var pasts = groves.all.map(grove => Past { latest: @save.value.moves_in(grove.name) })

pub live puzzle = groves.all[@number]
live played = @save.value.moves_in(@puzzle.name)
pub live grown = moves.replay(@puzzle.start, @played, @puzzle.stock)
pub live is_won = trip.round_trip(@grown, @puzzle.spots) is not none
pub live fewest_tiles = @save.value.fewest_tiles
pub live can_undo = @pasts[@number].history.can_undo()
pub live can_redo = @pasts[@number].history.can_redo()
pub live is_untouched = @played.is_empty()

pub fn open(chosen: Size) {
  if chosen == @number { return }
  leave_the_canopy()
  @number = chosen
  catch_up()
  @last_opened.set(chosen)
  hand.choose(none)
}

pub fn play(move: Move) {
  @pasts[@number].history.record(@played)
  if set_moves(@played + [move]) and @is_won {
    record_win()
    outing.set_off()
  }
}

pub fn start_over() {
  if @is_untouched { return }
  @pasts[@number].history.record(@played)
  set_moves([])
}

pub fn undo_move() {
  var earlier = copy @played
  if @pasts[@number].history.undo(edit earlier) { set_moves(earlier) }
}

pub fn redo_move() {
  var later = copy @played
  if @pasts[@number].history.redo(edit later) { set_moves(later) }
}

// A tab that was frozen may not have heard of another's moves. If so, it shows those and returns
// false.
fn set_moves(list: [Move]) -> ignorable Bool {
  leave_the_canopy()
  (name, seen) = (@puzzle.name, @played)
  is_set = @save.change(it => it.replace_moves(name, seen, list))
  if is_set { @pasts[@number].latest = list } else { hand.complain(words.overtaken) }
  is_set
}

fn record_win() {
  (name, tiles) = (@puzzle.name, moves.tile_count(@grown))
  @save.change(it => it.record_win(name, tiles))
}

// If another tab has changed this grove, Undo mustn't erase that.
fn catch_up() {
  if @pasts[@number].latest == @played { return }
  @pasts[@number] = Past { latest: @played }
  leave_the_canopy()
}

fn leave_the_canopy() {
  hand.let_go()
  outing.carry_home()
}
