// The player's tool, and the move that they're in the middle of.
import ./aiming { Grip, Tool }
import ./game
import ./rules/canopy { Canopy }
import ./rules/moves
import ./rules/survey { Survey }
import ./words

var chosen_tool: Tool? = none
pub live tool = @chosen_tool else first_tool()
pub var grip: Grip? = none

// While a grip is held, the canopy shows what letting go would do.
pub var is_holding = false

// Why the last thing that the player tried didn't work.
pub var complaint: Text? = none

// Whether the status line has newer things to say than what the tool is poised over.
pub var is_hushed = false

// The canopy after the gripped move, if the rules allow that.
pub live preview: Canopy? = outcome(@grip)
pub live shown = if @is_holding and @preview is some(draft) { draft } else { game.grown }
pub live findings = Survey(@shown, game.puzzle.spots)

fn outcome(poised: Grip?) -> Canopy? {
  moves.after(game.grown, (try poised).move(), game.puzzle.stock) catch _ { return none }
}

fn first_tool() -> Tool {
  if moves.placed(game.puzzle.start, :fruit) > 0 { return :prune }
  [Tool.twig, Tool.fruit, Tool.fork, Tool.leaves].first_where(
    it => it.is_offered(game.puzzle.stock)
  ) else :prune
}

pub fn choose(chosen: Tool?) {
  let_go()
  @chosen_tool = chosen
}

// Moves the tool to another limb or angle, or away from them all.
pub fn point(aimed: Grip?) {
  if aimed is some(next) and next.limb != @grip?.limb { (@complaint, @is_hushed) = (none, false) }
  @grip = aimed
}

pub fn take_hold() {
  poised = @grip else return
  _ = moves.after(game.grown, poised.move(), game.puzzle.stock) catch refusal {
    complain(words.refusal(refusal))
    return
  }

  @complaint = none
  @is_hushed = false
  @is_holding = true
}

pub fn finish() {
  if not @is_holding { return }
  change = if @shown != game.grown { @grip?.move() } else { none }
  let_go()
  if change is some(move) { game.play(move) }
}

pub fn complain(reason: Str) { @complaint = reason }
pub fn miss() { complain(words.miss(@tool)) }

// Gives up the status line until the player's next step, and leaves the tool where it is.
pub fn hush() { (@complaint, @is_hushed) = (none, true) }

// Abandons any move. A grip names a limb by its number, so it mustn't outlive a change of canopy.
pub fn let_go() {
  @grip = none
  @is_holding = false
  @complaint = none
}
