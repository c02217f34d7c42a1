// Where the chameleon is, and how the limbs are swinging under it.
import ./game
import ./hand
import ./paint/chameleon { Figure }
import ./posture { Mood }
import ./rules/bending { Arc }
import ./rules/itinerary { Ending }
import ./rules/trip
import ./rules/vector { Vector }
import ./sway { Sway }
import ./walk { Act, Walk }

const hurry_factor = 3.5

var latest: Walk? = none
pub var figure = Figure { place: Vector {} }
pub var is_hurrying = false
var swaying = Sway()

// While a move is in hand, the canopy that shows isn't the walk's, so it waits at home.
pub live stroll: Walk? = if hand.is_holding { none } else { @latest }

pub live act: Act = @stroll?.act() else :rest(trip.home)
pub live is_walking = @act is not :rest(_)

// How the latest outing turned out, once it's over.
pub live ending: Ending? = if @is_walking { none } else { @stroll?.ending }

live mood: Mood = match (@act, @ending) {
  (:enjoy(_, spot), _) => posture.mood_for(game.puzzle.spots[spot].treat)
  (_, some(:content)) => :delighted
  (_, some(_)) => :glum
  else => :calm
}

pub fn set_off() {
  hand.let_go()
  @latest = Walk(game.grown, game.puzzle.spots)
}

// Sends it out, or changes its pace if it's out already.
pub fn urge() {
  if @is_walking { @is_hurrying = not @is_hurrying } else { set_off() }
}

// A walk is only good for the canopy that it was planned in, so any change ends it.
pub fn carry_home() { @latest = none }

// The bend of each limb under the chameleon, where it is now.
pub fn bends() -> List<F64> {
  @act.weight(hand.shown, @stroll?.progress() else 0.0).bends(hand.shown)
}

// Moves everything on by a frame, and returns where to draw the limbs.
pub fn advance(real_seconds: F64, has_springs: Bool) -> List<Arc> {
  seconds = real_seconds * (if @is_hurrying and @is_walking { hurry_factor } else { 1.0 })
  was_walking = @is_walking
  if was_walking and edit @latest is some(walking) { walking.advance(seconds) }
  if was_walking and not @is_walking { hand.hush() }

  targets = bends()
  curves = if has_springs { @swaying.advance(hand.shown, targets, seconds) } else { targets }
  arcs = bending.lay_out(hand.shown, curves)
  footing = @act.footing(arcs, @stroll?.progress() else 0.0)
  posture.follow(edit @figure, footing, @mood, seconds)
  arcs
}
