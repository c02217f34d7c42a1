// The spots to visit, and what still keeps each one off the round trip.
import icons { Icon }
import ./game
import ./hand
import ./words

pub view Checklist() {
  <ul class="panel checklist" aria-label="Spots">
    for i, spot in game.puzzle.spots key i {
      status = hand.findings.statuses.get(i) else continue
      picture = if spot.treat == :sun { icons.sun } else { icons.bug }
      <li class="spot-{status.name}">
        <Icon name={if status == :on_trip { icons.circle_check } else { picture }}/>
        <span>
          "{words.spot_name(game.puzzle, spot)} "
          <small>{words.status(status, hand.findings.perches[i] is not none)}</small>
        </span>
      </li>
    }
  </ul>

  // This says in words what the arrows on the canvas show.
  <ul class="sr-only crossings" aria-label="Crossings">
    for i, crossing in hand.findings.crossings key i {
      <li>{words.crossing_sentence(game.puzzle, crossing)}</li>
    }
  </ul>
}
