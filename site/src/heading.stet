// The grove's name and hint, the buttons beside them, and the row of the nine.
import icons { Icon }
import unicode
import ./entry { Entry }
import ./game
import ./medals
import ./nine_save
import ./rules/groves
import ./rules/moves
import ./sharing { ShareButton }
import ./words

live verdict: Text? = if not game.is_won or game.mode == :making {
  none
} else if game.mode == :watching {
  words.makers_answer(moves.tile_count(game.grown))
} else if game.own is some(kept) and kept.answer() is none {
  words.round_trip(moves.tile_count(game.grown))
} else {
  words.praise(game.puzzle, moves.tile_count(game.grown))
}

pub view Brief() {
  <div class="panel brief" class.won={game.is_won and game.mode == :playing}>
    <div class="words">
      <h1>"Branches for a Chameleon"</h1>
      <h2 dir="auto" class.long={unicode.display_width(game.puzzle.name) > 30}>
        if game.own is none { "{game.number + 1}. " }
        {game.puzzle.name}
      </h2>
      <p aria-live="polite" dir="auto">{@verdict else game.puzzle.hint}</p>
    </div>
    if game.own is some(kept) {
      <OwnButtons kept={kept}/>
    } else if game.is_won and game.number + 1 < groves.all.size {
      <button class="primary" on.click={game.open(game.number + 1)}>
        "Next grove"<Icon name={icons.arrow_right}/>
      </button>
    }
  </div>
}

view OwnButtons(kept: Entry) {
  <div class="own-buttons">
    if not kept.is_received() {
      is_making = game.mode == :making
      <button
        class.primary={is_making}
        on.click={game.switch_to(if is_making { :playing } else { :making })}
      >
        if is_making { "Play" } else { "Edit" }
      </button>
    }
    <ShareButton kept={kept}/>
    if words.why_not_shared(kept) is some(reason) {
      <span id="standing">{reason}</span>
    } else if kept.target() is some(tiles) {
      is_watching = game.mode == :watching
      <button
        class.primary={is_watching}
        on.click={game.switch_to(if is_watching { :playing } else { :watching })}
      >
        if is_watching { "Leave the answer" } else { "Show the answer" }
      </button>
      <span class="target">
        if medals.of(kept) == :thrifty { "★ " }
        "Target: {tiles}"
      </span>
    }
  </div>
}

pub view GroveButtons() {
  for number, puzzle in groves.all key number {
    medal = medals.earned(puzzle, nine_save.shown.fewest_tiles(puzzle.name))
    <button
      class="plain grove medal-{medal.name}"
      aria-label="{number + 1}. {puzzle.name}, {medal.name}"
      aria-pressed={game.own is none and number == game.number}
      data-tip={puzzle.name}
      on.click={game.open(number)}
    >
      "{number + 1}"
    </button>
  }
}
