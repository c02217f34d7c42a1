// The grove's name and hint, and the row of groves to choose from.
import icons { Icon }
import ./game
import ./rules/grove { Grove }
import ./rules/groves
import ./rules/moves
import ./saving
import ./words

pub view Brief() {
  <div class="panel brief" class.won={game.is_won}>
    <div>
      <h1>"Branches for a Chameleon"</h1>
      <h2>"{game.number + 1}. {game.puzzle.name}"</h2>
      <p aria-live="polite">
        if game.is_won {
          {words.praise(game.puzzle, moves.tile_count(game.grown))}
        } else {
          {game.puzzle.hint}
        }
      </p>
    </div>
    if game.is_won and game.number + 1 < groves.all.size {
      <button class="primary" on.click={game.open(game.number + 1)}>
        "Next grove"<Icon name={icons.arrow_right}/>
      </button>
    }
  </div>
}

type Medal = unsolved | solved | thrifty

fn medal_for(puzzle: Grove, fewest_tiles: Int?) -> Medal {
  tiles = fewest_tiles else return :unsolved
  if tiles <= puzzle.par { :thrifty } else { :solved }
}

pub view GroveButtons() {
  for number, puzzle in groves.all key number {
    medal = medal_for(puzzle, saving.shown.fewest_tiles(puzzle.name))
    <button
      class="plain grove medal-{medal.name}"
      aria-label="{number + 1}. {puzzle.name}, {medal.name}"
      aria-pressed={number == game.number}
      data-tip={puzzle.name}
      on.click={game.open(number)}
    >
      "{number + 1}"
    </button>
  }
}
