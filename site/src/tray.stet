// The tools and buttons that a grove is played with.
import icons { Icon }
import ./aiming { Tool }
import ./controls { IconButton }
import ./game
import ./hand
import ./outing
import ./words

live message = if hand.complaint is some(complaint) {
  complaint
} else if outing.is_walking {
  words.doing(game.puzzle, game.grown, outing.act)
} else if hand.grip is some(grip) and grip.tool != :prune and not hand.is_hushed {
  words.limb_facts(game.puzzle, hand.shown, grip.limb)
} else if outing.ending is some(ending) {
  words.outcome(game.puzzle, game.grown, ending)
} else {
  words.advice(hand.tool)
}

pub view Tray() {
  <footer class="bottom">
    <p class="message" class.complaint={hand.complaint is not none} role="status">{@message}</p>
    <div class="panel tray">
      <div class="tools" role="group" aria-label="Tools">
        for tool in Tool.all { <ToolButton tool={tool}/> }
      </div>
      <div class="history">
        <IconButton
          label="Undo"
          icon={icons.undo_2}
          is_enabled={game.can_undo}
          on.click={game.undo_move()}
        />
        <IconButton
          label="Redo"
          icon={icons.redo_2}
          is_enabled={game.can_redo}
          on.click={game.redo_move()}
        />
        <IconButton
          label="Start over"
          icon={icons.rotate_ccw}
          is_enabled={game.can_start_over}
          on.click={game.start_over()}
        />
      </div>
      <SendButton/>
    </div>
  </footer>
}

view SendButton() {
  <button class="primary send" on.click={outing.urge()}>
    if not outing.is_walking {
      <Icon name={icons.footprints}/>"Send it out"
    } else if outing.is_hurrying {
      <Icon name={icons.snail}/>"Slow down"
    } else {
      <Icon name={icons.fast_forward}/>"Hurry"
    }
  </button>
}

view ToolButton(tool: Tool) {
  live left = tool.tile.map(tile => game.puzzle.stock.left(game.grown, tile))

  <button
    class="plain tool tool-{tool.name}"
    aria-label={if @left is some(count) { "{tool.label}, {count} left" } else { "{tool.label}" }}
    aria-pressed={hand.tool == tool}
    disabled={game.mode == :watching or not tool.is_offered(game.puzzle.stock)}
    on.click={hand.choose(tool)}
  >
    <ToolPicture tool={tool}/>
    {tool.label}
    if @left is some(count) {
      <span class="count" class.spent={count == 0}>"{count}"</span>
    }
  </button>
}

view ToolPicture(tool: Tool) {
  match tool {
    :turn => <Icon name={icons.rotate_cw}/>
    :prune => <Icon name={icons.scissors}/>
    :twig => {
      <svg class="tile" viewBox="0 0 40 30" aria-hidden="true">
        <path class="wood" d="M4 23 Q18 11 33 11"/>
        <circle class="bud" cx="34" cy="11" r="3.5"/>
      </svg>
    }
    :fork => {
      <svg class="tile" viewBox="0 0 40 30" aria-hidden="true">
        <path class="wood" d="M31 5 Q18 8 7 17 Q20 18 31 24"/>
        <circle class="bud" cx="32" cy="5" r="3.5"/>
        <circle class="bud" cx="32" cy="24" r="3.5"/>
      </svg>
    }
    :leaves => {
      <svg class="tile" viewBox="0 0 40 30" aria-hidden="true">
        <path fill="#4ba45e" d="M20 28 Q4 28 2 12 Q18 12 20 28 Q22 12 38 12 Q36 28 20 28"/>
        <path fill="#8fd05a" d="M20 28 Q7 14 20 1 Q33 14 20 28"/>
      </svg>
    }
    :fruit => {
      <svg class="tile" viewBox="0 0 40 30" aria-hidden="true">
        <ellipse fill="#e2512d" cx="20" cy="17" rx="10" ry="12"/>
        <ellipse fill="#f79630" cx="18.5" cy="18" rx="7.5" ry="10"/>
        <path fill="#8fd05a" d="M20 6 Q26 -3 34 3 Q28 10 20 6"/>
      </svg>
    }
  }
}
