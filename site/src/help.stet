import icons { Icon }
import widgets/dialog
import widgets/shortcuts
import ./keyboard
import ./masthead { Masthead }
import ./rules/steps { reach }

pub view HelpButton() {
  var is_open = false

  <button
    class="ghost icon"
    aria-label="How to play"
    data-tip="How to play"
    on.click={@is_open = true}
  >
    <Icon name={icons.circle_question_mark}/>
  </button>
  if @is_open {
    <dialog.Dialog class="leaflet help" aria-label="The rules" on.close={@is_open = false}>
      <Masthead title="How to play" on.close={@is_open = false}/>
      <Rules/>
      <h3>"Tools"</h3>
      <p>
        "Drag to aim Twig, Fork or Turn, and drag the sky to move the view. Tap a limb to use Leaves, Fruit or Prune. With those, a drag moves the view wherever it starts."
      </p>
      <h3>"Saving"</h3>
      <p>
        "Each grove is saved in this browser with its Undo and Redo, so even Start over can be undone after a reload. A tab loses a grove's Undo and Redo when another tab changes that grove. If there's no room to save, keep this tab open, make room, and make another move. If a save is damaged, a notice says what was lost."
      </p>
      <h3>"Keys"</h3>
      <p>
        "On the canopy, the arrow keys choose a limb and Enter uses the tool. The arrows then aim new wood, and Enter keeps it. Escape drops it. Shift and an arrow move the view."
      </p>
      <shortcuts.Sheet commands={keyboard.commands}/>
    </dialog.Dialog>
  }
}

view Rules() {
  <p>"Grow a canopy that takes the chameleon through every ring, and home again."</p>
  <ul>
    <li>
      <strong>"It can't jump. "</strong>
      "It reaches {reach.to_fixed(0)} mm, from the end of one limb to the end of another tree's. A dotted ghost shows where its weight takes a limb, and the circle is its reach from there. A line leads from each gap to its label."
    </li>
    <li>
      <strong>"The way there is seldom the way back. "</strong>
      "The twig that it leaves springs up, and the one that it lands on sinks."
    </li>
    <li>
      <strong>"Tips make wood strong. "</strong>
      "A limb's thickness is set by the number of tips beyond it, so even a fork that leads nowhere stiffens its bough. Fruit weighs a bough down."
    </li>
    <li>
      <strong>"A ring needs a perch. "</strong>
      "That's the end of a limb in the ring's own tree, which is still inside the ring with the chameleon on it. It must have leaves for flies, and none for sun."
    </li>
  </ul>
}
