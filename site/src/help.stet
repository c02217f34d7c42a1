import icons
import widgets/dialog
import widgets/shortcuts
import ./controls { IconButton }
import ./keyboard
import ./masthead { Masthead }
import ./rules/steps { reach }
import ./shelf { max_groves }

pub view HelpButton() {
  var is_open = false

  <IconButton label="How to play" icon={icons.circle_question_mark} on.click={@is_open = true}/>
  if @is_open {
    <dialog.Dialog class="leaflet help" aria-label="The rules" on.close={@is_open = false}>
      <Masthead title="How to play" on.close={@is_open = false}/>
      <Rules/>
      <h3>"Tools"</h3>
      <p>
        "Drag to aim Twig, Fork or Turn, and drag the sky to move the view. Tap a limb to use Leaves, Fruit or Prune. With those, a drag moves the view wherever it starts."
      </p>
      <Making/>
      <h3>"Saving"</h3>
      <p>
        "Each grove is saved in this browser with its Undo and Redo, so even Start over can be undone after a reload. A tab loses a grove's Undo and Redo when another tab changes that grove. If there's no room to save, keep this tab open, make room, and make another move. If another tab changes that grove first, its work stands, and a notice says if yours was lost. If a save is damaged, a notice says what was lost. All of this goes for My groves and their designs too."
      </p>
      <h3>"Keys"</h3>
      <p>
        "On the canopy, the arrow keys choose a limb and Enter uses the tool. The arrows then aim new wood, and Enter keeps it. Escape drops it. Shift and an arrow move the view."
      </p>
      <shortcuts.Sheet commands={keyboard.commands}/>
      <h3>"Keys in the maker"</h3>
      <p>
        "On the canopy, the arrow keys choose a part and Enter takes hold of it. The arrows then move it, and Enter keeps that. Escape drops it, and Delete removes the part. Tab leads on to its numbers."
      </p>
      <shortcuts.Sheet commands={keyboard.maker_commands}/>
    </dialog.Dialog>
  }
}

view Rules() {
  <p>"Grow a canopy that takes the chameleon through every ring, and home again."</p>
  <ul>
    <li>
      <strong>"It can't jump. "</strong>
      "It reaches {reach.to_fixed(0)} mm, from the end of one limb to the end of another tree's. A dotted ghost shows where its weight takes a limb, and the circle is its reach from there. A line leads from each gap to its label."
    </li>
    <li>
      <strong>"The way there is seldom the way back. "</strong>
      "The twig that it leaves springs up, and the one that it lands on sinks."
    </li>
    <li>
      <strong>"Tips make wood strong. "</strong>
      "A limb's thickness is set by the number of tips beyond it, so even a fork that leads nowhere stiffens its bough. Fruit weighs a bough down."
    </li>
    <li>
      <strong>"A ring needs a perch. "</strong>
      "That's the end of a limb in the ring's own tree, which is still inside the ring with the chameleon on it. It must have leaves for flies, and none for sun."
    </li>
  </ul>
}

view Making() {
  <h3>"Making a grove"</h3>
  <p>
    "My groves, which is the button with the trees, holds up to {max_groves} that you've made or received. Start a new one, or copy any grove. Add trees, boughs, limbs and rings, and drag them, or choose one and type its numbers in whole millimeters or degrees. An edit that would break a limit is refused, with the reason. Edits have their own Undo and Redo, until you reload."
  </p>
  <h3>"Sharing it"</h3>
  <p>
    "Press Play and win your grove, and then Share copies a link to it. It can't be shared if it's won before any move. Your win with the fewest tiles is its answer, and sets the target for a star. An edit to the trees, wood or rings clears your canopy, the answer and the medal, and undoing the edit brings them back."
  </p>
  <p>
    "Changing the name, the hint or the stock keeps them all, so you can win with plenty of tiles and then tighten the stock. It can't go below what your canopy or your answer uses, and an Undo or Redo that would need more tiles than it has is refused."
  </p>
  <p>
    "A friend's link adds its grove to My groves, where you can play it or copy it. Show the answer lets you watch the maker's canopy, which earns nothing and leaves yours as it was."
  </p>
}
