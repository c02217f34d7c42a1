// The maker's fields and buttons, which take the place of the tray.
import icons
import ./controls { IconButton, NumberField }
import ./details { DetailsButton }
import ./game
import ./maker
import ./parts { Addition }
import ./pointer
import ./rules/design { Ring, Stem }
import ./rules/trip { Treat }
import ./words

live layout = maker.shown.layout
live listed = parts.all(@layout)

live message = maker.complaint.map(words.complaint) else match maker.handle {
  _ if maker.is_holding and not pointer.is_down => words.steering(maker.handle)
  :trunk(0) => words.making(game.own?.has_play() == true)
  else => words.dragging(maker.handle)
}

pub view Workbench() {
  <footer class="bottom">
    <p class="message" class.complaint={maker.complaint is not none} role="status">
      // The list of parts shows this, but a screen reader on the canvas wouldn't hear it change.
      if maker.complaint is none {
        <span class="sr-only">"{parts.name(@layout, maker.chosen)}. "</span>
      }
      {@message}
    </p>
    <div class="panel workbench">
      <div class="additions" role="group" aria-label="Add">
        for kind in Addition.all {
          <button aria-label="Add a {kind.name}" on.click={maker.add(kind)}>
            "+ {kind.label}"
          </button>
        }
        <DetailsButton/>
      </div>
      <div class="chooser">
        <select
          aria-label="Part"
          value={@listed.find(maker.chosen) else 0}
          on.change={maker.choose(@listed[value])}
        >
          for i, part in @listed key i { <option value="{i}">{parts.name(@layout, part)}</option> }
        </select>
        <IconButton label="Remove" icon={icons.trash_2} on.click={maker.remove()}/>
        <IconButton
          label="Undo the edit"
          icon={icons.undo_2}
          is_enabled={game.can_undo_edit}
          on.click={maker.undo_edit()}
        />
        <IconButton
          label="Redo the edit"
          icon={icons.redo_2}
          is_enabled={game.can_redo_edit}
          on.click={maker.redo_edit()}
        />
      </div>
      <div class="fields" key={maker.chosen}><Fields/></div>
    </div>
  </footer>
}

view Fields() {
  match maker.chosen {
    :tree(0) => <p>{words.breach(:first_tree)}</p>
    :tree(number) => {
      tree = @layout.trees.get(number) else return
      <NumberField
        label="Right of the tamarind, mm"
        number={tree.x}
        on.enter={maker.apply(:move_tree(number, value))}
      />
    }
    :stem(number) => <StemFields number={number}/>
    :ring(number) => <RingFields number={number}/>
  }
}

view StemFields(number: Size) {
  fn set(stem: Stem) { maker.apply(:set_stem(number, stem)) }

  stem = @layout.stems.get(number) else return

  match stem.root {
    _ if number == trip.home => <p>{words.breach(:home_bough)}</p>
    :trunk(tree, down) => {
      side = if stem.turn < 0 { -1 } else { 1 }
      <label>
        "Side"
        <select value={side} on.change={set(Stem { ..stem, turn: stem.turn.abs() * value })}>
          <option value="-1">"left"</option>
          <option value="1">"right"</option>
        </select>
      </label>
      <NumberField
        label="Down"
        number={down}
        on.enter={set(Stem { ..stem, root: :trunk(tree, value) })}
      />
      <NumberField
        label="Angle"
        number={stem.turn.abs()}
        on.enter={
          if value < 0 {
            maker.complain(:breach(:bough_angle))
          } else {
            set(Stem { ..stem, turn: side * value })
          }
        }
      />
    }
    :limb(_) => <NumberField
      label="Turn"
      number={stem.turn}
      on.enter={set(Stem { ..stem, turn: value })}
    />
  }

  if number != trip.home {
    <NumberField
      label="Length"
      number={stem.length}
      on.enter={set(Stem { ..stem, length: value })}
    />
  }

  <label class="tick">
    "Leaves"
    <input
      type="checkbox"
      checked={stem.has_leaves}
      on.change={set(Stem { ..stem, has_leaves: checked })}
    />
  </label>
  <label class="tick">
    "Fruit"
    <input
      type="checkbox"
      checked={stem.has_fruit}
      on.change={set(Stem { ..stem, has_fruit: checked })}
    />
  </label>
}

view RingFields(number: Size) {
  fn set(ring: Ring) { maker.apply(:set_ring(number, ring)) }

  ring = @layout.rings.get(number) else return

  <label>
    "For"
    <select value={ring.treat} on.change={set(Ring { ..ring, treat: value })}>
      for treat in Treat.all { <option value={treat.name}>{treat.name}</option> }
    </select>
  </label>
  <label class="broad">
    "Belongs to"
    <select value={ring.tree} on.change={set(Ring { ..ring, tree: value })}>
      for i, tree in @layout.trees key i { <option value="{i}">{tree.species.title}</option> }
    </select>
  </label>
  <NumberField label="Right" number={ring.x} on.enter={set(Ring { ..ring, x: value })}/>
  <NumberField label="Down" number={ring.y} on.enter={set(Ring { ..ring, y: value })}/>
}
