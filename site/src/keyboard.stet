// The shortcuts, and playing or making a grove with the arrow keys.
import widgets/shortcuts { Command }
import ./aiming { Grip, Tool }
import ./game
import ./hand
import ./handles
import ./lens
import ./maker
import ./outing
import ./parts { Addition }
import ./pointer
import ./rules/bending
import ./rules/trip

pub type Shortcut = pick(Tool) | undo | redo | send

pub const commands: List<Command<Shortcut>> = [
  Command { id: :pick(:twig), label: "Twig", keys: "1" },
  Command { id: :pick(:fork), label: "Fork", keys: "2" },
  Command { id: :pick(:leaves), label: "Leaves", keys: "3" },
  Command { id: :pick(:fruit), label: "Fruit", keys: "4" },
  Command { id: :pick(:turn), label: "Turn", keys: "5" },
  Command { id: :pick(:prune), label: "Prune", keys: "6" },
  Command { id: :send, label: "Send it out", keys: "g" },
  Command { id: :undo, label: "Undo", keys: "mod+z" },
  Command { id: :redo, label: "Redo", keys: "mod+shift+z" },
]

pub type MakerShortcut = add(Addition) | undo | redo

pub const maker_commands: List<Command<MakerShortcut>> = [
  Command { id: :add(:tree), label: "Add a tree", keys: "1" },
  Command { id: :add(:bough), label: "Add a bough", keys: "2" },
  Command { id: :add(:limb), label: "Add a limb", keys: "3" },
  Command { id: :add(:ring), label: "Add a ring", keys: "4" },
  Command { id: :undo, label: "Undo the edit", keys: "mod+z" },
  Command { id: :redo, label: "Redo the edit", keys: "mod+shift+z" },
]

var listener = shortcuts.Listener()

pub fn press_anywhere(event: KeyEvent) {
  match game.mode {
    :playing => press_in_play(event)
    :making => press_in_maker(event)
    :watching if event.key == "Escape" => game.switch_to(:playing)
    :watching => if @listener.press(event, commands) == :send { outing.urge() }
  }
}

fn press_in_maker(event: KeyEvent) {
  if event.key == "Escape" { maker.let_go() }
  shortcut = @listener.press(event, maker_commands) else return
  match shortcut {
    :add(kind) => maker.add(kind)
    :undo => maker.undo_edit()
    :redo => maker.redo_edit()
  }
}

fn press_in_play(event: KeyEvent) {
  if event.key == "Escape" { hand.let_go() }
  shortcut = @listener.press(event, commands) else return
  match shortcut {
    :pick(tool) => if tool.is_offered(game.puzzle.stock) { hand.choose(tool) }
    :undo => game.undo_move()
    :redo => game.redo_move()
    :send => outing.urge()
  }
}

pub fn press_on_canvas(event: KeyEvent) {
  if event.alt or event.ctrl or event.meta or pointer.is_down { return }
  match event.key {
    "ArrowLeft" | "ArrowUp" | "ArrowRight" | "ArrowDown" if event.shift => lens.pan(event)
    _ if game.mode == :watching => return
    _ if game.mode == :making => if not make_by_keys(event) { return }
    "ArrowLeft" | "ArrowUp" => step(-1)
    "ArrowRight" | "ArrowDown" => step(1)
    "Enter" | " " => if not event.repeat { confirm() }
    else => return
  }

  event.prevent_default()
}

// Returns false for a key that the maker has no use for.
fn make_by_keys(event: KeyEvent) -> Bool {
  match event.key {
    "ArrowLeft" => steer(-1, 0)
    "ArrowRight" => steer(1, 0)
    "ArrowUp" => steer(0, -1)
    "ArrowDown" => steer(0, 1)
    "Enter" | " " | "Delete" | "Backspace" if event.repeat => {}
    "Enter" | " " => if maker.is_holding { maker.finish() } else { maker.take_hold(maker.handle) }
    "Delete" | "Backspace" => maker.remove()
    else => return false
  }

  true
}

// Moves the handle that's held, or else goes on to the next.
fn steer(right: Int, down: Int) {
  if maker.is_holding {
    maker.nudge(right, down)
  } else {
    listed = handles.all(maker.made.layout)
    at = listed.find(maker.handle) else panic("the chosen handle is always there")
    maker.choose_handle(listed[(at + right + down).floor_mod(listed.size)])
  }

  lens.show(maker.handle.place(maker.shown.layout, bending.pose(game.grown, trip.home)))
}

// Aims the wood that's in hand, or else goes on to the next limb from left to right.
fn step(by: Int) {
  if hand.is_holding {
    hand.point(hand.grip?.nudged(by))
    return
  }

  arcs = bending.pose(game.grown, none)
  limbs = aiming.targets(game.grown, hand.tool).sorted_by(limb => arcs[limb].end.x)
  current = limbs.find_where(limb => limb == hand.grip?.limb)
  next = if current is some(at) { (at + by).floor_mod(limbs.size) } else { 0 }
  go_to(limbs[next])
}

fn confirm() {
  poised = hand.grip else return
  if not hand.is_holding {
    hand.take_hold()
    if poised.tool.is_aimed or not hand.is_holding { return }
  }

  before = game.grown
  hand.finish()
  if hand.complaint is none { go_to(poised.next_limb(before, game.grown)) }
}

fn go_to(limb: Size) {
  hand.point(Grip(game.grown, hand.tool, limb))
  lens.bring_into_view(limb)
}
