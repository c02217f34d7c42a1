// The part that the maker has chosen, and the edits that they make to it.
import ./game
import ./handles { Handle }
import ./parts { Addition }
import ./rules/design { Design }
import ./rules/edits { Edit, Part }
import ./rules/vector { Vector }
import ./shelf { Revision }
import ./words { Complaint }

pub live made: Design = game.own?.design else design.blank()

// Undo or another tab may take the chosen part away.
var wanted = Handle.trunk(0)
pub live handle: Handle = if handles.all(@made.layout).has(@wanted) { @wanted } else { :trunk(0) }
pub live chosen = @handle.part()

// While a handle is held, the canvas shows what letting go would do.
pub var is_holding = false
var held: Edit? = none
pub live draft: Design? = outcome(@held)
pub live shown = @draft else @made

// Why the last edit was refused.
pub var complaint: Complaint? = none

pub fn begin() { choose(:tree(0)) }

pub fn choose(part: Part) { choose_handle(handles.of(part)) }

pub fn choose_handle(at: Handle) {
  let_go()
  (@wanted, @complaint) = (at, none)
}

fn outcome(change: Edit?) -> Design? {
  edits.after(@made, try change) catch _ { return none }
}

// Any complaint stays up, since this very press may have sent the number that was refused.
pub fn take_hold(at: Handle) { (@wanted, @is_holding) = (at, true) }

// Shows an edit, or why it would be refused. Returns whether it's allowed.
fn weigh(change: Edit) -> ignorable Bool {
  _ = edits.after(@made, change) catch breach {
    complain(:breach(breach))
    return false
  }

  @complaint = none
  true
}

pub fn drag(by: Vector) {
  change = @handle.dragged(@made.layout, by)
  weigh(change)
  @held = change
}

// Unlike the pointer, the keys stop short of a limit.
pub fn nudge(right: Int, down: Int) {
  change = @handle.nudged(@shown.layout, right, down)
  if weigh(change) { @held = change }
}

pub fn finish() {
  change = @held
  let_go()
  if change is some(wanted_edit) { apply(wanted_edit) }
}

// An edit names a part by its number, so it mustn't outlive a change of design.
pub fn let_go() { (@is_holding, @held) = (false, none) }

pub fn complain(reason: Complaint) { @complaint = reason }

// Returns the reason, if the edit is refused.
pub fn apply(change: Edit) -> ignorable Complaint? { revise(:make(change)) }

pub fn undo_edit() {
  if game.can_undo_edit { revise(:undo) }
}

pub fn redo_edit() {
  if game.can_redo_edit { revise(:redo) }
}

fn revise(revision: Revision) -> ignorable Complaint? {
  let_go()
  reason = attempt(revision)
  @complaint = reason
  reason
}

fn attempt(revision: Revision) -> Complaint? {
  is_made = game.revise(revision) catch breach { return :breach(breach) }
  if is_made { none } else { :overtaken }
}

pub fn add(kind: Addition) {
  adding = parts.addition(@made, kind, @chosen) else return complain(:no_parent)
  if apply(adding) is none { choose(parts.newest(@made.layout, kind)) }
}

pub fn remove() {
  part = @chosen
  tree = parts.tree_of(@made.layout, part)
  if apply(:remove(part)) is none {
    choose(:tree(if part is :tree(_) { 0 } else { tree }))
  }
}
