// The part that the maker has chosen, and the edits that they make to it.
import ./game
import ./parts { Addition }
import ./rules/design { Design }
import ./rules/edits { Edit, Part }
import ./shelf { Revision }
import ./words

pub live made: Design = game.own?.design else design.blank()

// Undo or another tab may take the chosen part away.
var wanted = Part.tree(0)
pub live chosen: Part = if edits.has_part(@made.layout, @wanted) { @wanted } else { :tree(0) }

// Why the last edit was refused.
pub var complaint: Text? = none

pub fn begin() { choose(:tree(0)) }

pub fn choose(part: Part) {
  @wanted = part
  @complaint = none
}

pub fn complain(reason: Str) { @complaint = reason }

pub fn apply(change: Edit) -> ignorable Bool { revise(:make(change)) }

pub fn undo_edit() {
  if game.can_undo_edit { revise(:undo) }
}

pub fn redo_edit() {
  if game.can_redo_edit { revise(:redo) }
}

fn revise(revision: Revision) -> ignorable Bool {
  is_made = game.revise(revision) catch breach {
    complain(words.breach(breach))
    return false
  }

  @complaint = if is_made { none } else { words.overtaken }
  is_made
}

pub fn add(kind: Addition) {
  adding = parts.addition(@made, kind, @chosen) else return complain(words.no_parent)
  if apply(adding) { choose(parts.newest(@made.layout, kind)) }
}

pub fn remove() {
  part = @chosen
  tree = parts.tree_of(@made.layout, part)
  if apply(:remove(part)) { choose(:tree(if part is :tree(_) { 0 } else { tree })) }
}
