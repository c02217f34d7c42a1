// Undo and Redo for one grove. These are saved, so a step holds only what differs.
import json { Json }
import ./rules/moves { Move }

const max_steps = 1000

// Turns one list of moves into another, by keeping the first few and adding others.
data Step is Json { kept: Size, added: List<Move> }

pub type Change = play(Move) | start_over | undo | redo

pub type History { earlier: List<Step> = [], later: List<Step> = [] }
pub History is Json

pub fn History.new() -> History { History {} }

// What can be read of a saved history, and whether that's all of it.
pub fn read(saved: json.Node) -> (History?, Bool) {
  whole = saved.decode_strict<History>() catch _ {
    return (json.try_decode<History>(saved.json()), false)
  }

  (whole, true)
}

pub fn History.can_undo(self, played: [Move]) -> Bool { can_step(@earlier, played) }
pub fn History.can_redo(self, played: [Move]) -> Bool { can_step(@later, played) }

// A step that has been edited by hand may ask to keep more moves than there are.
fn can_step(steps: [Step], played: [Move]) -> Bool {
  steps.last() is some(step) and step.kept <= played.size
}

spec fn leads(steps: [Step], from: [Move], to: [Move]) -> Bool {
  steps.last() is some(step) and step.kept <= from.size and from[..step.kept] + step.added == to
}

// The history and the moves after a change.
pub fn History.after(self, change: Change, was: [Move]) -> (History, List<Move>) {
  claim match change {
    :play(move) => result.1 == was + [move] and result.0.later.is_empty()
    :start_over => result.1.is_empty() and result.0.later.is_empty()
    :undo => if @can_undo(was) { leads(@earlier, was, result.1) } else { result.1 == was }
    :redo => if @can_redo(was) { leads(@later, was, result.1) } else { result.1 == was }
  }

  // Whatever has just been done can be taken back exactly.
  claim result.1 == was
    or leads(if change == :undo { result.0.later } else { result.0.earlier }, result.1, was)

  var steps = self, played: List<Move> = was
  match change {
    :play(move) => steps.record(Step { kept: was.size, added: [move] }, edit played)
    :start_over => steps.record(Step { kept: 0, added: [] }, edit played)
    :undo => retrace(edit steps.earlier, edit steps.later, edit played)
    :redo => retrace(edit steps.later, edit steps.earlier, edit played)
  }

  (steps, played)
}

fn History.record(edit self, step: Step, edit played: List<Move>) {
  if @earlier.size >= max_steps { _ = @earlier.remove(0) }
  @earlier.push(step.apply(edit played))
  @later.clear()
}

fn retrace(edit from: List<Step>, edit to: List<Step>, edit played: List<Move>) {
  if can_step(from, played) and from.pop() is some(step) { to.push(step.apply(edit played)) }
}

// Returns the step that leads back.
fn Step.apply(self, edit played: List<Move>) -> Step {
  back = Step { kept: @kept, added: played[@kept..] }
  played.truncate(@kept)
  played.extend(@added)
  back
}
