// Undo and Redo for one grove. These are saved, so a step holds only what differs.
import json { Json }
import ./rules/moves { Move }

const max_steps = 1000

// Turns one list of moves into another, by keeping the first few and adding others.
data Step is Json { kept: Size, added: List<Move> }

pub type Change = play(Move) | start_over | undo | redo

pub type History { earlier: List<Step> = [], later: List<Step> = [] }
pub History is Json

pub fn History.new() -> History { History {} }

pub fn History.can_undo(self, played: [Move]) -> Bool { can_step(@earlier, played) }
pub fn History.can_redo(self, played: [Move]) -> Bool { can_step(@later, played) }

// A step that has been edited by hand may ask to keep more moves than there are.
fn can_step(steps: [Step], played: [Move]) -> Bool {
  steps.last() is some(step) and step.kept <= played.size
}

spec fn leads(steps: [Step], from: [Move], to: [Move]) -> Bool {
  steps.last() is some(step) and step.kept <= from.size and from[..step.kept] + step.added == to
}

pub fn History.make(edit self, change: Change, edit played: List<Move>) {
  claim match change {
    :play(move) => played == old played + [move] and @later.is_empty()
    :start_over => played.is_empty() and @later.is_empty()
    :undo => if old @can_undo(played) {
      leads(old @earlier, old played, played)
    } else {
      played == old played
    }
    :redo => if old @can_redo(played) {
      leads(old @later, old played, played)
    } else {
      played == old played
    }
  }

  // Whatever has just been done can be taken back exactly.
  claim played == old played
    or leads(if change == :undo { @later } else { @earlier }, played, old played)

  match change {
    :play(move) => @record(Step { kept: played.size, added: [move] }, edit played)
    :start_over => @record(Step { kept: 0, added: [] }, edit played)
    :undo => retrace(edit @earlier, edit @later, edit played)
    :redo => retrace(edit @later, edit @earlier, edit played)
  }
}

fn History.record(edit self, step: Step, edit played: List<Move>) {
  if @earlier.size >= max_steps { _ = @earlier.remove(0) }
  @earlier.push(step.apply(edit played))
  @later.clear()
}

fn retrace(edit from: List<Step>, edit to: List<Step>, edit played: List<Move>) {
  if can_step(from, played) and from.pop() is some(step) { to.push(step.apply(edit played)) }
}

// Returns the step that leads back.
fn Step.apply(self, edit played: List<Move>) -> Step {
  back = Step { kept: @kept, added: played[@kept..] }
  played.truncate(@kept)
  played.extend(@added)
  back
}
