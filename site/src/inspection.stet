// Holds a save up to the real groves, to find what the player has lost.
import ./progress { Loss, Progress }
import ./rules/canopy { Canopy }
import ./rules/groves
import ./rules/moves { Move, Stock }

// What can be played of a save, and what can't. `text` is none on a first visit.
pub fn inspect(text: Str?) -> (Progress, List<Loss>) {
  (read, unread) = progress.read(text else return (Progress(), []))
  var kept = read, losses = unread.filter(loss => loss is not :grove(_))
  for puzzle in groves.all {
    played = kept.moves_in(puzzle.name)
    allowed = allowed_of(played, puzzle.start, puzzle.stock)
    if allowed != played { kept.set_moves(puzzle.name, allowed) }
    if allowed != played or unread.has(:grove(puzzle.name)) { losses.push(:grove(puzzle.name)) }
  }

  unread_groves = unread.filter_map(loss => if loss is :grove(name) { some(name) } else { none })
  for name in read.grove_names() + unread_groves {
    if groves.all.any(puzzle => puzzle.name == name) or losses.has(:stray(name)) { continue }
    kept.forget(name)
    losses.push(:stray(name))
  }

  (kept, losses)
}

// A move that the rules refuse, or that no player could aim, is as lost as one that can't be read.
pub fn allowed_of(played: [Move], take start: Canopy, stock: Stock) -> List<Move> {
  var grown = start, allowed = List<Move>()
  for move in played {
    if not move.is_on_a_notch() { continue }
    grown = moves.after(grown, move, stock) catch _ { continue }
    allowed.push(move)
  }

  allowed
}

pub fn from_text(text: Str) -> Progress? {
  (kept, losses) = inspect(text)
  if losses.has(:everything) { none } else { kept }
}
