// For the tests of damage to either kind of save.
import ./history { Change }

// Each text that has one of this one's strings misspelled, beside the string as it was.
pub fn misspellings(text: Str) -> List<(Text, Text)> {
  pieces: List<Text> = text.split('"').list().map(piece => Text(piece))
  List.filled_by(pieces.size / 2, i => {
    var changed = copy pieces
    name = pieces[2 * i + 1]
    changed[2 * i + 1] = "{name[..name.size - 1]}~"
    (changed.join("\""), copy name)
  })
}

// These leave every kind of move on the trees or in a step of Undo or Redo.
pub const busy_play: List<Change> = [
  :play(:place(:twig, 0, 0)), :start_over, :play(:place(:twig, 1, 0)), :play(:turn(6, 5)),
  :play(:prune(6)), :undo, :undo,
]
