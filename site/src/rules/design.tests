import ./grove { Species }
import ./groves

test "each of the nine is within the limits, and its copy starts just as it does" {
  puzzle = groves.all[each(0..groves.all.size)]
  expect copy_of(puzzle).breach() is none
  expect copy_of(puzzle).grove(puzzle.par) == puzzle
}

test "a new grove has two bare trees and a ring" {
  puzzle = blank().grove(0)
  expect blank().breach() is none
  expect (puzzle.trees.size, puzzle.start.limbs.size, puzzle.spots.size) == (2, 1, 1)
}

// The new grove's fig is at 450.
fn breach_after(change: fn(edit Layout)) -> Breach? {
  var made = blank()
  change(edit made.layout)
  made.breach()
}

fn with_bough(tree: Size, down: Int, turn: Int, length: Int) -> Breach? {
  breach_after(it => it.stems.push(Stem { root: :trunk(tree, down), turn, length }))
}

test "a level bough may lie along the very top or bottom, and end just 200 mm outside" {
  for (tree, turn) in [(Size(0), -90), (Size(1), 90)] {
    expect [0, 520].all(down => with_bough(tree, down, turn, 188) is none)
    expect [-1, 521].all(down => with_bough(tree, down, turn, 188) == :too_high_or_low)
    expect with_bough(tree, 100, turn, 189) == :too_far_out
  }

  // A bough at 60 degrees rises by half of its length.
  expect with_bough(0, 50, 60, 100) is none and with_bough(0, 49, 60, 100) == :too_high_or_low
}

test "a limb's length and angle may be at their limits, and not past them" {
  expect [39, 40, 220, 221].map(mm => with_bough(0, 260, 90, mm))
    == [:limb_length, none, none, :limb_length]
  for side in [-1, 1] {
    expect [29, 30, 150, 151].map(degrees => with_bough(0, 260, side * degrees, 99))
      == [:bough_angle, none, none, :bough_angle]
    expect [60, 61].map(degrees => {
      breach_after(it => it.stems.push(Stem { root: :limb(0), turn: side * degrees, length: 40 }))
    }) == [none, :limb_turn]
  }
}

test "the counts of limbs, rings and trees may be at their limits, and not past them" {
  stub = Stem { root: :limb(0), turn: 0, length: 40 }
  expect [29, 30].map(more => breach_after(it => it.stems += List.filled(more, stub)))
    == [none, :limb_count]
  expect [0, 4, 5].map(count => breach_after(it => it.rings = List.filled(count, it.rings[0])))
    == [:ring_count, none, :ring_count]
  expect [1, 4, 5].map(count => {
    trees = List.filled_by(count, i => Tree { species: Species.all[i % 4], x: 700 * i })
    breach_after(it => it.trees = copy trees)
  }) == [:tree_count, none, :tree_count]
}

test "a name and a hint are measured in characters, and not in bytes" {
  expect Design { ..blank(), name: "🦎".repeat(30), hint: "🦎".repeat(120) }.breach() is none
  expect Design { ..blank(), hint: "a".repeat(121) }.breach() == :hint_length
  expect Design { ..blank(), name: each("", " \u{3000}", "a".repeat(31)) }.breach() == :name_length
}

test "any design at all is either refused or can be laid out" (
  trees: List<Tree>,
  stems: List<Stem>,
  rings: List<Ring>,
) {
  var made = blank()
  match each("trees", "stems", "rings") {
    "trees" => made.layout.trees += trees
    "stems" => made.layout.stems += stems
    else => made.layout.rings += rings
  }

  if made.breach() is none {
    expect made.grove(0).start.limbs.size == made.layout.stems.size
  }
}
