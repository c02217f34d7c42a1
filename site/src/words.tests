import ./rules/groves
import ./rules/steps { Gap }
import ./rules/survey { Survey }
import ./rules/samples
import ./rules/plain_bending

test "a crossing's label points the way that it leads" {
  puzzle = groves.all[0]
  labels = Survey(puzzle.start, puzzle.spots).crossings.map(crossing_label)
  expect labels == ["127 mm short →", "← one way"]
}

test "a ring says what it lacks, until it has a perch" {
  expect ring_label("fig", :no_perch, false) == "no fig perch"
  expect ring_label("fig", :no_perch, true) == "sags too far"
  expect ring_label("fig", :no_cover, true) == "needs leaves"
  expect ring_label("fig", :shaded, true) == "shaded"
  expect ring_label("fig", :cut_off, true) is none
}

test "an ending names the tree that it can't reach, or the one that it can't leave" {
  puzzle = groves.all[4]
  gap = Gap { from: 4, to: 6, width: 52.2 }
  endings: List<Ending> = [:hungry, :blocked(gap), :stranded(gap)]
  expect endings.map(ending => outcome(puzzle, puzzle.start, ending)) == [
    "It's home, but some spots had no perch that it could use.",
    "It can't jump, and it's 13 mm short of the jacaranda.",
    "It's stranded in the fig! Change the canopy to give it a way home.",
  ]
}

test "it's said to creep through the tree that it's in" {
  puzzle = groves.all[0]
  expect doing(puzzle, puzzle.start, :follow(2, false)) == "The chameleon creeps through the fig…"
}

test "a perch is said to rise just when the chameleon's weight lifts it" {
  var rises = 0
  for seed in 0..200 {
    (grown, _) = samples.glade(u64(seed))
    at_rest = plain_bending.perches(grown.limbs, none)
    for limb, perch in at_rest {
      is_lifted = plain_bending.perches(grown.limbs, limb)[limb].y < perch.y
      expect limb_facts(groves.all[4], grown, limb)
        .contains(if is_lifted { "It rises" } else { "It sinks" })
      if is_lifted { rises += 1 }
    }
  }

  expect rises > 0
}

test "each perch of the largest canopy is said to move as far as the model moves it" {
  grown = samples.overgrown(1)
  for limb, perch in plain_bending.perches(grown.limbs, none) {
    travel = (plain_bending.perches(grown.limbs, limb)[limb].y - perch.y).abs()
    expect limb_facts(groves.all[8], grown, limb)
      .ends_with(" {travel.to_fixed(0)} mm under the chameleon.")
  }
}

test "a damaged save's notice gives each kind of loss" {
  expect damage([:all_canopies, :grove("Ripe fruit"), :grove("Windfall")])
    == "Your save was damaged. Its canopies couldn't be read. A move or a record was lost in: Ripe fruit, Windfall."
  expect damage([:all_records]) == "Your save was damaged. Its stars couldn't be read."
  expect damage([:stray("historiex"), :all_steps])
    == "Your save was damaged. Its Undo and Redo couldn't be read. The game never wrote the name “historiex”, so that was left out."
}

// These are written out, since the sentences take their numbers from the limits.
test "a refusal gives the limit that was broken" {
  for (why, sentence) in [
    (Breach.name_length, "A name needs 1 to 30 characters."),
    (:hint_length, "A hint can have up to 120 characters."),
    (:tree_count, "A grove has two to four trees."),
    (:tree_spacing, "Each tree has to be 300 to 700 mm right of the last."),
    (:limb_count, "A grove has up to 30 ancient limbs, counting home."),
    (:limb_length, "A limb has to be 40 to 220 mm long."),
    (:bough_angle, "A bough has to be 30° to 150° from straight up."),
    (:limb_turn, "A limb can turn up to 60° from the one behind."),
    (:ring_count, "A grove has one to four rings."),
    (:too_high_or_low, "Wood and rings have to stay 0 to 520 mm down."),
    (:too_far_out, "Wood and rings can be at most 200 mm outside the outer trunks."),
    (:stock_size(:twig), "The stock can have 0 to 40 twigs."),
    (:stock_size(:fork), "The stock can have 0 to 30 forks."),
    (:stock_size(:leaves), "The stock can have 0 to 40 leaves."),
    (:stock_size(:fruit), "The stock can have 0 to 12 fruit."),
  ] {
    expect breach(why) == sentence
  }
}
