// One of My groves. Its design and all that has been played on it are one value, which is saved
// and merged whole, so that they can't drift apart. Only the moves and edits here can change it.
import ./aiming
import ./history { Change, History }
import ./link { Shared, can_be_shared }
import ./rules/answers { grown_by, is_answer, tiles_after }
import ./rules/design { Breach, Design }
import ./rules/design_rules { is_within_limits }
import ./rules/edits { Edit }
import ./rules/grove { Grove }
import ./rules/move_rules { is_all_ancient, is_in_stock }
import ./rules/moves { Move }
import ./rules/trip

pub type Entry {
  pub readonly design: Design,
  // When it was made or received, in milliseconds since 1970.
  pub readonly added: Int,
  // A grove that was received came with its maker's answer.
  pub readonly given: List<Move>? = none,
  // The player's own win with the fewest tiles.
  pub readonly best: List<Move>? = none,
  pub readonly played: List<Move> = [],
  pub readonly history: History = History(),
}
  claim is_within_limits(@design)
  // The canopy never overdraws the stock.
  claim @played.is_empty() or is_in_stock(grown_by(@design.layout, @played), @design.layout.stock)
  // An answer or a medal is always backed by moves that win this very design.
  claim if @best is some(win) { is_answer(@design.layout, win) }
  claim if @given is some(answer) {
    is_answer(@design.layout, answer) and not answers.wins(@design.layout, [])
  }

// It fails with a Breach.
pub fn Entry.made(made: Design, added: Int) -> Entry {
  claim succeeds == is_within_limits(made)
  claim if succeeds {
    result.design == made and result.given is none and result.is_unplayed()
  }

  if made.breach() is some(found) { fail found }
  Entry { design: made, added }
}

pub fn Entry.received(shared: Shared, added: Int) -> Entry {
  proved require can_be_shared(shared)
  claim result.design == shared.design and result.given == shared.answer and result.is_unplayed()

  Entry { design: shared.design, added, given: shared.answer }
}

// As it was when it was added, as far as play goes.
pub fn Entry.unplayed(self) -> Entry { Entry { design: @design, added: @added, given: @given } }

pub spec fn Entry.is_unplayed(self) -> Bool {
  @played.is_empty() and @best is none and @history == History()
}

pub fn Entry.has_play(self) -> Bool { not @played.is_empty() or @best is not none }
pub fn Entry.is_received(self) -> Bool { @given is not none }

pub fn Entry.answer(self) -> List<Move>? {
  if @is_received() { @given } else { @best }
}

pub fn Entry.target(self) -> Int? { tiles_after(@design.layout, try @answer()) }
pub fn Entry.fewest_tiles(self) -> Int? { tiles_after(@design.layout, try @best) }

// A grove with no answer has no win to judge, so its par is never read.
pub fn Entry.grove(self) -> Grove {
  claim is_all_ancient(result.start) and is_in_stock(result.start, result.stock)

  // Its answer wins it with a star, from its own stock, by moves that a player can make.
  claim if @answer() is some(answer) {
    grown = moves.replay(result.start, answer, result.stock)
    trip.round_trip(grown, result.spots) is not none
      and moves.tile_count(grown) == result.par
      and is_in_stock(grown, result.stock)
      and every move in answer { aiming.can_be_aimed(move) }
  }

  proof if @answer() is some(answer) {
    answers.is_playable_from_stock(@design.layout, answer)
    prove every move in answer { aiming.can_be_aimed(move) } by { aiming.reaches_each_notch(move) }
  }

  @design.grove(@target() else 0)
}

pub fn Entry.shared(self) -> Shared? {
  claim (result is none) == (@answer() is none or answers.wins(@design.layout, []))
  claim if result is some(shared) {
    shared.design == @design and shared.answer == @answer() and can_be_shared(shared)
  }

  answer = try @answer()
  if answers.wins(@design.layout, []) { none } else { Shared { design: @design, answer } }
}

// Whether a player who's looking at one would see no difference on the canvas in the other.
pub fn Entry.looks_like(self, other: Entry) -> Bool {
  @design.layout.has_terrain_of(other.design.layout) and @played == other.played
}

// It fails with a Shortage.
pub fn Entry.set_moves(edit self, played: [Move], steps: History) {
  if answers.shortage(@design.layout, played) is some(found) { fail found }
  (@played, @history) = (played, steps)
}

pub fn Entry.forget_steps(edit self) { @history = History() }

// It fails with a Shortage, since Undo and Redo may lead back to the days of a larger stock.
pub fn Entry.make(edit self, change: Change) {
  spec wanted = (old @history).after(change, old @played)
  claim succeeds == is_in_stock(grown_by(@design.layout, wanted.1), @design.layout.stock)
  claim if succeeds { (@history, @played) == wanted } else { identical(self, old self) }
  claim @design == old @design and @given == old @given

  (steps, played) = @history.after(change, @played)
  @set_moves(played, steps)
  if change is :play(_) { @record_if_won(copy @played) }
}

pub fn Entry.record_if_won(edit self, played: [Move]) {
  // The fewest tiles are kept, and the earliest in a tie.
  spec layout = old @design.layout
  spec offered = answers.direct(layout, played)
  spec is_better = is_answer(layout, offered) and match old @best {
    some(best) => tiles_after(layout, offered) < tiles_after(layout, best)
    none => true
  }

  claim if is_better { @best == offered } else { @best == old @best }
  claim (@design, @given, @played, @history) == old (@design, @given, @played, @history)

  win = answers.direct(@design.layout, played)
  if @fewest_tiles() is some(fewest) and fewest <= tiles_after(@design.layout, win) { return }
  if is_answer(@design.layout, win) { @best = win }
}

// It fails with a Breach.
pub fn Entry.edited(self, change: Edit) -> Entry {
  require not @is_received()
  claim if succeeds {
    result.design == edits.after(@design, change) and not result.is_received()
  }

  claim if succeeds {
    if result.design.layout.has_terrain_of(@design.layout) {
      result.has_play_of(self)
    } else {
      result.is_unplayed()
    }
  }

  // A stock is refused just when it breaks a limit, or is too small for the work.
  claim if change is :set_stock(..) {
    succeeds == (@is_covered_by(edits.after(@design, change).layout.stock) catch _ { false })
  }

  @turned_to(Entry { design: edits.after(@design, change), added: @added })
}

// It has the same moves and steps, and the player sees the same canopy, answer and counts of tiles.
pub spec fn Entry.has_play_of(self, other: Entry) -> Bool {
  @design.layout.has_terrain_of(other.design.layout)
    and (@played, @history, @best) == (other.played, other.history, other.best)
    and grown_by(@design.layout, @played) == grown_by(other.design.layout, other.played)
    and @fewest_tiles() == other.fewest_tiles()
}

pub spec fn Entry.is_covered_by(self, stock: moves.Stock) -> Bool {
  is_in_stock(grown_by(@design.layout, @played), stock)
    and (if @best is some(win) { is_in_stock(grown_by(@design.layout, win), stock) } else { true })
    and if @given is some(win) { is_in_stock(grown_by(@design.layout, win), stock) } else { true }
}

// Goes to another version of the design. If only the words or the stock differ, what's been played
// since stays. It fails with a Breach.
pub fn Entry.turned_to(self, version: Entry) -> Entry {
  spec keeps_play = version.design.layout.has_terrain_of(@design.layout)
  claim succeeds == (not keeps_play or @is_covered_by(version.design.layout.stock))
  claim if succeeds {
    source = if keeps_play { self } else { version }
    result.design == version.design
      and result.has_play_of(source)
      and (result.given, result.added) == (source.given, source.added)
  }

  if not version.design.layout.has_terrain_of(@design.layout) { return version }
  @combining(design_of: version, moves_of: self, win_of: self)
}

// Takes the words and stock, the moves and the player's win from three versions that have this
// one's trees, wood and rings. It fails with a Breach, if that stock doesn't cover the rest.
pub fn Entry.combining(self, design_of: Entry, moves_of: Entry, win_of: Entry) -> Entry {
  proved require design_of.design.layout.has_terrain_of(@design.layout)
  proved require moves_of.design.layout.has_terrain_of(@design.layout)
  proved require win_of.design.layout.has_terrain_of(@design.layout)

  // The answer comes first, since pruning wouldn't help with that.
  layout = design_of.design.layout
  for win in [@given, win_of.best].filter_map(it => it) {
    if answers.shortage(layout, win) is some(short) { fail Breach.answer_needs(short) }
  }

  if answers.shortage(layout, moves_of.played) is some(short) { fail Breach.canopy_needs(short) }
  Entry {
    ..self,
    design: design_of.design,
    best: win_of.best,
    played: moves_of.played,
    history: moves_of.history,
  }
}
