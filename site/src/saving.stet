// Joins the two kinds of save, which are nine_save and own_save. It chooses the one that a move
// belongs to, saves both after any change, and gathers what the player has to be told.
//
// Each change takes for granted that `catch_up` has just been called. That's left to game.stet,
// which may have to drop a move or leave a grove when it sees what another tab has done.
import ./bookmark
import ./entry { Entry }
import ./history { Change, History }
import ./mishaps { Damage, LostWork }
import ./nine_save
import ./own_save
import ./rules/grove { Grove }
import ./rules/groves
import ./rules/limits
import ./rules/moves { Move, Stock }
import ./shelf { Revision }

// Each of these has a notice, until the player dismisses it.
pub var damage: List<Damage> = nine_save.first_damage + own_save.first_damage
pub var lost_work = List<LostWork>()

// A slot that fails raises a notice by itself, and one is enough.
pub live is_out_of_room = own_save.has_failed and not (nine_save.has_failed or bookmark.has_failed)

pub fn dismiss_damage() { @damage = [] }
pub fn dismiss_lost_work() { @lost_work = [] }
pub fn dismiss_lack_of_room() { own_save.dismiss_failure() }

// Takes in whatever other tabs have saved. One that was frozen may not have heard of that.
pub fn catch_up() {
  nine = nine_save.catch_up()
  own = own_save.catch_up()

  // Damage to the nine is found again each time that their text changes.
  @damage += nine.damage.filter(harm => not @damage.has(harm)) + own.damage
  for lost in nine.lost_work + own.lost_work {
    if not @lost_work.has(lost) { @lost_work.push(lost) }
  }
}

type Source = nine | own(id: Text, kept: Entry)

// A grove of either kind, and its play, as this tab shows them.
pub type Snapshot {
  source: Source,
  pub readonly puzzle: Grove,
  pub readonly played: List<Move>,
  pub readonly steps: History,
  // The moves of one of My groves may date from a larger stock than it has now.
  pub readonly replay_stock: Stock,
}

// It's of the one of My groves that has this id, or else of the one of the nine with this number.
pub fn snapshot(own_id: Str?, number: Size) -> Snapshot {
  if own_id is some(id) and own_save.shown.entries.get(id) is some(kept) {
    return Snapshot {
      source: :own(id, kept),
      puzzle: kept.grove(),
      played: kept.played,
      steps: own_save.shown.history_in(id),
      replay_stock: limits.largest_stock,
    }
  }

  puzzle = groves.all[number]
  Snapshot {
    source: :nine,
    puzzle,
    played: nine_save.shown.moves_in(puzzle.name),
    steps: nine_save.shown.history_in(puzzle.name),
    replay_stock: puzzle.stock,
  }
}

// Returns false if the grove is no longer as it was seen. It fails with a Shortage.
pub fn make(change: Change, seen: Snapshot) -> Bool {
  is_made = match seen.source {
    :nine => nine_save.make(change, seen.puzzle.name, seen.played)
    :own(id, kept) => own_save.make(change, id, kept)
  }

  save()
  is_made
}

// One of My groves has recorded its win already, along with the move.
pub fn record_win(won: Snapshot, tiles: Int) {
  if won.source is not :nine { return }
  nine_save.record_win(won.puzzle.name, tiles)
  save()
}

// Returns false if the grove can't be edited, or is no longer as it was seen. It fails with a
// Breach.
pub fn revise(revision: Revision, seen: Snapshot) -> Bool {
  :own(id, kept) = seen.source else return false
  is_made = own_save.revise(revision, id, kept)
  save()
  is_made
}

// Returns false if there's no room on the list.
pub fn add(id: Str, fresh: Entry) -> Bool {
  is_added = own_save.add(id, fresh)
  if is_added { save() }
  is_added
}

pub fn delete(id: Str) {
  own_save.delete(id)
  save()
}

// This also saves whatever there was no room for earlier, in any grove.
fn save() {
  own_save.save()
  bookmark.retry()
  nine_save.save()
}
