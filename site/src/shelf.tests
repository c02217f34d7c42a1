import random
import ./entry { played_copy }
import ./rules/design { Breach, Design, Layout, Ring }
import ./rules/moves { Move, Shortage, Stock }
import ./rules/spoilers

fn shelf_of(kept: Entry) -> Shelf { Shelf(Map.of([kept], it => ("a", copy it))) }
fn Shelf.do(edit self, revision: Revision) { expect @revise("a", revision, copy @entries["a"]) }

test "undoing an edit brings back the canopy, its Undo and the answer, and Redo clears them again" {
  won = played_copy(0, spoilers.answers[0])
  var mine = shelf_of(won)
  mine.do(:make(:move_tree(1, 450)))
  moved = copy mine.entries["a"]
  expect moved.answer() is none and not mine.history_in("a").can_undo([])
  mine.do(:undo)
  expect mine.entries["a"] == won and not mine.can_undo_edit("a") and mine.unsaved() == []
  mine.do(:redo)
  expect mine.entries["a"] == moved and not mine.can_redo_edit("a") and mine.unsaved() == ["a"]
}

fn Shelf.play(edit self, change: Change) { expect @make("a", change, copy @entries["a"]) }

test "an Undo or Redo of the stock that wouldn't cover the canopy is refused, and can be tried again" {
  var mine = shelf_of(played_copy(0, []))
  is_redo = each(false, true)
  mine.do(:make(:set_stock(:twig, if is_redo { 0 } else { 4 })))
  if is_redo { mine.do(:undo) }
  for perch in [0, 2, 3, 4][..if is_redo { 1 } else { 4 }] {
    mine.play(:play(:place(:twig, perch, 0)))
  }

  (before, revision) = (copy mine, if is_redo { Revision.redo } else { Revision.undo })
  expect mine.revise("a", revision, before.entries["a"]) fails Breach.canopy_needs(_)
  expect mine == before
  mine.play(:undo)
  mine.do(revision)
  expect mine.entries["a"].design.layout.stock.twigs == (if is_redo { 0 } else { 3 })
  expect mine.entries["a"].played.size == (if is_redo { 0 } else { 3 })
}

test "an edit that changes nothing leaves nothing to undo" {
  var mine = shelf_of(played_copy(0, []))
  mine.do(:make(:move_tree(1, 410)))
  expect not mine.can_undo_edit("a")
}

test "a tab loses a grove's Undo to another's move, and doesn't save over theirs" {
  var mine = shelf_of(played_copy(0, []))
  mine.do(:make(:set_hint("")))
  theirs = played_copy(0, [:place(:twig, 0, 0)])
  expect not mine.catch_up("a", theirs)
  expect not mine.can_undo_edit("a") and not mine.history_in("a").can_undo(theirs.played)
  expect mine.entries["a"] == theirs.edited(:set_hint(""))
}

test "another tab's change of stock keeps the play's Undo, and holds the next move to that stock" {
  seen = played_copy(0, spoilers.answers[0])
  var mine = shelf_of(seen)
  expect not mine.catch_up("a", seen.edited(:set_stock(:twig, 2)))
  expect mine.make("a", :play(:place(:twig, 0, 0)), seen) fails Shortage { tile: :twig, needed: 3 }
  expect mine.make("a", :undo, seen) and mine.entries["a"].played == seen.played[..1]
}

test "there's room for 50" {
  var mine = Shelf(Map())
  for i in 0..=50 { expect mine.add("{i}", played_copy(0, [])) == (i < 50) }
}

type Deed =
  | grow
  | start_over
  | undo_move
  | shift_ring(Bool)
  | restock(u8)
  | rename(Bool)
  | undo
  | redo
  | delete

// A tab may be unable to save, and hears nothing until it next acts.
data Turn { is_left: Bool, deed: Deed, has_room: Bool }

fn terrain_of(kept: Entry) -> Layout { Layout { ..kept.design.layout, stock: Stock {} } }

// Every place of the ring here is won by the same two twigs, so only this bookkeeping could tell
// their wins apart.
test "as two tabs edit and play, a canopy or an answer is only ever on the terrain it grew on" (
  turns: List<Turn>,
) {
  first = played_copy(0, [:place(:twig, 1, 0)])
  var tabs = [shelf_of(first), shelf_of(first)], stored: Entry? = first
  var grown: List<(Layout, List<Move>)> = [(terrain_of(first), first.played)]
  for turn in turns {
    edit tab = tabs[if turn.is_left { 0 } else { 1 }]
    seen = copy (tab.entries.get("a") else continue)
    was_deleted = stored is none
    _ = tab.catch_up("a", stored)
    twig = Move.place(:twig, if seen.played.is_empty() { 1 } else { 6 }, 0)
    is_done = match turn.deed {
      :grow if seen.played.size < 2 => tab.make("a", :play(twig), seen)
      :grow | :start_over => tab.make("a", :start_over, seen)
      :undo_move => tab.make("a", :undo, seen)
      :shift_ring(is_up) => {
        ring = Ring { ..seen.design.layout.rings[0], y: if is_up { 154 } else { 156 } }
        tab.revise("a", :make(:set_ring(0, ring)), seen)
      }
      :restock(count) => tab.revise("a", :make(:set_stock(:twig, count % 4)), seen)
      :rename(is_long) => tab.revise("a", :make(:set_name(if is_long { "AA" } else { "A" })), seen)
      :undo => tab.revise("a", :undo, seen)
      :redo => tab.revise("a", :redo, seen)
      :delete => {
        if turn.is_left { tab.remove("a") }
        false
      }
    } catch _ {
      false
    }

    if is_done and turn.deed == :grow { grown.push((terrain_of(seen), seen.played + [twig])) }
    if turn.has_room and tab.unsaved().has("a") {
      stored = tab.entries.get("a")
      tab.mark_saved("a")
    }

    expect not was_deleted or stored is none
    now = tab.entries.get("a") else continue
    expect now.played.is_empty() or grown.has((terrain_of(now), now.played))
    if now.best is some(win) { expect grown.has((terrain_of(now), win)) }

    // Every move here is a twig.
    expect max(now.played.size, now.best?.size else 0) <= now.design.layout.stock.twigs
  }
}

// All that a player could point to in a grove. Every win here has three tiles, and no move is
// wasted.
fn facts_of(kept: Entry) -> List<Text> {
  Design { name, hint, layout } = kept.design
  ring = "the ring at {layout.rings[0].y}"
  var facts: List<Text> = [
    "name {name}",
    "hint {hint}",
    "{layout.stock.twigs} twigs",
    "{layout.stock.forks} forks",
    ring,
  ]
  facts.push(if kept.played.is_empty() { "bare" } else { "{kept.played.size} grown with {ring}" })
  if kept.best is not none { facts.push("won with {ring}") }
  facts
}

// Moving the ring leaves the trees bare, and that's no work of its own.
fn unsaved_facts(mine: Entry, saved: Entry) -> List<Text> {
  is_moved = terrain_of(mine) != terrain_of(saved)
  facts_of(mine).filter(fact => not facts_of(saved).has(fact) and not (is_moved and fact == "bare"))
}

fn Shelf.act_at_random(edit self, edit dice: random.Rng) {
  seen = copy @entries["a"]
  (few, ring) = (dice.below(3), seen.design.layout.rings[0])
  twig = Move.place(:twig, if seen.played.is_empty() { 1 } else { 6 }, 0)
  _ = match dice.below(12) {
    0..=3 if seen.played.size < 2 => @make("a", :play(twig), seen)
    0..=3 => @make("a", :start_over, seen)
    4 => @make("a", :undo, seen)
    5 => @revise("a", :make(:set_ring(0, Ring { ..ring, y: 154 + few })), seen)
    6 => @revise("a", :make(:set_stock(:twig, i32(1 + few))), seen)
    7 => @revise("a", :make(:set_stock(:fork, i32(few))), seen)
    8 => @revise("a", :make(:set_name("{few}")), seen)
    9 => @revise("a", :make(:set_hint("{few}")), seen)
    10 => @revise("a", :undo, seen)
    else => @revise("a", :redo, seen)
  } catch _ {
    false
  }
}

test "as two tabs edit and play, each says that it has lost work just when it has" {
  var dice = random.new(u64(each(0..10))), stored = played_copy(0, [])
  var tabs = [shelf_of(stored), shelf_of(stored)], last_seen = [stored, stored]
  var (losses, rescues) = (0, 0)
  for _ in 0..400 {
    side = dice.below(2)
    edit tab = tabs[side]
    at_stake = unsaved_facts(tab.entries["a"], last_seen[side])

    // It would lose all of that if the grove were deleted.
    var bereft = copy tab
    expect bereft.catch_up("a", none) == not at_stake.is_empty()

    is_told = tab.catch_up("a", stored)
    expect is_told == at_stake.any(fact => not facts_of(tab.entries["a"]).has(fact))
    if is_told { losses += 1 }
    if not is_told and not at_stake.is_empty() and stored != last_seen[side] { rescues += 1 }

    for _ in 0..=dice.below(3) { tab.act_at_random(edit dice) }
    if dice.below(2) == 0 {
      stored = tab.entries["a"]
      tab.mark_saved("a")
    }

    last_seen[side] = stored
  }

  expect losses > 0 and rescues > 0
}
