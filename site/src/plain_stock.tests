// A slow model of a grove whose stock changes as it's played. It keeps whole canopies, and so never
// has to replay a move.
import random
import ./entry { Entry, played_copy }
import ./history { Change }
import ./link
import ./record
import ./rules/answers { grown_by }
import ./rules/canopy { Canopy }
import ./rules/groves
import ./rules/moves { Move, Stock, Tile }
import ./rules/spoilers
import ./rules/trip
import ./shelf { Revision, Shelf }

// The counts of twigs, forks, leaves and fruit.
fn tiles_on(grown: Canopy) -> List<Int> {
  [
    grown.limbs.count(limb => limb.wood == :twig),
    grown.limbs.count(limb => limb.wood == :right_prong),
    grown.limbs.count(limb => limb.has_leaves),
    grown.limbs.count(limb => limb.has_fruit),
  ]
}

fn covers(stock: [Int], grown: Canopy) -> Bool {
  [0, 1, 2, 3].all(i => tiles_on(grown)[i] <= stock[i])
}

fn counts_of(stock: Stock) -> List<Int> { [stock.twigs, stock.forks, stock.leaves, stock.fruit] }

data Timeline<T> { versions: List<T>, at: Int = 0 }

fn Timeline.now(self) -> read T { @versions[@at] }

fn Timeline.go_to(edit self, take version: T) {
  @versions.truncate(@at + 1)
  @versions.push(version)
  @at += 1
}

data Model {
  start: Canopy,
  stocks: Timeline<List<Int>>,
  canopies: Timeline<Canopy>,
  answer: Canopy,
}

fn Model.allows(self, stock: [Int]) -> Bool {
  [@start, @canopies.now(), @answer].all(grown => covers(stock, grown))
}

// Each of these does one thing to the model and to the shelf, and expects them to agree on whether
// it's allowed.
fn Model.restock(edit self, edit mine: Shelf, tile: Size, count: Int) {
  var stock: List<Int> = @stocks.now()
  stock[tile] = count
  is_allowed = count <= [40, 30, 40, 12][tile] and @allows(stock)
  if is_allowed and stock != @stocks.now() { @stocks.go_to(stock) }
  expect revise(edit mine, :make(:set_stock(Tile.all[tile], i32(count)))) == is_allowed
}

fn Model.step_edits(edit self, edit mine: Shelf, by: Int) {
  is_allowed = @allows(@stocks.versions.get(@stocks.at + by) else return)
  if is_allowed { @stocks.at += by }
  expect revise(edit mine, if by < 0 { :undo } else { :redo }) == is_allowed
}

fn Model.step_moves(edit self, edit mine: Shelf, by: Int) {
  is_allowed = covers(@stocks.now(), @canopies.versions.get(@canopies.at + by) else return)
  if is_allowed { @canopies.at += by }
  expect make(edit mine, if by < 0 { :undo } else { :redo }) == is_allowed
}

// As on the page, a move that the rules refuse never gets as far as the shelf.
fn Model.play(edit self, edit mine: Shelf, move: Move, spots: [trip.Spot]) {
  grown = moves.after(@canopies.now(), move, mine.entries["a"].design.layout.stock) catch _ {
    return
  }

  is_won = trip.round_trip(grown, spots) is not none
  if is_won and tiles_on(grown).sum() < tiles_on(@answer).sum() { @answer = grown }
  @canopies.go_to(grown)
  expect make(edit mine, :play(move))
}

fn revise(edit mine: Shelf, revision: Revision) -> Bool {
  mine.revise("a", revision, copy mine.entries["a"]) catch _ { false }
}

fn make(edit mine: Shelf, change: Change) -> Bool {
  mine.make("a", change, copy mine.entries["a"]) catch _ { false }
}

fn Model.check(self, kept: Entry) {
  layout = kept.design.layout
  expect counts_of(layout.stock) == @stocks.now()
    and grown_by(layout, kept.played) == @canopies.now()
  expect kept.target() == tiles_on(@answer).sum()
  expect record.read(record.write(kept)) == (some(kept), none)
  opened = link.open(link.write(kept.shared() else panic("it's been won")))
  expect opened.design == kept.design
    and moves.replay(@start, opened.answer, layout.stock) == @answer
}

test "through any play, restocking and Undo, a grove, its save and its link agree with the model" {
  set_time_limit(120s)
  (number, seed) = (each(0, 5), each(0..10))
  puzzle = groves.all[number]
  var dice = random.new(u64(seed)), mine = Shelf(Map.of(["a"], id => (id, played_copy(number, []))))
  var model = Model {
    start: puzzle.start,
    stocks: Timeline { versions: [counts_of(puzzle.stock)] },
    canopies: Timeline { versions: [puzzle.start] },
    answer: moves.replay(puzzle.start, spoilers.answers[number], puzzle.stock),
  }

  for move in spoilers.answers[number] { model.play(edit mine, move, puzzle.spots) }
  for _ in 0..200 {
    (tile, limb) = (dice.below(4), dice.below(model.canopies.now().limbs.size))
    by = if dice.below(3) == 0 { 1 } else { -1 }
    match dice.below(16) {
      0..=2 => model.play(edit mine, :place(Tile.all[tile], limb, 0), puzzle.spots)
      3..=5 => model.play(edit mine, :prune(limb), puzzle.spots)
      6..=8 => model.step_moves(edit mine, by)
      9..=12 => model.restock(
        edit mine,
        tile,
        tiles_on(model.canopies.now())[tile] + [-1, 0, 0, 2, 12][dice.below(5)],
      )
      13 | 14 => model.step_edits(edit mine, by)
      else => {
        model.canopies.go_to(puzzle.start)
        expect make(edit mine, :start_over)
      }
    }

    model.check(mine.entries["a"])
  }
}
