import ./aiming { Grip }
import ./rules/design { Layout, Ring, Stem, copy_of }
import ./rules/grove { Tree }
import ./rules/groves
import ./rules/limits
import ./rules/spoilers

// One of the nine, numbered from 0, with its tested answer.
pub fn sample(number: Size) -> Shared {
  made = copy_of(groves.all[number])
  Shared { design: made, answer: answers.direct(made.layout, spoilers.answers[number]) }
}

fn flaw_of(text: Str) -> Flaw? {
  _ = open(text) catch found { return found }
  none
}

test "a link to any of the nine opens as it was shared" {
  shared = sample(each(0..groves.all.size))
  expect open(write(shared)) == shared
}

test "a link that's cut short anywhere, or has any character changed, is damaged" {
  text = write(sample(0))
  for at in 0..text.size {
    other = if text[at] == 'A' { "B" } else { "A" }
    expect flaw_of(text[..at]) == :damaged
    expect flaw_of(text[..at] + other + text[at + 1..]) == :damaged
  }
}

// Links that have to be refused, each with its flaw.
pub fn flawed() -> List<(Text, Flaw)> {
  var poor = sample(0), crowded = sample(0), one_way = sample(1), easy = sample(0)
  poor.design.layout.stock.twigs = 1
  crowded.design.layout.trees =
    grove.trees_at([0, 410, 800, 1200]) + [Tree { species: :fig, x: 1600 }]
  one_way.answer = [:place(:twig, 6, -20), :place(:leaves, 7, 0)]
  easy.design.layout.stems[1].length = 220
  easy.answer = [:place(:twig, 0, 0)]
  whole = write(sample(0))
  [
    (whole[..whole.size - 10], :damaged),
    (write(poor), :bad_answer),
    (write(crowded), :breach(:tree_count)),
    (write(one_way), :bad_answer),
    (write(easy), :already_won),
  ]
}

test "a link that couldn't have been shared is refused, though it's whole" {
  for (text, flaw) in flawed() { expect flaw_of(text) == flaw }
}

// The wood on the home bough is no part of the trip, so the grove is won however that's turned.
test "a link opens just when a player can aim its answer, at every angle of a twig or a fork" {
  (tool, tile) = each((aiming.Tool.twig, moves.Tile.twig), (aiming.Tool.fork, moves.Tile.fork))
  aimed = List.filled_by(61, i => Grip { tool, limb: 0 }.nudged(i - 30).move())
  var shared = sample(0)
  shared.design.layout.stock.forks = 1
  for turn in -60..=60 {
    spare = Move.place(tile, 0, turn)
    shared.answer = spoilers.answers[0] + [spare]
    expect (flaw_of(write(shared)) is none) == aimed.has(spare)
  }
}

// No real grove has all of this at once.
test "the longest words, the largest numbers and the most moves add at most 2,000 characters" {
  layout = Layout {
    trees: grove.trees_at([0, 700, 1400, 2100]),
    stems: List.filled(30, Stem {
      root: :trunk(3, 520),
      turn: -150,
      length: 220,
      has_leaves: true,
      has_fruit: true,
    }),
    rings: List.filled(4, Ring { treat: :flies, tree: 3, x: 2300, y: 520 }),
    stock: limits.largest_stock,
  }

  // Every leaf and fruit comes off the ancient wood, and then the whole stock goes on.
  answer = List.filled(30 + 12 + 122, Move.place(:fork, 129, 60))
  made = Design { name: "🦎".repeat(30), hint: "🦎".repeat(120), layout }
  expect "#{write(Shared { design: made, answer })}".size <= 2000
}

// Links and saved designs are out in the world, so this text must open for good.
test "a link from the first release still opens" {
  expect open(
    "grove=k_esOoNgOv4-9YNCAQaD3zBwQj62S0ZpcnN0IHJlYWNoWF9BZGQgdHdvIHR3aWdzIHRvIHRoZSB0YW1hcmluZCdzIHRvcCBib3VnaC4gVGhlIGNoYW1lbGVvbidzIHdlaWdodCB3aWxsIGxvd2VyIHRoZW0gb250byB0aGUgZmlnLoTxOplB5HRx-aEEXlmLrfiyXdsBGRcCGJvApyWE-0arekyl8fwAAAMBpgW4LjFDxbVT1AH-wiOzABjXOE8YSAAAwiOzABiCGFUYWgAAwiOzARkJAThUGLkAAMIjswEZaAE4VxjXAADCI7MAGeUBGFQYrwAAwiOzARi-GEYYZAEAogJOc4utwBBwAMDxWxmaAUI8PA"
  ) == sample(0)
}
