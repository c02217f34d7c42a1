import ./entry { detour, played_copy }
import ./rules/groves
import ./rules/spoilers

fn won() -> Entry { played_copy(0, spoilers.answers[0]) }

fn with_part(kept: Entry, part: Str, value: Str?) -> Text {
  var tree = json.Tree.read_json(write(kept)) else panic("a record is JSON")
  if value is none { return tree.json().replace("\"{part}\"", "\"torn\"") }
  expect tree.put(part, json.Tree.read_json(value else "") else panic("the value is JSON"))
  tree.json()
}

test "a made or a received grove reads back as it was written" {
  number = each(0..groves.all.size)
  var got = Entry.received(link.sample(number), 7)
  got.make(:play(spoilers.answers[number][0]))
  got.make(:undo)
  for kept in [played_copy(number, []), played_copy(number, spoilers.answers[number]), got] {
    expect read(write(kept)) == (some(kept), none)
  }
}

test "a design that's damaged, or that breaks a limit, is lost with its grove" {
  var far = won().design
  far.layout.trees[1].x = 701
  sealed = link.write(Shared { design: won().design, answer: [] })
  designs: List<Text> = [
    sealed[..sealed.size - 1],
    sealed[..40] + "AAAA" + sealed[44..],
    link.write(Shared { design: far, answer: [] }),
    link.write(Shared { design: won().design, answer: [:place(:twig, 1, 0)] }),
  ]

  for text in designs.map(it => json.quote(it)) + ["null", "7"] {
    expect read(with_part(won(), "design", text)) == (none, some(:design("First reach")))
  }

  expect read(each("", "[]", write(won())[..300])) == (none, some(:design(none)))
}

test "a bad move costs that move and the Undo, and not the star" {
  bad = each(`{"prune":99}`, `{"place":["twig",1,61]}`, `{"turn":[6,2]}`, "null")
  var kept = won()
  kept.set_moves([:place(:twig, 1, 0)], History())
  expect read(with_part(won(), "played", `[{"place":["twig",1,0]},` + bad + "]"))
    == (some(kept), some(:grove("First reach")))
}

test "moves that date from a larger stock are all kept, with their Undo" {
  var kept = played_copy(0, []).edited(:set_stock(:twig, 2))
  kept.set_moves(detour, played_copy(0, detour).history)
  expect read(write(kept)) == (some(kept), none)
}

test "a canopy that overdraws the stock loses the moves that do" {
  played = won().played + [Move.place(:twig, 0, 0), :place(:twig, 4, 0), :place(:fork, 2, 0)]
  var kept = won()
  kept.set_moves(played[..3], History())
  expect read(with_part(won(), "played", json.encode(played)))
    == (some(kept), some(:grove("First reach")))
}

test "an answer that doesn't win or can't be aimed is lost, and the canopy is kept" {
  crooked = `[{"place":["twig",1,1]},{"place":["twig",6,0]}]`
  bad: Str? = each(some(`[{"place":["twig",1,0]}]`), some(crooked), some("3"), none)
  var kept = won().unplayed()
  kept.set_moves(won().played, won().history)
  expect read(with_part(won(), "best", bad)) == (some(kept), some(:grove("First reach")))
}

test "an Undo that can't be read is dropped and reported" {
  var kept = won()
  kept.set_moves(won().played, History())
  expect read(with_part(won(), "history", each(some("3"), none)))
    == (some(kept), some(:grove("First reach")))
}

test "a wrong letter in any name is reported, and costs only what's under it" {
  var busy = won()
  busy.make(:start_over)
  for change in mishaps.busy_play { busy.make(change) }
  for (text, name) in mishaps.misspellings(write(busy)) {
    (readable, lost) = read(text)
    expect lost is not none
    expect (readable is none) == (name == "design" or name.starts_with("grove="))
    kept = readable else continue
    expect kept.design == busy.design and read(write(kept)) == (some(kept), none)
    match name {
      "played" => expect kept.best == busy.best
      "best" => expect (kept.played, kept.history) == (busy.played, busy.history)
      "place" | "twig" => expect kept.played == busy.played or kept.best == busy.best
      else => expect (kept.played, kept.best) == (busy.played, busy.best)
    }
  }
}

test "a name that's added anywhere is reported, and costs nothing" {
  start = each(`{"name"`, `{"earlier"`, `{"kept"`)
  (kept, lost) = read(write(won()).replace(start, "\{\"extra\":3,{start[1..]}"))
  expect kept == won() and lost is not none
}
