import json
import test_tabs { BrowserTab, becomes_true, wait }
import ./entry { played_copy }
import ./link { Shared }
import ./player {
  brief, choose, click_at, crossings, enter, enter_detail, fill_my_groves, in_list, listed,
  load_own, loaded, notices, open_grove, open_still, own_key, pick, play_copy, saved_own, select,
  stock, target, unwon, why_not_shared, win_first_grove,
}
import ./record
import ./rules/bending
import ./rules/groves
import ./rules/moves { Move }
import ./rules/spoilers

with test_tabs

fn address_of(shared: Shared) -> Text { "/#{link.write(shared)}" }

fn whole_save(tab: BrowserTab) -> List<(Text, Text?)> {
  tab.stored_keys(:local).sorted().map(key => (copy key, tab.stored(:local, key)))
}

test "a grove is won, shared, and won again in a fresh browser" {
  set_time_limit(120s)
  name = "Été 🦎 <b>"
  tab = open_still()
  pick(tab, "Copy First reach")
  enter_detail(tab, "Name", name)
  expect why_not_shared(tab) == unwon
  tab.click("Play")
  click_at(tab, -84.0, 209.0)
  win_first_grove(tab)
  expect target(tab) == ["★ Target: 4"] and why_not_shared(tab) is none
  choose(tab, "prune")
  click_at(tab, -140.0, 208.0)
  expect target(tab) == ["★ Target: 3"]
  tab.click("Start over")
  tab.reload()

  friend = open_still(player.share(tab), browser: "friend")
  expect brief(friend)[0] == name and stock(friend) == "3 0 0 0" and target(friend) == ["Target: 3"]
  expect crossings(friend)[0] == "From the tamarind to the fig: 127 mm short"
  expect not friend.is_visible("Edit") and tab.is_visible("Edit")
  win_first_grove(friend)
  expect listed(friend) == ["{name} received, thrifty"]
  expect [tab, friend].all(it => it.is_visible("1. First reach, unsolved"))
  expect player.share(friend) == player.share(tab)
}

test "an edit takes away the twigs, the star and Share, and Undo brings them back" {
  set_time_limit(120s)
  tab = open_still()
  load_own(tab, played_copy(0, spoilers.answers[0]))
  first_link = player.share(tab)
  tab.click("Edit")
  enter_detail(tab, "Hint", "Reach for it.")
  check_play(tab, "1 0 0 0", is_won: true)

  select(tab, "Part", "The fig")
  enter(tab, "Right of the tamarind, mm", "450")
  expect saved_own(tab)?.design.layout.rings[0].x == 575
  expect crossings(tab)[0] == "From the tamarind to the fig: 135 mm short"
  check_play(tab, "3 0 0 0", is_won: false)
  tab.click("Undo the edit")
  check_play(tab, "1 0 0 0", is_won: true)
  tab.click("Redo the edit")
  check_play(tab, "3 0 0 0", is_won: false)

  tab.click("Play")
  win_first_grove(tab)
  expect crossings(tab)[0] == "From the tamarind to the fig: 9 mm short"
  expect why_not_shared(tab) == unwon
  tab.visit(first_link)
  expect saved_own(tab)?.design.layout.trees[1].x == 410 and stock(tab) == "3 0 0 0"
  expect listed(tab) == ["First reach made here, unsolved", "First reach received, unsolved"]
}

// Goes from the maker to play, and back.
fn check_play(tab: BrowserTab, left: Str, is_won: Bool) {
  expect (why_not_shared(tab) is none) == is_won and (target(tab) == ["★ Target: 3"]) == is_won
  tab.click("Play")
  expect stock(tab) == left and tab.is_enabled("Undo") == is_won
  tab.click("Edit")
}

test "a grove that's won before any move can't be shared, even after one" {
  reason = "It's won before any move, so it can't be shared."
  tab = open_still()
  pick(tab, "Copy First reach")
  select(tab, "Part", "Bough 1, tamarind")
  enter(tab, "Length", "220")
  expect why_not_shared(tab) == reason
  tab.click("Play")
  expect brief(tab)[1] == "A round trip, with 1 tile on the trees!"
  click_at(tab, -84.0, 209.0)
  expect stock(tab) == "2 0 0 0" and why_not_shared(tab) == reason
}

test "a link that's refused raises a notice, and changes nothing" {
  set_time_limit(120s)
  tab = open_still()
  load_own(tab, played_copy(0, spoilers.answers[0]))
  before = whole_save(tab)
  reasons = [
    "That link is damaged or cut short, so it wasn't opened.",
    "That link's answer doesn't win its grove from its stock, so it wasn't opened.",
    "That link's grove breaks a limit, so it wasn't opened. A grove has two to four trees.",
    "That link's answer doesn't win its grove from its stock, so it wasn't opened.",
    "That link's grove is won before any move, so it wasn't opened.",
  ]

  for i, (text, _) in link.flawed() {
    tab.visit("/#{text}")
    expect notices(tab) == ["{reasons[i]} Dismiss"]
    expect whole_save(tab) == before and brief(tab)[0] == "First reach" and tab.address() == "/"
    tab.click("Dismiss")
  }

  tab.visit(address_of(link.sample(0)).replace("grove", "grave"))
  expect notices(tab) == ["{reasons[0]} Dismiss"]
}

test "a full list refuses a new link, and still opens one that it has" {
  tab = open_still(address_of(link.sample(0)))
  fill_my_groves(tab, 49)
  open_grove(tab, "The way back")
  before = whole_save(tab)
  tab.visit(address_of(link.sample(5)))
  expect notices(tab)
    == ["That link wasn't opened. My groves already has 50. Delete one to make room. Dismiss"]
  expect whole_save(tab) == before and brief(tab)[0] == "2. The way back"
  tab.visit(address_of(link.sample(0)))
  expect notices(tab) == [] and brief(tab)[0] == "First reach"
}

test "two groves with one name are kept apart, and a link returns to its own" {
  var other = link.sample(0)
  other.design.layout.stock.twigs = 4
  tab = open_still(address_of(link.sample(0)))
  tab.visit(address_of(other))
  expect stock(tab) == "4 0 0 0"
  pick(tab, in_list(1, "name"))
  win_first_grove(tab)
  open_grove(tab, "First reach")
  tab.close()

  again = open_still(address_of(link.sample(0)))
  expect stock(again) == "1 0 0 0" and again.is_visible("1. First reach, unsolved")
  expect listed(again) == ["First reach received, thrifty", "First reach received, unsolved"]
}

test "a link that two tabs open while storage is full is one grove, with either's star" {
  set_time_limit(120s)
  tab = open_still()
  other = open_still()
  for it in [tab, other] {
    it.set_storage_full(true)
    it.visit(address_of(link.sample(0)))
  }

  win_first_grove(tab)
  for it in [other, tab] {
    it.set_storage_full(false)
    player.grow_by_keys(it)
  }

  other.reload()
  expect listed(other) == ["First reach received, thrifty"]
}

test "the answer is shown with its trip, earns nothing, and gives back the canopy and Undo" {
  set_time_limit(180s)
  tab = open_still()
  load_own(tab, played_copy(5, spoilers.answers[5]))
  friend = open_still(player.share(tab), browser: "friend")
  tab.close()
  start = groves.all[5].start
  expect saved_own(friend)?.grove().start == start and target(friend) == ["Target: 4"]
  expect stock(friend) == "0 1 1 0"
  fruit = bending.pose(start, 0)[5].end
  click_at(friend, fruit.x, fruit.y + 29.0)
  expect stock(friend) == "0 1 1 1"
  before = whole_save(friend)

  friend.set_frame_rate(10)
  friend.click("Show the answer")
  expect brief(friend)[1] == "This is its maker's answer, with 4 tiles. Watching earns nothing."
  expect stock(friend) == "0 0 0 1" and friend.is_disabled("Undo")
  for key in ["ctrl+z", "6", "right", "enter"] { friend.press_in(player.canopy(), key) }
  click_at(friend, fruit.x, fruit.y)
  friend.click("Hurry")
  for said in [
    "It basks…",
    "It hides in the leaves, and takes aim…",
    "It's home again, and pink with pleasure.",
  ] {
    expect becomes_true(30s, () => player.message(friend) == said)
  }

  friend.set_frame_rate(1)
  friend.click("Leave the answer")
  expect stock(friend) == "0 1 1 1" and whole_save(friend) == before
  friend.click("Undo")
  expect stock(friend) == "0 1 1 0" and listed(friend) == ["Windfall received, unsolved"]
  friend.reload()
  expect listed(friend) == ["Windfall received, unsolved"]
  open_grove(friend, "The way back")
  friend.reload()
  expect brief(friend)[0] == "2. The way back"
}

test "another tab's edit ends a look at the answer" {
  tab = open_still()
  won = played_copy(5, spoilers.answers[5])
  load_own(tab, won)
  tab.click("Show the answer")
  wait(3s)
  tab.store(:local, own_key(loaded), record.write(won.edited(:remove(:stem(3)))))
  wait(2s)
  expect why_not_shared(tab) == unwon and tab.is_visible("Send it out") and notices(tab) == []
}

// The tested answer's wood is numbered from 11, and here it comes after 81 other limbs.
fn all_of_wild_wood() -> List<Move> {
  var played: List<Move> = [:place(:fork, 3, 0)]
  for i in 0..23 { played.push(:place(:fork, 11 + i, 0)) }
  for i in 0..33 { played.push(:place(:twig, 34 + i, 0)) }
  for i in 0..38 { played.push(:place(:leaves, 11 + i, 0)) }
  for i in 0..12 { played.push(:place(:fruit, 11 + i, 0)) }
  for i in 0..500 { played.push(:turn(91, i % 25 * 5 - 60)) }
  played + spoilers.answers[8].map(move => match move {
    :place(tile, perch, turn) if perch >= 11 => Move.place(tile, perch + 81, turn)
    else => move
  })
}

test "a link with the longest words and the whole stock adds at most 2,000 characters" {
  set_time_limit(120s)
  (name, hint) = ("🦎".repeat(30), "🦎".repeat(120))
  tab = open_still()
  load_own(tab, played_copy(8, all_of_wild_wood()).edited(:set_name(name)).edited(:set_hint(hint)))
  expect stock(tab) == "0 0 0 0" and target(tab) == ["★ Target: 122"]
  address = player.share(tab)
  expect address.size - "/".size <= 2000

  friend = open_still(address, browser: "friend")
  expect brief(friend) == [name, hint]
  expect stock(friend) == "40 30 40 12" and target(friend) == ["Target: 122"]
}

// Its one twig wins when it's turned by -2 degrees, and at no notch.
const unwinnable = "grove=F8iga4NgOv4-9YNBAYPfMHBCPrZDT2RkQITxOplB5HRx-aEEXlmLrfiyXdsAGNMYxMAv34T7Rqt6TKXx_AAAAQCiBbguMUPFtVPUAf7CI7MAGNc4TxhIAADCI7MAGIIYVRhaAACiAk5zi63AEHAAwPFbGZoBQTo"

test "a link whose answer nobody could have aimed is refused, even if there's another way to win" {
  tab = open_still("/#{unwinnable}")
  refusal = "That link's answer has an angle that no player can aim, so it wasn't opened. Dismiss"
  expect notices(tab) == [refusal] and listed(tab) == [] and whole_save(tab) == []
  tab.click("Dismiss")

  var crooked = link.sample(0)
  crooked.answer[0] = :place(:twig, 1, 1)
  tab.visit(address_of(crooked))
  expect notices(tab) == [refusal] and listed(tab) == []
  tab.visit(address_of(link.sample(0)))
  expect notices(tab) == [] and target(tab) == ["Target: 3"]
}

test "a grove that was received from such a link counts as damaged" {
  tab = open_still()
  saved = json.fill(
    `{"name":"Odd","design":?,"added":0,"best":null,"played":[],"history":{}}`,
    unwinnable,
  )
  tab.store(:local, own_key("odd"), saved, is_heard: false)
  tab.reload()
  expect listed(tab) == []
    and notices(tab) == [
      "Your save was damaged. The design of “Odd” couldn't be read, so that grove is gone. Dismiss",
    ]
}

test "Escape leaves the answer, and gives back the canopy and its Undo" {
  set_time_limit(120s)
  tab = open_still()
  play_copy(tab)
  win_first_grove(tab)
  tab.click("Start over")
  click_at(tab, -84.0, 209.0)
  tab.click("Show the answer")
  expect stock(tab) == "1 0 0 0" and tab.is_disabled("Undo")
  tab.press("escape")
  expect stock(tab) == "2 0 0 0"
  tab.click("Undo")
  expect stock(tab) == "3 0 0 0"
}

test "a copy of a received grove opens in the maker, with no answer and none of its play" {
  set_time_limit(120s)
  tab = open_still(address_of(link.sample(0)))
  win_first_grove(tab)
  pick(tab, in_list(1, "copy"))
  expect tab.is_visible("Name and stock") and why_not_shared(tab) == unwon
  expect listed(tab) == ["First reach received, thrifty", "First reach made here, unsolved"]
  tab.click("Play")
  expect stock(tab) == "3 0 0 0" and target(tab) == []
}
