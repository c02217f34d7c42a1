import json
import test_tabs { BrowserTab, css, role }
import ./player {
  grow_by_keys, open_game, open_grove, progress_key, saved_text, stock, win_first_grove,
}
import ./rules/groves

with test_tabs

const screens = [
  (320, 568), (390, 800), (568, 320), (844, 390), (761, 521), (1024, 700), (1280, 800),
]

fn check_notices(tab: BrowserTab) {
  for (width, height) in screens {
    tab.resize(width, height)
    others = tab.bounding_boxes(css("button:not([role=alert] button)"))
    for notice in tab.bounding_boxes(role(:alert)) {
      expect notice.x >= 0.0 and notice.x + notice.width <= F64(width)
      expect notice.y >= 0.0 and notice.y + notice.height <= F64(height)
      expect not others.any(button => button.overlaps(notice))
    }
  }
}

test "no notice covers a button, whatever raised it and on any screen" {
  set_time_limit(120s)
  tab = open_game()
  tab.set_frame_rate(1)
  tab.set_storage_full(true)
  match each("a win", "another grove") {
    "a win" => win_first_grove(tab)
    else => open_grove(tab, "Wild wood")
  }

  check_notices(tab)
  tab.click("Dismiss")
  expect player.notices(tab) == []
}

fn open_on(saved: Str) -> BrowserTab {
  tab = open_game()
  tab.store(:local, progress_key, saved, is_heard: false)
  tab.reload()
  tab
}

const bent_twig = `{"played":{"The way back":[{"place":["twig",4,61]},{"place":["twig",7,0]}]},"fewest_tiles":{"First reach":3}}`

test "a damaged grove is named until that's dismissed, and not again once the game has saved" {
  tab = open_on(bent_twig)
  news: List<Text> = [
    "Your save was damaged. A move or a record was lost in: The way back. Dismiss",
  ]
  expect player.notices(tab) == news and tab.is_visible("1. First reach, thrifty")
  tab.click("Dismiss")
  expect player.notices(tab) == []

  tab.reload()
  grow_by_keys(tab)
  open_grove(tab, "Thick and thin")
  expect player.notices(tab) == news
  tab.reload()
  expect player.notices(tab) == [] and tab.is_visible("1. First reach, thrifty")
}

test "a save that's cut short is said to be unreadable, and is set aside" {
  cut_short = `{"played":{"First re`
  tab = open_on(cut_short)
  expect player.notices(tab)
    == ["Your save couldn't be read, so every grove starts afresh. Dismiss"]
  expect stock(tab) == "3 0 0 0" and tab.count(css(".medal-unsolved")) == 9
  tab.click("Dismiss")
  grow_by_keys(tab)
  expect player.notices(tab) == [] and tab.stored(:local, "{progress_key}.unread") == cut_short
  tab.reload()
  expect player.notices(tab) == [] and stock(tab) == "2 0 0 0"
}

test "a first visit has no notice, but is told of damage that comes while it's open" {
  tab = open_game()
  expect player.notices(tab) == []
  tab.store(:local, progress_key, bent_twig, is_heard: each(true, false))
  grow_by_keys(tab)
  expect tab.has_text(role(:alert), "The way back")
}

test "the longest notice and another fit together, clear of the buttons" {
  set_time_limit(120s)
  records = Map.of(groves.all, puzzle => (puzzle.name, "torn"))
  tab = open_on(json.fill(`{"fewest_tiles": ?}`, records))
  tab.set_frame_rate(1)
  tab.set_storage_full(true)
  grow_by_keys(tab)
  expect player.notices(tab).size == 2
  check_notices(tab)
}

test "no notice covers a button of a made grove, in the maker or in play" {
  set_time_limit(120s)
  tab = player.open_still()
  tab.set_storage_full(true)
  player.pick(tab, "Copy The grand tour")
  tab.visit("/#grove=torn")
  expect player.notices(tab).size == 2
  check_notices(tab)
  tab.click("Play")
  check_notices(tab)
}

test "one wrong letter in a name is reported and set aside, and the rest of the save is kept" {
  set_time_limit(120s)
  tab = open_game()
  win_first_grove(tab)
  open_grove(tab, "The way back")
  grow_by_keys(tab)
  (sound, torn, news, first_tray, first_medal) = each(
    (
      `"played":{"First reach"`,
      `"played":{"First reacx"`,
      "A move or a record was lost in: First reach. The game never wrote the name “First reacx”, so that was left out.",
      "3 0 0 0",
      "thrifty",
    ),
    (
      "fewest_tiles",
      "fewest_tilex",
      "Its stars couldn't be read. The game never wrote the name “fewest_tilex”, so that was left out.",
      "1 0 0 0",
      "unsolved",
    ),
  )

  damaged = saved_text(tab, progress_key).replace(sound, torn)
  tab.store(:local, progress_key, damaged, is_heard: false)
  tab.reload()
  expect player.notices(tab) == ["Your save was damaged. {news} Dismiss"]
  expect stock(tab) == "5 0 1 0" and tab.is_visible("1. First reach, {first_medal}")
  open_grove(tab, "First reach")
  expect stock(tab) == first_tray

  open_grove(tab, "The way back")
  grow_by_keys(tab)
  tab.reload()
  expect player.notices(tab) == [] and stock(tab) == "4 0 1 0"
  expect tab.stored(:local, "{progress_key}.replaced") == damaged
}
