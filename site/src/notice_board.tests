import test_tabs { css, role }
import ./player {
  grow_by_keys, open_game, open_grove, open_on, progress_key, saved_text, stock, win_first_grove,
}

with test_tabs

const bent_twig = `{"played":{"The way back":[{"place":["twig",4,61]},{"place":["twig",7,0]}]},"fewest_tiles":{"First reach":3}}`

test "a damaged grove is named until that's dismissed, and not again once the game has saved" {
  tab = open_on(bent_twig)
  news: List<Text> = [
    "Your save was damaged. A move or a record was lost in: The way back. Dismiss",
  ]
  expect player.notices(tab) == news and tab.is_visible("1. First reach, thrifty")
  tab.click("Dismiss")
  expect player.notices(tab) == []

  tab.reload()
  grow_by_keys(tab)
  open_grove(tab, "Thick and thin")
  expect player.notices(tab) == news
  tab.reload()
  expect player.notices(tab) == [] and tab.is_visible("1. First reach, thrifty")
}

test "a save that's cut short is said to be unreadable, and is set aside" {
  cut_short = `{"played":{"First re`
  tab = open_on(cut_short)
  expect player.notices(tab)
    == ["Your save couldn't be read, so every grove starts afresh. Dismiss"]
  expect stock(tab) == "3 0 0 0" and tab.count(css(".medal-unsolved")) == 9
  tab.click("Dismiss")
  grow_by_keys(tab)
  expect player.notices(tab) == [] and tab.stored(:local, "{progress_key}.unread") == cut_short
  tab.reload()
  expect player.notices(tab) == [] and stock(tab) == "2 0 0 0"
}

test "a first visit has no notice, but is told of damage that comes while it's open" {
  tab = open_game()
  expect player.notices(tab) == []
  tab.store(:local, progress_key, bent_twig, is_heard: each(true, false))
  grow_by_keys(tab)
  expect tab.has_text(role(:alert), "The way back")
}

test "one wrong letter in a name is reported and set aside, and the rest of the save is kept" {
  set_time_limit(120s)
  tab = open_game()
  win_first_grove(tab)
  open_grove(tab, "The way back")
  grow_by_keys(tab)
  (sound, torn, news, first_tray, first_medal) = each(
    (
      `"played":{"First reach"`,
      `"played":{"First reacx"`,
      "A move or a record was lost in: First reach. The game never wrote the name “First reacx”, so that was left out.",
      "3 0 0 0",
      "thrifty",
    ),
    (
      "fewest_tiles",
      "fewest_tilex",
      "Its stars couldn't be read. The game never wrote the name “fewest_tilex”, so that was left out.",
      "1 0 0 0",
      "unsolved",
    ),
  )

  damaged = saved_text(tab, progress_key).replace(sound, torn)
  tab.store(:local, progress_key, damaged, is_heard: false)
  tab.reload()
  expect player.notices(tab) == ["Your save was damaged. {news} Dismiss"]
  expect stock(tab) == "5 0 1 0" and tab.is_visible("1. First reach, {first_medal}")
  open_grove(tab, "First reach")
  expect stock(tab) == first_tray

  open_grove(tab, "The way back")
  grow_by_keys(tab)
  tab.reload()
  expect player.notices(tab) == [] and stock(tab) == "4 0 1 0"
  expect tab.stored(:local, "{progress_key}.replaced") == damaged
}
