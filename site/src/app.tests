import test_tabs { css }
import ./player { has_chameleon, has_wood, open_game }

with test_tabs

test "the page opens on the first grove, with its boughs drawn and the chameleon at home" {
  tab = open_game()
  expect tab.texts(css(".brief h2")) == ["1. First reach"]
  expect has_wood(tab, 358.0, 262.0) and not has_wood(tab, 358.0, 240.0)
  expect has_chameleon(tab, -84.0, 209.0) and not has_chameleon(tab, 102.0, 123.0)
}

test "random use never breaks the page" {
  set_time_limit(120s)
  tab = open_game()
  tab.set_frame_rate(2)
  tab.run_random_steps(60)
}
