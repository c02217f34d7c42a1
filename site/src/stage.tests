import test_tabs { BrowserTab, css, role }
import ./player { notices, open_game, open_grove, win_first_grove }

with test_tabs

const screens = [
  (320, 568), (390, 800), (568, 320), (844, 390), (761, 521), (1024, 700), (1280, 800),
]

fn check_notices(tab: BrowserTab) {
  for (width, height) in screens {
    tab.resize(width, height)
    others = tab.bounding_boxes(css("button:not([role=alert] button)"))
    for notice in tab.bounding_boxes(role(:alert)) {
      expect notice.x >= 0.0 and notice.x + notice.width <= F64(width)
      expect notice.y >= 0.0 and notice.y + notice.height <= F64(height)
      expect not others.any(button => button.overlaps(notice))
    }
  }
}

test "no notice covers a button, whatever raised it and on any screen" {
  set_time_limit(120s)
  tab = open_game()
  tab.set_frame_rate(1)
  tab.set_storage_full(true)
  match each("a win", "another grove") {
    "a win" => win_first_grove(tab)
    else => open_grove(tab, 9)
  }

  check_notices(tab)
  tab.click("Dismiss")
  expect notices(tab) == []
}
