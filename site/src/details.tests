import random
import test_tabs { BrowserTab, css, role }
import ./entry { played_copy }
import ./player { enter, load_own, loaded, open_still, own_key, pick, saved_layout, saved_own }
import ./record
import ./rules/groves
import ./words

with test_tabs

const long_hint = "A hint can have up to 120 characters."
const bad_name = "A name needs 1 to 30 characters."

fn counts(tab: BrowserTab) -> List<Text> { tab.texts(css(".details .length")) }

test "a hint that's too long stays in its field to be trimmed, and a name is given up on closing" {
  set_time_limit(120s)
  tab = open_still()
  pick(tab, "Copy First reach")
  tab.click("Name and stock")
  tab.type(role(:field, "Hint"), "a".repeat(121))
  tab.press("tab")
  expect tab.value(role(:field, "Hint")) == "a".repeat(121) and player.notices(tab) == [long_hint]
  expect counts(tab) == ["11 of 30", "121 of 120"]
  enter(tab, "Twigs in stock", "4")
  expect tab.value(role(:field, "Hint")) == "a".repeat(121) and player.notices(tab) == [long_hint]
  expect saved_layout(tab).stock.twigs == 4 and saved_own(tab)?.design.hint == groves.all[0].hint

  for key in ["end", "backspace"] { tab.press_in(role(:field, "Hint"), key) }
  expect counts(tab)[1] == "120 of 120"
  tab.press("enter")
  expect player.notices(tab) == []
  enter(tab, "Name", "🦎".repeat(30))
  expect counts(tab)[0] == "30 of 30" and player.notices(tab) == []
  tab.type(role(:field, "Name"), "🦎".repeat(31))
  expect counts(tab)[0] == "31 of 30"
  tab.click("Close")
  tab.click("Name and stock")
  expect tab.value(role(:field, "Name")) == "🦎".repeat(30) and counts(tab)[0] == "30 of 30"
  tab.reload()
  expect player.brief(tab) == ["🦎".repeat(30), "a".repeat(120)]
}

// What a field should hold, and why that isn't the grove's.
data Typing { label: Text, kept: Text, shown: Text, reason: Text? = none }

// A flag is two characters.
const flag = "🇲🇬"

test "whatever is entered in any order, each text is the grove's or stays with its own reason" {
  set_time_limit(180s)
  tab = open_still()
  load_own(tab, played_copy(0, []).edited(:set_hint("")))
  for button in ["Edit", "Name and stock"] { tab.click(button) }
  offers: List<List<(Text, Text?)>> = [
    [
      ("", bad_name),
      ("  ", bad_name),
      ("{flag.repeat(15)}!", bad_name),
      (flag.repeat(15), none),
      ("A", none),
    ],
    [("{flag.repeat(60)}!", long_hint), (" ".repeat(121), long_hint), ("", none), ("Reach!", none)],
  ]

  var dice = random.new(1)
  var fields = [
    Typing { label: "Name", kept: "First reach", shown: "First reach" },
    Typing { label: "Hint", kept: "", shown: "" },
  ]

  for step in 0..40 {
    var stock_reason: Text? = none
    match dice.below(8) {
      0 => enter(tab, "Forks in stock", "{step % 31}")
      1 => {
        enter(tab, "Twigs in stock", "41")
        stock_reason = "The stock can have 0 to 40 twigs."
      }
      2 => {
        enter(tab, "Leaves in stock", "{step + 1}")
        for button in ["Close", "Name and stock"] { tab.click(button) }
        for edit field in fields { (field.shown, field.reason) = (field.kept, none) }
      }
      roll => {
        edit field = fields[roll % 2]
        others = offers[roll % 2].filter(offer => offer.0 != field.shown)
        (field.shown, field.reason) = others[dice.below(others.size)]
        if field.reason is none { field.kept = field.shown }
        tab.type(role(:field, field.label), field.shown)
        tab.press(if step % 2 == 0 { "enter" } else { "tab" })
      }
    }

    expect fields.map(it => tab.value(role(:field, it.label))) == fields.map(it => it.shown)
    expect player.notices(tab)
      == [fields[0].reason, fields[1].reason, stock_reason].filter_map(it => it)
    expect counts(tab)
      == ["{fields[0].shown.char_count()} of 30", "{fields[1].shown.char_count()} of 120"]
    expect saved_own(tab).map(it => [it.design.name, it.design.hint])
      == [fields[0].kept, fields[1].kept]
  }
}

test "a name that's refused since another tab got there first stays too, and can be entered again" {
  tab = open_still()
  load_own(tab, played_copy(0, []))
  for button in ["Edit", "Name and stock"] { tab.click(button) }
  newer = record.write(played_copy(0, [:place(:twig, 1, 0)]))
  tab.store(:local, own_key(loaded), newer, is_heard: false)
  enter(tab, "Name", "Mine")
  expect tab.value(role(:field, "Name")) == "Mine" and player.notices(tab) == [words.overtaken]
  tab.press("enter")
  expect saved_own(tab)?.design.name == "Mine" and player.notices(tab) == []
}

test "Name and stock opens with the maker's last refusal, and never shows a reason twice" {
  set_time_limit(120s)
  tab = open_still()
  load_own(tab, played_copy(0, []))
  for button in ["Edit", "Name and stock"] { tab.click(button) }
  enter(tab, "Name", "")
  for button in ["Close", "Name and stock"] { tab.click(button) }
  expect player.notices(tab) == [bad_name] and tab.value(role(:field, "Name")) == "First reach"
  enter(tab, "Name", " ")
  expect player.notices(tab) == [bad_name]

  for (perch, field, typed) in [(0, "Name", "Mine"), (1, "Twigs in stock", "4")] {
    newer = record.write(played_copy(0, [:place(:twig, perch, 0)]))
    tab.store(:local, own_key(loaded), newer, is_heard: false)
    tab.type(role(:field, field), typed)
    tab.press("tab")
    expect player.notices(tab) == [words.overtaken]
  }
}
