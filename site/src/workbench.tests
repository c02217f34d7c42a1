import test_tabs { role }
import ./entry { played_copy }
import ./player { crossings, enter, load_own, open_still, pick, saved_layout, saved_own, select }
import ./rules/design

with test_tabs

test "each kind of part can be added, typed and removed" {
  set_time_limit(120s)
  tab = open_still()
  pick(tab, "New grove")
  tab.click("Add a limb")
  expect player.message(tab) == "Choose the bough or limb that it's to grow from."
  tab.click("Add a tree")
  enter(tab, "Right of the tamarind, mm", "800")
  tab.click("Add a bough")
  select(tab, "Side", "right")
  for (field, typed) in [("Down", "300"), ("Angle", "45"), ("Length", "120")] {
    enter(tab, field, typed)
  }

  tab.click("Add a limb")
  enter(tab, "Turn", "-25")
  tab.click(role(:checkbox, "Leaves"))
  tab.click("Add a ring")
  select(tab, "For", "flies")
  select(tab, "Belongs to", "fig")
  for (field, typed) in [("Right", "-200"), ("Down", "0")] { enter(tab, field, typed) }
  expect saved_layout(tab).trees.map(tree => tree.x) == [0, 450, 800]
  expect saved_layout(tab).stems[1..] == [
    Stem { root: :trunk(2, 300), turn: 45, length: 120 },
    Stem { root: :limb(1), turn: -25, length: 80, has_leaves: true },
  ]
  expect saved_layout(tab).rings[1] == Ring { treat: :flies, tree: 1, x: -200, y: 0 }

  tab.click("Remove")
  select(tab, "Part", "The jacaranda")
  tab.click("Remove")
  expect saved_layout(tab) == design.blank().layout
  tab.click("Undo the edit")
  expect saved_layout(tab).stems.size == 3
  tab.reload()
  tab.click("Edit")
  expect tab.is_disabled("Undo the edit") and tab.is_disabled("Redo the edit")
}

test "an edit that's refused gives its reason, changes nothing, and leaves the field as it was" {
  set_time_limit(120s)
  tab = open_still()
  pick(tab, "Copy First reach")
  before = saved_own(tab)
  refusals = [
    (
      "The fig",
      "Right of the tamarind, mm",
      "299",
      "Each tree has to be 300 to 700 mm right of the last.",
    ),
    ("Bough 1, tamarind", "Length", "221", "A limb has to be 40 to 220 mm long."),
    ("Bough 1, tamarind", "Length", "99999999999999999999", "A limb has to be 40 to 220 mm long."),
    ("Bough 1, tamarind", "Length", "90.5", "Type a whole number."),
    ("Bough 1, tamarind", "Length", "", "Type a whole number."),
    ("Bough 2, fig", "Angle", "-85", "A bough has to be 30° to 150° from straight up."),
    ("Ring 1, fig", "Down", "521", "Wood and rings have to stay 0 to 520 mm down."),
  ]

  for (part, field, typed, reason) in refusals {
    select(tab, "Part", part)
    shown = tab.value(role(:field, field))
    enter(tab, field, typed)
    expect player.message(tab) == reason and tab.value(role(:field, field)) == shown
  }

  tab.click("Remove")
  expect player.message(tab) == "A grove has one to four rings."
  select(tab, "Part", "Bough 2, fig")
  tab.click(role(:checkbox, "Fruit"))
  expect player.message(tab) == "The stock has to include all the fruit on the trees."
  expect not tab.is_checked(role(:checkbox, "Fruit"))

  tab.click("Name and stock")
  enter(tab, "Leaves in stock", "0")
  expect player.notices(tab) == ["The stock has to include all the leaves on the trees."]
  enter(tab, "Name", "")
  expect player.notices(tab) == ["A name needs 1 to 30 characters."]
  expect tab.value(role(:field, "Name")) == ""
  tab.click("Close")
  expect saved_own(tab) == before and tab.is_disabled("Undo the edit")
}

test "another tab's edit shows in the maker, and ends its Undo" {
  tab = open_still()
  load_own(tab, played_copy(0, []))
  other = open_still()
  tab.click("Edit")
  tab.click("Add a tree")
  other.click("Edit")
  select(other, "Part", "The jacaranda")
  other.click("Remove")
  select(other, "Part", "The fig")
  enter(other, "Right of the tamarind, mm", "450")
  expect crossings(tab)[0] == "From the tamarind to the fig: 135 mm short"
  expect tab.is_disabled("Undo the edit") and other.is_enabled("Undo the edit")
}

test "a refusal in the maker doesn't follow the player into play, or the other way round" {
  set_time_limit(120s)
  tab = open_still()
  pick(tab, "Copy First reach")
  select(tab, "Part", "Bough 1, tamarind")
  enter(tab, "Length", "221")
  expect player.message(tab) == "A limb has to be 40 to 220 mm long."
  tab.click("Play")
  expect player.message(tab) == "Drag out from a green bud to grow a twig."
  player.choose(tab, "prune")
  player.click_at(tab, 60.0, 127.0)
  expect player.message(tab) == "Ancient wood can't be cut or turned."
  tab.click("Edit")
  expect player.message(tab) == "The tamarind. Add a part, or choose one to drag or type."
}
