import random
import test_tabs { BrowserTab }
import ./player { grow_by_keys, notices, open_game, open_grove, replant, saved_in, stock }
import ./rules/groves

with test_tabs

fn saved_twigs(tab: BrowserTab, grove: Size) -> Int {
  saved_in(tab).moves_in(groves.all[grove].name).count(move => move is :place(..))
}

// Each canopy is known by how many twigs it has.
test "as storage fills and empties, each move that has room saves all that nobody has overtaken" {
  set_time_limit(180s)
  tab = open_game()
  tab.set_frame_rate(1)
  var dice = random.new(2), here = 7, there = 8, rescues = 0
  var shown = List.filled(groves.all.size, 0), kept = List.filled(groves.all.size, 0)
  open_grove(tab, here + 1)
  for step in 0..70 {
    match dice.below(8) {
      0 | 1 => {
        (here, there) = (there, here)
        open_grove(tab, here + 1)
      }
      2 => {
        grove = if dice.below(2) == 0 { here } else { there }
        tab.set_storage_full(false)
        replant(tab, grove, step, true)
        (shown[grove], kept[grove]) = (1, 1)
      }
      roll => {
        tab.set_storage_full(false)
        if roll == 3 {
          replant(tab, there, step, false)
          (shown[there], kept[there]) = (1, 1)
        }

        is_full = dice.below(2) == 0
        if not is_full and shown[there] != kept[there] { rescues += 1 }
        tab.set_storage_full(is_full)
        grow_by_keys(tab)
        shown[here] += 1
        if not is_full { kept = copy shown }
        expect notices(tab).is_empty() != is_full
      }
    }

    expect stock(tab).starts_with("{groves.all[here].stock.twigs - shown[here]} ")
    expect [here, there].all(grove => saved_twigs(tab, grove) == kept[grove])
  }

  expect rescues > 0
}
