// The limits on a design, for the claims. The numbers are written out, so that they don't change
// with limits.stet. None of this is in the page.
import unicode
import ./bending
import ./design { Design, Layout, Stem }
import ./grove { Tree }
import ./vector { Vector }

pub spec fn is_within_limits(made: Design) -> Bool {
  not unicode.trim(made.name).is_empty()
    and made.name.char_count() <= 30
    and made.hint.char_count() <= 120
    and is_fair(made.layout)
}

pub spec fn is_fair(layout: Layout) -> Bool {
  are_fair_trees(layout.trees)
    and are_fair_stems(layout)
    and 1 <= layout.rings.size <= 4
    and (every ring in layout.rings { ring.tree < layout.trees.size })
    and is_fair_stock(layout)
    and is_in_its_room(layout)
}

pub spec fn are_fair_trees(trees: [Tree]) -> Bool {
  2 <= trees.size <= 4
    and trees[0].species == :tamarind
    and trees[0].x == 0
    and every i in 1..trees.size {
      300 <= trees[i].x - trees[i - 1].x <= 700
        and every j in 0..i { trees[j].species != trees[i].species }
    }
}

pub spec fn are_fair_stems(layout: Layout) -> Bool {
  stems = layout.stems
  1 <= stems.size <= 30
    and stems[0].root == :trunk(0, 215)
    and stems[0].turn == -80
    and stems[0].length == 72
    and every i, stem in stems { is_fair_stem(stem, i, layout.trees.size) }
}

spec fn is_fair_stem(stem: Stem, number: Int, tree_count: Int) -> Bool {
  40 <= stem.length <= 220 and match stem.root {
    :trunk(tree, down) => tree < tree_count and 0 <= down <= 520 and 30 <= stem.turn.abs() <= 150
    :limb(parent) => parent < number and stem.turn.abs() <= 60
  }
}

pub spec fn is_fair_stock(layout: Layout) -> Bool {
  layout.stock.twigs <= 40
    and layout.stock.forks <= 30
    and layout.stems.count(stem => stem.has_leaves) <= layout.stock.leaves <= 40
    and layout.stems.count(stem => stem.has_fruit) <= layout.stock.fruit <= 12
}

pub spec fn is_in_its_room(layout: Layout) -> Bool {
  last = layout.trees.last() else return false
  (every arc in bending.unbent(layout.start()) { is_inside(arc.end, last) })
    and every ring in layout.rings { is_inside(ring.center(), last) }
}

spec fn is_inside(place: Vector, last: Tree) -> Bool {
  -0.000001 <= place.y <= 520.0 + 0.000001
    and -200.0 - 0.000001 <= place.x <= F64(last.x + 200) + 0.000001
}
