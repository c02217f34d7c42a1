// What a maker can do to a design.
import ./design { Breach, Design, Layout, Ring, Stem }
import ./design_rules { is_within_limits }
import ./grove { Species, Tree }
import ./moves { Tile }
import ./trip

pub type Part = tree(Size) | stem(Size) | ring(Size)

// A typed number may be anything, but sums of these can't overflow.
pub type Number = i32

pub type Edit =
  | set_name(Text)
  | set_hint(Text)
  | set_stock(Tile, count: Number)
  | move_tree(Size, x: Number)
  | set_stem(Size, Stem)
  | set_ring(Size, Ring)
  | add_tree(x: Number)
  | add_stem(Stem)
  | add_ring(Ring)
  | remove(Part)

// The design after an edit. It fails with a Breach.
pub fn after(was: Design, change: Edit) -> Design {
  claim if succeeds { is_within_limits(result) }
  claim if succeeds and change is :set_name(_) | :set_hint(_) { result.layout == was.layout }
  claim if succeeds and change is :set_stock(tile, count) {
    result.layout.has_terrain_of(was.layout) and every other: Tile {
      result.layout.stock.total(other)
        == (if other == tile { Int(count) } else { Int(was.layout.stock.total(other)) })
    }
  }

  var now = was
  match change {
    :set_name(name) => now.name = name
    :set_hint(hint) => now.hint = hint
    :set_stock(tile, count) => set_stock(edit now.layout.stock, tile, count)
    :move_tree(tree, x) => move_tree(edit now.layout, tree, x)
    :set_stem(number, stem) => now.layout.stems[number] = stem
    :set_ring(number, ring) => now.layout.rings[number] = ring
    :add_tree(x) => add_tree(edit now.layout.trees, x)
    :add_stem(stem) => now.layout.stems.push(stem)
    :add_ring(ring) => now.layout.rings.push(ring)
    :remove(:tree(tree)) => remove_tree(edit now.layout, tree)
    :remove(:stem(stem)) => remove_stem(edit now.layout, stem)
    :remove(:ring(ring)) => _ = now.layout.rings.remove(ring)
  }

  if now.breach() is some(found) { fail found }
  now
}

fn set_stock(edit stock: moves.Stock, tile: Tile, typed: Number) {
  count = Size.of(typed) else fail Breach.stock_size(tile)
  match tile {
    :twig => stock.twigs = count
    :fork => stock.forks = count
    :leaves => stock.leaves = count
    :fruit => stock.fruit = count
  }
}

// Wood is measured from its trunk, so only the rings have to be moved.
fn move_tree(edit layout: Layout, tree: Size, x: Number) {
  claim layout.stems == old layout.stems
  claim layout.trees.size == old layout.trees.size and layout.rings.size == old layout.rings.size
  claim every i, was in old layout.trees {
    layout.trees[i].species == was.species
      and layout.trees[i].x == (if i == tree { Int(x) } else { was.x })
  }

  // Each ring is as far from its own tree as it was.
  claim every i, was in old layout.rings {
    now = layout.rings[i]
    (now.treat, now.tree, now.y) == (was.treat, was.tree, was.y)
      and now.x == was.x + (if was.tree == tree { x - (old layout.trees)[tree].x } else { 0 })
  }

  shift = x - layout.trees[tree].x
  layout.trees[tree].x = x
  for edit ring in layout.rings {
    if ring.tree == tree { ring.x += shift }
  }
}

fn add_tree(edit trees: List<Tree>, x: Number) {
  unused = Species.all.first_where(species => not trees.any(tree => tree.species == species))
  trees.push(Tree { species: unused else fail Breach.tree_count, x })
}

fn remove_tree(edit layout: Layout, tree: Size) {
  if tree == 0 { fail Breach.first_tree }
  layout.stems = without(layout.stems, layout.start().limbs.map(limb => limb.tree == tree))
  layout.rings.retain(ring => ring.tree != tree)
  _ = layout.trees.remove(tree)
  for edit stem in layout.stems {
    if stem.root is :trunk(other, down) and other > tree { stem.root = :trunk(other - 1, down) }
  }

  for edit ring in layout.rings {
    if ring.tree > tree { ring.tree -= 1 }
  }
}

fn remove_stem(edit layout: Layout, stem: Size) {
  if stem == trip.home { fail Breach.home_bough }
  start = layout.start()
  layout.stems =
    without(layout.stems, List.filled_by(start.limbs.size, i => start.carries(stem, i)))
}

// Each stem that's left still grows on the same one, whose number may have changed.
fn without(stems: [Stem], is_gone: [Bool]) -> List<Stem> {
  var kept = List<Stem>(), new_numbers = List<Size>()
  for i, stem in stems {
    new_numbers.push(kept.size)
    if is_gone[i] { continue }
    root = if stem.root is :limb(parent) {
      design.Root.limb(new_numbers[parent])
    } else {
      stem.root
    }

    kept.push(Stem { ..stem, root })
  }

  kept
}
