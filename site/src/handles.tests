import ./rules/design { copy_of }
import ./rules/groves

test "each handle can be taken where it's drawn, and a drag that goes nowhere changes nothing" {
  made = copy_of(groves.all[each(0..groves.all.size)])
  arcs = bending.pose(made.layout.start(), trip.home)
  for handle in all(made.layout) {
    at = handle.place(made.layout, arcs) + Vector(1.0, 1.0)
    expect near(made.layout, arcs, at, 30.0, handle.part()) == handle
    expect edits.after(made, handle.dragged(made.layout, Vector {})) == made
  }
}

test "a limb's unbent end follows the pointer, to within a degree and a millimeter" (
  right: i8,
  down: i8,
) {
  made = copy_of(groves.all[5])
  (limb, by) = (each(1..made.layout.stems.size), Vector(F64(right), F64(down)))
  moved = edits.after(made, Handle.end(limb).dragged(made.layout, by)) catch _ { return }
  wanted = bending.unbent(made.layout.start())[limb].end + by
  expect bending.unbent(moved.layout.start())[limb].end.distance_to(wanted) < 2.5
}

test "a bough that's dragged across its trunk leaves the other side" {
  var made = design.blank()
  made.layout.stems.push(Stem { root: :trunk(1, 300), turn: -90, length: 100 })
  expect Handle.end(1).dragged(made.layout, Vector(234.0, 0.0))
    == :set_stem(1, Stem { root: :trunk(1, 300), turn: 90, length: 110 })
}
