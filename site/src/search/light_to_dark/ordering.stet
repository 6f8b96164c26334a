// Finds the fit that's shown with "Light to dark" ticked, from the plain one that's shown without.
// It reorders the plain fit's palettes. But the search saves slots by grouping colors in ways that
// can't always be ordered, so if that leaves a palette out, it regroups the colors and replans.
import ../../rules/fit { Fit }
import ../../rules/lightness
import ../../rules/tileset { is_housed }
import ./regrouping
import ./reordering
import ./replanning

pub fn ordered_fit(plain: Fit) -> Fit {
  claim result.marks_no_more_than(plain)

  var best = reordering.reorder(plain)
  if has_in_order(best, regrouping.orderable(plain)) or lacks_slots(plain) { return best }

  // If the slots are too few to order them all, the locked ones come first.
  grouping = regrouping.regroup(plain)
  locked = grouping.orderable.filter(number => number < plain.locks.tileset.palettes.size)
  for wanted in Set.of([grouping.orderable, locked]) {
    if has_in_order(best, wanted) { break }
    plan = replanning.replan(plain, grouping.palettes, wanted) else continue
    next = reordering.reorder(Fit(plain.scene, plain.limits, plan, plain.locks))
    if next.marks_no_more_than(plain) and disorder(next) < disorder(best) { best = next }
  }

  best
}

fn has_in_order(shown: Fit, wanted: [Int]) -> Bool {
  not lightness.out_of_order(shown.tileset.palettes).any(number => wanted.has(number))
}

// How many of the locked palettes are out of order, and how many in all.
fn disorder(shown: Fit) -> (Int, Int) {
  numbers = lightness.out_of_order(shown.tileset.palettes)
  (numbers.count(number => number < shown.locks.tileset.palettes.size), numbers.size)
}

fn lacks_slots(plain: Fit) -> Bool {
  plain.unfitted_cells().any(cell => {
    is_housed(plain.limits.block(plain.scene, cell.x, cell.y), plain.tileset.palettes)
  })
}
