// Finds the fit that's shown with "Light to dark" ticked. The search saves slots by grouping colors
// in ways that can't always be ordered, so if that leaves a palette out, they're grouped afresh.
import ../rules/colors { Picture }
import ../rules/fit { Fit }
import ../rules/grid
import ../rules/lightness
import ../rules/tileset { Palette, Tileset }
import ./packing
import ./planning
import ./reordering

// Palettes that have the scene's colors, and the numbers of those that the locks allow in order.
data Grouping { palettes: List<Palette>, orderable: List<Int> }

pub fn light_to_dark(found: Fit) -> Fit {
  claim result.marks_no_more_than(found)

  var best = reordering.light_to_dark(found)
  if are_in_order(orderable(found), best.tileset) or lacks_slots(found) { return best }

  // If the slots are too few to order them all, the locked ones come first.
  grouping = group(found)
  locked = grouping.orderable.filter(number => number < found.locks.tileset.palettes.size)
  for wanted in Set.of([grouping.orderable, locked]) {
    if are_in_order(wanted, best.tileset) { break }
    plan = planning.plan_in_order(found, grouping.palettes, wanted) else continue
    next = reordering.light_to_dark(Fit(found.scene, found.limits, plan, found.locks))
    if next.marks_no_more_than(found) and disorder(next) < disorder(best) { best = next }
  }

  best
}

// The palettes that aren't locked, or were locked in order.
fn orderable(found: Fit) -> List<Int> {
  grid.numbers(found.limits.palettes).filter(it => are_in_order([it], found.locks.tileset))
}

// A palette that isn't listed is empty, and so is in order.
fn are_in_order(numbers: [Int], tileset: Tileset) -> Bool {
  numbers.all(it => it >= tileset.palettes.size or lightness.is_ordered(tileset.palettes[it]))
}

// How many of the locked palettes are out of order, and how many in all.
fn disorder(shown: Fit) -> (Int, Int) {
  locked = shown.tileset.palettes.first_items(shown.locks.tileset.palettes.size)
  (locked.count(palette => not lightness.is_ordered(palette)), shown.unordered_count())
}

fn home_of(block: Picture, found: Fit) -> Int? {
  found.tileset.palettes.find_where(palette => palette.has_all(block.items))
}

fn lacks_slots(found: Fit) -> Bool {
  found.unfitted_cells().any(cell => {
    home_of(found.limits.block(found.scene, cell.x, cell.y), found) is not none
  })
}

// Where the search has given a locked palette a color that's too light to go last, the colors are
// packed again without that. If some then have no room, those palettes give in, one at a time.
fn group(found: Fit) -> Grouping {
  (limits, locked) = (found.limits, found.locks.tileset.palettes)
  blocks = limits.blocks(found.scene).items.filter(block => home_of(block, found) is not none)
  var kept = orderable(found)
  while kept.any(number => found.is_held_by_locks(number)) {
    ceilings = List.filled_by(locked.size, number => {
      if kept.has(number) { locked[number].colors().last() } else { none }
    })

    groups = packing.pack(blocks, limits, locked, ceilings)
    palettes = packing.palettes_of(groups, limits, locked)
    homeless = blocks.filter(block => not palettes.any(palette => palette.has_all(block.items)))
    if homeless.is_empty() { return Grouping { palettes, orderable: kept } }
    neediest = kept.filter(number => found.is_held_by_locks(number)).max_by(number => {
      homeless.count(block => found.tileset.palettes[number].has_all(block.items))
    })

    kept.retain(number => number != neediest)
  }

  palettes = List.filled_by(limits.palettes, number => {
    (found.tileset.palettes.get(number) else Palette { entries: [] }).resized(limits.colors)
  })

  Grouping { palettes, orderable: kept }
}
