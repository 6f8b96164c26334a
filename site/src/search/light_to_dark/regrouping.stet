// Groups a fit's colors into palettes that its locks allow to run from light to dark.
import ../../rules/fit { Fit }
import ../../rules/grid
import ../../rules/lightness
import ../../rules/tileset { Palette, all_palettes, is_housed }
import ../packing

// Palettes that have the scene's colors, and the numbers of those that the locks allow in order.
pub data Grouping { palettes: List<Palette>, orderable: List<Int> }

// The palettes that aren't locked, or were locked in order.
pub fn orderable(plain: Fit) -> List<Int> {
  locked_out_of_order = lightness.out_of_order(plain.locks.tileset.palettes)
  grid.numbers(plain.limits.palettes).filter(number => not locked_out_of_order.has(number))
}

// Where the search has given a locked palette a color that's too light to go last, the colors are
// packed again without that. If some then have no room, those palettes give in, one at a time.
pub fn regroup(plain: Fit) -> Grouping {
  (limits, locked) = (plain.limits, plain.locks.tileset.palettes)
  blocks =
    limits.blocks(plain.scene).items.filter(block => is_housed(block, plain.tileset.palettes))
  var kept = orderable(plain)
  while kept.any(number => plain.is_held_by_locks(number)) {
    ceilings = List.filled_by(locked.size, number => {
      if kept.has(number) { locked[number].colors().last() } else { none }
    })

    groups = packing.pack(blocks, limits, locked, ceilings)
    palettes = packing.palettes_of(groups, limits, locked)
    homeless = blocks.filter(block => not is_housed(block, palettes))
    if homeless.is_empty() { return Grouping { palettes, orderable: kept } }
    neediest = kept.filter(number => plain.is_held_by_locks(number)).max_by(number => {
      homeless.count(block => plain.tileset.palettes[number].has_all(block.items))
    })

    kept.retain(number => number != neediest)
  }

  Grouping { palettes: all_palettes(plain.tileset.palettes, limits), orderable: kept }
}
