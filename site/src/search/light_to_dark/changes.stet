// How the fit that's shown with the box ticked differs from the plain one.
import ../../rules/fit { Fit }
import ../../rules/grid
import ../../rules/limits { max_slots }
import ../../rules/tileset { Tileset, all_palettes }
import ../usage { TileUse }

pub data Changes {
  // How many palettes differ, and whether any has other colors, and not just another order.
  reordered_count: Int = 0,
  is_regrouped: Bool = false,

  // How many tiles the order added. Grouping the colors afresh may even have saved some.
  copy_count: Int = 0,
}

pub fn between(plain: Fit, shown: Fit) -> Changes {
  before = all_palettes(plain.tileset.palettes, plain.limits)
  after = all_palettes(shown.tileset.palettes, shown.limits)
  changed = grid.numbers(before.size).filter(number => before[number] != after[number])
  Changes {
    reordered_count: changed.size,
    is_regrouped: changed.any(it => before[it].colors().sorted() != after[it].colors().sorted()),
    copy_count: shown.tileset.tiles.size - plain.tileset.tiles.size,
  }
}

// The shown fit's tiles, and how many slots they need. One of the plan's that got no slot is needed
// while a cell still waits for it.
pub fn supply(plan: Tileset, plain: Fit, shown: Fit) -> (List<TileUse>, Int) {
  claim result.1 >= shown.tileset.tiles.size

  waiting = usage.tile_uses(plain, plan)
    .map(use => TileUse {
      ..use,
      cells: use.cells.filter(cell => shown.placement_at(cell) is none),
    })
    .filter(use => not use.cells.is_empty())
  unlisted_count = max(plan.tiles.size - max_slots, 0)
  tiles = usage.tile_uses(shown, shown.tileset) + waiting
  (tiles, shown.tileset.tiles.size + waiting.size + unlisted_count)
}
