// Which cells each tile is for.
import ../rules/colors { Color, Picture }
import ../rules/fit { Fit }
import ../rules/grid { Point }
import ../rules/limits { Limits, max_slots }
import ../rules/tileset { Placement, Tile, Tileset }

// `picture` is the tile in the palette of its first whole cell, or else in the first palette that
// can draw it. If none can, it's in grays, which aren't colors to paint with.
pub data TileUse { key slot: Size, picture: Picture, is_gray: Bool, cells: List<Point> }

// The plan's tiles in order, including those that got no slot, up to as many as any console has.
pub fn tile_uses(fit: Fit, plan: Tileset) -> List<TileUse> {
  roomy = if plan.tiles.size <= fit.limits.slots {
    fit.cells
  } else {
    Fit(fit.scene, Limits { ..fit.limits, slots: max_slots }, plan).cells
  }

  var uses = Map<Size, List<(Point, Placement)>>()
  for slot in 0..fit.locks.tileset.tiles.size { uses[slot] = [] }
  for position, cell in fit.cells.items {
    placement = cell else roomy.items[position] else continue
    uses.get_or_insert(placement.slot, []).push((fit.cells.point_of(position), placement))
  }

  uses
    .map((slot, cells) => {
      drawn = picture_of(plan.tiles[slot], cells, fit)
      picture = drawn else in_grays(plan.tiles[slot])
      TileUse { slot, picture, is_gray: drawn is none, cells: cells.map(it => it.0) }
    })
    .sorted_by(use => use.slot)
}

// A cell at the edge may have a palette that lacks the tile's hidden colors.
fn picture_of(tile: Tile, cells: [(Point, Placement)], fit: Fit) -> Picture? {
  palettes = fit.tileset.palettes
  fullest = cells.min_by(((cell, _)) => {
    visible = fit.limits.visible(fit.scene.width, fit.scene.height, cell.x, cell.y)
    -visible.width * visible.height
  })

  if fullest is some((_, placement)) and palettes[placement.palette].decode(tile) is some(own) {
    return own
  }

  for palette in palettes {
    if palette.decode(tile) is some(picture) { return picture }
  }

  none
}

fn in_grays(tile: Tile) -> Picture {
  last = max(tile.items.max() else 0, 1)
  tile.map(position => Color(0x010101 * (0x30 + 0xa0 * position / last)))
}
