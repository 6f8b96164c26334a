// Which cells each tile is for.
import ../rules/colors { Picture }
import ../rules/fit { Fit }
import ../rules/grid { Point }
import ../rules/limits { Limits, max_slots }
import ../rules/tileset { Placement, Tileset }

// `picture` is the tile in the palette of its first whole cell, if it has one.
pub data TileUse { key slot: Size, picture: Picture, cells: List<Point> }

// The plan's tiles in order, including those that got no slot, up to as many as any console has.
pub fn tile_uses(fit: Fit, plan: Tileset) -> List<TileUse> {
  roomy = Fit(fit.scene, Limits { ..fit.limits, slots: max_slots }, plan)
  var uses = Map<Size, List<(Point, Placement)>>()
  for position, cell in fit.cells.items {
    placement = cell else roomy.cells.items[position] else continue
    uses.get_or_insert(placement.slot, []).push((fit.cells.point_of(position), placement))
  }

  uses
    .map((slot, cells) => {
      TileUse { slot, picture: picture_of(cells, fit, plan), cells: cells.map(it => it.0) }
    })
    .sorted_by(use => use.slot)
}

// A cell at the edge may have a palette that lacks the tile's hidden colors, but some palette has
// them all.
fn picture_of(cells: [(Point, Placement)], fit: Fit, plan: Tileset) -> Picture {
  (_, placement) = cells.min_by(((cell, _)) => {
    visible = fit.limits.visible(fit.scene.width, fit.scene.height, cell.x, cell.y)
    -visible.width * visible.height
  }) else panic("a tile that's used has a cell")

  tile = plan.tiles[placement.slot]
  plan.palettes[placement.palette].decode(tile)
    else plan.palettes.filter_map(palette => palette.decode(tile)).first()
    else panic("a planned tile can be drawn in some palette")
}
