// Which cells each tile is for.
import ../rules/colors { Picture }
import ../rules/fit { Fit }
import ../rules/grid { Point }
import ../rules/limits { Limits, max_slots }
import ../rules/tileset { Placement, Tileset }

// `picture` is the tile in the palette of its first cell.
pub data TileUse { key slot: Size, picture: Picture, cells: List<Point> }

// The plan's tiles in order, including those that got no slot, up to as many as any console has.
pub fn tile_uses(fit: Fit, plan: Tileset) -> List<TileUse> {
  roomy = Fit(fit.scene, Limits { ..fit.limits, slots: max_slots }, plan)
  var uses = Map<Size, TileUse>()
  for position, cell in fit.cells.items {
    placement = cell else roomy.cells.items[position] else continue
    edit use = uses.get_or_insert_by(placement.slot, () => unused(placement, plan))
    use.cells.push(fit.cells.point_of(position))
  }

  uses.values().sorted_by(use => use.slot)
}

fn unused(placement: Placement, plan: Tileset) -> TileUse {
  picture = plan.draw(Placement { ..placement, flip: :unflipped })
    else panic("a fit's placements can be drawn")

  TileUse { slot: placement.slot, picture, cells: [] }
}
