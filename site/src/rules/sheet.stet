// What's exported: the palettes, the tiles and the map. It has none of the painted pixels.
import ./colors { Color, Picture }
import ./format
import ./grid { Extent, Grid, Side }
import ./limits { Limits }
import ./tileset { Placement, Tileset }

pub data Sheet { limits: Limits, width: Side, height: Side, tileset: Tileset, map: Grid<Placement> }

// Draws the scene as a console would. It's none if the sheet breaks its own limits, if its map is
// the wrong size, or if a pixel of the scene takes a tile, a palette or a color that isn't there.
pub fn Sheet.rebuild(self) -> Picture? {
  claim if result is some(picture) { format.keeps_limits(self) and format.shows(self, picture) }

  if not @tileset.obeys(@limits) { return none }
  if @map.width != @limits.columns(@width) or @map.height != @limits.rows(@height) { return none }

  @limits.join(try @blocks(), @width, @height)
}

pub fn Sheet.blocks(self) -> Grid<Picture>? {
  require @map.width == @limits.columns(@width) and @map.height == @limits.rows(@height)
  claim (result is none)
    == any i, placement in @map.items { @tileset.draw(placement, @visible(i)) is none }
  claim if result is some(blocks) {
    blocks.width == @map.width
      and blocks.height == @map.height
      and every i, placement in @map.items {
        @tileset.draw(placement, @visible(i)) == blocks.items[i]
      }
  }

  var drawn = List<Picture>()
  for i, placement in @map.items { drawn.push(try @tileset.draw(placement, @visible(i))) }
  Grid { width: @map.width, height: @map.height, items: drawn }
}

// How much of the cell at this position in the map is inside the scene.
fn Sheet.visible(self, position: Int) -> Extent {
  require @map.width == @limits.columns(@width) and @map.height == @limits.rows(@height)
  require 0 <= position < @map.items.size
  claim never panics

  cell = @map.point_of(position)
  @limits.visible(@width, @height, cell.x, cell.y)
}
