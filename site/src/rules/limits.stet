// What a console can show, and how that divides a scene into cells.
import ./colors { Color, Picture }
import ./grid { Extent, Grid, Point, Side }

pub const max_slots = 2048

pub type TileSide = Int where 4 <= it <= 32, "Enter a size from 4 to 32 pixels."
pub type PaletteCount = Int where 1 <= it <= 16, "Enter from 1 to 16 palettes."

// With at most 16 colors, each pixel of an exported tile is one hex digit.
pub type ColorCount = Int where 2 <= it <= 16, "Enter from 2 to 16 colors."
pub type SlotCount = Int where 1 <= it <= max_slots, "Enter from 1 to 2,048 slots."

pub data Limits {
  tile_width: TileSide,
  tile_height: TileSide,
  palettes: PaletteCount,
  colors: ColorCount,
  slots: SlotCount,
}

// A cell is a place in the scene that one tile covers. A scene needn't be a whole number of cells,
// and then its last column or row hangs over the edge.
pub fn Limits.columns(self, scene_width: Side) -> Side { (scene_width - 1) / @tile_width + 1 }

pub fn Limits.rows(self, scene_height: Side) -> Side { (scene_height - 1) / @tile_height + 1 }

pub fn Limits.tile_area(self) -> Int { @tile_width * @tile_height }

pub fn Limits.tile_extent(self) -> Extent { Extent { width: @tile_width, height: @tile_height } }

// The cell that a pixel is in.
pub fn Limits.cell_of(self, pixel: Point) -> Point {
  Point { x: pixel.x.floor_div(@tile_width), y: pixel.y.floor_div(@tile_height) }
}

// The top left pixel of a cell.
pub fn Limits.corner_of(self, cell: Point) -> Point {
  Point { x: cell.x * @tile_width, y: cell.y * @tile_height }
}

// How much of a cell is inside a scene of this size.
pub fn Limits.visible(self, width: Side, height: Side, column: Int, row: Int) -> Extent {
  require 0 <= column < @columns(width) and 0 <= row < @rows(height)
  claim never panics

  Extent {
    width: min(@tile_width, width - column * @tile_width),
    height: min(@tile_height, height - row * @tile_height),
  }
}

// What's painted in one cell. If that hangs over the edge, its block is smaller than a tile.
pub fn Limits.block(self, scene: Picture, column: Size, row: Size) -> Picture {
  require column < @columns(scene.width) and row < @rows(scene.height)
  claim never panics
  claim result.width == min(@tile_width, scene.width - column * @tile_width)
  claim result.height == min(@tile_height, scene.height - row * @tile_height)
  claim every y in 0..result.height {
    every x in 0..result.width {
      result.at(x, y) == scene.at(column * @tile_width + x, row * @tile_height + y)
    }
  }

  extent = @visible(scene.width, scene.height, column, row)
  scene.cut(column * @tile_width, row * @tile_height, extent.width, extent.height)
}

// What's painted in every cell.
pub fn Limits.blocks(self, scene: Picture) -> Grid<Picture> {
  grid.filled_by(@columns(scene.width), @rows(scene.height), (column, row) => {
    @block(scene, column, row)
  })
}

// Puts the cells' blocks back together.
pub fn Limits.join(self, blocks: Grid<Picture>, width: Side, height: Side) -> Picture {
  require @covers(blocks, width, height)
  claim never panics

  grid.filled_by(width, height, (x, y) => @pixel(blocks, x, y))
}

// Whether there's a block of the right size for each cell of a scene of this size.
fn Limits.covers(self, blocks: Grid<Picture>, width: Side, height: Side) -> Bool {
  blocks.width == @columns(width)
    and blocks.height == @rows(height)
    and grid.numbers(blocks.items.size).all(i => {
      cell = blocks.point_of(i)
      blocks.items[i].extent() == @visible(width, height, cell.x, cell.y)
    })
}

fn Limits.pixel(self, blocks: Grid<Picture>, x: Int, y: Int) -> Color {
  block = blocks.at(x / @tile_width, y / @tile_height)
  block.at(x % @tile_width, y % @tile_height)
}

pub proof fn Limits.blocks_join_up(self, scene: Picture) {
  claim @join(@blocks(scene), scene.width, scene.height) == scene

  prove every i in 0..scene.items.size {
    @pixel(@blocks(scene), i % scene.width, i / scene.width) == scene.items[i]
  } by {
    @pixel_is_in_its_block(scene, i % scene.width, i / scene.width)
  }
}

proof fn Limits.pixel_is_in_its_block(self, scene: Picture, x: Size, y: Size) {
  require scene.has(x, y)

  claim @pixel(@blocks(scene), x, y) == scene.at(x, y)

  spec column = x / @tile_width
  spec row = y / @tile_height
  prove column < @columns(scene.width) and row < @rows(scene.height)
  spec block = @blocks(scene).at(column, row)

  prove block == @block(scene, column, row)
  prove column * @tile_width + x % @tile_width == x and row * @tile_height + y % @tile_height == y
  prove block.at(x % @tile_width, y % @tile_height) == scene.at(x, y)
}

test "a scene that isn't a whole number of tiles gets smaller blocks at its edges" {
  limits = Limits { tile_width: 4, tile_height: 8, palettes: 1, colors: 4, slots: 9 }
  scene: Picture = grid.filled_by(9, 8, (x, y) => Color(x + 10 * y))
  blocks = limits.blocks(scene)
  expect (blocks.width, blocks.height) == (3, 1)
  expect blocks.at(1, 0).items[..5] == [4, 5, 6, 7, 14]
  expect blocks.at(2, 0).items == [8, 18, 28, 38, 48, 58, 68, 78]
  expect limits.join(blocks, 9, 8) == scene
}
