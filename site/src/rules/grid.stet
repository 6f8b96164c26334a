// A rectangle of values. The scene, its tiles and its map are all grids.

// No grid is wider or taller than this. It's the width of the widest common console screen.
pub const max_side = 320

pub type Side = Int where 1 <= it <= max_side, "Enter from 1 to 320 pixels."

// The items are in reading order.
pub data Grid<T> { width: Side, height: Side, items: List<T> } where items.size == width * height

pub data Point { x: Int, y: Int }

pub data Extent { width: Side, height: Side }

pub table Flip | is_across: Bool | is_down: Bool {
  unflipped    | false           | false
  across       | true            | false
  down         | false           | true
  both         | true            | true
}

// The positions in a list of this size.
pub fn numbers(count: Size) -> List<Int> {
  claim result == range_list(0, count)

  List.filled_by(count, i => i)
}

pub fn filled_by<T>(width: Side, height: Side, item_at: pure fn(Int, Int) -> T) -> Grid<T> {
  claim result.width == width and result.height == height
  claim every y in 0..height {
    every x in 0..width { identical(result.at(x, y), item_at(x, y)) }
  }

  Grid { width, height, items: List.filled_by(width * height, i => item_at(i % width, i / width)) }
}

// The different extents among the grids.
pub fn extents_of<T>(grids: [Grid<T>]) -> List<Extent> {
  Set.of(grids.map(grid => grid.extent())).keys()
}

pub fn Grid.extent(self) -> Extent { Extent { width: @width, height: @height } }

pub fn Grid.has(self, x: Int, y: Int) -> Bool { 0 <= x < @width and 0 <= y < @height }

pub fn Grid.at(self, x: Int, y: Int) -> read T {
  require @has(x, y)

  @items[y * @width + x]
}

pub fn Grid.point_of(self, position: Int) -> Point {
  claim if 0 <= position < @items.size {
    @has(result.x, result.y) and result.y * @width + result.x == position
  }

  Point { x: position % @width, y: position / @width }
}

// Does nothing if the point is outside the grid, so a brush can hang over an edge.
pub fn Grid.put<T: Copy + Owned>(edit self, x: Int, y: Int, item: T) {
  from item

  if @has(x, y) { @items[y * @width + x] = item }
}

pub fn Grid.map<T, U>(self, f: pure fn(T) -> U) -> Grid<U> {
  Grid { width: @width, height: @height, items: @items.map(f) }
}

pub fn Grid.flipped<T: Copy>(self, flip: Flip) -> Grid<T> {
  filled_by(@width, @height, (x, y) => {
    from_x = if flip.is_across { @width - 1 - x } else { x }
    from_y = if flip.is_down { @height - 1 - y } else { y }
    @at(from_x, from_y)
  })
}

// Cuts out a rectangle. Where that hangs over the right or bottom edge it repeats the edge, so it
// never has a value that the grid doesn't.
pub fn Grid.cut<T: Copy>(self, left: Size, top: Size, width: Side, height: Side) -> Grid<T> {
  filled_by(width, height, (x, y) => @at(min(left + x, @width - 1), min(top + y, @height - 1)))
}

// As much of the top left of the grid as is within the extent.
pub fn Grid.trimmed<T: Copy>(self, extent: Extent) -> Grid<T> {
  filled_by(min(extent.width, @width), min(extent.height, @height), (x, y) => @at(x, y))
}

// Copies `piece` onto the grid, apart from whatever hangs over an edge.
pub fn Grid.paste<T: Copy + Owned>(edit self, piece: Grid<T>, left: Int, top: Int) {
  from piece

  for y in 0..piece.height {
    for x in 0..piece.width { @put(left + x, top + y, piece.at(x, y)) }
  }
}
