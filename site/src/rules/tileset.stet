// Palettes and tiles, and what a console shows when it draws one with the other.
import ./colors { Color, Picture }
import ./format
import ./grid { Extent, Flip, Grid }
import ./limits { Limits }

// An entry may be unused, since the colors after it may have to line up with another palette's.
pub data Palette { entries: List<Color?> }

// A tile has no colors of its own. Each of its pixels is a position in a palette.
pub type Tile = Grid<Size>

// A set of positions in a palette, with a bit for each.
pub type Positions = u16

// How one cell is drawn.
pub data Placement { slot: Size, palette: Size, flip: Flip }

// A tile's position in `tiles` is its slot.
pub data Tileset { palettes: List<Palette>, tiles: List<Tile> }

pub fn Palette.has(self, color: Color) -> Bool { @entries.has(some(color)) }

pub fn Palette.has_all(self, wanted: [Color]) -> Bool { wanted.all(color => @has(color)) }

pub fn Palette.colors(self) -> List<Color> { @entries.filter_map(entry => entry) }

pub fn Palette.repeats_a_color(self) -> Bool {
  claim result == any later in 0..@entries.size {
    @entries[later] is not none and @entries[..later].has(@entries[later])
  }

  for later, entry in @entries {
    if entry is not none and @entries[..later].has(entry) { return true }
  }

  false
}

pub fn Palette.color(self, index: Size) -> Color? {
  if index < @entries.size { @entries[index] } else { none }
}

// Puts the colors in the first empty entries, unless it has them. There has to be room.
pub fn Palette.house(edit self, wanted: [Color]) {
  for color in wanted {
    if @has(color) { continue }
    position = @entries.find(none) else panic("the palette has room")
    @entries[position] = color
  }
}

pub fn Palette.resized(self, size: Size) -> Palette {
  Palette { entries: List.filled_by(size, index => @color(index)) }
}

// Whether each of the locked palette's colors is where it was. Its empty entries may be filled.
pub fn Palette.keeps(self, locked: Palette) -> Bool {
  claim result == format.keeps_colors(self, locked)

  for index, entry in locked.entries {
    if entry is not none and @color(index) != entry { return false }
  }

  true
}

// Every position that has the color.
pub fn Palette.positions(self, color: Color) -> Positions {
  var found = Positions(0)
  for position, entry in @entries {
    if entry == color { found |= Positions(1) << position }
  }

  found
}

// Whether the tile shows `block` in this palette, by whichever entries. It stops at the first pixel
// that's wrong, so trying every tile is quick.
pub fn Palette.shows(self, tile: Tile, block: Picture) -> Bool {
  claim result == (@decode(tile) == block)

  if tile.width != block.width or tile.height != block.height { return false }
  for i, index in tile.items {
    if @color(index) != block.items[i] { return false }
  }

  true
}

// A tile that shows `block` in this palette, or none if the palette lacks one of its colors. It's
// the only one, unless the palette repeats a color.
pub fn Palette.encode(self, block: Picture) -> Tile? {
  claim if result is some(tile) { @decode(tile) == block }
  claim if result is none {
    every tile: Tile { @decode(tile) != block }
  }

  claim if not @repeats_a_color() {
    every tile: Tile {
      if @decode(tile) == block { result == tile }
    }
  }

  Grid { width: block.width, height: block.height, items: try @positions_of(block.items) }
}

// Where each of the colors is, or none if the palette lacks one.
pub fn Palette.positions_of(self, wanted: [Color]) -> List<Size>? {
  claim if result is some(found) {
    found.size == wanted.size and every i, color in wanted { @color(found[i]) == color }
  }

  var positions = List<Size>()
  for color in wanted { positions.push(try @entries.find(some(color))) }
  positions
}

// What a tile looks like in this palette, or none if it uses an entry that has no color.
pub fn Palette.decode(self, tile: Tile) -> Picture? {
  var pixels = List<Color>()
  for index in tile.items { pixels.push(try @color(index)) }
  Grid { width: tile.width, height: tile.height, items: pixels }
}

// The number of the first palette that has all of a block's colors.
pub fn home_of(block: Picture, palettes: [Palette]) -> Int? {
  palettes.find_where(palette => palette.has_all(block.items))
}

pub fn is_housed(block: Picture, palettes: [Palette]) -> Bool {
  claim result == any palette in palettes { palette.has_all(block.items) }

  home_of(block, palettes) is not none
}

// Every palette that the limits allow, with all its entries. One that isn't listed is empty.
pub fn all_palettes(listed: [Palette], limits: Limits) -> List<Palette> {
  List.filled_by(limits.palettes, number => {
    (listed.get(number) else Palette { entries: [] }).resized(limits.colors)
  })
}

pub fn Tileset.obeys(self, limits: Limits) -> Bool {
  @palettes.size <= limits.palettes
    and @palettes.all(palette => palette.entries.size <= limits.colors)
    and @tiles.size <= limits.slots
    and @tiles.all(tile => tile.width == limits.tile_width and tile.height == limits.tile_height)
}

pub fn Tileset.keeps(self, locked: Tileset) -> Bool {
  claim result == format.keeps_locked(self, locked)

  if @palettes.size < locked.palettes.size or @tiles.size < locked.tiles.size { return false }
  for number, palette in locked.palettes {
    if not @palettes[number].keeps(palette) { return false }
  }

  @tiles[..locked.tiles.size] == locked.tiles
}

// Whatever a game's old map drew with the locked palettes and tiles, it still draws with these.
pub proof fn Tileset.draws_old_maps(self, locked: Tileset, placement: Placement, visible: Extent) {
  require format.keeps_locked(self, locked)
  claim if locked.draw(placement, visible) is some(block) { @draw(placement, visible) == block }

  if locked.draw(placement, visible) is some(block) {
    spec seen = locked.tiles[placement.slot].flipped(placement.flip).trimmed(visible)
    spec own = @palettes[placement.palette]
    spec theirs = locked.palettes[placement.palette]
    prove @tiles[placement.slot] == locked.tiles[placement.slot]
    prove format.keeps_colors(own, theirs)
    prove theirs.decode(seen) == block
    prove every i, index in seen.items { theirs.color(index) == block.items[i] }
    prove every i, index in seen.items { own.color(index) == block.items[i] }
    prove own.decode(seen) == block
  }
}

// What the console shows for a placement, in a cell of which just so much is visible. It's none if
// that takes a tile, a palette or a color that isn't there.
pub fn Tileset.draw(self, placement: Placement, visible: Extent) -> Picture? {
  claim if result is some(block) {
    placement.slot < @tiles.size
      and placement.palette < @palettes.size
      and block.width == min(visible.width, @tiles[placement.slot].width)
      and block.height == min(visible.height, @tiles[placement.slot].height)
      and format.cell_shows(
        @tiles[placement.slot],
        @palettes[placement.palette],
        placement.flip,
        block,
      )
  }

  tile = try @tiles.get(placement.slot)
  palette = try @palettes.get(placement.palette)
  palette.decode(tile.flipped(placement.flip).trimmed(visible))
}

pub spec fn Tileset.can_draw(self, block: Picture) -> Bool {
  any placement: Placement { @draw(placement, block.extent()) == block }
}

pub spec fn Tileset.can_draw_nothing(self, visible: Extent) -> Bool {
  every placement: Placement { @draw(placement, visible) is none }
}

pub fn Tileset.draws_nothing(self, visible: Extent) -> Bool {
  claim result == @can_draw_nothing(visible)

  for slot in 0..@tiles.size {
    for palette in 0..@palettes.size {
      invariant every earlier: Placement {
        earlier.slot != slot or earlier.palette >= palette or @draw(earlier, visible) is none
      }

      for flip in Flip.all {
        if @draw(Placement { slot, palette, flip }, visible) is not none { return false }
      }
    }
  }

  true
}

// Whatever the hidden part of a cell would show, it never stops the visible part from being drawn.
pub proof fn Tileset.draws_what_a_game_shows(self, placement: Placement, block: Picture) {
  require placement.slot < @tiles.size and placement.palette < @palettes.size
  require format.cell_shows(
    @tiles[placement.slot],
    @palettes[placement.palette],
    placement.flip,
    block,
  )

  claim @draw(placement, block.extent()) == block

  spec seen = @tiles[placement.slot].flipped(placement.flip).trimmed(block.extent())
  spec palette = @palettes[placement.palette]
  prove seen.extent() == block.extent()
  prove every i in 0..block.items.size { palette.color(seen.items[i]) == block.items[i] } by {
    spec x = i % block.width
    spec y = i / block.width
    prove block.has(x, y) and y * block.width + x == i
    prove format.cell_color(@tiles[placement.slot], palette, placement.flip, x, y) == block.items[i]
    prove seen.at(x, y) == @tiles[placement.slot].flipped(placement.flip).at(x, y)
    prove palette.color(seen.at(x, y)) == block.items[i]
  }
}

test "a block's home is the first palette that has all its colors" {
  block: Picture = Grid { width: 2, height: 1, items: [10, 11] }
  palettes =
    [(10, 20), (11, 10), (10, 11)].map(((a, b)) => Palette { entries: [Color(a), Color(b)] })
  expect home_of(block, palettes) == 1 and is_housed(block, palettes)
  expect home_of(block, palettes[..1]) is none and not is_housed(block, palettes[..1])
}

test "palettes and entries that aren't listed are empty" {
  limits = Limits { tile_width: 4, tile_height: 4, palettes: 2, colors: 2, slots: 1 }
  expect all_palettes([Palette { entries: [10] }], limits)
    == [Palette { entries: [10, none] }, Palette { entries: [none, none] }]
}

test "a placement is drawn with its own palette and flip" {
  tileset = Tileset {
    palettes: [
      Palette { entries: [10, 11] },
      Palette { entries: [20, 21] },
      Palette { entries: [30, none] },
    ],
    tiles: [Grid { width: 2, height: 2, items: [1, 0, 0, 0] }],
  }

  (whole, left) = (Extent { width: 2, height: 2 }, Extent { width: 1, height: 2 })
  expect tileset.draw(Placement { slot: 0, palette: 0, flip: :unflipped }, whole)?.items
    == [11, 10, 10, 10]
  expect tileset.draw(Placement { slot: 0, palette: 1, flip: :down }, whole)?.items
    == [20, 20, 21, 20]
  expect tileset.draw(Placement { slot: 0, palette: 2, flip: :down }, whole) is none
  expect tileset.draw(Placement { slot: 1, palette: 0, flip: :down }, whole) is none
  expect tileset.draw(Placement { slot: 0, palette: 2, flip: :across }, left)?.items == [30, 30]
}
