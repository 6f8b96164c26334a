// Scenes that a console drew, so that each is known to fit the limits that it was drawn in.
import random { Rng }
import ./colors { Color, Picture }
import ./grid { Flip, Grid, Side }
import ./lightness
import ./limits { Limits }
import ./presets { Preset }
import ./tileset { Palette, Tileset }

// The palettes take their colors from a stock of `stock_size`, so a small stock makes them overlap.
// With no stock they have no color in common, but with a backdrop they all start with the same one.
// A tile uses from `fewest_colors` to `most_colors`, or all. If it keeps its palette, it's never
// shown in another. If there are `palette_counts`, it draws one, and is shown in just so many.
pub data Screen {
  width: Side,
  height: Side,
  limits: Limits,
  stock_size: Size? = none,
  fewest_colors: Size = 16,
  most_colors: Size = 16,
  has_backdrop: Bool = false,
  keeps_palettes: Bool = false,
  palette_counts: List<Size> = [],

  // Whether each palette has one of its colors in two entries.
  repeats_a_color: Bool = false,

  // Whether each palette runs from light to dark. The colors are then scattered, so that their
  // numbers say nothing of their lightness.
  is_ordered: Bool = false,
}

// A handheld's whole screen, whose palettes have many colors in common.
pub const handheld = Screen {
  width: 160,
  height: 144,
  limits: Limits { tile_width: 8, tile_height: 8, palettes: 8, colors: 4, slots: 30 },
  stock_size: 14,
}

// A television's whole screen, whose tiles each use a few colors of their own palette.
pub fn television(preset: Preset, most_colors: Size) -> Screen {
  Screen {
    width: 256,
    height: 224,
    limits: Limits { ..preset.limits(), slots: 250 },
    stock_size: preset.palettes * preset.colors / 2 + 8,
    fewest_colors: 1,
    most_colors,
    has_backdrop: true,
    keeps_palettes: true,
  }
}

// As in real art, most tiles are in one palette, and the rest in two or three.
pub const one_to_three: List<Size> = [1, 1, 1, 2, 3]

pub const recolored_handheld = Screen { ..handheld, fewest_colors: 2, palette_counts: one_to_three }

// A whole screen that recolors 100 tiles, in palettes that have no color in common.
pub fn recolored(preset: Preset) -> Screen {
  Screen {
    width: 256,
    height: 224,
    limits: Limits { ..preset.limits(), slots: 100 },
    fewest_colors: 2,
    most_colors: 7,
    palette_counts: one_to_three,
  }
}

// Fills every palette and slot at random, and gives each cell a tile, a flip and a palette.
pub fn Screen.draw(self, seed: Int) -> Picture { @draw_with_tileset(seed).0 }

pub fn Screen.draw_with_tileset(self, seed: Int) -> (Picture, Tileset) {
  var rng = random.new(seed), tiles = List<Grid<Int>>()
  palettes = @random_palettes(edit rng)
  for _ in 0..@limits.slots { tiles.push(@random_tile(edit rng)) }
  var dealt = @deal(edit rng)

  var scene: Picture = grid.filled_by(@width, @height, (_, _) => Color(0))
  for top in 0..@height by @limits.tile_height {
    for left in 0..@width by @limits.tile_width {
      card = dealt.pop()
      slot = card?.0 else rng.below(tiles.size)
      tile = tiles[slot].flipped(Flip.all[rng.below(4)])
      number = card?.1
        else if @keeps_palettes { slot % palettes.size } else { rng.below(palettes.size) }
      scene.paste(tile.map(position => palettes[number][position]), left, top)
    }
  }

  tileset = Tileset {
    palettes: palettes.map(row => Palette { entries: row.map(color => some(color)) }),
    tiles: tiles.map(tile => tile.map(position => Size(position))),
  }

  (scene, tileset)
}

fn Screen.random_palettes(self, edit rng: Rng) -> List<List<Color>> {
  stock_size = @stock_size else @limits.palettes * @limits.colors
  var stock = List.filled_by(stock_size, i => Color(0x010307 * i % 0x1000000))
  var palettes = List<List<Color>>()
  first = if @has_backdrop { 1 } else { 0 }
  for _ in 0..@limits.palettes {
    rng.shuffle(edit stock[first..])
    palettes.push(stock[..@limits.colors])
    if @repeats_a_color {
      [from, to] = rng.sample(grid.numbers(@limits.colors), 2) else panic("there are two")
      palettes[palettes.size - 1][to] = stock[from]
    }

    if @stock_size is none { stock.remove_range(first, @limits.colors) }
  }

  if not @is_ordered { return palettes }
  palettes.map(row => {
    lightness.ordered(Palette { entries: row.map(it => some(Color(it * 7919 % 0x1000000))) })
      .colors()
  })
}

// A slot and a palette for each cell, with each tile in each of its palettes at least once. It's
// empty if there are no `palette_counts`.
fn Screen.deal(self, edit rng: Rng) -> List<(Int, Int)> {
  var uses = List<(Int, Int)>()
  for slot in 0..@limits.slots {
    count = rng.choice(@palette_counts) else return []
    for number in rng.sample(grid.numbers(@limits.palettes), count) { uses.push((slot, number)) }
  }

  var dealt = copy uses
  while dealt.size < @limits.columns(@width) * @limits.rows(@height) {
    dealt.push(uses[rng.below(uses.size)])
  }

  rng.shuffle(edit dealt)
  dealt
}

fn Screen.random_tile(self, edit rng: Rng) -> Grid<Int> {
  var positions = grid.numbers(@limits.colors), items = List<Int>()
  if @fewest_colors < positions.size {
    rng.shuffle(edit positions)
    most = min(@most_colors, positions.size)
    positions.truncate(@fewest_colors + rng.below(most - @fewest_colors + 1))
  }

  for _ in 0..@limits.tile_area() { items.push(positions[rng.below(positions.size)]) }
  Grid { width: @limits.tile_width, height: @limits.tile_height, items }
}
