// Scenes that a console drew, so that each is known to fit the limits that it was drawn in.
import random { Rng }
import ./colors { Color, Picture }
import ./grid { Flip, Grid, Side }
import ./limits { Limits }
import ./presets { Preset }

// The palettes take their colors from a stock of `stock_size`, so a small stock makes them overlap.
// With a backdrop they all start with the same color. A tile uses from `fewest_colors` to
// `most_colors`, or all. If it keeps its palette, it's never shown in another.
pub data Screen {
  width: Side,
  height: Side,
  limits: Limits,
  stock_size: Size,
  fewest_colors: Size = 16,
  most_colors: Size = 16,
  has_backdrop: Bool = false,
  keeps_palettes: Bool = false,
}

// A handheld's whole screen, whose palettes have many colors in common.
pub const handheld = Screen {
  width: 160,
  height: 144,
  limits: Limits { tile_width: 8, tile_height: 8, palettes: 8, colors: 4, slots: 30 },
  stock_size: 14,
}

// A television's whole screen, whose tiles each use a few colors of their own palette.
pub fn television(preset: Preset, most_colors: Size) -> Screen {
  Screen {
    width: 256,
    height: 224,
    limits: Limits { ..preset.limits(), slots: 250 },
    stock_size: preset.palettes * preset.colors / 2 + 8,
    fewest_colors: 1,
    most_colors,
    has_backdrop: true,
    keeps_palettes: true,
  }
}

// Fills every palette and slot at random, and gives each cell a tile, a flip and a palette.
pub fn Screen.draw(self, seed: Int) -> Picture {
  var rng = random.new(seed), stock = List.filled_by(@stock_size, i => Color(0x010307 * i))
  var palettes = List<List<Color>>(), tiles = List<Grid<Int>>()
  for _ in 0..@limits.palettes {
    rng.shuffle(edit stock[if @has_backdrop { 1 } else { 0 }..])
    palettes.push(stock[..@limits.colors])
  }

  for _ in 0..@limits.slots { tiles.push(@random_tile(edit rng)) }

  var scene: Picture = grid.filled_by(@width, @height, (_, _) => Color(0))
  for top in 0..@height by @limits.tile_height {
    for left in 0..@width by @limits.tile_width {
      slot = rng.below(tiles.size)
      tile = tiles[slot].flipped(Flip.all[rng.below(4)])
      palette =
        palettes[if @keeps_palettes { slot % palettes.size } else { rng.below(palettes.size) }]
      scene.paste(tile.map(position => palette[position]), left, top)
    }
  }

  scene
}

fn Screen.random_tile(self, edit rng: Rng) -> Grid<Int> {
  var positions = grid.numbers(@limits.colors), items = List<Int>()
  if @fewest_colors < positions.size {
    rng.shuffle(edit positions)
    most = min(@most_colors, positions.size)
    positions.truncate(@fewest_colors + rng.below(most - @fewest_colors + 1))
  }

  for _ in 0..@limits.tile_area() { items.push(positions[rng.below(positions.size)]) }
  Grid { width: @limits.tile_width, height: @limits.tile_height, items }
}
