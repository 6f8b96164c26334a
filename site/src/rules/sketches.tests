// Small scenes for tests to work on.
import ./colors { Color, Picture }
import ./grid { Grid, Side }
import ./limits { ColorCount, Limits, PaletteCount, SlotCount }
import ./tileset { Palette }

// Each letter is a pixel, whose color is the letter's code. Spaces only help the reader.
pub fn sketch(rows: [Str]) -> Picture {
  pixels = rows.flat_map(row => inks(row.replace(" ", "")))
  Grid { width: Side(pixels.size / rows.size), height: Side(rows.size), items: pixels }
}

pub fn inks(letters: Str) -> List<Color> { letters.bytes.map(letter => Color(letter)) }

// An underscore is an unused entry.
pub fn palette(letters: Str) -> Palette {
  Palette {
    entries: letters.bytes.map(letter => if letter == '_' { none } else { some(Color(letter)) }),
  }
}

// Limits for tiles of 4 by 4.
pub fn budget(palettes: PaletteCount, colors: ColorCount, slots: SlotCount) -> Limits {
  Limits { tile_width: 4, tile_height: 4, palettes, colors, slots }
}
