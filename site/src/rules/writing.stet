// Writes a sheet as text. reading.stet reads it back.
import ./colors
import ./format
import ./grid { Flip }
import ./sheet { Sheet }
import ./tileset { Palette, Placement, Tile }

pub const heading = "palette-fitter 1"
pub const unused_entry = "-"

pub table flip_suffix(flip: Flip) -> Str {
  :unflipped => ""
  :across    => "h"
  :down      => "v"
  :both      => "hv"
}

pub fn write(sheet: Sheet) -> Text {
  limits = sheet.limits
  var lines: List<Text> = [
    heading,
    "scene {sheet.width} {sheet.height}",
    "tile-size {limits.tile_width} {limits.tile_height}",
    "limits {limits.palettes} {limits.colors} {limits.slots} // palettes, colors in each, slots",
  ]

  lines.push("\n// A palette's colors are numbered from 0. A dash is an unused entry.")
  for number, palette in sheet.tileset.palettes {
    lines.push("palette {number} {palette_text(palette)}")
  }

  lines.push("\n// Each word is a row of a tile, and each hex digit is the number of a color.")
  for slot, tile in sheet.tileset.tiles { lines.push("tile {slot} {tile_text(tile)}") }

  lines.push(
    "\n// Each cell is tile:palette, with h if it's flipped across and v if it's flipped down."
  )
  for row in sheet.map.items.chunks(sheet.map.width) {
    lines.push("map {row.map(placement_text).join(" ")}")
  }

  lines.join("\n") + "\n"
}

fn palette_text(palette: Palette) -> Text {
  palette.entries.map(entry => entry.map(colors.to_hex) else unused_entry).join(" ")
}

fn tile_text(tile: Tile) -> Text {
  tile.items.chunks(tile.width).list().map(row => row.map(index => index.hex(1)).join("")).join(" ")
}

fn placement_text(placement: Placement) -> Text {
  claim result == format.cell_word(placement)

  "{placement.slot}:{placement.palette}{flip_suffix(placement.flip)}"
}
