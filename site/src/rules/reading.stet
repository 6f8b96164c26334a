// Reads the text that writing.stet writes, which someone may have edited since.
import ./colors { Color }
import ./format
import ./grid { Flip, Grid, Side, max_side }
import ./limits { ColorCount, Limits, PaletteCount, SlotCount, TileSide }
import ./sheet { Sheet }
import ./tileset { Palette, Placement, Tile, Tileset }
import ./writing

// `line_number` is none if the text ended too soon.
pub data Unreadable { line_number: Int?, expected: Text }

pub fn Unreadable.explanation(self) -> Text {
  number = @line_number else return "It ends where it should have {@expected}."
  "Line {number} should have {@expected}."
}

data Line { number: Int, keyword: Text, words: List<Text> }

type Reader { lines: List<Line>, position: Size = 0 }

// The sheet that's read may still break its limits. Sheet.rebuild tests for that.
pub fn read_sheet(text: Str) -> Sheet fails Unreadable {
  var reader = Reader { lines: lines_of(text) }
  reader.heading()
  (width, height) = reader.scene_size()
  limits = reader.limits()
  tileset = reader.tileset(limits)
  map = reader.map(limits.columns(width), limits.rows(height))
  reader.end("nothing, since the map is complete")
  Sheet { limits, width, height, tileset, map }
}

// Reads an export that may have no scene and map lines. Its tileset may still break its limits.
pub fn read_tileset(text: Str) -> (Tileset, Limits) fails Unreadable {
  var reader = Reader { lines: lines_of(text) }
  reader.heading()
  if reader.is_at("scene") { reader.scene_size() }
  limits = reader.limits()
  tileset = reader.tileset(limits)
  while reader.is_at("map") {
    reader.line("map", "a map row", words => parse_row(words, try Side.of(words.size)))
  }

  reader.end("the next palette, tile or map row")
  (tileset, limits)
}

// Leaves out comments and blank lines.
fn lines_of(text: Str) -> List<Line> {
  var lines = List<Line>()
  for index, line in text.lines() {
    words = line.cut_text("//").0.words().list().map(word => Text(word))
    keyword = words.first() else continue
    lines.push(Line { number: index + 1, keyword, words: words[1..] })
  }

  lines
}

fn Reader.is_at(self, keyword: Str) -> Bool { @lines.get(@position)?.keyword == keyword }

// Reads the next line, which has to start with `keyword` and go on in a way that `parse` accepts.
fn Reader.line<T: Owned>(
  edit self,
  keyword: Str,
  expected: Str,
  parse: pure fn([Text]) -> T?,
) -> ignorable T fails Unreadable {
  line = @lines.get(@position) else fail Unreadable { line_number: none, expected }
  parsed = if line.keyword == keyword { parse(line.words) } else { none }
  value = take parsed else fail Unreadable { line_number: line.number, expected }
  @position += 1
  value
}

fn Reader.heading(edit self) fails Unreadable {
  @line("palette-fitter", "“{writing.heading}”", parse_version)
}

fn Reader.scene_size(edit self) -> ignorable (Side, Side) fails Unreadable {
  @line("scene", "a scene of up to {max_side} pixels a side", parse_size)
}

fn Reader.limits(edit self) -> Limits fails Unreadable {
  tile_size = @line("tile-size", "a tile size from 4 to 32", parse_tile_size)
  @line("limits", "the three limits", words => parse_limits(words, tile_size))
}

fn Reader.end(self, expected: Str) fails Unreadable {
  if @lines.get(@position) is some(extra) {
    fail Unreadable { line_number: extra.number, expected }
  }
}

fn Reader.tileset(edit self, limits: Limits) -> Tileset fails Unreadable {
  var palettes = List<Palette>(), tiles = List<Tile>()
  while @is_at("palette") {
    number = palettes.size
    palettes.push(@line("palette", "palette {number}", words => parse_palette(words, number)))
  }

  while @is_at("tile") {
    slot = tiles.size
    tiles.push(@line("tile", "tile {slot}", words => parse_tile(words, slot, limits)))
  }

  Tileset { palettes, tiles }
}

fn Reader.map(edit self, columns: Side, rows: Side) -> Grid<Placement> fails Unreadable {
  expected = "a map row of {columns.with_noun("cell", "cells")}"
  var placements = List<Placement>()
  for _ in 0..rows {
    placements.append(@line("map", expected, words => parse_row(words, columns)))
  }

  Grid { width: columns, height: rows, items: placements }
}

fn parse_version(words: [Text]) -> Int? {
  if words == ["1"] { 1 } else { none }
}

fn parse_size(words: [Text]) -> (Side, Side)? {
  [width, height] = words else return none
  (try Side.of(try width.to_int()), try Side.of(try height.to_int()))
}

fn parse_tile_size(words: [Text]) -> (TileSide, TileSide)? {
  (width, height) = try parse_size(words)
  (try TileSide.of(width), try TileSide.of(height))
}

fn parse_limits(words: [Text], tile_size: (TileSide, TileSide)) -> Limits? {
  [palette_count, color_count, slot_count] = words else return none
  Limits {
    tile_width: tile_size.0,
    tile_height: tile_size.1,
    palettes: try PaletteCount.of(try palette_count.to_int()),
    colors: try ColorCount.of(try color_count.to_int()),
    slots: try SlotCount.of(try slot_count.to_int()),
  }
}

fn parse_palette(words: [Text], number: Int) -> Palette? {
  if words.first()?.to_int() != number { return none }
  var entries = List<Color?>()
  for word in words[1..] {
    entries.push(if word == writing.unused_entry { none } else { some(try colors.from_hex(word)) })
  }

  Palette { entries }
}

fn parse_tile(words: [Text], slot: Int, limits: Limits) -> Tile? {
  if words.size != 1 + limits.tile_height or words[0].to_int() != slot { return none }
  var indexes = List<Size>()
  for row in words[1..] {
    if row.size != limits.tile_width { return none }
    for digit in row.bytes { indexes.push(Size(try digit.to_digit(16))) }
  }

  Grid { width: limits.tile_width, height: limits.tile_height, items: indexes }
}

fn parse_row(words: [Text], columns: Side) -> List<Placement>? {
  claim if result is some(row) {
    row.size == words.size and every i, word in words { format.has_flip(word, row[i].flip) }
  }

  if words.size != columns { return none }
  var row = List<Placement>()
  for word in words {
    row.push(try Flip.all.filter_map(flip => parse_placement(word, flip)).first())
  }

  row
}

fn parse_placement(word: Str, flip: Flip) -> Placement? {
  claim if result is some(placement) { format.has_flip(word, placement.flip) }

  (slot, some(palette)) =
    (try word.strip_suffix(writing.flip_suffix(flip))).cut(':') else return none
  Placement {
    slot: try Size.of(try slot.parse_digits(10)),
    palette: try Size.of(try palette.parse_digits(10)),
    flip,
  }
}
