import ./games { game_text, scene_text, without_tiles }
import ./sketches { budget }

test "palettes and tiles are read with or without an export's scene and map lines" {
  sheet = read_sheet(scene_text)
  text = scene_text.replace(each("scene 8 4", "//"), "").replace(each("map 0:0 1:1", "//"), "")
  expect read_tileset(text) == (sheet.tileset, sheet.limits)
}

test "a palette keeps its repeated colors, and there needn't be tiles" {
  (tileset, limits) = read_tileset(without_tiles(game_text))
  expect limits == budget(3, 3, 3) and tileset.tiles.is_empty()
  expect tileset.palettes[1].entries == [0x0000ff, 0x00ff00, 0x0000ff]
}

fn complaint(text: Str) -> Text {
  _ = read_tileset(text) catch problem { return problem.explanation() }
  "none"
}

test "damaged palettes and tiles are refused with the line that's wrong" {
  expect complaint("palette-fitter 1") == "It ends where it should have a tile size from 4 to 32."
  expect complaint(game_text.replace("tile 1", "tile 2")) == "Line 7 should have tile 1."
  expect complaint(scene_text.replace("1:1", "1:x")) == "Line 9 should have a map row."
  expect complaint(game_text.replace("tile 1", "tlie 1"))
    == "Line 7 should have the next palette, tile or map row."
}
