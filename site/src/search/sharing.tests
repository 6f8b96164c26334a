import ../rules/fit { Fit }
import ../rules/screens { Screen }
import ../rules/sketches { budget, palette, sketch }

test "colors move to another palette if that saves a tile" {
  scene = sketch(["abbb cddd eeff", "bbbb dddd eeff", "bbbb dddd eeff", "bbbb dddd eeff"])
  limits = budget(2, 4, 2)
  shared = share(limits.blocks(scene).items, [palette("abcd"), palette("efgh")], limits)
  expect Fit(scene, limits, shared).sheet()?.rebuild() == scene
}

test "a block that had no palette gets the room that's left over" {
  scene = sketch(["abbb cddd", "bbbb dddd", "bbbb dddd", "bbbb ddcc"])
  limits = budget(1, 4, 2)
  shared = share(limits.blocks(scene).items, [palette("abxy")], limits)
  expect Fit(scene, limits, shared).sheet()?.rebuild() == scene
}

test "the result draws every block, even where few of them can be merged" (seed: u8) {
  drawn = Screen { width: 24, height: 16, limits: budget(6, 3, 3), stock_size: 4, fewest_colors: 1 }
  scene = drawn.draw(seed)
  all_colors = Palette { entries: colors.by_use(scene.items).map(color => some(color)) }
  limits = budget(2, 4, 24)
  shared = share(limits.blocks(scene).items, [all_colors, all_colors], limits)
  expect Fit(scene, limits, shared).sheet()?.rebuild() == scene
}

test "a new palette is lined up with a locked one, whose unused colors stay" {
  scene = sketch(["abbb cddd", "bbbb dddd", "bbbb dddd", "bbbb dddd"])
  limits = budget(2, 3, 1)
  game = Locks { tileset: Tileset { palettes: [palette("bqa")], tiles: [] } }
  shared = share(limits.blocks(scene).items, ["bqa", "cd_"].map(palette), limits, game)
  expect shared.palettes == ["bqa", "d_c"].map(palette) and shared.tiles.size == 1
}
