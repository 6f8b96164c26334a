import random
import ../rules/colors { Color }
import ../rules/fit { Fit }
import ../rules/grid { Flip, Grid }
import ../rules/reading
import ../rules/screens { Screen, handheld, one_to_three, recolored, recolored_handheld }
import ../rules/sketches { Doodle, budget, sketch }

fn fitted(scene: Picture, limits: Limits) -> Fit { Fit(scene, limits, plan(scene, limits)) }

fn fitted_cells(fit: Fit) -> List<Bool> { fit.cells.items.map(cell => cell is not none) }

test "all four flips of a tile, in two palettes, take one slot" {
  scene = sketch([
    "bbba abbb aaaa aaaa xxxx",
    "baaa aaab aaaa aaaa xxxx",
    "aaaa aaaa baaa aaab xxxy",
    "aaaa aaaa bbba abbb xyyy",
  ])

  fit = fitted(scene, budget(2, 2, 1))
  expect fit.tileset.tiles.size == 1 and fit.sheet()?.rebuild() == scene
}

test "a tile is stored the way up that it was first painted" {
  scene = sketch(["bbba aaaa", "baaa aaaa", "aaaa aaab", "aaaa abbb"])
  expect fitted(scene, budget(1, 2, 1)).cells.items.map(cell => cell?.flip) == [:unflipped, :both]
}

test "a tile that's turned on its side isn't a flip" {
  scene = sketch(["bbbb baaa", "aaaa baaa", "aaaa baaa", "aaaa baaa"])
  expect plan(scene, budget(1, 2, 9)).tiles.size == 2
}

test "the tile that goes without a slot is the one that's nearly another" {
  scene = sketch([
    "abab aaaa aaaa aaaa bbbb",
    "baba abaa aaaa aaaa bbbb",
    "abab aaaa aaaa aaaa bbaa",
    "baba aaaa aaaa aaaa bbaa",
  ])

  expect fitted_cells(fitted(scene, budget(1, 2, 3))) == [true, false, true, true, true]
}

test "of two tiles that are nearly alike, only one goes without" {
  scene = sketch([
    "abab abab aaaa aaaa",
    "baba baba aaaa abba",
    "abab abab aaaa aaaa",
    "baba babb aaaa aaaa",
  ])

  cells = fitted_cells(fitted(scene, budget(1, 2, 2)))
  expect cells[0] != cells[1] and cells[2] != cells[3]
}

test "a scene that a console drew from 12 tiles and 4 palettes fits them again" (seed: u8) {
  var rng = random.new(seed)
  var tiles = List<Grid<Int>>()
  for _ in 0..12 {
    var items = List<Int>()
    for _ in 0..16 { items.push(rng.below(4)) }
    tiles.push(Grid { width: 4, height: 4, items })
  }

  // As on many consoles, every palette starts with the same backdrop color.
  var scene: Picture = grid.filled_by(32, 32, (_, _) => Color(0))
  for cell in 0..64 {
    (tile, flip, palette) = (tiles[rng.below(12)], Flip.all[rng.below(4)], rng.below(4))
    block =
      tile.flipped(flip).map(index => Color(if index == 0 { 0 } else { 10 * palette + index }))
    scene.paste(block, cell % 8 * 4, cell / 8 * 4)
  }

  expect fitted(scene, budget(4, 4, 12)).sheet()?.rebuild() == scene
}

test "three tiles that are each in two of three palettes take three slots" {
  sheet = reading.read_sheet("""
    palette-fitter 1
    scene 24 4
    tile-size 4 4
    limits 3 4 3
    palette 0 #400000 #800000 #c00000 #ff0000
    palette 1 #004000 #008000 #00c000 #00ff00
    palette 2 #000040 #000080 #0000c0 #0000ff
    tile 0 1111 1111 1333 3333
    tile 1 2222 2233 3333 3333
    tile 2 3333 3000 0000 0000
    map 0:1 0:2 1:2 1:1 2:0 2:2
    """)

  scene = sheet.rebuild() else panic("it keeps its limits")
  expect plan(scene, sheet.limits).tiles.size == 3
  expect fitted(scene, sheet.limits).sheet()?.rebuild() == scene
}

test "a plan is sound, so its fit keeps every palette and as many tiles as have slots" (
  doodle: Doodle,
) {
  (planned, limits) = (plan(doodle.scene(), doodle.limits()), doodle.limits())
  expect Fit(doodle.scene(), limits, planned).tileset
    == Tileset { ..planned, tiles: planned.tiles.first_items(limits.slots) }
}

// How many of a screen's first scenes are refused at the limits that they were drawn in. Each of
// them does fit, so each is a miss. The search is repeatable, and the tests below allow just the
// misses that it makes today. Lower a bound when it gets better, and never raise one.
fn misses(screen: Screen, scene_count: Size) -> Int {
  grid.numbers(scene_count).count(seed => fitted(screen.draw(seed), screen.limits).sheet() is none)
}

test "merging a full screen whose palettes overlap" {
  set_time_limit(180s)
  expect misses(handheld, 200) == 0
}

test "merging when the palettes share a backdrop too, and tiles use only some of their colors" {
  set_time_limit(180s)
  expect misses(Screen { ..handheld, has_backdrop: true, fewest_colors: 2 }, 200) == 0
}

test "merging when there are so few colors that two palettes often have the same ones" {
  set_time_limit(180s)
  expect misses(Screen { ..handheld, stock_size: 8, fewest_colors: 2 }, 50) == 0
}

test "merging small tiles, where there are more cells for the same allowance of work" {
  set_time_limit(180s)
  limits = Limits { ..handheld.limits, tile_width: 4, tile_height: 4 }
  expect misses(Screen { ..handheld, limits, fewest_colors: 2 }, 50) == 0
}

test "merging the largest scene, with sixteen palettes" {
  set_time_limit(180s)
  limits = Limits { ..handheld.limits, palettes: 16, slots: 60 }
  expect misses(Screen { width: 320, height: 320, limits, stock_size: 30, fewest_colors: 2 }, 10)
    == 0
}

test "merging a Super NES screen whose tiles are each in one to three palettes" {
  set_time_limit(180s)
  expect misses(Screen { ..recolored(:super_nes), has_backdrop: each(false, true) }, 40) == 0
}

test "merging a Mega Drive screen whose tiles are each in two palettes" {
  set_time_limit(180s)
  expect misses(Screen { ..recolored(:mega_drive), width: 320, palette_counts: [2] }, 40) == 0
}

test "merging a handheld's screen whose palettes overlap, with each tile in one to three" {
  set_time_limit(180s)
  expect misses(recolored_handheld, 400) == 0
}

test "merging recolored tiles, whatever the number of palettes and their size" {
  set_time_limit(180s)
  (palettes, colors) = (each(2, 3, 5, 8, 16), each(3, 4, 8, 16))
  screen = Screen {
    width: 48,
    height: 48,
    limits: budget(palettes, colors, 3 * palettes),
    fewest_colors: 2,
    most_colors: 5,
  }

  for palette_counts in [one_to_three.map(count => Size(min(count, palettes))), [2]] {
    for has_backdrop in [false, true] {
      expect misses(Screen { ..screen, palette_counts, has_backdrop }, 5) == 0
    }
  }
}

test "a screen still fits when it's cropped, however much of its last tiles is hidden" {
  set_time_limit(180s)
  (screen, hidden) = (each(recolored(:super_nes), recolored_handheld), each(1..8))
  for (right, bottom) in [(hidden, 0), (0, hidden), (hidden, 8 - hidden)] {
    cropped = Screen { ..screen, width: screen.width - right, height: screen.height - bottom }
    expect misses(cropped, 2) == 0
  }
}
