// Fitting scenes around a game's own palettes and tiles.
import ../rules/colors { Color, Picture }
import ../rules/exporting
import ../rules/fit { Fit, Lockable }
import ../rules/games { game_text, lines_of, locks_in, scene_in, scene_text, without_tiles }
import ../rules/grid { Point }
import ../rules/limits { Limits }
import ../rules/locks { Locks }
import ../rules/screens { Screen, handheld, recolored, recolored_handheld }
import ../rules/sketches { Doodle, LockedDoodle, budget, palette, sketch }
import ../rules/tileset { Tileset }
import ./planning
import ./report { Report }

fn fitted(scene: Str, game: Str) -> Report {
  (locked, limits) = locks_in(game)
  Report(scene_in(scene), limits, locked)
}

fn exported(report: Report) -> Text { exporting.text_of(report.fit) else panic("it doesn't fit") }

test "a scene that the game can draw is exported with just the game's palettes and tiles" {
  report = fitted(scene_text, game_text)
  expect report.slots_needed == 2 and lines_of("map", exported(report)) == ["map 1:0 1:1h"]
  for kind in ["palette", "tile"] {
    expect lines_of(kind, exported(report)) == lines_of(kind, game_text)
  }
}

test "a new color fills a locked palette's empty entry" {
  game = game_text.replace("#ff0000", "-").replace("3 3 3", "2 3 2")
  text = exported(fitted(scene_text, game))
  expect lines_of("palette", text) == lines_of("palette", game_text)
  expect lines_of("map", text) == ["map 1:0 1:1h"]
}

test "a recolored locked tile keeps its slot, unless there's no palette for it" {
  scene = scene_text.replace("#ff0000 #ffffff #000000", "#400000 #800000 #c00000")
  report = fitted(scene, game_text)
  expect report.slots_needed == 2 and lines_of("map", exported(report)) == ["map 1:2 1:1h"]
  expect lines_of("palette", exported(report))[2] == "palette 2 #c00000 #800000 #400000"

  cramped = fitted(scene, game_text.replace("3 3 3", "2 3 3"))
  expect cramped.flaws.map(flaw => (flaw.cell, flaw.problem))
    == [(Point { x: 0, y: 0 }, :no_palette)]
  expect exporting.text_of(cramped.fit) is none
}

test "a tile that's recolored from a palette that repeats a color keeps its slot too" {
  text = exported(fitted(scene_text.replace("#00ff00 #0000ff", "#111111 #222222"), game_text))
  expect lines_of("palette", text)[2] == "palette 2 #222222 #111111 #222222"
  expect lines_of("map", text) == ["map 1:0 1:2h"]
}

test "a flat cell doesn't fill a palette with its color to pass for a locked tile" {
  (locked, limits) = locks_in(game_text)
  report = Report(grid.filled_by(4, 4, (_, _) => Color(0x123456)), limits, locked)
  expect report.slots_needed == 3 and report.fit.tileset.palettes[2].colors() == [0x123456]
}

test "new tiles are drawn in locked palettes" {
  report = fitted(scene_text, without_tiles(game_text))
  expect report.slots_needed <= 2
  expect lines_of("palette", exported(report))[..2] == lines_of("palette", game_text)
}

test "a tile that's unused is pictured in the first palette that can draw it, or else in grays" {
  game =
    game_text.replace("#ff0000", "-").replace("3 3 3", "2 4 4") + "\ntile 2 3000 0000 0000 0000"
  (locked, limits) = locks_in(game)
  report = Report(grid.filled_by(4, 4, (_, _) => Color(0)), limits, locked)
  expect report.tiles.map(use => (use.slot, use.is_gray, use.cells.size))
    == [(0, false, 0), (1, false, 0), (2, true, 0), (3, false, 1)]
  expect report.tiles.map(use => use.picture.items[0]) == [0xffffff, 0x0000ff, 0xd0d0d0, 0]
}

test "a cell with too many new colors is blamed as if it had the free palette" {
  game = Locks { tileset: Tileset { palettes: [palette("xy")], tiles: [] } }
  report = Report(sketch(["aaaa", "aacb", "bbbb", "bbbb"]), budget(2, 2, 9), game)
  expect report.flaws.map(flaw => flaw.culprits) == [[Point { x: 2, y: 1 }]]
}

test "the new tile that goes without a slot is the one that's nearly a locked one" {
  ring = palette("ab").encode(sketch(["bbbb", "baab", "baab", "bbbb"])) else panic("it has them")
  game = Locks { tileset: Tileset { palettes: [palette("ab")], tiles: [ring] } }
  scene = sketch(["bbbb abab", "baab baba", "babb abab", "bbbb baba"])
  expect Report(scene, budget(1, 2, 2), game).fit.unfitted_cells() == [Point { x: 0, y: 0 }]
}

test "a scene still fits once it's locked, in just the slots that it had" (doodle: Doodle) {
  roomy = Limits { ..doodle.limits(), colors: 6, slots: 12 }
  limits = Limits { ..roomy, slots: Report(doodle.scene(), roomy).slots_needed }
  locked = Report(doodle.scene(), limits).fit.locks_for(each(Lockable.all)) else panic("it fits")
  expect Report(doodle.scene(), limits, locked).flaws.is_empty()
}

test "a scene still fits when its locks are replaced with its own" (doodle: LockedDoodle) {
  fit = Report(doodle.scene(), doodle.limits(), doodle.locks()).fit
  locked = fit.locks_for(each(Lockable.all)) else return
  expect Report(doodle.scene(), doodle.limits(), locked).flaws.is_empty()
}

test "a game's screen still fits when its tiles are unlocked, and only its palettes kept" {
  set_time_limit(120s)
  screen = Screen { ..handheld, width: 157, stock_size: 6, fewest_colors: 2, repeats_a_color: true }
  (scene, tileset) = screen.draw_with_tileset(each(0..20))
  fit = Report(scene, screen.limits, Locks { tileset }).fit
  locked = fit.locks_for(:palettes) else panic("it fits")
  expect Report(scene, screen.limits, locked).flaws.is_empty()
}

const noisy_game = Screen {
  width: 256,
  height: 224,
  limits: Limits { tile_width: 8, tile_height: 8, palettes: 8, colors: 15, slots: 1000 },
  repeats_a_color: true,
}

test "screens of 1,000 locked tiles take no new slot, whole or cropped" {
  set_time_limit(180s)
  (scene, tileset) = noisy_game.draw_with_tileset(each(0..40))
  for shown in [scene, scene.cut(0, 0, 251, 220)] {
    report = Report(shown, noisy_game.limits, Locks { tileset })
    expect report.slots_needed == 1000 and report.fit.tileset == tileset
    expect report.fit.sheet()?.rebuild() == shown
  }
}

// How much of the game that drew a screen is locked.
type Share = tiles_and_half_the_palettes | a_third_of_entries_empty | half_of_each | only_palettes

fn Share.of(self, game: Tileset) -> Tileset {
  half = game.palettes.first_items(game.palettes.size / 2)
  match self {
    :tiles_and_half_the_palettes => Tileset { ..game, palettes: half }
    :half_of_each => Tileset { palettes: half, tiles: game.tiles.first_items(game.tiles.size / 2) }
    :only_palettes => Tileset { ..game, tiles: [] }
    :a_third_of_entries_empty => {
      var palettes = game.palettes
      for number, edit row in palettes {
        for position, edit entry in row.entries {
          if (number + position) % 3 == 0 { entry = none }
        }
      }

      Tileset { ..game, palettes }
    }
  }
}

// For each of a screen's first scenes that's refused at the limits that it was drawn in, how many
// slots over it is.
fn misses(screen: Screen, share: Share, scene_count: Size) -> List<Int> {
  grid.numbers(scene_count).filter_map(seed => {
    (scene, game) = screen.draw_with_tileset(seed)
    locked = Locks { tileset: share.of(game) }
    plan = planning.plan(scene, screen.limits, locked)
    fits = Fit(scene, screen.limits, plan, locked).sheet() is not none
    if fits { none } else { some(plan.tiles.size - screen.limits.slots) }
  })
}

test "a screen fits the limits that it was drawn in, however much of its game is locked" {
  set_time_limit(180s)
  television = Screen { ..recolored(:super_nes), has_backdrop: true, width: 251, height: 220 }
  expect misses(each(television, recolored_handheld), each(Share.all), 20).is_empty()
}

test "new tiles are shared between locked palettes that each repeat a color" {
  set_time_limit(180s)
  screen = Screen { ..recolored(:super_nes), repeats_a_color: true }
  expect misses(screen, :only_palettes, 20).is_empty()
}

test "locked tiles keep their slots where the new entries have to repeat a color" {
  set_time_limit(180s)
  screen = Screen { ..each(recolored(:super_nes), recolored_handheld), repeats_a_color: true }
  expect misses(screen, each(:tiles_and_half_the_palettes, :a_third_of_entries_empty), 20)
    .is_empty()
}

test "a cell that has no slot is blamed for how it differs from a locked tile" {
  (locked, limits) = locks_in(game_text.replace("3 3 3", "3 3 2"))
  scene =
    sketch(["wwww", "wkkw", "wkww", "wwww"]).map(it => Color(if it == 'w' { 0xffffff } else { 0 }))
  report = Report(scene, limits, locked)
  expect report.slots_needed == 3
  expect report.flaws.map(flaw => (flaw.problem, flaw.culprits))
    == [(:no_slot, [Point { x: 2, y: 2 }])]
}

test "a cell has pixels to blame even if no palette can draw any of the locked tiles" {
  stripes = grid.filled_by(4, 4, (x, _) => Size(x))
  game = Locks { tileset: Tileset { palettes: [palette("a")], tiles: [stripes] } }
  limits = budget(1, each(3, 4), 1)
  flaw = Report(sketch(["aaaa", "aaaa", "aaaa", "aaaa"]), limits, game).flaws[0]
  expect flaw.problem is :no_slot and flaw.culprits.size == 12

  // Only with four colors is there room for what the remedy adds.
  left = Report(flaw.remedy, limits, game).flaws
  expect left.map(it => it.culprits.is_empty()) == if limits.colors == 4 { [] } else { [false] }
}
