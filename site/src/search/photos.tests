import random
import ../rules/limits { ColorCount, Limits, PaletteCount }
import ../rules/locks { Locks, unlocked }
import ../rules/presets { Preset }
import ../rules/screens { Screen }
import ../rules/sketches { budget, sketch }
import ../rules/tileset { Tileset }
import ../state/example
import ./report { Report }
import ./suggestion { Suggestion }
import ./suggestions

fn made_to_fit(scene: Picture, limits: Limits) -> Suggestion {
  full = suggestions.full_repaint(Report(scene, limits)) else panic("it has no repaint")
  expect full.after.flaw_count == 0
  full
}

fn mended_example() -> Picture {
  made_to_fit(example.castle().scene, example.castle().limits).repaint.after
}

// Its red grows by `step` with each column, and its green with each row.
fn gradient(side: grid.Side, step: Int) -> Picture {
  grid.filled_by(side, side, (x, y) => colors.from_channels(u8(step * x), u8(step * y), 128))
}

test "a smooth patch in the mended example is all that's repainted" {
  var scene = mended_example()
  scene.paste(gradient(16, 16), 64, 0)
  full = made_to_fit(scene, each(Preset.game_boy_color, Preset.super_nes).limits())
  expect full.before.flaw_count == 4
  expect full.cells.map(cell => (cell.x, cell.y)).sorted() == [(8, 0), (8, 1), (9, 0), (9, 1)]
}

// How far a red, green or blue of the picture is from the scene's at that place, on average.
fn mean_error(picture: Picture, scene: Picture, left: Size, top: Size) -> F64 {
  version = scene.cut(left, top, picture.width, picture.height)
  total = grid.numbers(picture.items.size).sum(i => {
    [0, 8, 16].sum(bit => ((picture.items[i] >> bit & 255) - (version.items[i] >> bit & 255)).abs())
  })

  F64(total) / F64(3 * picture.items.size)
}

fn on_white(photo: Picture, left: Int, top: Int) -> Picture {
  var scene: Picture = grid.filled_by(160, 144, (_, _) => Color(0xffffff))
  scene.paste(photo, left, top)
  scene
}

test "a photo on white stays true, and the white is untouched" {
  photo = gradient(96, 2)
  full = made_to_fit(on_white(photo, 0, 0), Preset.game_boy_color.limits())
  expect full.before.flaw_count == 144 and full.cells.all(cell => cell.x < 12 and cell.y < 12)
  expect mean_error(photo, full.repaint.after, 0, 0) <= 6.4
}

// Two remedies may each count on the same room in a palette, and so crowd another cell out.
fn remedies_mark_another(report: Report) -> Bool {
  var latest = copy report, scene = copy report.fit.scene
  for _ in 0..10 {
    for flaw in latest.flaws {
      corner = report.fit.limits.corner_of(flaw.cell)
      scene.paste(flaw.remedy, corner.x, corner.y)
    }

    latest = Report(scene, report.fit.limits, report.fit.locks)
    if latest.flaws.is_empty() { break }
    if latest.flaws.any(flaw => report.flaw_at(flaw.cell) is none) { return true }
  }

  false
}

// There's a slot for every cell, so none is repainted for want of one.
test "while at least half of the cells are unmarked, they keep their pixels" (seed: u16) {
  var rng = random.new(seed)
  drawn = budget(PaletteCount(rng.between(1, 4)), ColorCount(rng.between(2, 8)), 12)
  art = Screen { width: 32, height: 24, limits: drawn, fewest_colors: 2, keeps_palettes: true }
  var (scene, game) = art.draw_with_tileset(seed)

  // From one cell to just half of them are noise, which has up to 384 colors.
  for cell in rng.sample(grid.numbers(48), Size(each(1 + rng.below(23), 24))) {
    for i in 0..16 {
      scene.put(cell % 8 * 4 + i % 4, cell / 8 * 4 + i / 4, Color(rng.below(0x1000000)))
    }
  }

  limits = Limits { ..drawn, palettes: drawn.palettes + rng.below(3), slots: 48 }
  locked = Locks { tileset: Tileset { palettes: game.palettes.first_items(1), tiles: [] } }
  report = Report(scene, limits, each(unlocked, locked))
  full = suggestions.full_repaint(report) else panic("it has no repaint")
  expect 2 * report.flaws.size <= 48 and full.after.flaw_count == 0
  if not has_photo(scene) and remedies_mark_another(report) { return }
  expect full.cells.all(cell => report.flaw_at(cell) is not none)
}

// The top third is so dark and even that some of its cells fit as they are.
fn dusk() -> Picture {
  grid.filled_by(96, 96, (x, y) => {
    if y >= 32 { return colors.from_channels(u8(2 * x), u8(2 * y), 128) }
    colors.from_channels(u8(x / 12 + (x + y) % 2), u8(y / 8), 20)
  })
}

// The errors are those of treating the whole scene as a photo, for each console in turn.
test "a photo on white stays about as true when some of its own cells fit by chance" {
  (photo, corner, errors) =
    each((gradient(96, 2), 7, [7.4, 6.3, 7.2, 5.4, 3.3]), (dusk(), 0, [4.1, 3.1, 3.8, 3.3, 2.1]))

  for number, preset in Preset.all {
    full = made_to_fit(on_white(photo, corner, corner), preset.limits())
    expect mean_error(photo, full.repaint.after, corner, corner) <= 1.1 * errors[number]
    expect full.cells.all(cell => cell.x <= 12 and cell.y <= 12)
  }
}

test "a version is much truer only if it has under two thirds of the other's error" {
  scene = sketch(["aaaaaa"])
  expect is_much_truer(sketch(["bbbaaa"]), sketch(["bbbbbb"]), scene)
  expect not is_much_truer(sketch(["bbbbaa"]), sketch(["bbbbbb"]), scene)
  expect not is_much_truer(scene, scene, scene)
}
