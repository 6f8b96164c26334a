import ../rules/limits { Limits }
import ../rules/presets { Preset }
import ../state/example
import ./report { Report }
import ./suggestion { Suggestion }
import ./suggestions

fn made_to_fit(scene: Picture, limits: Limits) -> Suggestion {
  full = suggestions.full_repaint(Report(scene, limits)) else panic("it has no repaint")
  expect full.after.flaw_count == 0
  full
}

fn mended_example() -> Picture {
  made_to_fit(example.castle().scene, example.castle().limits).repaint.after
}

// Its red grows by `step` with each column, and its green with each row.
fn gradient(side: grid.Side, step: Int) -> Picture {
  grid.filled_by(side, side, (x, y) => colors.from_channels(u8(step * x), u8(step * y), 128))
}

test "a smooth patch in the mended example is all that's repainted" {
  var scene = mended_example()
  scene.paste(gradient(16, 16), 64, 0)
  full = made_to_fit(scene, each(Preset.game_boy_color, Preset.super_nes).limits())
  expect full.before.flaw_count == 4
  expect full.cells.map(cell => (cell.x, cell.y)).sorted() == [(8, 0), (8, 1), (9, 0), (9, 1)]
}

// How far a red, green or blue of the picture is from the scene's at that place, on average.
fn mean_error(picture: Picture, scene: Picture, left: Size, top: Size) -> F64 {
  version = scene.cut(left, top, picture.width, picture.height)
  total = grid.numbers(picture.items.size).sum(i => {
    [0, 8, 16].sum(bit => ((picture.items[i] >> bit & 255) - (version.items[i] >> bit & 255)).abs())
  })

  F64(total) / F64(3 * picture.items.size)
}

fn on_white(photo: Picture, left: Int, top: Int) -> Picture {
  var scene: Picture = grid.filled_by(160, 144, (_, _) => Color(0xffffff))
  scene.paste(photo, left, top)
  scene
}

test "a photo on white stays true, and the white is untouched" {
  photo = gradient(96, 2)
  full = made_to_fit(on_white(photo, 0, 0), Preset.game_boy_color.limits())
  expect full.before.flaw_count == 144 and full.cells.all(cell => cell.x < 12 and cell.y < 12)
  expect mean_error(photo, full.repaint.after, 0, 0) <= 6.4
}
