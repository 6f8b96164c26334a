// What "Light to dark" owes to a scene, however the unticked search has grouped its colors.
import ../rules/fit { Lockable }
import ../rules/limits { Limits }
import ../rules/locks { Locks, unlocked }
import ../rules/screens { Screen, one_to_three }
import ../rules/sketches { Doodle, LockedDoodle, budget, palette, sketch }
import ./report { Report }

fn ticked(scene: Picture, limits: Limits, locks: Locks = unlocked) -> Report {
  Report(scene, limits, locks, :light_to_dark)
}

fn keeps_locked_order(report: Report) -> Bool {
  locked = report.fit.locks.tileset.palettes
  (report.out_of_order(by_locks: true) + report.out_of_order(by_locks: false)).all(number => {
    number >= locked.size or not lightness.is_ordered(locked[number])
  })
}

fn check_locking(scene: Picture, limits: Limits) {
  for lockable in Lockable.all {
    shown = ticked(scene, limits).fit.locks_for(lockable) else return
    report = ticked(scene, limits, shown)
    expect report.flaws.is_empty() and keeps_locked_order(report)
  }
}

test "locking a doodle takes no palette out of order" (doodle: Doodle) {
  for slots in [doodle.limits().slots, 24] {
    check_locking(doodle.scene(), Limits { ..doodle.limits(), slots })
  }
}

const small_screen = Screen {
  width: 32,
  height: 22,
  limits: budget(4, 4, 8),
  stock_size: 8,
  fewest_colors: 2,
  palette_counts: one_to_three,
}

test "nor does locking a screen whose palettes have room, whether or not slots do" (seed: u16) {
  for slots in [8, 10, 48] {
    check_locking(small_screen.draw(seed), Limits { ..small_screen.limits, colors: 6, slots })
  }
}

test "with palettes and slots to spare, no scene takes a locked palette out of order" (
  doodle: LockedDoodle,
) {
  game = doodle.locks().tileset
  locked = Locks { tileset: Tileset { ..game, palettes: game.palettes.map(lightness.ordered) } }
  report = ticked(doodle.scene(), Limits { ..doodle.limits(), palettes: 16, slots: 48 }, locked)
  expect keeps_locked_order(report)
}

// In a sketch, a later letter is lighter.
fn locked_palettes(letters: [Str]) -> Locks {
  Locks { tileset: Tileset { palettes: letters.map(palette), tiles: [] } }
}

test "a new color goes in a locked palette that it can come last in" {
  scene = sketch(["mmmm", "mhhm", "mmmm", "mmmm"])
  report = ticked(scene, budget(2, 3, 9), locked_palettes(["ma_", "zm_"]))
  expect report.fit.tileset.palettes == ["ma_", "zmh"].map(palette)
}

test "if new colors can't, they take as few palettes out of order as have room for them" {
  scene = sketch(["bbbb dddd", "bzzb dddd", "bbbb dddd", "bbbb dddz"])
  report = ticked(scene, budget(2, 4, 9), locked_palettes(["ba__", "dc__"]))
  expect report.flaws.is_empty() and report.figures().unordered_count == 1
}
