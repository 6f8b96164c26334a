// What "Light to dark" owes to a scene, however the unticked search has grouped its colors.
import ../../rules/colors { Picture }
import ../../rules/fit { Lockable }
import ../../rules/grid
import ../../rules/limits { Limits }
import ../../rules/locks { Locks, unlocked }
import ../../rules/screens { Screen, one_to_three, recolored, recolored_handheld }
import ../../rules/sketches { Doodle, LockedDoodle, budget, palette, sketch }
import ../../rules/tileset { Tileset }
import ../report { Report }

fn ticked(scene: Picture, limits: Limits, locks: Locks = unlocked) -> Report {
  Report(scene, limits, locks, :light_to_dark)
}

fn keeps_locked_order(report: Report) -> Bool {
  locked = report.fit.locks.tileset.palettes
  report.out_of_order().all(number => {
    number >= locked.size or not lightness.is_ordered(locked[number])
  })
}

fn check_locking(scene: Picture, limits: Limits) {
  for lockable in Lockable.all {
    shown = ticked(scene, limits).fit.locks_for(lockable) else return
    report = ticked(scene, limits, shown)
    expect report.flaws.is_empty() and keeps_locked_order(report)
  }
}

test "locking a doodle takes no palette out of order" (doodle: Doodle) {
  for slots in [doodle.limits().slots, 24] {
    check_locking(doodle.scene(), Limits { ..doodle.limits(), slots })
  }
}

const small_screen = Screen {
  width: 32,
  height: 22,
  limits: budget(4, 4, 8),
  stock_size: 8,
  fewest_colors: 2,
  palette_counts: one_to_three,
}

test "nor does locking a screen whose palettes have room, whether or not slots do" (seed: u16) {
  for slots in [8, 10, 48] {
    check_locking(small_screen.draw(seed), Limits { ..small_screen.limits, colors: 6, slots })
  }
}

test "with palettes and slots to spare, no scene takes a locked palette out of order" (
  doodle: LockedDoodle,
) {
  game = doodle.locks().tileset
  locked = Locks { tileset: Tileset { ..game, palettes: game.palettes.map(lightness.ordered) } }
  report = ticked(doodle.scene(), Limits { ..doodle.limits(), palettes: 16, slots: 48 }, locked)
  expect keeps_locked_order(report)
}

fn locked_palettes(letters: [Str]) -> Locks {
  Locks { tileset: Tileset { palettes: letters.map(palette), tiles: [] } }
}

test "a new color goes in a locked palette that it can come last in" {
  scene = sketch(["mmmm", "mhhm", "mmmm", "mmmm"])
  report = ticked(scene, budget(2, 3, 9), locked_palettes(["ma_", "zm_"]))
  expect report.fit.tileset.palettes == ["ma_", "zmh"].map(palette)
}

test "if new colors can't, they take as few palettes out of order as have room for them" {
  scene = sketch(["bbbb dddd", "bzzb dddd", "bbbb dddd", "bbbb dddz"])
  report = ticked(scene, budget(2, 4, 9), locked_palettes(["ba__", "dc__"]))
  expect report.flaws.is_empty() and report.figures().unordered_count == 1
}

// How many of a screen's first scenes have a mark or a palette out of order, at these limits. Each
// was drawn in order, so each is a miss. The search is repeatable, and the tests below allow just
// the misses that it makes today. Lower a bound when it gets better, and never raise one.
fn misses(screen: Screen, limits: Limits, scene_count: Size) -> Int {
  grid.numbers(scene_count).count(seed => {
    figures = ticked(Screen { ..screen, is_ordered: true }.draw(seed), limits).figures()
    figures.flaw_count > 0 or figures.unordered_count > 0
  })
}

test "a handheld's screen that was drawn in order is in order in as many slots" {
  set_time_limit(180s)
  screen = recolored_handheld
  expect misses(screen, screen.limits, 200) == 0
  expect misses(Screen { ..screen, width: 156, height: 140 }, screen.limits, 50) == 0
}

test "so is a Super NES screen" {
  set_time_limit(180s)
  screen = Screen { ..recolored(:super_nes), stock_size: 68 }
  expect misses(screen, screen.limits, 20) == 0
}

test "so is a small scene, even if its palettes have room that tempts the search to join them" {
  set_time_limit(180s)
  drawn = budget(each(2, 3), 3, each(1, 3))
  screen = Screen { width: 16, height: 8, limits: drawn, stock_size: 5, fewest_colors: 2 }
  expect misses(screen, Limits { ..drawn, colors: each(3, 5) }, 100) == 0
}

// Any one palette can be in order in the slots that a screen was drawn in, if all the others'
// colors move as its own do.
test "a locked palette keeps its order even if the slots are too few to order the others" {
  set_time_limit(180s)
  limits = Limits { ..small_screen.limits, colors: 6 }
  miss_count = grid.numbers(60).count(seed => {
    (scene, game) = small_screen.draw_with_tileset(seed)
    locked = Locks {
      tileset: Tileset { palettes: [lightness.ordered(game.palettes[0])], tiles: [] },
    }

    not keeps_locked_order(ticked(scene, limits, locked))
  })

  expect miss_count == 0
}
