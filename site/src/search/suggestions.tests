import random
import ../rules/colors { Color }
import ../rules/games { game_text, locks_in }
import ../rules/limits { Limits }
import ../rules/locks { Locks, unlocked }
import ../rules/screens { Screen, recolored }
import ../rules/sketches { Doodle, LockedDoodle, budget, palette, sketch }
import ../rules/tileset { Tileset }

fn outline(suggestion: Suggestion) -> (Purpose, Int, Int, Int) {
  (
    suggestion.purpose,
    suggestion.repaint.pixel_count(),
    suggestion.after.slots_needed,
    suggestion.after.flaw_count,
  )
}

test "freeing a slot repaints every cell that uses its tile, each with its own flip and palette" {
  scene = sketch([
    "bbba bbba bbba bbba xyyy",
    "baaa baaa baaa baaa xxxy",
    "aaaa aaaa aaaa aaaa xxxx",
    "aaaa aaaa aaaa aaba xyxx",
  ])

  found = small_repaints(Report(scene, budget(2, 2, 9)))
  expect found.map(outline) == [(:free_slot, 2, 1, 0)]
  expect found[0].cells == [Point { x: 3, y: 0 }, Point { x: 4, y: 0 }]
  expect found[0].repaint.after == sketch([
    "bbba bbba bbba bbba xyyy",
    "baaa baaa baaa baaa xxxy",
    "aaaa aaaa aaaa aaaa xxxx",
    "aaaa aaaa aaaa aaaa xxxx",
  ])
}

test "nothing is suggested when every repaint would be large" {
  scene = sketch(["aaaa bbbb", "aaaa bbbb", "aaaa bbbb", "aaaa bbba"])
  expect small_repaints(Report(scene, budget(1, 2, 9))).is_empty()
  expect full_repaint(Report(scene, budget(1, 2, 9))) is none
}

test "a full repaint mends colors, and then the slots that the mended cells need" {
  scene = sketch(["aabb aabb aabb", "aabb aabb aacb", "aabb aabb aabb", "aabb aabb abbb"])
  report = Report(scene, budget(1, 2, 1))
  expect small_repaints(report).map(outline) == [(:mend_colors, 1, 2, 1)]
  expect full_repaint(report).map(outline) == (:mend_all, 2, 1, 0)
}

test "a cell that hangs over the edge is repainted as another tile, by its visible pixels" {
  scene = sketch(["abab bbbb abb", "baba bbbb bab", "abab aaaa aba", "baba baaa bab"])
  report = Report(scene, budget(1, 2, 2))
  full = full_repaint(report) else panic("it has no repaint")
  expect outline(full) == (:mend_all, 1, 2, 0) and full.cells == [Point { x: 2, y: 0 }]
  expect small_repaints(report).first()?.repaint == full.repaint
}

test "a full repaint makes any doodle fit, wherever its edges fall" (doodle: Doodle) {
  report = Report(doodle.scene(), doodle.limits())
  expect report.flaws.is_empty() or full_repaint(report)?.after.flaw_count == 0
}

test "a photo is made to fit without losing its look" {
  photo: Picture = grid.filled_by(32, 32, (x, y) => colors.from_channels(u8(8 * x), u8(8 * y), 99))
  full = full_repaint(Report(photo, budget(4, 8, 64))) else panic("it has no repaint")
  expect full.after.flaw_count == 0
  for i, color in full.repaint.after.items {
    (was, now) = (colors.channels(photo.items[i]), colors.channels(color))
    expect (Int(was.0) - now.0).abs() <= 48 and (Int(was.1) - now.1).abs() <= 48 and now.2 == 99
  }
}

test "applying a suggestion does just what it says" (doodle: Doodle) {
  report = Report(doodle.scene(), doodle.limits())
  var offered = small_repaints(report)
  if full_repaint(report) is some(full) { offered.push(full) }
  for suggestion in offered {
    var scene = doodle.scene()
    expect suggestion.repaint.apply(edit scene)
    changed = grid.numbers(scene.items.size).count(i => scene.items[i] != report.fit.scene.items[i])
    after = Report(scene, doodle.limits())
    expect changed > 0
    expect outline(suggestion)
      == (suggestion.purpose, changed, after.slots_needed, after.flaws.size)
    if suggestion.purpose is :free_slot { expect after.slots_needed < report.slots_needed }
  }
}

// Whether a repaint that's said to free a slot takes the palette from a cell that had one.
fn spoils_a_cell(seed: Int) -> Bool {
  limits = Limits { tile_width: 4, tile_height: 4, palettes: 4, colors: 3, slots: 8 }
  scene = Screen { width: 24, height: 16, limits, stock_size: 6 }.draw(seed)
  report = Report(scene, Limits { ..limits, palettes: 2 })
  small_repaints(report).filter(it => it.purpose is :free_slot).any(suggestion => {
    Report(suggestion.repaint.after, report.fit.limits).flaws.any(flaw => {
      flaw.problem.is_about_color() and report.flaw_at(flaw.cell)?.problem.is_about_color() != true
    })
  })
}

// Here a repaint changed which cells get a palette, and those happened to need fewer tiles.
expect not spoils_a_cell(17)

test "a slot is never freed by taking a palette away from another cell" (seed: u8) {
  expect not spoils_a_cell(seed)
}

test "a cell is repainted as a locked tile that the scene doesn't use, which is then never freed" {
  (locked, limits) = locks_in(game_text.replace("3 3 3", "3 3 2"))
  scene =
    sketch(["wwww", "wkkw", "wkww", "wwww"]).map(it => Color(if it == 'w' { 0xffffff } else { 0 }))
  report = Report(scene, limits, locked)
  expect small_repaints(report).map(outline) == [(:free_slot, 1, 2, 0)]
  full = full_repaint(report) else panic("it has no repaint")
  expect outline(full) == (:mend_all, 1, 2, 0)

  mended = Report(full.repaint.after, limits, locked)
  expect mended.fit.cells.items.map(cell => (cell?.slot, cell?.palette)) == [(0, 0)]
  expect small_repaints(mended).is_empty()
}

test "a full repaint makes any doodle fit around any locks" (doodle: LockedDoodle) {
  report = Report(doodle.scene(), doodle.limits(), doodle.locks())
  expect report.flaws.is_empty() or full_repaint(report)?.after.flaw_count == 0
}

test "a repaint's figures allow for the locks" (doodle: LockedDoodle) {
  report = Report(doodle.scene(), doodle.limits(), doodle.locks())
  for suggestion in small_repaints(report) {
    expect suggestion.after
      == Report(suggestion.repaint.after, doodle.limits(), doodle.locks()).figures()
    if suggestion.purpose is :free_slot {
      slots = suggestion.cells.filter_map(cell => report.fit.placement_at(cell)?.slot)
      expect slots.all(slot => slot >= doodle.locks().tileset.tiles.size)
    }
  }
}

test "a photo is made to fit around locked palettes, and a cell that has one is left alone" {
  var photo: Picture =
    grid.filled_by(32, 32, (x, y) => colors.from_channels(u8(8 * x), u8(8 * y), 99))
  kept = sketch(["abab", "baba", "aabb", "abab"])
  photo.paste(kept, 0, 0)
  game = Locks { tileset: Tileset { palettes: [palette("abc")], tiles: [] } }
  full =
    full_repaint(Report(photo, budget(each(1, 4), 8, 64), game)) else panic("it has no repaint")
  expect full.after.flaw_count == 0 and full.repaint.after.cut(0, 0, 4, 4) == kept
}

// Locks some of a game, with some of its entries emptied and little room to spare, and gives how
// many marks a full repaint leaves on a screen of that game or another.
fn marks_left(whole: Screen, seed: Int, is_own_game: Bool) -> Int {
  var rng = random.new(seed)
  screen = Screen {
    ..whole,
    width: whole.width - rng.below(8),
    height: whole.height - rng.below(8),
    repeats_a_color: rng.below(2) == 0,
  }

  var game = screen.draw_with_tileset(if is_own_game { seed } else { seed + 1 }).1
  game.palettes.truncate(1 + rng.below(game.palettes.size))
  game.tiles.truncate(rng.below(game.tiles.size + 1))
  gaps = rng.below(5)
  for edit row in game.palettes {
    for edit entry in row.entries {
      if rng.below(5) < gaps { entry = none }
    }
  }

  limits = Limits {
    ..screen.limits,
    palettes: game.palettes.size + rng.below(2) * rng.below(8),
    slots: max(1, game.tiles.size + rng.below(2) * rng.below(9)),
  }

  report = Report(screen.draw(seed), limits, locks.of(game, limits))
  full_repaint(report)?.after.flaw_count else report.flaws.size
}

test "a full repaint makes a small screen fit, however little room the locks leave" (seed: u16) {
  screen = Screen {
    width: 32,
    height: 24,
    limits: budget(4, 5, 9),
    stock_size: 9,
    fewest_colors: 1,
  }

  expect marks_left(screen, seed, each(false, true)) == 0
}

test "a full repaint makes a screen fit where the remedies alone go round in circles" {
  set_time_limit(180s)
  (seed, is_own_game) = each((19, true), (17, false), (46, false))
  expect marks_left(recolored(:super_nes), seed, is_own_game) == 0
}

test "a repaint whose slot would go to a copy is offered for the palette that it orders" {
  scene = sketch(["baaa cddd baaa", "baaa cddd baaa", "aaaa dddd aaaa", "aaaa dddd aaab"])
  expect small_repaints(Report(scene, budget(2, 2, 2))).map(outline) == [(:free_slot, 1, 1, 0)]

  found = small_repaints(Report(scene, budget(2, 2, 2), order: :light_to_dark))
  expect found.map(outline) == [(:order_palettes, 1, 2, 0)]
  expect (found[0].before.unordered_count, found[0].after.unordered_count) == (1, 0)
}

test "from light to dark, a repaint's figures are true, and a full one fits" (
  doodle: LockedDoodle,
) {
  (limits, locked) = (doodle.limits(), each(unlocked, doodle.locks()))
  report = Report(doodle.scene(), limits, locked, :light_to_dark)
  for suggestion in small_repaints(report) {
    after = Report(suggestion.repaint.after, limits, locked, :light_to_dark)
    expect suggestion.after == after.figures()
  }

  expect report.flaws.is_empty() or full_repaint(report)?.after.flaw_count == 0
}
