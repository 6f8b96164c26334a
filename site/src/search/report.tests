import ../rules/fit { Lockable }
import ../rules/grid { Flip }
import ../rules/screens { Screen, television }
import ../rules/sketches { Doodle, LockedDoodle, budget, palette, sketch }
import ../rules/tileset { Tile, Tileset }
import ./light_to_dark/reordering

fn summary(report: Report) -> List<(flaws.Problem, List<Point>)> {
  report.flaws.map(flaw => (flaw.problem, flaw.culprits))
}

test "in a cell with too many colors, the rarest are blamed" {
  report = Report(sketch(["aaaa", "aacb", "bbbb", "dbbb"]), budget(1, 2, 9))
  expect summary(report) == [(:too_many_colors(4), [Point { x: 2, y: 1 }, Point { x: 0, y: 3 }])]
  expect report.flaws[0].remedy == sketch(["aaaa", "aabb", "bbbb", "bbbb"])
}

test "where no palette has room, the pixels that are outside the best one are blamed" {
  scene = sketch(["aabb ccdd aaaa", "aabb ccdd aaaa", "aabb ccdd aaca", "aabb ccdd aaaa"])
  expect summary(Report(scene, budget(2, 2, 9))) == [(:no_palette, [Point { x: 10, y: 2 }])]
}

test "where there's no slot, the pixels that differ from a flipped recoloring are blamed" {
  scene = sketch(["bbba bbba xyyy", "baaa baaa xxxy", "aaaa aaaa xxxx", "aaaa aaaa xyxx"])
  report = Report(scene, budget(2, 2, 1))
  expect report.slots_needed == 2
  expect summary(report) == [(:no_slot, [Point { x: 9, y: 3 }])]
}

test "a stray dot's remedy is the tile that it was put on, and not the nearest color" {
  scene = sketch(["aabb aabb", "aabb azbb", "aabb aabb", "aabb aabb"])
  expect Report(scene, budget(1, 2, 9)).flaws[0].remedy == sketch(["aabb", "aabb", "aabb", "aabb"])
}

test "a shape in a color that has no palette is recolored, and not wiped out" {
  scene = sketch([
    "aaaa aaaa aacc aacc aacc",
    "aaaa adda aacc aacc aacc",
    "aaaa adda aacc aacc aacc",
    "aaaa aaaa aacc aacc aacc",
  ])
  expect Report(scene, budget(1, 2, 9)).flaws[0].remedy == sketch(["aaaa", "acca", "acca", "aaaa"])
}

test "a tile is pictured in a whole cell's palette, even if an edge cell uses it first" {
  scene =
    sketch(["aaaa yx", "aaaa xy", "aaaa xx", "aaaa yx", "aabc aa", "aacb aa", "aabb aa", "aabc aa"])
  report = Report(scene, budget(2, 3, 2))
  shared = report.tiles.first_where(use => use.cells.has(Point { x: 1, y: 0 }))
  expect report.flaws.is_empty() and shared?.picture == sketch(["aabc", "aacb", "aabb", "aabc"])
}

test "a Mega Drive screen whose tiles use three colors of their fifteen fits" {
  screen = television(:mega_drive, 3)
  expect Report(screen.draw(0), screen.limits).flaws.size == 0
}

test "on a busy screen that fits, a stray pixel is all that's blamed" {
  screen = television(:mega_drive, 6)
  var scene = screen.draw(1)
  expect Report(scene, screen.limits).flaws.size == 0
  scene.put(10, 100, 0xfefefe)
  culprits = Report(scene, screen.limits).flaws.flat_map(flaw => flaw.culprits)
  expect culprits.size == 1 and culprits == [Point { x: 10, y: 100 }]
}

test "a cell has pixels to blame even if the search left room for its colors unused" {
  proposed = Tileset { palettes: [palette("a__")], tiles: [] }
  fit = Fit(sketch(["aaaa", "abba", "aaca", "aaaa"]), budget(1, 3, 9), proposed)
  flaw = flaws.flaws_of(fit, fit)[0]
  expect (flaw.problem, flaw.culprits) == (:no_palette, [Point { x: 2, y: 2 }])
}

test "a pixel isn't blamed for using the second entry that has its color" {
  tile = palette("abc").encode(sketch(["ccbb", "ccbb", "aabb", "aabb"])) else panic("it has them")
  proposed = Tileset { palettes: [palette("xyx")], tiles: [tile] }
  fit = Fit(sketch(["xxyy", "xxyy", "xxyy", "xxyx"]), budget(1, 3, 1), proposed)
  expect flaws.flaws_of(fit, fit).map(flaw => flaw.culprits) == [[Point { x: 3, y: 3 }]]
}

// How many of a cell's visible pixels each way of drawing these tiles would get wrong. It works out
// each pixel without the code that's being tested.
fn misses_by_placement(fit: Fit, cell: Point, tiles: [Tile]) -> List<Int> {
  (width, height) = (fit.limits.tile_width, fit.limits.tile_height)
  visible = List
    .filled_by(width * height, i => (i % width, i / width))
    .filter(((x, y)) => fit.scene.has(cell.x * width + x, cell.y * height + y))
  painted = visible.map(((x, y)) => fit.scene.at(cell.x * width + x, cell.y * height + y))
  tiles.flat_map(tile => fit.tileset.palettes.flat_map(palette => Flip.all.filter_map(flip => {
    shown = visible.map(((x, y)) => {
      from_x = if flip is :across | :both { width - 1 - x } else { x }
      from_y = if flip is :down | :both { height - 1 - y } else { y }
      palette.entries[tile.items[from_y * width + from_x]]
    })

    if shown.has(none) { return none }
    some(grid.numbers(shown.size).count(i => shown[i] != painted[i]))
  })))
}

test "a cell is marked just when nothing in the tileset can draw it" (doodle: Doodle) {
  report = Report(doodle.scene(), doodle.limits())
  for position in 0..report.fit.cells.items.size {
    cell = report.fit.cells.point_of(position)
    expect (report.flaw_at(cell) is none)
      == misses_by_placement(report.fit, cell, report.fit.tileset.tiles).has(0)
  }
}

test "every slot draws some cell that the other slots can't" (doodle: Doodle) {
  fit = Report(doodle.scene(), doodle.limits()).fit
  for slot in 0..fit.tileset.tiles.size {
    var others = copy fit.tileset.tiles
    others.remove(slot)
    expect grid.numbers(fit.cells.items.size).any(i => {
      fit.cells.items[i]?.slot == slot
        and not misses_by_placement(fit, fit.cells.point_of(i), others).has(0)
    })
  }
}

test "where there's no slot, no tile is nearer than the remedy" (doodle: Doodle) {
  report = Report(doodle.scene(), doodle.limits())
  for flaw in report.flaws.filter(flaw => flaw.problem is :no_slot) {
    block = doodle.limits().block(doodle.scene(), flaw.cell.x, flaw.cell.y)
    fewest = misses_by_placement(report.fit, flaw.cell, report.fit.tileset.tiles).min()
    expect colors.differences(block, flaw.remedy).size == fewest and flaw.culprits.size == fewest
  }
}

test "every marked cell has pixels to blame, which are inside it" (doodle: Doodle) {
  report = Report(doodle.scene(), doodle.limits())
  for flaw in report.flaws {
    expect not flaw.culprits.is_empty()
    expect flaw.culprits.all(pixel => doodle.limits().cell_of(pixel) == flaw.cell)
    expect flaw.culprits.all(pixel => doodle.scene().has(pixel.x, pixel.y))
  }
}

test "no slot is wasted, and none is refused while one is free" (doodle: Doodle) {
  report = Report(doodle.scene(), doodle.limits())
  used = Set.of(report.fit.cells.items.filter_map(cell => cell?.slot))
  expect used.size == report.fit.tileset.tiles.size
  is_short = report.flaws.any(flaw => flaw.problem is :no_slot)
  expect is_short == (report.slots_needed > doodle.limits().slots)
}

// No claim sees this, since it's about how well the search used its room.
fn wastes_room(report: Report) -> Bool {
  (scene, limits, palettes) = (report.fit.scene, report.fit.limits, report.fit.tileset.palettes)
  report.flaws.filter(flaw => flaw.problem is :no_palette).any(flaw => {
    painted = limits.block(scene, flaw.cell.x, flaw.cell.y).items
    palettes.size < limits.palettes
      or palettes.any(palette => Set.of(palette.colors() + painted).size <= limits.colors)
  })
}

test "no cell is refused a palette while one has room for it" (doodle: Doodle, seed: u8) {
  expect not wastes_room(Report(doodle.scene(), doodle.limits()))

  busy = Screen {
    width: 24,
    height: 24,
    limits: budget(8, 4, 12),
    stock_size: 12,
    fewest_colors: 1,
  }

  expect not wastes_room(Report(busy.draw(seed), budget(3, 5, 12)))
}

test "with as many slots as it says it needs, no cell goes without one" (doodle: Doodle) {
  needed = Report(doodle.scene(), doodle.limits()).slots_needed
  report = Report(doodle.scene(), Limits { ..doodle.limits(), slots: max(needed, 1) })
  expect report.fit.tileset.tiles.size == needed
  expect report.flaws.all(flaw => flaw.problem.is_about_color())
}

test "with locks too, a cell is marked just when nothing can draw it, and no slot is wasted" (
  doodle: LockedDoodle,
) {
  report = Report(doodle.scene(), doodle.limits(), doodle.locks())
  (fit, locked) = (report.fit, doodle.locks().tileset)
  cells = grid.numbers(fit.cells.items.size).map(i => fit.cells.point_of(i))
  for cell in cells {
    expect (report.flaw_at(cell) is none)
      == misses_by_placement(fit, cell, fit.tileset.tiles).has(0)
  }

  for slot in locked.tiles.size..fit.tileset.tiles.size {
    var others = copy fit.tileset.tiles
    others.remove(slot)
    expect cells.any(cell => {
      fit.placement_at(cell)?.slot == slot and not misses_by_placement(fit, cell, others).has(0)
    })
  }

  is_short = report.flaws.any(flaw => flaw.problem is :no_slot)
  expect is_short == (report.slots_needed > doodle.limits().slots)
  expect report.tiles.map(use => Int(use.slot)) == grid.numbers(report.slots_needed)
}

test "with locks too, no cell is refused a palette while one has room for it" (
  doodle: LockedDoodle,
) {
  report = Report(doodle.scene(), doodle.limits(), doodle.locks())
  for flaw in report.flaws.filter(flaw => flaw.problem is :no_palette) {
    painted = Set.of(doodle.limits().block(doodle.scene(), flaw.cell.x, flaw.cell.y).items).keys()
    expect report.fit.tileset.palettes.size == doodle.limits().palettes
    for row in report.fit.tileset.palettes {
      expect row.colors().size + painted.count(color => not row.has(color)) > doodle.limits().colors
    }
  }
}

// Only the second cell's palette starts out in order.
test "a copy of a tile counts in the slots, and is listed with its cells" {
  scene = sketch(["baaa cddd", "aaaa dddd", "aaaa dddd", "aaaa dddd"])
  (roomy, cramped) = (budget(2, 2, 2), budget(2, 2, 1))
  expect Report(scene, roomy).slots_needed == 1

  copied = Report(scene, roomy, order: :light_to_dark)
  expect (copied.slots_needed, copied.changes.reordered_count, copied.changes.copy_count)
    == (2, 1, 1)
  expect copied.tiles.map(use => (use.slot, use.cells.size)) == [(0, 1), (1, 1)]
  expect copied.why_out_of_order().slots.is_empty()

  left = Report(scene, cramped, order: :light_to_dark)
  expect (left.slots_needed, left.changes.reordered_count, left.changes.copy_count) == (1, 0, 0)
  expect left.flaws.is_empty() and left.why_out_of_order().slots.size == 1
}

test "a cell that had no slot isn't marked or counted if a reordered tile draws it" {
  scene = sketch(["baaa dccc", "aaaa cccc", "aaaa cccc", "aaaa cccc"])
  rows = ["1000", "0000", "0000", "0000"]
  corner = sketch(rows).map(digit => Size(digit - '0'))
  plan = Tileset {
    palettes: [palette("ab"), palette("dc")],
    tiles: [corner, corner.map(digit => Size(1 - digit))],
  }

  plain = Fit(scene, budget(2, 2, 1), plan)
  shown = reordering.reorder(plain)
  expect flaws.flaws_of(plain, plain).size == 1 and flaws.flaws_of(plain, shown).is_empty()
  (tiles, slots_needed) = changes.supply(plan, plain, shown)
  expect slots_needed == 1 and tiles.map(use => use.cells.size) == [2]
}

fn compare_orders(scene: Picture, limits: Limits, locks: Locks) {
  (off, on) = (Report(scene, limits, locks), Report(scene, limits, locks, :light_to_dark))
  expect on.flaws.all(flaw => off.flaws.has(flaw))
  expect (on.slots_needed > limits.slots) == on.flaws.any(flaw => flaw.problem is :no_slot)
  expect on.tiles.size == on.slots_needed
  if on.flaws == off.flaws {
    expect on.slots_needed == off.slots_needed + on.changes.copy_count
  }

  for i, cell in on.fit.cells.items {
    if cell is some(placement) {
      expect on.tiles[placement.slot].cells.has(on.fit.cells.point_of(i))
    }
  }

  // What's shown can be locked, and then it fits either way. Unless the tiles are locked too, the
  // search may go on to add a palette.
  for lockable in Lockable.all {
    shown = on.fit.locks_for(lockable) else return
    expect Report(scene, limits, shown).flaws.is_empty()
    again = Report(scene, limits, shown, :light_to_dark)
    expect again.flaws.is_empty() and again.fit.tileset.keeps(shown.tileset)
    if lockable is :palettes_and_tiles { expect again.changes.reordered_count == 0 }
  }
}

test "ordering a doodle adds no mark, and its slots add up" (doodle: Doodle) {
  compare_orders(doodle.scene(), doodle.limits(), unlocked)
}

test "ordering a doodle with locks adds no mark, and its slots add up" (doodle: LockedDoodle) {
  compare_orders(doodle.scene(), doodle.limits(), doodle.locks())
}
