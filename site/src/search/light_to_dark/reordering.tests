import ../../rules/colors { Color }
import ../../rules/exporting
import ../../rules/games { game_text, lines_of, locks_in, scene_in, scene_text }
import ../../rules/limits { Limits }
import ../../rules/locks { Locks, unlocked }
import ../../rules/reading
import ../../rules/screens { Screen, handheld, one_to_three }
import ../../rules/sketches { Doodle, LockedDoodle, budget, palette, sketch }
import ../../rules/tileset { Palette }
import ../../state/example
import ../planning
import ../report { Report }
import ../suggestions

fn tile(rows: [Str]) -> Tile { sketch(rows).map(digit => Size(digit - '0')) }

fn fit_of(rows: [Str], palettes: [Str], tiles: List<Tile>, limits: Limits) -> Fit {
  Fit(sketch(rows), limits, Tileset { palettes: palettes.map(palette), tiles })
}

fn map_of(fit: Fit) -> List<Text> { lines_of("map", exporting.text_of(fit) else "") }

fn corner() -> Tile { tile(["1000", "0000", "0000", "0000"]) }

fn inverse() -> Tile { tile(["0111", "1111", "1111", "1111"]) }

test "palettes that want the same digits in a tile go on sharing it" {
  rows = ["baaa cccd", "aaaa cccc", "aaaa cccc", "aaaa cccc"]
  ordered = reorder(fit_of(rows, ["ab", "cd"], [corner()], budget(2, 2, 1)))
  expect ordered.tileset == Tileset { palettes: ["ba", "dc"].map(palette), tiles: [inverse()] }
  expect map_of(ordered) == ["map 0:0 0:1h"]
}

fn clashing_fit(limits: Limits) -> Fit {
  halves = tile(["0011", "0011", "0011", "0011"])
  rows = ["baaa cddd eeff", "aaaa dddd eeff", "aaaa dddd eeff", "aaaa dddd eeff"]
  fit_of(rows, ["ab", "dc", "ef"], [corner(), halves], limits)
}

test "a tile that two palettes want different digits in is copied into a free slot" {
  ordered = reorder(clashing_fit(budget(3, 2, 3)))
  expect ordered.tileset.palettes == ["ba", "dc", "fe"].map(palette)
  expect ordered.tileset.tiles == [inverse(), tile(["1100", "1100", "1100", "1100"]), corner()]
  expect map_of(ordered) == ["map 0:0 2:1 1:2"]
}

test "with no free slot, only the palette that needs the copy is left as it is" {
  ordered = reorder(clashing_fit(budget(3, 2, 2)))
  expect ordered.tileset.palettes == ["ab", "dc", "fe"].map(palette)
  expect map_of(ordered) == ["map 0:0 0:1 1:2"]
}

test "a cell that gets a copy keeps its palette, even if an earlier one comes out the same" {
  rows = ["baaa abbb", "aaaa bbbb", "aaaa bbbb", "aaaa bbbb"]
  ordered = reorder(fit_of(rows, ["ab", "ba"], [corner()], budget(2, 2, 2)))
  expect ordered.tileset.palettes == ["ba", "ba"].map(palette)
  expect map_of(ordered) == ["map 0:0 1:1"]
}

test "no copy is made of a tile that another slot has" {
  rows = [
    "baaa cddd abbb dccc",
    "aaaa dddd bbbb cccc",
    "aaaa dddd bbbb cccc",
    "aaaa dddd bbbb cccc",
  ]
  ordered = reorder(fit_of(rows, ["ab", "dc"], [corner(), inverse()], budget(2, 2, 2)))
  expect ordered.tileset.palettes == ["ba", "dc"].map(palette)
  expect map_of(ordered) == ["map 0:0 1:1 1:0 0:1"]
}

test "two tiles that come out the same both keep their slots and cells" {
  rows = ["baaa dccc", "aaaa cccc", "aaaa cccc", "aaaa cccc"]
  ordered = reorder(fit_of(rows, ["ab", "dc"], [corner(), inverse()], budget(2, 2, 2)))
  expect ordered.tileset.tiles == [inverse(), inverse()] and map_of(ordered) == ["map 0:0 1:1"]
}

test "cells at the edge that show different parts of a slot each have their part follow them" {
  halves = tile(["1000", "0011", "0111", "1000"])
  ordered = reorder(fit_of(["baaa cddd", "aabb dccc"], ["ab", "dc"], [halves], budget(2, 2, 1)))
  expect ordered.tileset.palettes == ["ba", "dc"].map(palette)
  expect ordered.tileset.tiles == [tile(["0111", "1100", "0111", "1000"])]
  expect map_of(ordered) == ["map 0:0 0:1v"]
}

fn planned(scene: Picture, limits: Limits, locks: Locks = unlocked) -> Fit {
  Fit(scene, limits, planning.plan(scene, limits, locks), locks)
}

test "a game's own palettes and tiles stay as they are" {
  (locked, limits) = locks_in(game_text)
  plain = planned(scene_in(scene_text), limits, locked)
  expect reorder(plain) == plain
}

test "a recolored locked tile is copied if a slot is free, and is never changed" {
  scene = scene_in(scene_text.replace("#ff0000 #ffffff #000000", "#c00000 #800000 #400000"))
  (locked, limits) = locks_in(game_text)
  text = exporting.text_of(reorder(planned(scene, limits, locked))) else ""
  expect lines_of("palette", text)
    == lines_of("palette", game_text) + ["palette 2 #c00000 #800000 #400000"]
  expect lines_of("tile", text) == lines_of("tile", game_text) + ["tile 2 2210 2201 2211 2210"]
  expect lines_of("map", text) == ["map 2:2 1:1h"]

  cramped = planned(scene, Limits { ..limits, slots: 2 }, locked)
  expect reorder(cramped) == cramped
}

test "a locked palette's new colors are ordered if its locked ones are already in place" {
  scene = sketch(["aabb", "aabb", "zzaa", "aaaa"])
  tiles = [tile(["1122", "1122", "0011", "1111"])]
  for (locked, expected) in [("z__", "zba"), ("za_", "zab")] {
    locks = Locks { tileset: Tileset { palettes: [palette(locked)], tiles: [] } }
    plain = Fit(scene, budget(1, 3, 1), Tileset { palettes: [palette("zab")], tiles }, locks)
    expect reorder(plain).tileset.palettes == [palette(expected)]
  }
}

test "a proposal that would mark a cell or shuffle a palette is turned down" {
  plain = clashing_fit(budget(3, 2, 3))
  expect plain.reordered(Tileset { ..plain.tileset, palettes: ["ba", "dc", "ef"].map(palette) })
    == plain
  expect plain.reordered(Tileset {
    palettes: ["ab", "cd", "ef"].map(palette),
    tiles: plain.tileset.tiles + [inverse()],
  }) == plain
}

// This is written from README.md's words, and shares nothing with lightness.stet.
fn by_hand(unordered: Palette) -> Palette {
  lightest_first = unordered.colors()
    .sorted_by(it => (299 * (it >> 16) + 587 * (it >> 8 & 255) + 114 * (it & 255), it))
    .reversed()
  Palette { entries: lightest_first.map(color => some(color)) }.resized(unordered.entries.size)
}

fn check(plain: Fit) {
  ordered = reorder(plain)
  has_room = plain.tileset.tiles.size + plain.cells.items.size <= plain.limits.slots
  locked = plain.locks.tileset
  for number, before in plain.tileset.palettes {
    is_free = by_hand(before).keeps(locked.palettes.get(number) else Palette { entries: [] })
    after = ordered.tileset.palettes[number]
    if is_free and has_room { expect after == by_hand(before) }
    expect after == before or after == by_hand(before)
  }

  // Each tile still draws a cell that it drew, and each copy draws something.
  for slot in locked.tiles.size..ordered.tileset.tiles.size {
    is_copy = slot >= plain.tileset.tiles.size
    expect grid.numbers(plain.cells.items.size).any(i => {
      cell = ordered.cells.items[i]
      cell?.slot == slot and (is_copy or cell == plain.cells.items[i])
    })
  }

  expect ordered.unfitted_cells().all(cell => plain.unfitted_cells().has(cell))
  text = exporting.text_of(ordered) else return
  sheet = reading.read_sheet(text)
  expect sheet.rebuild() == plain.scene and sheet.tileset.keeps(locked)
}

test "any scene keeps its pixels and numbers, and with room is all in order" (doodle: Doodle) {
  for slots in [doodle.limits().slots, 24] {
    check(planned(doodle.scene(), Limits { ..doodle.limits(), slots }))
  }
}

test "so does any scene with locks, as far as they allow" (doodle: LockedDoodle) {
  for slots in [doodle.limits().slots, 48] {
    check(planned(doodle.scene(), Limits { ..doodle.limits(), slots }, doodle.locks()))
  }
}

fn ordered_count(tileset: Tileset) -> Int { tileset.palettes.count(it => it == by_hand(it)) }

test "the mended example has more palettes in order with each free slot" {
  castle = example.castle()
  mended = suggestions.full_repaint(Report(castle.scene, castle.limits)) else panic("it's mended")
  for (slots, palette_count, tile_count) in [(41, 3, 41), (42, 7, 42), (43, 8, 43), (64, 8, 43)] {
    plain = planned(mended.repaint.after, Limits { ..castle.limits, slots })
    tileset = reorder(plain).tileset
    expect ordered_count(plain.tileset) == 0
    expect (ordered_count(tileset), tileset.tiles.size) == (palette_count, tile_count)
  }
}

// The most palettes that can be in order, found by trying every choice of them.
fn most_by_trial(plain: Fit) -> Int {
  search = Search(plain)
  choices = grid.numbers(1 << plain.tileset.palettes.size)
  choices.filter_map(it => search.tileset_for(PaletteSet(it)).map(ordered_count)).max() else 0
}

test "when slots are short, a screen gets as many palettes in order as any choice would" {
  set_time_limit(120s)
  limits = Limits { ..handheld.limits, tile_width: 4, tile_height: 4, palettes: 5, slots: 12 }
  screen = Screen { width: 32, height: 24, limits, fewest_colors: 1, palette_counts: one_to_three }
  for seed in 0..20 {
    for slots in [12, 14, 16] {
      plain = planned(screen.draw(seed), Limits { ..limits, slots })
      check(plain)
      expect ordered_count(reorder(plain).tileset) == most_by_trial(plain)
    }
  }
}
