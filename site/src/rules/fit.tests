import ./sketches { budget, palette, sketch }

fn scene() -> Picture {
  sketch([
    "baaa aaab cccc",
    "bbaa aabb cccc",
    "aaaa aaaa ddcc",
    "aaaa aaaa dccc",
  ])
}

fn corner() -> Tile {
  Grid { width: 4, height: 4, items: [1, 0, 0, 0, 1, 1, 0, 0, 0, 0, 0, 0, 0, 0, 0, 0] }
}

fn proposal() -> Tileset {
  Tileset { palettes: [palette("ab"), palette("cd")], tiles: [corner()] }
}

test "one tile draws its flips and its recolorings" {
  fit = Fit(scene(), budget(2, 2, 1), proposal())
  expect fit.cells.items == [
    Placement { slot: 0, palette: 0, flip: :unflipped },
    Placement { slot: 0, palette: 0, flip: :across },
    Placement { slot: 0, palette: 1, flip: :down },
  ]

  expect fit.sheet()?.rebuild() == scene()
}

test "a proposal with too many palettes leaves a cell unfitted, and there's no sheet" {
  fit = Fit(scene(), budget(1, 2, 1), proposal())
  expect fit.tileset.palettes == [palette("ab")]
  expect fit.unfitted_cells() == [Point { x: 2, y: 0 }]
  expect fit.sheet() is none
}

test "a proposed palette with too many colors isn't used" {
  fit = Fit(scene(), budget(2, 2, 1), Tileset { palettes: [palette("abc")], tiles: [corner()] })
  expect fit.tileset.palettes.is_empty() and fit.unfitted_cells().size == 3
}

test "where a palette repeats a color, a tile may use any of its entries" {
  var tile = corner()
  tile.put(3, 3, 2)
  proposed = Tileset { palettes: [palette("aba"), palette("cd__")], tiles: [tile] }
  expect Fit(scene(), budget(2, 4, 1), proposed).cells.items == [
    Placement { slot: 0, palette: 0, flip: :unflipped },
    Placement { slot: 0, palette: 0, flip: :across },
    none,
  ]
}

fn game() -> Locks {
  Locks { tileset: Tileset { palettes: [palette("ba_")], tiles: [corner()] } }
}

test "a proposal that moves a locked color or tile gives way to the locks alone" {
  upside_down = corner().flipped(:down)
  for proposed in [
    proposal(),
    Tileset { palettes: [palette("ba_")], tiles: [upside_down, corner()] },
    Tileset { palettes: [], tiles: [] },
  ] {
    expect Fit(scene(), budget(2, 3, 2), proposed, locks: game()).tileset == game().tileset
  }

  filled = Tileset { palettes: [palette("bac"), palette("cd")], tiles: [corner(), upside_down] }
  expect Fit(scene(), budget(2, 3, 2), filled, locks: game()).tileset == filled
}

test "a cell that the locks draw is in a locked slot, even if an earlier palette has another way" {
  locked = Tileset { palettes: [palette("ba"), palette("ab")], tiles: [corner()] }
  proposed = Tileset { ..locked, tiles: [corner(), corner().map(position => Size(1 - position))] }
  fit = Fit(scene(), budget(2, 2, 2), proposed, locks: Locks { tileset: locked })
  expect fit.cells.items[0] == Placement { slot: 0, palette: 1, flip: :unflipped }
}

test "a scene that fits can be locked, apart from the empty palettes at the end" {
  proposed = Tileset {
    palettes: ["ab_", "___", "cd_", "___"].map(palette),
    tiles: [corner().map(_ => Size(0)), corner()],
  }

  fit = Fit(scene(), budget(4, 3, 2), proposed)
  palettes = ["ab", "__", "cd"].map(palette)
  expect fit.locks_for(:palettes_and_tiles) == Locks { tileset: Tileset { ..proposed, palettes } }
  expect fit.locks_for(:palettes)
    == Locks { tileset: Tileset { palettes, tiles: [] }, former_tiles: [corner()] }
  expect Fit(scene(), budget(4, 3, 1), proposed).locks_for(each(Lockable.all)) is none
}
