import ./sketches { budget, palette, sketch }

fn scene() -> Picture {
  sketch([
    "baaa aaab cccc",
    "bbaa aabb cccc",
    "aaaa aaaa ddcc",
    "aaaa aaaa dccc",
  ])
}

fn corner() -> Tile {
  Grid { width: 4, height: 4, items: [1, 0, 0, 0, 1, 1, 0, 0, 0, 0, 0, 0, 0, 0, 0, 0] }
}

fn proposal() -> Tileset {
  Tileset { palettes: [palette("ab"), palette("cd")], tiles: [corner()] }
}

test "one tile draws its flips and its recolorings" {
  fit = Fit(scene(), budget(2, 2, 1), proposal())
  expect fit.cells.items == [
    Placement { slot: 0, palette: 0, flip: :unflipped },
    Placement { slot: 0, palette: 0, flip: :across },
    Placement { slot: 0, palette: 1, flip: :down },
  ]

  expect fit.sheet()?.rebuild() == scene()
}

test "a proposal with too many palettes leaves a cell unfitted, and there's no sheet" {
  fit = Fit(scene(), budget(1, 2, 1), proposal())
  expect fit.tileset.palettes == [palette("ab")]
  expect fit.unfitted_cells() == [Point { x: 2, y: 0 }]
  expect fit.sheet() is none
}

test "a proposed palette with too many colors isn't used" {
  fit = Fit(scene(), budget(2, 2, 1), Tileset { palettes: [palette("abc")], tiles: [corner()] })
  expect fit.tileset.palettes.is_empty() and fit.unfitted_cells().size == 3
}

test "where a palette repeats a color, a tile may use any of its entries" {
  var tile = corner()
  tile.put(3, 3, 2)
  proposed = Tileset { palettes: [palette("aba"), palette("cd__")], tiles: [tile] }
  expect Fit(scene(), budget(2, 4, 1), proposed).cells.items == [
    Placement { slot: 0, palette: 0, flip: :unflipped },
    Placement { slot: 0, palette: 0, flip: :across },
    none,
  ]
}
