fn sample() -> Grid<Int> { Grid { width: 3, height: 2, items: [1, 2, 3, 4, 5, 6] } }

test "each flip mirrors the grid its own way" {
  expect sample().flipped(:unflipped).items == [1, 2, 3, 4, 5, 6]
  expect sample().flipped(:across).items == [3, 2, 1, 6, 5, 4]
  expect sample().flipped(:down).items == [4, 5, 6, 1, 2, 3]
  expect sample().flipped(:both).items == [6, 5, 4, 3, 2, 1]
}

test "a cut that hangs over the edges repeats them" {
  expect sample().cut(1, 0, 2, 1).items == [2, 3]
  expect sample().cut(2, 1, 2, 2).items == [6, 6, 6, 6]
  expect sample().cut(1, 0, 3, 3).items == [2, 3, 3, 5, 6, 6, 5, 6, 6]
}

test "a paste that hangs over an edge doesn't wrap onto the next row" {
  var grid = sample()
  grid.paste(Grid { width: 2, height: 1, items: [8, 9] }, 2, 0)
  expect grid.items == [1, 2, 8, 4, 5, 6]
  grid.paste(Grid { width: 2, height: 1, items: [8, 9] }, -1, 1)
  expect grid.items == [1, 2, 8, 9, 5, 6]
}
