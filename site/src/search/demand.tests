import ../rules/sketches { palette, sketch }

test "a tile is left out if the others draw all its blocks, and they get its weight" {
  (first, second) = (palette("ab_"), palette("cab"))
  (plain, recolored) = (sketch(["aab"]), sketch(["bba"]))
  tiles = [first.encode(plain), second.encode(plain), first.encode(recolored)].filter_map(it => it)
  blocks = Map.of_pairs([(plain, 1), (sketch(["acc"]), 2), (recolored, 4)])
  expect wanted(Tileset { palettes: [first, second], tiles }, blocks) == [
    Wanted { tile: tiles[0], example: plain, weight: 3 },
    Wanted { tile: tiles[2], example: recolored, weight: 4 },
  ]
}

test "a tile draws a block by any entry that has its color" {
  // The wider block has more ways to be drawn than are listed.
  count = each(1, 4)
  tiles =
    ["abc", "bbb", "cba"].filter_map(row => palette("abc").encode(sketch([row.repeat(count)])))
  block = sketch(["xyx".repeat(count)])
  expect slots_that_draw([block], Tileset { palettes: [palette("xyx")], tiles }) == [Set.of([0, 2])]
}
