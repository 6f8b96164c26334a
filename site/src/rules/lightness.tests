import ./sketches { palette }

fn in_order(entries: List<Color?>) -> List<Color?> { ordered(Palette { entries }).entries }

test "green is lighter than red, and red than blue, and empty entries come last" {
  expect in_order([0x000000, none, 0xff0000, 0x00ff00, 0x0000ff])
    == [0x00ff00, 0xff0000, 0x0000ff, 0x000000, none]
  expect in_order([none, none]) == [none, none] and in_order([]) == []
}

test "of two colors that are equally light, the greater number comes first" {
  expect in_order([0x808080, 0x8f7787]) == [0x8f7787, 0x808080]
  expect in_order([0x8f7787, 0x808080]) == [0x8f7787, 0x808080]

  // These are just 114 lighter and darker than that gray.
  expect in_order([0x8f7786, 0x808080]) == [0x808080, 0x8f7786]
  expect in_order([0x8f7787, 0x808081]) == [0x808081, 0x8f7787]
}

test "a color that's there twice keeps both entries, in their order" {
  expect destinations(palette("a_ba")) == [1, 3, 0, 2]
  expect destinations(palette("baa__")) == [0, 1, 2, 3, 4]
}

test "each entry's destination has its color" (unordered: Palette) {
  for source, destination in destinations(unordered) {
    expect ordered(unordered).entries[destination] == unordered.entries[source]
  }
}

test "a palette is out of order if a color comes after a darker one or a gap" {
  expect out_of_order(["ba_", "ab_", "___", "b_a", "bba"].map(palette)) == [1, 3]
}
