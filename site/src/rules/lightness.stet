// Puts a palette's colors in order from light to dark, as the older Game Boy shows its digits.
import ./colors { Color }
import ./format
import ./grid
import ./tileset { Palette }

// How the palettes' colors are listed: wherever the search put them, or with the lightest first.
pub type Order = as_found | light_to_dark

// The lightest color has the least rank, and an empty entry the greatest.
pub fn rank(entry: Color?) -> (Int, Int) {
  color = entry else return (1, 0)
  (red, green, blue) = colors.channels(color)
  (-(299 * Int(red) + 587 * Int(green) + 114 * Int(blue)), -color)
}

pub fn ordered(palette: Palette) -> Palette {
  claim format.runs_light_to_dark(result)
  claim is_permutation(result.entries, palette.entries)

  Palette { entries: palette.entries.sorted_by(rank) }
}

pub fn is_ordered(palette: Palette) -> Bool {
  claim result == format.runs_light_to_dark(palette)

  ordered(palette) == palette
}

// The numbers of the palettes that don't run from light to dark.
pub fn out_of_order(palettes: [Palette]) -> List<Int> {
  claim every number: Int {
    result.has(number)
      == (0 <= number < palettes.size and not format.runs_light_to_dark(palettes[number]))
  }

  claim result.size == palettes.count(palette => not format.runs_light_to_dark(palette))

  var numbers = List<Int>()
  for number, palette in palettes {
    if not is_ordered(palette) { numbers.push(number) }
  }

  numbers
}

// Whether each palette is as it was, or has been ordered.
pub fn only_orders(before: [Palette], after: [Palette]) -> Bool {
  after.size == before.size and grid.numbers(after.size).all(number => {
    after[number] == before[number] or after[number] == ordered(before[number])
  })
}

// Where each entry goes when the palette is ordered. Two that have one color keep their order.
pub fn destinations(palette: Palette) -> List<Size> {
  sources = grid.numbers(palette.entries.size).sorted_by(source => rank(palette.entries[source]))
  var found = List.filled(sources.size, Size(0))
  for destination, source in sources { found[source] = destination }
  found
}
