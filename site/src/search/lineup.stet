// Palettes in which some colors are tied to others, and so stay at the same position as them. A new
// tie moves whatever has to move with it, in however many palettes, and so never undoes an old one.
import random { Rng }
import ../rules/colors { Color }
import ../rules/tileset { Palette }

// How many other positions are tried, before a tie is given up.
const most_detours = 16

// A set of palettes, with a bit for each.
type Circle = u16

pub type Lineup {
  pub readonly palettes: List<Palette>,

  // For each palette and position, the palettes whose colors there are tied together.
  circles: List<List<Circle>>,
}

// Nothing is tied yet.
pub fn Lineup.new(take palettes: List<Palette>) -> Lineup {
  circles = List.filled_by(
    palettes.size,
    number => List.filled(palettes[number].entries.size, only(number)),
  )
  Lineup { palettes, circles }
}

fn only(number: Int) -> Circle { Circle(1) << number }

pub fn Lineup.house(edit self, number: Int, wanted: [Color]) { @palettes[number].house(wanted) }

// Ties each of `own`, which palette `home` has, to the matching one of `theirs`, which `other` has.
// If it returns false, only some of them are tied.
pub fn Lineup.tie(
  edit self,
  home: Int,
  own: [Color],
  other: Int,
  theirs: [Color],
  edit dice: Rng,
) -> Bool {
  for region, color in own {
    if not @tie_pair(home, color, other, theirs[region], edit dice) { return false }
  }

  true
}

fn Lineup.tie_pair(
  edit self,
  home: Int,
  color: Color,
  other: Int,
  partner: Color,
  edit dice: Rng,
) -> Bool {
  for _ in 0..=most_detours {
    (from, to) = (@position(home, color), @position(other, partner))
    (own, theirs) = (@circles[home][from], @circles[other][to])
    if from != to {
      // One palette can't have two colors at one position.
      if own & theirs != 0 { return false }
      moving = @dragged(home, from, to)
      if moving & theirs != 0 {
        // The swap would move the partner away too. From a third position, it may not.
        aside = dice.below(@circles[home].size)
        (number, position) = if dice.below(2) == 0 { (home, from) } else { (other, to) }
        @swap(@dragged(number, position, aside), position, aside)
        continue
      }

      @swap(moving, from, to)
    }

    for number in 0..@circles.size {
      if (own | theirs) & only(number) != 0 { @circles[number][to] = own | theirs }
    }

    return true
  }

  false
}

pub fn Lineup.position(self, number: Int, color: Color) -> Int {
  @palettes[number].entries.find(some(color)) else panic("the palette has the color")
}

// The palettes that have to swap these two positions if this one does, for every tie to hold.
fn Lineup.dragged(self, first: Int, a: Int, b: Int) -> Circle {
  var found = only(first)
  loop {
    before = found
    for number, row in @circles {
      if found & only(number) != 0 { found |= row[a] | row[b] }
    }

    if found == before { return found }
  }
}

fn Lineup.swap(edit self, moving: Circle, a: Int, b: Int) {
  for number in 0..@palettes.size {
    if moving & only(number) == 0 { continue }
    @palettes[number].entries.swap(a, b)
    @circles[number].swap(a, b)
  }
}
