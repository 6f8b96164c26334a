// Palettes in which some colors are tied to others, and so stay at the same position as them. A new
// tie moves whatever has to move with it, in however many palettes, and so never undoes an old one.
import random { Rng }
import ../rules/colors { Color }
import ../rules/grid
import ../rules/lightness
import ../rules/tileset { Palette }
import ./palette_sets { PaletteSet, only }

// How many other positions are tried, before a tie is given up.
const most_detours = 16

pub type Lineup {
  pub readonly palettes: List<Palette>,

  // For each palette and position, the circle of palettes whose colors there are tied together.
  // After them comes a row for the ruler, which is like a palette that never moves. To be pinned is
  // to be tied to it.
  circles: List<List<PaletteSet>>,
}

data Entry { palette: Int, position: Int }

// Nothing is tied yet, but each locked color is pinned. The palettes have to keep those.
pub fn Lineup.new(take palettes: List<Palette>, locked: [Palette] = []) -> Lineup {
  size = palettes[0].entries.size
  circles = List.filled_by(palettes.size + 1, number => List.filled(size, only(number)))
  var lineup = Lineup { palettes, circles }
  for number, palette in locked {
    for position, entry in palette.entries {
      if entry is not none { lineup.join(number, lineup.ruler(), position) }
    }
  }

  lineup
}

fn Lineup.ruler(self) -> Int { @palettes.size }

pub fn Lineup.house(edit self, number: Int, wanted: [Color]) { @palettes[number].house(wanted) }

// Ties each of `own`, which palette `home` has, to the matching one of `theirs`, which `other` has.
// If it returns false, only some of them are tied.
pub fn Lineup.tie(
  edit self,
  home: Int,
  own: [Color],
  other: Int,
  theirs: [Color],
  edit dice: Rng,
) -> Bool {
  for region, color in own {
    first = Entry { palette: home, position: @position(home, color) }
    second = Entry { palette: other, position: @position(other, theirs[region]) }
    if not @tie_entries(first, second, edit dice) { return false }
  }

  true
}

// Pins each of the colors that's wanted at its position in palette `home`. One that's pinned
// elsewhere is copied into spare room. If it returns false, only some of them are pinned.
pub fn Lineup.pin(edit self, home: Int, wanted: Palette, edit dice: Rng) -> Bool {
  for position, color in wanted.entries {
    if color is none { continue }
    from = @source(home, color, position) else return false
    @palettes[home].entries[from] = color
    mark = Entry { palette: @ruler(), position }
    if not @tie_entries(Entry { palette: home, position: from }, mark, edit dice) { return false }
  }

  true
}

// Where a color can come from, to be pinned at this position. It may be an empty entry.
fn Lineup.source(self, home: Int, color: Color?, position: Int) -> Int? {
  entries = @palettes[home].entries
  if entries[position] == color { return position }
  if entries.find(color) is some(found) and not @is_pinned(home, found) { return found }
  entries.find(none)
}

// How much spare room `pin` would take, and how many colors it would move. It's none if a pinned
// color is in the way, or there's too little room.
pub fn Lineup.cost_of_pinning(self, home: Int, wanted: Palette) -> (Int, Int)? {
  entries = @palettes[home].entries
  var room = 0, moves = 0
  for position, color in wanted.entries {
    if color is none or entries[position] == color { continue }
    if @is_pinned(home, position) { return none }
    moves += 1
    if entries[try @source(home, color, position)] is none { room += 1 }
  }

  if room > entries.count(entry => entry is none) { none } else { (room, moves) }
}

fn Lineup.is_pinned(self, number: Int, position: Int) -> Bool {
  @circles[number][position] & only(@ruler()) != 0
}

fn Lineup.tie_entries(edit self, first: Entry, second: Entry, edit dice: Rng) -> Bool {
  var ends = [first, second]
  for _ in 0..=most_detours {
    (from, to) = (ends[0].position, ends[1].position)
    (own, theirs) = (@circles[first.palette][from], @circles[second.palette][to])
    if from != to {
      // One palette can't have two colors at one position.
      if own & theirs != 0 { return false }
      moving = @dragged(first.palette, from, to)
      if moving & theirs != 0 {
        // The swap would move the partner away too. From a third position, it may not.
        aside = dice.below(@circles[first.palette].size)
        Entry { palette, position } = copy ends[dice.below(2)]
        @swap(@dragged(palette, position, aside), position, aside, edit ends)
        continue
      }

      @swap(moving, from, to, edit ends)
    }

    @join(first.palette, second.palette, ends[0].position)
    return true
  }

  false
}

fn Lineup.join(edit self, first: Int, second: Int, position: Int) {
  both = @circles[first][position] | @circles[second][position]
  for number in 0..@circles.size {
    if both & only(number) != 0 { @circles[number][position] = both }
  }
}

// Moves each color as far forward as its ties and pins allow, so that the chosen palettes
// run from light to dark, apart from gaps. The others keep the order that they have. If it
// returns false, that can't be done, and nothing has moved.
pub fn Lineup.sort_light_to_dark(edit self, chosen: [Int]) -> Bool {
  if chosen.is_empty() { return true }
  numbers = grid.numbers(@palettes.size)

  // For each palette, the positions of the colors that are still to be placed, with the next last.
  var waiting = numbers.map(number => {
    entries = @palettes[number].entries
    var filled = grid.numbers(entries.size).filter(position => entries[position] is not none)
    if chosen.has(number) {
      filled.sort_by(position => lightness.rank(entries[position]))
    }

    filled.reversed()
  })

  size = @palettes[0].entries.size
  var next = Lineup(List.filled(numbers.size, Palette { entries: List.filled(size, none) }))
  next.circles[@ruler()] = @circles[@ruler()]
  for to in 0..size {
    heads = waiting.map(positions => positions.last())
    for number, head in heads {
      // A color waits until all that are tied to it are next too.
      from = head else continue
      circle = @circles[number][from]
      if @is_pinned(number, from) and from != to { continue }
      if numbers.any(other => circle & only(other) != 0 and heads[other] != from) { continue }
      next.palettes[number].entries[to] = @palettes[number].entries[from]
      next.circles[number][to] = circle
      waiting[number].pop()
    }
  }

  if waiting.any(positions => not positions.is_empty()) { return false }
  self = next
  true
}

pub fn Lineup.position(self, number: Int, color: Color) -> Int {
  @palettes[number].entries.find(some(color)) else panic("the palette has the color")
}

// The palettes that have to swap these two positions if this one does, for every tie to hold.
fn Lineup.dragged(self, first: Int, a: Int, b: Int) -> PaletteSet {
  var found = only(first)
  loop {
    before = found
    for number, row in @circles {
      if found & only(number) != 0 { found |= row[a] | row[b] }
    }

    if found == before { return found }
  }
}

// If that would move the ruler, all the others swap instead, which lines them up just the same.
// Each of `followed` goes on pointing at its color.
fn Lineup.swap(edit self, circle: PaletteSet, a: Int, b: Int, edit followed: [Entry]) {
  moving = if circle & only(@ruler()) == 0 { circle } else { ~circle }
  for number in 0..@palettes.size {
    if moving & only(number) == 0 { continue }
    @palettes[number].entries.swap(a, b)
    @circles[number].swap(a, b)
  }

  for edit entry in followed {
    if moving & only(entry.palette) != 0 and (entry.position == a or entry.position == b) {
      entry.position = a + b - entry.position
    }
  }
}
