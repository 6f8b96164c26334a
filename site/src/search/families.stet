// Sorts blocks into families, whose members differ only by flipping or by their colors. The members
// of a family can share a tile wherever their palettes line up.
import ../rules/colors { Color, Picture }
import ../rules/grid { Flip, Grid }
import ../rules/tileset { Palette, Tile }

// A block with its colors taken out. Its regions are numbered in the order that they first appear.
pub type Shape = Grid<Size>

// A color for each of a shape's regions.
pub type Coloring = List<Color>

// A palette position for each of a shape's regions. With the shape, that makes a tile.
pub type Indexing = List<Size>

// A block and all its flips. It has several colorings if flipping leaves its shape the same.
pub data Member { colorings: List<Coloring> }

// `upright` turns the shape to face the way that its first block was painted.
pub data Family { shape: Shape, upright: Flip, members: List<Member> = [] }

// One flip of a block, taken apart.
pub data Form { flip: Flip, shape: Shape, coloring: Coloring }

pub fn families_of(blocks: [Picture]) -> List<Family> {
  var found = Map<Shape, Family>()
  for block in blocks {
    forms = Flip.all.map(flip => form_of(block, flip))

    // The least of the four shapes is the same for every member, so it stands for the family.
    least = forms.min_by(form => form.shape.items[..]) else panic("there are four flips")
    var colorings =
      forms.filter(form => form.shape == least.shape).map(form => form.coloring).sorted()
    colorings.dedup()
    edit family =
      found.get_or_insert(least.shape, Family { shape: least.shape, upright: least.flip })
    family.members.push_unique(Member { colorings })
  }

  found.values()
}

pub fn form_of(block: Picture, flip: Flip) -> Form {
  var coloring = Coloring(), regions = List<Size>()
  for color in block.flipped(flip).items {
    region = coloring.find(color) else coloring.size
    if region == coloring.size { coloring.push(color) }
    regions.push(region)
  }

  Form { flip, shape: Grid { width: block.width, height: block.height, items: regions }, coloring }
}

pub fn Family.region_count(self) -> Int { (@shape.items.max() else 0) + 1 }

// Every indexing that shows this member in one of the palettes.
pub fn Member.indexings(self, palettes: [Palette]) -> List<Indexing> {
  var found = List<Indexing>()
  for palette in palettes {
    for coloring in @colorings {
      if palette.positions_of(coloring) is some(indexing) { found.push_unique(indexing) }
    }
  }

  found
}

// A few indexings that between them show every member that has a palette.
pub fn Family.indexings(self, palettes: [Palette]) -> List<Indexing> {
  cover(@members.map(member => member.indexings(palettes)))
}

pub fn Family.tiles(self, palettes: [Palette]) -> List<Tile> {
  shape = @shape.flipped(@upright)
  @indexings(palettes).map(indexing => shape.map(region => indexing[region]))
}

// Chooses one option from each list, reusing a choice wherever it can.
fn cover(lists: [List<Indexing>]) -> List<Indexing> {
  var offers = Map<Indexing, Int>()
  for option in lists.flatten() { offers.increment(option) }

  var chosen = Set<Indexing>()
  for options in lists.sorted_by(options => options.size) {
    if options.any(option => chosen.has(option)) { continue }
    chosen.add(options.max_by(option => offers[option]) else continue)
  }

  // A later choice may have made an earlier one needless, and that would waste a slot.
  for choice in offers.keys() {
    if not chosen.has(choice) { continue }
    chosen.swap_remove(choice)
    is_needed =
      lists.any(options => options.has(choice) and not options.any(option => chosen.has(option)))
    if is_needed { chosen.add(choice) }
  }

  offers.keys().filter(choice => chosen.has(choice))
}

expect cover([[[1], [2]], [[2], [3]], [[4]], []]) == [[2], [4]]
