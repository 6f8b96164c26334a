// Sorts blocks into families, whose members differ only by flipping or by their colors. The members
// of a family can share a tile wherever their palettes line up.
import ../rules/colors { Color, Picture }
import ../rules/grid { Flip, Grid }
import ../rules/tileset { Palette, Tile }

// A block with its colors taken out. Its regions are numbered in the order that they first appear.
type Shape = Grid<Size>

// A color for each of a shape's regions.
pub type Coloring = List<Color>

// A palette position for each of a shape's regions. With the shape, that makes a tile.
pub type Indexing = List<Size>

// A block and all its flips. It has several colorings if flipping leaves its shape the same.
pub data Member { colorings: List<Coloring>, cell_count: Int }

pub data Family { shape: Shape, members: List<Member> }

// A tile that the scene needs, and how many cells it draws.
pub data Wanted { tile: Tile, cell_count: Int }

pub fn families_of(blocks: [Picture]) -> List<Family> {
  var copies = Map<Picture, Int>()
  for block in blocks { copies.increment(block) }

  var by_shape = Map<Shape, Map<List<Coloring>, Int>>()
  for block, count in copies {
    (shape, colorings) = standard_form(block)
    by_shape.get_or_insert(shape, Map()).get_or_insert(colorings, 0) += count
  }

  by_shape.map((shape, members) => {
    Family {
      shape,
      members: members.map((colorings, cell_count) => Member { colorings, cell_count }),
    }
  })
}

// The least of the block's four flipped shapes, with each coloring of it that gives the block.
fn standard_form(block: Picture) -> (Shape, List<Coloring>) {
  forms = Flip.all.map(flip => split(block.flipped(flip)))
  least = forms.min_by(form => form.0.items[..]) else panic("there are four flips")
  var colorings = forms.filter(form => form.0 == least.0).map(form => form.1).sorted()
  colorings.dedup()
  (least.0, colorings)
}

fn split(block: Picture) -> (Shape, Coloring) {
  var coloring = Coloring(), regions = List<Size>()
  for color in block.items {
    region = coloring.find(color) else coloring.size
    if region == coloring.size { coloring.push(color) }
    regions.push(region)
  }

  (Grid { width: block.width, height: block.height, items: regions }, coloring)
}

pub fn Family.region_count(self) -> Int { (@shape.items.max() else 0) + 1 }

// Every indexing that shows this member in one of the palettes.
pub fn Member.indexings(self, palettes: [Palette]) -> List<Indexing> {
  var found = List<Indexing>()
  for palette in palettes {
    for coloring in @colorings {
      if palette.positions_of(coloring) is some(indexing) { found.push_unique(indexing) }
    }
  }

  found
}

// A few indexings that between them show every member that has a palette.
pub fn Family.indexings(self, palettes: [Palette]) -> List<Indexing> {
  cover(@members.map(member => member.indexings(palettes)))
}

pub fn Family.tiles(self, palettes: [Palette]) -> List<Wanted> {
  chosen = @indexings(palettes)
  var wanted =
    chosen.map(indexing => Wanted { tile: @shape.map(region => indexing[region]), cell_count: 0 })
  for member in @members {
    options = member.indexings(palettes)
    position = chosen.find_where(indexing => options.has(indexing)) else continue
    wanted[position].cell_count += member.cell_count
  }

  wanted
}

// Chooses one option from each list, reusing a choice wherever it can.
fn cover(lists: [List<Indexing>]) -> List<Indexing> {
  var offers = Map<Indexing, Int>()
  for option in lists.flatten() { offers.increment(option) }

  var chosen = Set<Indexing>()
  for options in lists.sorted_by(options => options.size) {
    if options.any(option => chosen.has(option)) { continue }
    chosen.add(options.max_by(option => offers[option]) else continue)
  }

  // A later choice may have made an earlier one needless, and that would waste a slot.
  for choice in offers.keys() {
    if not chosen.has(choice) { continue }
    chosen.swap_remove(choice)
    is_needed =
      lists.any(options => options.has(choice) and not options.any(option => chosen.has(option)))
    if is_needed { chosen.add(choice) }
  }

  offers.keys().filter(choice => chosen.has(choice))
}

expect cover([[[1], [2]], [[2], [3]], [[4]], []]) == [[2], [4]]
