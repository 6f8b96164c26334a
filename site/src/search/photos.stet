// Brings a photo's colors within the limits. A photo has no colors that an artist chose and that
// ought to be kept, so it gets new ones, which are averages of its own.
import ../rules/colors { Color, Picture }
import ../rules/fit { Fit }
import ../rules/grid
import ../rules/tileset { home_of }
import ./packing { Group }

// No limits allow more colors than this.
const most_pixel_art_colors = 256

// No old console has colors this close in every channel, so no artist would have chosen both.
const slightest_shade = 4

pub fn is_photo(scene: Picture) -> Bool { colors.tally(scene.items).size > most_pixel_art_colors }

// While at least half of the cells are unmarked, the photo is taken to be just those that have no
// palette. Otherwise it's the whole scene.
pub fn reduce_colors(fit: Fit) -> Picture {
  blocks = fit.limits.blocks(fit.scene).items
  if 2 * fit.unfitted_cells().size > blocks.size { return reduce_around(Map(), fit) }

  var homes = Map<Int, Int>()
  for cell, block in blocks {
    homes[cell] =
      fit.cells.items[cell]?.palette else home_of(block, fit.tileset.palettes) else continue
  }

  // A few cells of a photo fit by chance, and their shades can fill every palette. Those give up
  // their room, but only if the scene comes out much truer for it.
  careful = reduce_around(homes, fit)
  homes.retain((cell, _) => not is_shaded(blocks[cell]))
  bold = reduce_around(homes, fit)
  if 3 * error(fit.scene, bold) < 2 * error(fit.scene, careful) { bold } else { careful }
}

fn is_shaded(block: Picture) -> Bool {
  used = colors.by_use(block.items).map(colors.channels)
  used.any(a => used.any(b => {
    steps = [Int(a.0) - b.0, Int(a.1) - b.1, Int(a.2) - b.2]
    a != b and steps.all(step => step.abs() <= slightest_shade)
  }))
}

// `homes` has the palette of each cell that keeps its pixels. Of the others, those that have much
// the same color overall are given the room in a palette between them, as far as any has room that
// isn't locked. Each then takes whichever palette is truest to it.
fn reduce_around(homes: Map<Int, Int>, fit: Fit) -> Picture {
  (limits, locked) = (fit.limits, fit.locks.tileset.palettes)
  var blocks = limits.blocks(fit.scene)
  var palettes = packing.groups_of(locked, limits)
  open = grid.numbers(palettes.size).filter(number => palettes[number].is_empty())
  for cell, home in homes {
    packing.add_to(edit palettes[home], blocks.items[cell].items)
  }

  cells = grid.numbers(blocks.items.size).filter(cell => not homes.has(cell))
  if cells.is_empty() { return fit.scene }
  roomiest = open.sorted_by(number => palettes[number].size)
  count = open.sum(number => limits.colors - palettes[number].size).ceil_div(limits.colors)
  groups = clusters(cells.map(cell => average(blocks.items[cell].items)), count)
  for rank, group in groups.first_items(count) {
    pixels = group.flat_map(member => blocks.items[cells[member]].items)
    edit palette = palettes[roomiest[rank]]
    for cluster in clusters(pixels, limits.colors - palette.size) {
      palette.push(average(cluster.map(i => pixels[i])))
    }
  }

  palettes.retain(palette => not palette.is_empty())
  for cell in cells { blocks.items[cell] = truest(blocks.items[cell], palettes) }
  limits.join(blocks, fit.scene.width, fit.scene.height)
}

fn truest(block: Picture, palettes: [Group]) -> Picture {
  versions = palettes.map(palette => block.map(color => colors.nearest(color, palette)))
  versions.min_by(version => error(block, version)) else panic("there's a palette")
}

fn error(picture: Picture, version: Picture) -> Int {
  grid.numbers(picture.items.size).sum(i => colors.distance(picture.items[i], version.items[i]))
}

// Sorts the samples' positions into at most `count` groups of like colors, by splitting the most
// varied group in two until there are enough.
fn clusters(samples: [Color], count: Int) -> List<List<Int>> {
  var groups: List<Cluster> = [cluster_of(grid.numbers(samples.size), samples)]
  while groups.size < count {
    widest = groups.find_max_by(group => group.spread) else break
    if groups[widest].spread == 0 { break }
    (near, far) = split(groups.remove(widest), samples)
    groups.push(cluster_of(near, samples))
    groups.push(cluster_of(far, samples))
  }

  groups.map(group => group.members)
}

data Cluster { members: List<Int>, center: Color, spread: Int }

fn cluster_of(members: List<Int>, samples: [Color]) -> Cluster {
  center = average(members.map(i => samples[i]))
  Cluster { members, center, spread: members.sum(i => colors.distance(samples[i], center)) }
}

// Divides a varied cluster between two colors that are at its opposite ends.
fn split(cluster: Cluster, samples: [Color]) -> (List<Int>, List<Int>) {
  own = cluster.members.map(i => samples[i])
  one_end = farthest(cluster.center, own)
  other_end = farthest(one_end, own)
  var near = List<Int>(), far = List<Int>()
  for i in cluster.members {
    if colors.nearest(samples[i], [one_end, other_end]) == one_end {
      near.push(i)
    } else {
      far.push(i)
    }
  }

  (near, far)
}

fn farthest(from: Color, among: [Color]) -> Color {
  among.max_by(color => colors.distance(from, color)) else panic("a cluster isn't empty")
}

fn average(pixels: [Color]) -> Color {
  var red = 0, green = 0, blue = 0
  for color in pixels {
    channels = colors.channels(color)
    red += channels.0
    green += channels.1
    blue += channels.2
  }

  colors.from_channels(u8(red / pixels.size), u8(green / pixels.size), u8(blue / pixels.size))
}

expect clusters([0x000000, 0xffffff, 0x010101, 0xfefefe], 2).sorted() == [[0, 2], [1, 3]]
expect clusters([7, 7, 7], 4) == [[0, 1, 2]]
