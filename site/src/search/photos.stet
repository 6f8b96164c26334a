// Gives new colors to the photo in a scene, whether that's the whole scene or a patch in some art.
// No artist chose a photo's colors, so it gets averages of its own, while art keeps its pixels.
//
// Telling the two apart is a guess. While at least half of the cells are unmarked, those that have
// a palette are art, and the rest are the photo. Otherwise it's all a photo.
import ../rules/colors { Color, Picture }
import ../rules/fit { Fit }
import ../rules/grid
import ../rules/tileset { home_of }
import ./packing { Group }

// No limits allow more colors than this.
const most_pixel_art_colors = 256

// No old console has colors this close in every channel, so no artist would have chosen both.
const slightest_shade = 4

pub fn has_photo(scene: Picture) -> Bool { colors.tally(scene.items).size > most_pixel_art_colors }

// The cells that keep their pixels, each with the number of its palette.
type Art = Map<Int, Int>

pub fn reduce_colors(fit: Fit) -> Picture {
  blocks = fit.limits.blocks(fit.scene).items
  is_mostly_marked = 2 * fit.unfitted_cells().size > blocks.size
  if is_mostly_marked { return reduce_around(Art(), fit) }

  // A few cells of a photo fit by chance, and their shades can fill every palette. Those give up
  // their room, but only if the scene comes out much truer for it.
  var art = housed_cells(blocks, fit)
  with_shaded_kept = reduce_around(art, fit)
  art.retain((cell, _) => not is_shaded(blocks[cell]))
  with_shaded_repainted = reduce_around(art, fit)
  if is_much_truer(with_shaded_repainted, with_shaded_kept, fit.scene) {
    with_shaded_repainted
  } else {
    with_shaded_kept
  }
}

// Repainting a cell that fits risks spoiling art, so it has to take away over a third of the error.
fn is_much_truer(version: Picture, other: Picture, scene: Picture) -> Bool {
  other_error = error(scene, other)
  saved_error = other_error - error(scene, version)
  3 * saved_error > other_error
}

fn housed_cells(blocks: [Picture], fit: Fit) -> Art {
  var homes = Art()
  for cell, block in blocks {
    homes[cell] =
      fit.cells.items[cell]?.palette else home_of(block, fit.tileset.palettes) else continue
  }

  homes
}

fn is_shaded(block: Picture) -> Bool {
  used = colors.by_use(block.items).map(colors.channels)
  used.any(a => used.any(b => {
    steps = [Int(a.0) - b.0, Int(a.1) - b.1, Int(a.2) - b.2]
    a != b and steps.all(step => step.abs() <= slightest_shade)
  }))
}

// Repaints each cell that isn't art, in whichever palette is truest to it once the room that the
// art and the locks leave has been filled with new colors.
fn reduce_around(art: Art, fit: Fit) -> Picture {
  var blocks = fit.limits.blocks(fit.scene)
  photo = grid.numbers(blocks.items.size).filter(cell => not art.has(cell))
  if photo.is_empty() { return fit.scene }

  var palettes = kept_colors(art, blocks.items, fit)
  for Share { palette, cells } in share_out_room(photo, blocks.items, palettes, fit) {
    pixels = cells.flat_map(cell => blocks.items[cell].items)
    palettes[palette] += new_colors(pixels, fit.limits.colors - palettes[palette].size)
  }

  palettes.retain(palette => not palette.is_empty())
  for cell in photo { blocks.items[cell] = truest(blocks.items[cell], palettes) }
  fit.limits.join(blocks, fit.scene.width, fit.scene.height)
}

// Each palette's locked colors, and those that the art uses in it.
fn kept_colors(art: Art, blocks: [Picture], fit: Fit) -> List<Group> {
  var palettes = packing.groups_of(fit.locks.tileset.palettes, fit.limits)
  for cell, home in art { packing.add_to(edit palettes[home], blocks[cell].items) }
  palettes
}

// The cells that a palette's spare room goes to.
data Share { palette: Int, cells: List<Int> }

// Cells that have much the same color overall share a palette. There are as many shares as the
// spare room would make whole palettes, and they go to the roomiest that have no locked color.
fn share_out_room(photo: [Int], blocks: [Picture], kept: [Group], fit: Fit) -> List<Share> {
  locked = packing.groups_of(fit.locks.tileset.palettes, fit.limits)
  open = grid.numbers(kept.size).filter(number => locked[number].is_empty())
  roomiest = open.sorted_by(number => kept[number].size)
  count = open.sum(number => fit.limits.colors - kept[number].size).ceil_div(fit.limits.colors)
  alike = clusters(photo.map(cell => average(blocks[cell].items)), count)
  List.filled_by(min(alike.size, count), rank => {
    Share { palette: roomiest[rank], cells: alike[rank].map(member => photo[member]) }
  })
}

// Up to `count` colors, each of which is the average of some pixels that are alike.
fn new_colors(pixels: [Color], count: Int) -> List<Color> {
  clusters(pixels, count).map(cluster => average(cluster.map(i => pixels[i])))
}

fn truest(block: Picture, palettes: [Group]) -> Picture {
  versions = palettes.map(palette => block.map(color => colors.nearest(color, palette)))
  versions.min_by(version => error(block, version)) else panic("there's a palette")
}

fn error(picture: Picture, version: Picture) -> Int {
  grid.numbers(picture.items.size).sum(i => colors.distance(picture.items[i], version.items[i]))
}

// Sorts the samples' positions into at most `count` groups of like colors, by splitting the most
// varied group in two until there are enough.
fn clusters(samples: [Color], count: Int) -> List<List<Int>> {
  var groups: List<Cluster> = [cluster_of(grid.numbers(samples.size), samples)]
  while groups.size < count {
    widest = groups.find_max_by(group => group.spread) else break
    if groups[widest].spread == 0 { break }
    (near, far) = split(groups.remove(widest), samples)
    groups.push(cluster_of(near, samples))
    groups.push(cluster_of(far, samples))
  }

  groups.map(group => group.members)
}

data Cluster { members: List<Int>, center: Color, spread: Int }

fn cluster_of(members: List<Int>, samples: [Color]) -> Cluster {
  center = average(members.map(i => samples[i]))
  Cluster { members, center, spread: members.sum(i => colors.distance(samples[i], center)) }
}

// Divides a varied cluster between two colors that are at its opposite ends.
fn split(cluster: Cluster, samples: [Color]) -> (List<Int>, List<Int>) {
  own = cluster.members.map(i => samples[i])
  one_end = farthest(cluster.center, own)
  other_end = farthest(one_end, own)
  var near = List<Int>(), far = List<Int>()
  for i in cluster.members {
    if colors.nearest(samples[i], [one_end, other_end]) == one_end {
      near.push(i)
    } else {
      far.push(i)
    }
  }

  (near, far)
}

fn farthest(from: Color, among: [Color]) -> Color {
  among.max_by(color => colors.distance(from, color)) else panic("a cluster isn't empty")
}

fn average(pixels: [Color]) -> Color {
  var red = 0, green = 0, blue = 0
  for color in pixels {
    channels = colors.channels(color)
    red += channels.0
    green += channels.1
    blue += channels.2
  }

  colors.from_channels(u8(red / pixels.size), u8(green / pixels.size), u8(blue / pixels.size))
}

expect clusters([0x000000, 0xffffff, 0x010101, 0xfefefe], 2).sorted() == [[0, 2], [1, 3]]
expect clusters([7, 7, 7], 4) == [[0, 1, 2]]
