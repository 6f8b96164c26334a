// Brings a photo's colors within the limits. A photo has no colors that an artist chose and that
// ought to be kept, so it gets new ones, which are averages of its own.
import ../rules/colors { Color, Picture }
import ../rules/grid { Grid }
import ../rules/limits { Limits }
import ../rules/tileset { Palette }

// No limits allow more colors than this.
const most_pixel_art_colors = 256

pub fn is_photo(scene: Picture) -> Bool { colors.tally(scene.items).size > most_pixel_art_colors }

// Cells that have much the same color overall are given a palette between them, as far as any are
// free. Each cell then takes that or a locked one, whichever is truer to it.
pub fn reduce_colors(scene: Picture, limits: Limits, locked: [Palette]) -> Picture {
  var blocks = limits.blocks(scene)
  given = locked.map(palette => palette.colors()).filter(palette => not palette.is_empty())
  free_count = limits.palettes - given.size
  for group in clusters(blocks.items.map(block => average(block.items)), free_count) {
    var choices = copy given
    if free_count > 0 {
      pixels = group.flat_map(cell => blocks.items[cell].items)
      choices.push(
        clusters(pixels, limits.colors).map(cluster => average(cluster.map(i => pixels[i])))
      )
    }

    for cell in group { blocks.items[cell] = truest(blocks.items[cell], choices) }
  }

  limits.join(blocks, scene.width, scene.height)
}

fn truest(block: Picture, palettes: [List<Color>]) -> Picture {
  versions = palettes.map(palette => block.map(color => colors.nearest(color, palette)))
  versions.min_by(version => {
    grid.numbers(block.items.size).sum(i => colors.distance(block.items[i], version.items[i]))
  }) else panic("there's a palette")
}

// Sorts the samples' positions into at most `count` groups of like colors, by splitting the most
// varied group in two until there are enough.
fn clusters(samples: [Color], count: Int) -> List<List<Int>> {
  var groups: List<Cluster> = [cluster_of(grid.numbers(samples.size), samples)]
  while groups.size < count {
    widest = groups.find_max_by(group => group.spread) else break
    if groups[widest].spread == 0 { break }
    (near, far) = split(groups.remove(widest), samples)
    groups.push(cluster_of(near, samples))
    groups.push(cluster_of(far, samples))
  }

  groups.map(group => group.members)
}

data Cluster { members: List<Int>, center: Color, spread: Int }

fn cluster_of(members: List<Int>, samples: [Color]) -> Cluster {
  center = average(members.map(i => samples[i]))
  Cluster { members, center, spread: members.sum(i => colors.distance(samples[i], center)) }
}

// Divides a varied cluster between two colors that are at its opposite ends.
fn split(cluster: Cluster, samples: [Color]) -> (List<Int>, List<Int>) {
  own = cluster.members.map(i => samples[i])
  one_end = farthest(cluster.center, own)
  other_end = farthest(one_end, own)
  var near = List<Int>(), far = List<Int>()
  for i in cluster.members {
    if colors.nearest(samples[i], [one_end, other_end]) == one_end {
      near.push(i)
    } else {
      far.push(i)
    }
  }

  (near, far)
}

fn farthest(from: Color, among: [Color]) -> Color {
  among.max_by(color => colors.distance(from, color)) else panic("a cluster isn't empty")
}

fn average(pixels: [Color]) -> Color {
  var red = 0, green = 0, blue = 0
  for color in pixels {
    channels = colors.channels(color)
    red += channels.0
    green += channels.1
    blue += channels.2
  }

  colors.from_channels(u8(red / pixels.size), u8(green / pixels.size), u8(blue / pixels.size))
}

expect clusters([0x000000, 0xffffff, 0x010101, 0xfefefe], 2).sorted() == [[0, 2], [1, 3]]
expect clusters([7, 7, 7], 4) == [[0, 1, 2]]
