import ../rules/colors { Picture }
import ../rules/limits { Limits }
import ../rules/sketches { budget, inks, palette, sketch }
import ./packing

// Aligns the groups for a scene, and gives the palettes and how many tiles they need.
fn aligned(scene: Picture, groups: [Str], limits: Limits) -> (List<Palette>, Int) {
  all_families = families.families_of(limits.blocks(scene).items)
  palettes = align(packing.palettes_of(groups.map(inks), limits, []), all_families)
  (palettes, count_tiles(all_families, palettes))
}

fn recolored_pair() -> Picture {
  sketch([
    "abcc zzyx",
    "bbcc zzyy",
    "cccc zzzz",
    "cccc zzzz",
  ])
}

test "palettes are lined up so that a flipped recoloring shares a tile" {
  (palettes, tile_count) = aligned(recolored_pair(), ["abc", "zxy"], budget(2, 3, 9))
  expect tile_count == 1
  expect palettes == [palette("cab"), palette("zxy")]
}

test "colors are copied into a spare palette to save a tile" {
  expect aligned(recolored_pair(), ["abcxyz", ""], budget(2, 6, 9)).1 == 1
}

test "a recoloring needs its own tile if there's only one palette" {
  expect aligned(recolored_pair(), ["abcxyz"], budget(1, 6, 9)).1 == 2
}

test "a symmetrical shape can be lined up either way round" {
  scene = sketch([
    "aabb xxyy abbb yxxx",
    "aabb xxyy bbbb xxxx",
    "aabb xxyy bbbb xxxx",
    "aabb xxyy bbbb xxxx",
  ])

  expect aligned(scene, ["ab", "xy"], budget(2, 2, 9)).1 == 2
}

test "palettes that agree in two pairs are lined up in one move" {
  scene = sketch([
    "abbb cddd efff ghhh",
    "bbbb dddd ffff hhhh",
    "bbbb dddd ffff hhhh",
    "bbbb dddd ffff hhhh",
  ])
  found = families.families_of(budget(4, 2, 9).blocks(scene).items)
  var search = Search {
    families: found,
    palettes: ["ab", "cd", "fe", "hg"].map(palette),
    tile_count: 2,
  }

  search.merge_tiles(found[0])
  expect search.tile_count == 1 and search.palettes == ["ba", "dc", "fe", "hg"].map(palette)
}

test "lining up keeps every color, and needs room for the new ones" {
  expect lined_up(palette("ab_"), inks("cb"), [0, 2]) == palette("cab")
  expect lined_up(palette("ab"), inks("c"), [0]) is none
}

test "a locked palette stays as it is, and the other is lined up with it" {
  limits = budget(2, 3, 9)
  all_families = families.families_of(limits.blocks(recolored_pair()).items)
  locked = [palette("b_c")]
  start = packing.palettes_of(["bac", "zxy"].map(inks), limits, locked)
  expect align(start, all_families, locked) == ["bac", "yxz"].map(palette)
}
