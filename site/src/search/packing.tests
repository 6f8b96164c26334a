import random
import ../rules/grid { Grid }
import ../rules/presets { Preset }
import ../rules/screens { Screen, television }
import ../rules/sketches { budget, inks, palette }

// A block in which the colors take turns.
fn block_of(used: [Color]) -> Picture {
  Grid { width: 4, height: 4, items: List.filled_by(16, i => used[i % used.size]) }
}

fn packed(blocks: [Str], limits: Limits) -> List<Group> {
  groups = pack(blocks.map(letters => block_of(inks(letters))), limits)
  groups.map(group => group.sorted()).sorted()
}

test "blocks that have colors in common share a palette" {
  expect packed(["ab", "xy", "bc", "yz", "a"], budget(2, 3, 9)) == [inks("abc"), inks("xyz")]
}

test "a color goes in several palettes when that's the only way" {
  expect packed(["ab", "ac", "ad"], budget(3, 2, 9)) == [inks("ab"), inks("ac"), inks("ad")]
}

test "a tempting pair is split up when the others need that" {
  expect packed(["abc", "abd", "cex", "dfy"], budget(2, 5, 9)) == [inks("abcex"), inks("abdfy")]
}

test "a stray pixel loses its palette, even if it comes first" {
  stray = "aaaaaaaaaaaaaaaz"
  expect packed([stray, "ab", "cd"], budget(2, 2, 9)) == [inks("ab"), inks("cd")]
}

test "a block with too many colors takes no room" {
  expect packed(["abc"], budget(1, 2, 9)) == [inks("")]
}

test "art that was drawn from eight palettes is packed into eight again" (seed: u8) {
  var rng = random.new(seed), blocks = List<Picture>(), stock = List.filled_by(20, i => Color(i))
  for _ in 0..8 {
    rng.shuffle(edit stock)
    var own = stock[..4].list()
    for _ in 0..6 {
      rng.shuffle(edit own)
      blocks.push(block_of(own[..2 + rng.below(3)]))
    }
  }

  rng.shuffle(edit blocks)
  groups = pack(blocks, budget(8, 4, 9))
  expect groups.size == 8 and groups.all(group => group.size <= 4)
  expect blocks.all(block => groups.any(group => block.items.all(color => group.has(color))))
}

test "a busy scene from eight large palettes with one backdrop is packed into eight again" (
  seed: u8,
) {
  var rng = random.new(seed), blocks = List<Picture>()
  for _ in 0..400 {
    palette = rng.below(8)
    var own = List.filled_by(15, i => Color(if i == 0 { 0 } else { 20 * palette + i }))
    rng.shuffle(edit own)
    blocks.push(block_of(own[..1 + rng.below(7)]))
  }

  groups = pack(blocks, budget(8, 15, 9))
  expect blocks.all(block => groups.any(group => block.items.all(color => group.has(color))))
}

// How many of the scene's cells get no palette.
fn refused(scene: Picture, limits: Limits) -> Int {
  blocks = limits.blocks(scene).items
  groups = pack(blocks, limits)
  blocks.count(block => not groups.any(group => block.items.all(color => group.has(color))))
}

// Screens whose tiles use few colors or many, from palettes that overlap much or little.
fn screens_of(preset: Preset) -> List<Screen> {
  [3, 6, 16].flat_map(most_colors => {
    screen = television(preset, Size(most_colors))
    [screen.stock_size, 250].map(stock_size => Screen { ..screen, stock_size })
  })
}

test "every cell of a screen that a console drew gets a palette" {
  set_time_limit(180s)
  (preset, seed) = (each(Preset.all), each(0..4))
  for screen in screens_of(preset) { expect refused(screen.draw(seed), screen.limits) == 0 }
}

test "stray pixels on such a screen cost no more cells than they're in" {
  set_time_limit(180s)
  (preset, strays) = (each(Preset.all), each(1..4))
  for screen in screens_of(preset) {
    var scene = screen.draw(strays), rng = random.new(strays)
    for i in 0..strays {
      scene.put(rng.below(scene.width), rng.below(scene.height), Color(0xfefe00 + i))
    }

    expect refused(scene, screen.limits) <= strays
  }
}

test "new colors go in the room that locked palettes leave, and a repeated color takes room" {
  blocks = ["ac", "xz", "bq"].map(letters => block_of(inks(letters)))
  locked = ["a_b", "xyx"].map(palette)
  expect pack(blocks[..2], budget(3, 3, 9), locked) == ["abc", "xyx", "xz"].map(inks)
  expect pack(blocks, budget(2, 3, 9), locked) == ["abc", "xyx"].map(inks)
}

test "a palette that has a ceiling takes only darker colors" {
  blocks = ["mz", "mc"].map(letters => block_of(inks(letters)))
  (locked, ceiling) = ([palette("m__")], Color('m'))
  expect pack(blocks, budget(1, 3, 9), locked) == [inks("mzc")]
  expect pack(blocks, budget(1, 3, 9), locked, ceilings: [ceiling]) == [inks("mc")]
}
