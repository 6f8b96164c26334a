import random
import ../rules/grid { Grid }
import ../rules/sketches { budget, inks }

// A block in which the colors take turns.
fn block_of(used: [Color]) -> Picture {
  Grid { width: 4, height: 4, items: List.filled_by(16, i => used[i % used.size]) }
}

fn packed(blocks: [Str], limits: Limits) -> List<Group> {
  groups = pack(blocks.map(letters => block_of(inks(letters))), limits)
  groups.map(group => group.sorted()).sorted()
}

test "blocks that have colors in common share a palette" {
  expect packed(["ab", "xy", "bc", "yz", "a"], budget(2, 3, 9)) == [inks("abc"), inks("xyz")]
}

test "a color goes in several palettes when that's the only way" {
  expect packed(["ab", "ac", "ad"], budget(3, 2, 9)) == [inks("ab"), inks("ac"), inks("ad")]
}

test "a tempting pair is split up when the others need that" {
  expect packed(["abc", "abd", "cex", "dfy"], budget(2, 5, 9)) == [inks("abcex"), inks("abdfy")]
}

test "a stray pixel loses its palette, even if it comes first" {
  stray = "aaaaaaaaaaaaaaaz"
  expect packed([stray, "ab", "cd"], budget(2, 2, 9)) == [inks("ab"), inks("cd")]
}

test "a block with too many colors takes no room" {
  expect packed(["abc"], budget(1, 2, 9)) == [inks("")]
}

test "art that was drawn from eight palettes is packed into eight again" (seed: u8) {
  var rng = random.new(seed), blocks = List<Picture>(), stock = List.filled_by(20, i => Color(i))
  for _ in 0..8 {
    rng.shuffle(edit stock)
    var own = stock[..4].list()
    for _ in 0..6 {
      rng.shuffle(edit own)
      blocks.push(block_of(own[..2 + rng.below(3)]))
    }
  }

  rng.shuffle(edit blocks)
  groups = pack(blocks, budget(8, 4, 9))
  expect groups.size == 8 and groups.all(group => group.size <= 4)
  expect blocks.all(block => groups.any(group => block.items.all(color => group.has(color))))
}

test "a busy scene from eight large palettes with one backdrop is packed into eight again" (
  seed: u8,
) {
  var rng = random.new(seed), blocks = List<Picture>()
  for _ in 0..400 {
    palette = rng.below(8)
    var own = List.filled_by(15, i => Color(if i == 0 { 0 } else { 20 * palette + i }))
    rng.shuffle(edit own)
    blocks.push(block_of(own[..1 + rng.below(7)]))
  }

  groups = pack(blocks, budget(8, 15, 9))
  expect blocks.all(block => groups.any(group => block.items.all(color => group.has(color))))
}
