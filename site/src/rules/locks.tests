import ./sketches { budget, palette }
import ./grid

fn flat(position: Size) -> Tile { grid.filled_by(4, 4, (_, _) => position) }

fn locked(palettes: [Str], tiles: [Tile]) -> Locks {
  of(Tileset { palettes: palettes.map(palette), tiles }, budget(4, 6, 9))
}

test "limits that couldn't hold the locks are refused with the reason" {
  game = locked(["abc", "xyx"], [flat(0), flat(1)])
  expect game.objection(budget(2, 3, 2)) is none
  expect game.objection(budget(1, 3, 2)) == "2 palettes are locked."
  expect game.objection(budget(2, 2, 2)) == "The locked palettes take 3 colors each."
  expect game.objection(budget(2, 3, 1)) == "2 tiles are locked."

  taller = Limits { ..budget(2, 3, 2), tile_height: 8 }
  expect game.objection(taller) == "The locked tiles are 4 by 4."
  expect locked(["abc"], []).objection(taller) is none
}

test "an empty entry at the end needs room only if a tile uses it" {
  expect locked(["_b____", "a"], [flat(1)]).objection(budget(2, 2, 1)) is none
  expect locked(["_b____", "a"], [flat(2)]).objection(budget(2, 2, 1)) is not none
  expect locked(["__c___", "a"], [flat(1)]).objection(budget(2, 2, 1)) is not none
}

test "the first locked color is past any empty entries" {
  expect locked(["__", "_ba"], []).first_color() == Color('b')
  expect locked(["__"], []).first_color() is none and unlocked.first_color() is none
}

test "locks are saved with a digit for each pixel, and read back the same" {
  tall = grid.filled_by(4, 5, (x, y) => Size((4 * y + x) % 16))
  saved = Locks { ..locked(["a_b", "_"], [flat(15)]), former_tiles: [tall] }
  expect json.encode(saved).contains(`"0123456789abcdef0123"`)
  expect json.decode<Locks>(json.encode(saved)) == saved
  for damaged in ["0123456789abcdef012", "0123456789abcdef012g", ""] {
    text = json.encode(saved).replace("0123456789abcdef0123", damaged)
    expect json.try_decode<Locks>(text) is none
  }
}
