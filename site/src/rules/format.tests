import ../search/planning
import ./exporting
import ./fit { Fit }
import ./games { readme_text }
import ./limits { Limits }
import ./reading
import ./screens { Screen }

// Loads an export as a game would, from what README.md says. It uses none of the program's code, so
// it sees a slip that the writer and the reader share.
fn load(text: Str) -> List<List<Text>> {
  lines = text.lines().map(line => line.cut_text("//").0.words().list().map(word => Text(word)))
  (scene, tile_size) = (lines_with("scene", lines)[0], lines_with("tile-size", lines)[0])
  (width, height) = (number(tile_size[0]), number(tile_size[1]))
  (palettes, tiles) = (lines_with("palette", lines), lines_with("tile", lines))
  map = lines_with("map", lines)

  List.filled_by(number(scene[1]), y => List.filled_by(number(scene[0]), x => {
    cell = map[y / height][x / width]
    numbers = cell.replace("h", "").replace("v", "")
    (slot, some(palette)) = numbers.cut(':') else panic("a cell has a colon")
    column = if cell.has('h') { width - 1 - x % width } else { x % width }
    row = if cell.has('v') { height - 1 - y % height } else { y % height }
    position = numbered(slot, tiles)[row][column].to_digit(16) else panic("it isn't a hex digit")
    numbered(palette, palettes)[position]
  }))
}

// What comes after the keyword, in each line that starts with it.
fn lines_with(keyword: Str, lines: [List<Text>]) -> List<List<Text>> {
  lines.filter(words => words.first() == keyword).map(words => words[1..].list())
}

fn numbered(wanted: Str, lines: [List<Text>]) -> List<Text> { lines_with(wanted, lines)[0] }

fn number(word: Str) -> Int { word.to_int() else panic("it isn't a number") }

fn rows_of(picture: Picture) -> List<List<Text>> {
  picture.items.map(color => "#{color.hex(6)}").chunks(picture.width).list().map(row => row.list())
}

test "the example in README.md is a red square at the top left and a white one at the bottom right" {
  (black, red, blue, white) = ("#000000", "#ff0000", "#0000ff", "#ffffff")
  upper: List<Text> = [red, red, black, black, blue, blue, blue, blue]
  lower: List<Text> = [black, black, black, black, blue, blue, white, white]
  expect load(readme_text) == [upper, upper, lower, lower]
  expect reading.read_sheet(readme_text).rebuild().map(rows_of) == load(readme_text)
}

test "a game that follows README.md shows exactly the painted pixels" (seed: u8) {
  // The tiles aren't square and hang over both edges, and some numbers take two digits.
  limits = Limits { tile_width: 5, tile_height: 4, palettes: 12, colors: 16, slots: 16 }
  scene = Screen { width: 43, height: 30, limits, stock_size: 200 }.draw(seed)
  roomy = Limits { ..limits, palettes: 16, slots: 99 }
  text =
    exporting.text_of(Fit(scene, roomy, planning.plan(scene, roomy))) else panic("it didn't fit")
  expect ["h ", "v ", "tile 11 "].all(part => text.contains(part))
  expect load(text) == rows_of(scene)
}

test "an export is refused just when a game would show an empty entry" {
  (width, height, flip) = (each(1..=4), each(1..=4), each("", "h", "v", "hv"))
  text = """
    palette-fitter 1
    scene {width} {height}
    tile-size 4 4
    limits 1 3 1
    palette 0 #000000 - #ffffff
    tile 0 0202 2210 0022 2000
    map 0:0{flip}
    """

  shown = load(text)
  expected = if shown.flatten().has("-") { none } else { some(shown) }
  expect reading.read_sheet(text).rebuild().map(rows_of) == expected
}
