// Finds merges that take several palettes moving at once, or colors moving to another palette. Each
// block has a tile of its own, or borrows another's, which ties their colors together, or a locked
// one, which pins them. The search keeps unseating some of the blocks and seating them again, as
// long as that costs no tile.
import random { Rng }
import ../rules/colors { Picture }
import ../rules/grid { Flip }
import ../rules/limits { Limits }
import ../rules/locks { Locks, unlocked }
import ../rules/tileset { Palette, Tile, Tileset, is_housed }
import ./families { Coloring, Shape }
import ./lineup { Lineup }
import ./recolorings

// The allowance counts how often a color is looked for in a palette.
const sharing_allowance = 1_500_000

// The search ends after this many rounds for each piece, in a row, that save nothing.
const patience = 20

// A block. A whole one stands for its flips and their visible parts too. `shape` is its shape's
// place in the search's `models`.
data Piece { block: Picture, coloring: Coloring, shape: Int }

// A piece that has some shape once it's flipped and trimmed, and its colors that way round.
data Model { piece: Int, coloring: Coloring }

// A piece owns a tile, borrows that of one of its shape's models, or has a locked one by one of its
// recolorings.
type Source = own | borrowed(model: Int) | locked(recoloring: Int)

data Seat { palette: Int, source: Source }

// A seat for each piece, in palettes where the borrowers' colors are tied to the owners'.
data Seating { lineup: Lineup, seats: List<Seat?> }

type Search {
  locked: List<Palette>,

  // The numbers of the palettes that have to run from light to dark. Unticked, there are none.
  light_to_dark: List<Int>,
  pieces: List<Piece>,
  models: List<List<Model>>,

  // For each piece, the entries that would let a locked tile draw it.
  recolorings: List<List<Palette>>,
  allowance: Int = sharing_allowance,

  // The seed is fixed, so that a scene always gets the same palettes.
  dice: Rng = random.new(1),
}

// The result has a palette for each block that had one, and for any other that there's room for. It
// has tiles for the whole ones. The blocks have to start with the largest. Only a ticked fit
// numbers any palettes in `light_to_dark`. Then each block has to have a palette, and those go on
// running from light to dark, though they may get gaps.
pub fn share(
  blocks: [Picture],
  palettes: [Palette],
  limits: Limits,
  locks: Locks = unlocked,
  light_to_dark: List<Int> = [],
) -> Tileset {
  var housed = List<Picture>(), homeless = List<Picture>()
  for block in blocks {
    if is_housed(block, palettes) { housed.push(block) } else { homeless.push(block) }
  }

  var search = Search(housed, limits, locks.tileset, light_to_dark)
  seating = search.run(palettes)
  var tiles = search.tiles(seating)
  var lineup = Lineup(search.palettes_for(grid.numbers(search.pieces.size), seating))
  for block in homeless {
    coloring = colors.by_use(block.items)
    home = search.homes_for(coloring, lineup.palettes).first()?.palette else continue
    lineup.house(home, coloring)
    tiles.push(lineup.palettes[home].encode(block) else panic("it was just housed"))
  }

  Tileset {
    palettes: lineup.palettes,
    tiles: tiles.filter(tile => tile.extent() == limits.tile_extent()),
  }
}

fn Search.run(edit self, palettes: [Palette]) -> Seating {
  empty = Seating { lineup: Lineup(palettes, @locked), seats: List.filled(@pieces.size, none) }
  queue = @most_colorful_first(grid.numbers(@pieces.size))
  var seating = @seat_all(empty, queue, queue.size) else panic("each piece has a palette")
  var idle_rounds = 0
  while @allowance > 0 and idle_rounds < patience * @pieces.size {
    owner = @dice.choice(@rival_owners(seating)) else break
    idle_rounds += 1
    next = @reseat(seating, owner) else continue
    if next.tile_count() < seating.tile_count() { idle_rounds = 0 }
    seating = next
  }

  // The colors that have gone may have left gaps to close.
  if @light_to_dark.is_empty() { seating } else { @reseated(queue, queue, seating) else seating }
}

fn Search.new(blocks: [Picture], limits: Limits, locked: Tileset, light_to_dark: [Int]) -> Search {
  extents = grid.extents_of(blocks)
  var pieces = List<Piece>(), found = Map<Shape, Map<Coloring, Int>>()
  for block in blocks {
    own = families.form_of(block, :unflipped)
    shape = found.position_or_insert(own.shape, Map())
    earlier = found.value_at(shape).get(own.coloring).map(number => pieces[number].block.extent())
    if earlier == limits.tile_extent() { continue }

    // A block at the edge may hide anything, so it lends a tile that repeats its last pixels.
    whole = block.cut(0, 0, limits.tile_width, limits.tile_height)
    for visible in extents {
      for flip in Flip.all {
        form = families.form_of(whole.flipped(flip).trimmed(visible), :unflipped)
        _ = found.get_or_insert(form.shape, Map()).get_or_insert(form.coloring, pieces.size)
      }
    }

    pieces.push(Piece { block, coloring: own.coloring, shape })
  }

  models =
    found.map((_, colorings) => colorings.map((coloring, piece) => Model { piece, coloring }))
  Search {
    locked: copy locked.palettes,
    light_to_dark,
    pieces,
    models,
    recolorings: recolorings.of(pieces.map(piece => piece.block), locked.tiles, limits),
  }
}

fn Seating.is_owner(self, piece: Int) -> Bool { @seats[piece] is some(Seat { source: :own, .. }) }

fn Seating.tile_count(self) -> Int { grid.numbers(@seats.size).count(piece => @is_owner(piece)) }

fn Seating.seat_of(self, piece: Int) -> Seat { @seats[piece] else panic("the piece is seated") }

// The piece whose tile draws this one, which may be itself. One that has a locked tile stands
// alone.
fn Search.owner_of(self, number: Int, seating: Seating) -> Int {
  :borrowed(model) = seating.seat_of(number).source else return number
  @models[@pieces[number].shape][model].piece
}

// The owners that could borrow another's tile or a locked one, if only the palettes lined up.
fn Search.rival_owners(self, seating: Seating) -> List<Int> {
  grid.numbers(@pieces.size).filter(number => {
    if not seating.is_owner(number) { return false }
    not @recolorings[number].is_empty() or @models[@pieces[number].shape].any(model => {
      model.piece != number and seating.is_owner(model.piece)
    })
  })
}

// Each tile faces the way that its first block was painted.
fn Search.tiles(self, seating: Seating) -> List<Tile> {
  var found = Map<Int, Tile>()
  for number, piece in @pieces {
    if seating.seat_of(number).source is :locked(_) { continue }
    palette = seating.lineup.palettes[seating.seat_of(number).palette]
    tile = palette.encode(piece.block) else panic("a seat's palette has its colors")
    _ = found.get_or_insert(@owner_of(number, seating), tile)
  }

  found.values()
}

// A piece with many colors says the most about how the palettes should line up, so it goes first.
// Of two with as many, the larger has more to lend.
fn Search.most_colorful_first(edit self, take numbers: List<Int>) -> List<Int> {
  @dice.shuffle(edit numbers)
  numbers.sorted_by(number => (-@pieces[number].coloring.size, -@pieces[number].block.items.size))
}

// Unseats the pieces of this owner's tile and of some others, from a sixteenth to all of them, and
// seats this one's first. It's none if that takes more tiles, or leaves a piece with no palette.
fn Search.reseat(edit self, seating: Seating, first: Int) -> Seating? {
  numbers = grid.numbers(@pieces.size)
  owners = numbers.map(number => @owner_of(number, seating))
  odds = 1 << @dice.below(5)
  is_dropped = numbers.map(number => number == first or @dice.below(odds) == 0)
  kept = numbers.filter(number => not is_dropped[owners[number]])

  // Half the time their colors go too, which leaves room to group them in another way.
  housed = if @dice.below(2) == 0 { numbers } else { kept }
  next = try @reseated(kept, housed, seating)
  @allowance -= @pieces.sum(piece => piece.coloring.size)
  queue = @most_colorful_first(numbers.filter(number => is_dropped[owners[number]]))
  @seat_all(next, queue.sorted_by(number => owners[number] != first), seating.tile_count())
}

// The seating with only the seats of `kept`, and the colors of `housed`.
fn Search.reseated(edit self, kept: [Int], housed: [Int], seating: Seating) -> Seating? {
  var next = Seating {
    lineup: Lineup(@palettes_for(housed, seating), @locked),
    seats: List.filled(@pieces.size, none),
  }

  for number in kept {
    seat = seating.seat_of(number)
    next.seats[number] = seat

    // These colors are in line already, unless one has since been copied to an earlier entry.
    if not @line_up(edit next.lineup, number, seat, seating) { return none }
  }

  if next.lineup.sort_light_to_dark(@light_to_dark) { next } else { none }
}

// The palettes with only the locked colors and those that these pieces use, each where it is.
fn Search.palettes_for(self, numbers: [Int], seating: Seating) -> List<Palette> {
  var palettes = seating.lineup.palettes
  for edit palette in palettes { palette.entries.fill(none) }
  for number, locked in @locked {
    palettes[number] = locked.resized(palettes[number].entries.size)
  }

  for number in numbers {
    home = seating.seat_of(number).palette
    for color in @pieces[number].coloring {
      palettes[home].entries[seating.lineup.position(home, color)] = color
    }

    // A locked tile may take several entries for one color.
    :locked(recoloring) = seating.seat_of(number).source else continue
    for position, color in @recolorings[number][recoloring].entries {
      if color is not none { palettes[home].entries[position] = color }
    }
  }

  palettes
}

fn Search.seat_all(edit self, take seating: Seating, queue: [Int], most_tiles: Int) -> Seating? {
  var tile_count = seating.tile_count()
  for number in queue {
    seating.seats[number] = try @find_seat(edit seating, number)
    if seating.is_owner(number) { tile_count += 1 }
    if tile_count > most_tiles { return none }
  }

  seating
}

// A way to borrow a tile. Its cost is the spare room that it takes, and then the colors to move.
data Loan { seat: Seat, cost: (Int, Int) }

// Borrows a tile if it can, and otherwise owns one. It's none if no palette can take its colors.
fn Search.find_seat(edit self, edit seating: Seating, number: Int) -> Seat? {
  (coloring, shape) = (copy @pieces[number].coloring, @pieces[number].shape)
  homes = @homes_for(coloring, seating.lineup.palettes)
  loans = @locked_loans(number, homes, seating) + @loans(coloring, shape, homes, seating)
  for loan in loans.sorted_by(loan => loan.cost) {
    if @allowance <= 0 { break }
    @allowance -= seating.lineup.palettes.size * coloring.size
    var trial = copy seating.lineup
    trial.house(loan.seat.palette, coloring)
    if @line_up(edit trial, number, loan.seat, seating)
        and trial.sort_light_to_dark(@light_to_dark) {
      seating.lineup = trial
      return loan.seat
    }
  }

  for home in homes {
    if home.lacking > 0 {
      var trial = copy seating.lineup
      trial.house(home.palette, coloring)
      if not trial.sort_light_to_dark(@light_to_dark) { continue }
      seating.lineup = trial
    }

    return Seat { palette: home.palette, source: :own }
  }

  none
}

// Ties or pins a piece's colors as this seat needs, and returns false if that can't be done.
fn Search.line_up(
  edit self,
  edit lineup: Lineup,
  number: Int,
  seat: Seat,
  seating: Seating,
) -> Bool {
  piece = @pieces[number]
  match seat.source {
    :own => true
    :borrowed(index) => {
      model = @models[piece.shape][index]
      other = seating.seat_of(model.piece).palette
      lineup.tie(seat.palette, piece.coloring, other, model.coloring, edit @dice)
    }
    :locked(index) => lineup.pin(seat.palette, @recolorings[number][index], edit @dice)
  }
}

data Home { palette: Int, lacking: Int }

// The palettes that have room for the colors, starting with those that lack the fewest.
fn Search.homes_for(edit self, coloring: Coloring, palettes: [Palette]) -> List<Home> {
  @allowance -= palettes.size * coloring.size
  var homes = List<Home>()
  for number, palette in palettes {
    lacking = coloring.count(color => not palette.has(color))
    if lacking <= palette.entries.count(entry => entry is none) {
      homes.push(Home { palette: number, lacking })
    }
  }

  @dice.shuffle(edit homes)
  homes.sorted_by(home => home.lacking)
}

fn Search.locked_loans(edit self, number: Int, homes: [Home], seating: Seating) -> List<Loan> {
  var loans = List<Loan>()
  for index, wanted in @recolorings[number] {
    if @allowance <= 0 { break }
    @allowance -= homes.size * @pieces[number].coloring.size
    for home in homes {
      cost = seating.lineup.cost_of_pinning(home.palette, wanted) else continue
      loans.push(Loan { seat: Seat { palette: home.palette, source: :locked(index) }, cost })
    }
  }

  loans
}

fn Search.loans(
  edit self,
  coloring: Coloring,
  shape: Int,
  homes: [Home],
  seating: Seating,
) -> List<Loan> {
  var loans = List<Loan>()
  for index, model in @models[shape] {
    if @allowance <= 0 { break }
    if not seating.is_owner(model.piece) { continue }
    @allowance -= homes.size * coloring.size
    other = seating.seat_of(model.piece).palette
    positions = model.coloring.map(color => seating.lineup.position(other, color))
    for home in homes {
      if home.palette == other and model.coloring != coloring { continue }
      entries = seating.lineup.palettes[home.palette].entries
      moves = grid.numbers(coloring.size).count(i => entries[positions[i]] != coloring[i])
      seat = Seat { palette: home.palette, source: :borrowed(index) }
      loans.push(Loan { seat, cost: (home.lacking, moves) })
    }
  }

  loans
}
