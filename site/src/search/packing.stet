// Groups the cells' colors into a few palettes. Doing that perfectly can take for ever, so the
// search has a fixed allowance of work, and gives the same answer on every machine.
import ../rules/colors { Color, Picture }
import ../rules/lightness
import ../rules/limits { Limits }
import ../rules/tileset { Palette, all_palettes }
import ./swapping

// Different colors, in no order that matters yet. A locked palette's own come first, and one that
// it repeats is there each time, since it takes that much room.
pub type Group = List<Color>

// What the groups have room for. One that has a ceiling takes only colors that are darker than it.
pub data Room { capacity: Int, ceilings: List<Color?> = [] }

pub fn Room.takes(self, need: Group, group: Group, number: Int) -> Bool {
  @cost(need, group, number) is not none
}

// How many colors the group would gain from a need, or none if it can't take them.
fn Room.cost(self, need: Group, group: Group, number: Int) -> Int? {
  added = missing(need, group)
  if group.size + added <= @capacity and @is_dark_enough(need, group, number) {
    added
  } else {
    none
  }
}

fn Room.is_dark_enough(self, need: Group, group: Group, number: Int) -> Bool {
  ceiling = (@ceilings.get(number) else none) else return true
  need.all(color => group.has(color) or lightness.rank(color) > lightness.rank(ceiling))
}

// An allowance counts how often a color is looked for in a group.
const first_search_allowance = 1_500_000
const repacking_allowance = 150_000
const total_repacking_allowance = 3_000_000

// Returns a group for each palette, of which some may be empty. If the blocks don't all fit, it
// gives up on those that would take the fewest pixels to repaint.
pub fn pack(
  blocks: [Picture],
  limits: Limits,
  locked: [Palette] = [],
  ceilings: List<Color?> = [],
) -> List<Group> {
  room = Room { capacity: limits.colors, ceilings }
  start = groups_of(locked, limits)
  var worth = worth_of_needs(blocks, limits)
  worth.retain((need, _) => not homes_for(need, start, room).is_empty())
  needs = worth.keys().sorted_by(need => -worth[need])
  var allowance = first_search_allowance
  if pack_all(needs, start, room, edit allowance) is some(packed) { return packed }

  var groups = pack_most(needs, start, room)
  fill_spare_room(edit groups, needs, room)
  var improved = swapping.improve(groups, worth, room, start) else return groups
  fill_spare_room(edit improved, needs, room)
  improved
}

// A group for each palette, with just its locked colors.
pub fn groups_of(locked: [Palette], limits: Limits) -> List<Group> {
  all_palettes(locked, limits).map(palette => palette.colors())
}

// Each group as a palette, with its new colors in the first entries that aren't locked.
pub fn palettes_of(groups: [Group], limits: Limits, locked: [Palette]) -> List<Palette> {
  var palettes = all_palettes(locked, limits)
  for number, group in groups { palettes[number].house(group) }
  palettes
}

// A need is a set of colors that have to share a palette. It can be got rid of by repainting the
// rarest color in each of its blocks, so that's what it's worth.
fn worth_of_needs(blocks: [Picture], limits: Limits) -> Map<Group, Int> {
  var worth = Map<Group, Int>()
  for block in blocks {
    counts = colors.tally(block.items)
    if counts.size > limits.colors { continue }
    worth.get_or_insert(counts.keys().sorted(), 0) += counts.values().min() else 0
  }

  worth
}

fn pack_all(needs: [Group], start: [Group], room: Room, edit allowance: Int) -> List<Group>? {
  allowance -= needs.sum(need => need.size)
  if Set.of(needs.flatten()).size > start.size * room.capacity { return none }
  search(start, needs, room, edit allowance)
}

// Takes the needs in order, and keeps each one that can be fitted beside those already kept.
fn pack_most(needs: [Group], start: [Group], room: Room) -> List<Group> {
  var groups = start.list(), kept = List<Group>()
  var total_allowance = total_repacking_allowance
  for need in needs {
    kept.push(need)
    if homes_for(need, groups, room).first() is some(home) {
      add_to(edit groups[home.number], need)
    } else if repack(kept, start, room, edit total_allowance) is some(repacked) {
      groups = repacked
    } else {
      kept.pop()
    }
  }

  groups
}

// A repacking or a swap may have made room for a need that was turned away before it.
fn fill_spare_room(edit groups: List<Group>, needs: [Group], room: Room) {
  for need in needs {
    if homes_for(need, groups, room).first() is some(home) {
      add_to(edit groups[home.number], need)
    }
  }
}

fn repack(needs: [Group], start: [Group], room: Room, edit total_allowance: Int) -> List<Group>? {
  if total_allowance <= 0 { return none }
  var allowance = repacking_allowance
  groups = pack_all(needs, start, room, edit allowance)
  total_allowance -= repacking_allowance - allowance
  groups
}

// Backtracks over where each need goes. The allowance only limits the going back, so a scene that's
// packed by the first guesses is never refused for being large.
fn search(groups: [Group], needs: [Group], room: Room, edit allowance: Int) -> List<Group>? {
  allowance -= 2 * groups.size * needs.sum(need => need.size)
  unmet = needs.filter(need => not groups.any(group => missing(need, group) == 0))
  next = unmet.min_by(need => urgency(need, groups, room)) else return groups.list()
  for home in homes_for(next, groups, room) {
    var grown = groups.list()
    add_to(edit grown[home.number], next)
    if search(grown, unmet, room, edit allowance) is some(packed) { return packed }
    if allowance <= 0 { break }
  }

  none
}

// The least is settled first. That's a need that has no choice, so that a dead end shows early, and
// otherwise the one that most clearly belongs in some group, so that a palette is gathered whole.
fn urgency(need: Group, groups: [Group], room: Room) -> (Int, Int, Int) {
  homes = homes_for(need, groups, room)
  (min(homes.size, 2), -(homes.first()?.affinity else 0), -need.size)
}

// `affinity` is how many of a need's colors the group has, less how many it would gain.
data Home { number: Int, affinity: Int }

// The groups that have room for a need, with the likeliest first. The empty ones are all alike, so
// only one is worth trying, and it comes before any group that has only half of the need.
fn homes_for(need: Group, groups: [Group], room: Room) -> List<Home> {
  first_empty = groups.find_where(group => group.is_empty())
  var homes = List<Home>()
  for number, group in groups {
    if number == first_empty {
      homes.push(Home { number, affinity: 0 })
    } else if not group.is_empty() and room.cost(need, group, number) is some(added) {
      homes.push(Home { number, affinity: need.size - 2 * added })
    }
  }

  homes.sorted_by(home => (-home.affinity, groups[home.number].size))
}

pub fn missing(need: Group, group: Group) -> Int { need.count(color => not group.has(color)) }

pub fn add_to(edit group: Group, need: Group) {
  for color in need { group.push_unique(color) }
}
