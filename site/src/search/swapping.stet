// Improves a packing by swapping one color at a time. Where each cell uses only a few of a large
// palette's colors, an early guess about which belong together is often wrong, and is found out far
// too late to go back to. A swap can still mend it.
import random { Rng }
import ../rules/colors { Color }
import ../rules/grid
import ./packing { Group, Room }

// The allowance counts how often a need is compared with a group. A small scene gets less.
const most_allowance = 4_000_000
const allowance_for_pair_of_needs = 300

// Gives groups that meet needs of a greater total worth, or none if it finds no such groups. They
// have only the colors that those needs use, after the locked ones that each starts with.
pub fn improve(
  groups: [Group],
  worth: Map<Group, Int>,
  room: Room,
  locked: [Group],
) -> List<Group>? {
  var search = Search(groups, worth, room, locked)
  var best: List<Group>? = none, least_lost = search.lost
  while search.lost > 0 and search.allowance > 0 {
    search.allowance -= search.needs.size
    for number in 0..search.needs.size {
      if search.needs[number].shortfall == 0 or search.allowance <= 0 { continue }
      search.try_swap(number)
      if search.lost < least_lost {
        least_lost = search.lost
        best = search.groups
      }
    }
  }

  best.map(found => without_spare_colors(found, worth.keys(), locked))
}

data Need {
  colors: Group,
  worth: Int,

  // How many of its colors each group lacks, the least of those, and how many groups lack so few.
  lacks: List<Int>,
  shortfall: Int,
  nearest_count: Int,
}

type Search {
  groups: List<Group>,
  locked: List<Group>,
  room: Room,
  needs: List<Need>,

  // The numbers of the needs that have each color.
  users: Map<Color, List<Int>>,

  // The worth of the needs that no group meets.
  lost: Int,
  allowance: Int,

  // The seed is fixed, so that a scene always gets the same palettes.
  dice: Rng = random.new(1),
}

fn Search.new(groups: [Group], worths: Map<Group, Int>, room: Room, locked: [Group]) -> Search {
  var needs = List<Need>(), users = Map<Color, List<Int>>()
  for wanted, worth in worths {
    for color in wanted { users.get_or_insert(color, []).push(needs.size) }
    var lacks = groups.map(group => packing.missing(wanted, group))

    // However little it lacks, a group whose locked colors leave no room is never the nearest.
    for home, group in locked {
      if not room.takes(wanted, group, home) { lacks[home] += room.capacity }
    }

    var need = Need { colors: wanted, worth, lacks, shortfall: 0, nearest_count: 0 }
    need.recount()
    needs.push(need)
  }

  lost = needs.sum(need => need.lost())
  allowance = min(most_allowance, allowance_for_pair_of_needs * needs.size * needs.size)
  Search { groups, locked, room, needs, users, lost, allowance }
}

fn Need.recount(edit self) {
  least = @lacks.min() else panic("there's at least one palette")
  @shortfall = least
  @nearest_count = @lacks.count(lack => lack == least)
}

fn Need.lost(self) -> Int {
  if @shortfall > 0 { @worth } else { 0 }
}

// Puts one of an unmet need's colors in a group, in place of the color that would be least missed.
// It's judged by the total shortfall, so a swap that only brings a need nearer counts too.
fn Search.try_swap(edit self, number: Int) {
  home = @choose_home(number)
  if not @room.takes(@needs[number].colors, @locked[home], home) {
    @allowance -= 1
    return
  }

  lacking = @needs[number].colors.filter(color => not @groups[home].has(color))
  added = lacking[@dice.below(lacking.size)]
  gain = @put(home, added)
  if @groups[home].size <= @room.capacity { return }

  // The new color is last, and of the others the one that has been there longest loses a tie.
  others = @groups[home][@locked[home].size..@room.capacity]
  @allowance -= others.sum(color => @users[color].size)
  removed = others.min_by(color => @reliance(home, color)) else panic("a palette has room")
  is_kept = @takes_setback(@reliance(home, removed) - gain)
  @take_out(home, if is_kept { removed } else { added })
}

// Half the time it's any group, since the nearest may be the wrong one.
fn Search.choose_home(edit self, number: Int) -> Int {
  if @dice.below(2) == 0 { return @dice.below(@groups.size) }
  need = @needs[number]
  nearest = grid.numbers(@groups.size).filter(home => need.lacks[home] == need.shortfall)
  nearest[@dice.below(nearest.size)]
}

// A swap that makes things worse may lead somewhere better. Each step of harm halves its chance.
fn Search.takes_setback(edit self, harm: Int) -> Bool {
  harm <= 0 or (harm < 20 and @dice.below(1 << harm) == 0)
}

// How many needs would fall further short if this group lost this color.
fn Search.reliance(self, home: Int, color: Color) -> Int {
  @users[color].count(number => {
    need = @needs[number]
    need.nearest_count == 1 and need.lacks[home] == need.shortfall
  })
}

// Returns how many needs it brought nearer.
fn Search.put(edit self, home: Int, color: Color) -> Int {
  gain = @users[color].count(number => @needs[number].lacks[home] == @needs[number].shortfall)
  @groups[home].push(color)
  @change_lacks(home, color, -1)
  gain
}

fn Search.take_out(edit self, home: Int, color: Color) {
  @groups[home].retain(other => other != color)
  @change_lacks(home, color, 1)
}

fn Search.change_lacks(edit self, home: Int, color: Color, change: Int) {
  @allowance -= @users[color].size * @groups.size
  for number in @users[color] {
    edit need = @needs[number]
    @lost -= need.lost()
    need.lacks[home] += change
    need.recount()
    @lost += need.lost()
  }
}

fn without_spare_colors(groups: [Group], needs: [Group], locked: [Group]) -> List<Group> {
  var used = locked.list()
  for need in needs {
    home = groups.find_where(group => packing.missing(need, group) == 0) else continue
    packing.add_to(edit used[home], need)
  }

  used
}
