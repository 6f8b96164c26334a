import ../rules/sketches { inks }

fn lost(groups: [Group], worth: Map<Group, Int>) -> Int {
  unmet = worth.keys().filter(need => not groups.any(group => need.all(color => group.has(color))))
  unmet.sum(need => worth[need])
}

test "two colors that are in each other's palette are swapped" {
  worth = Map.of(["ab", "bc", "xy", "yz"], letters => (inks(letters), 1))
  groups = improve([inks("abz"), inks("xyc")], worth, Room { capacity: 3 }, [[], []])
    else panic("it found nothing")
  expect groups.map(group => group.sorted()).sorted() == [inks("abc"), inks("xyz")]
}

test "what it gives keeps the limits, and is better than what it was given" (seed: u8) {
  var rng = random.new(seed), worth = Map<Group, Int>()
  for _ in 0..12 {
    worth[rng.sample(inks("abcdefghi"), Size(rng.between(1, 4))).sorted()] = rng.between(1, 9)
  }

  given = worth.keys().first_items(3)
  groups = improve(given, worth, Room { capacity: 4 }, given.map(_ => Group())) else return
  expect groups.size == given.size and lost(groups, worth) < lost(given, worth)
  expect groups.all(group => group.size <= 4 and Set.of(group).size == group.size)
}

test "a locked color is never swapped out, even if nothing uses it" {
  worth = Map.of(["ab", "bc", "xy", "yz"], letters => (inks(letters), 1))
  groups =
    improve([inks("qabz"), inks("xxyc")], worth, Room { capacity: 4 }, [inks("q"), inks("xx")])
  expect groups == [inks("qabc"), inks("xxyz")]
}
