import ../rules/sketches { inks, palette }

fn Lineup.tie_letters(edit self, home: Int, own: Str, other: Int, theirs: Str) -> Bool {
  var dice = random.new(1)
  @tie(home, inks(own), other, inks(theirs), edit dice)
}

test "a tie moves the colors that are tied to the one that moves" {
  var lineup = Lineup(["ab", "cd", "ef"].map(palette))
  expect lineup.tie_letters(0, "a", 1, "c") and lineup.tie_letters(0, "a", 2, "f")
  expect lineup.palettes == ["ba", "dc", "ef"].map(palette)
}

test "a ring of ties that two positions can't hold takes a third, if there is one" {
  has_third = each(false, true)
  var lineup = Lineup(["ab", "cd", "ef"].map(it => palette(if has_third { "{it}_" } else { it })))
  expect lineup.tie_letters(0, "b", 1, "c") and lineup.tie_letters(1, "d", 2, "e")
  expect lineup.tie_letters(2, "f", 0, "a") == has_third
}

test "two colors of one palette are never tied together, even by way of another's" {
  var lineup = Lineup(["ab_", "cd_"].map(palette))
  expect lineup.tie_letters(0, "a", 1, "c") and not lineup.tie_letters(0, "b", 1, "c")
}

test "every tie that was made still holds, and no color is lost" (seed: u8) {
  start = ["abcd", "efg_", "aehi", "jk__", "bflm"].map(palette)
  locked = each(List<Palette>(), ["ab__", "__g_", "_e_i"].map(palette))
  var lineup = Lineup(start, locked), dice = random.new(seed), ties = List<List<(Int, Color)>>()
  for _ in 0..12 {
    ends = dice.sample([0, 1, 2, 3, 4], 2).map(number => {
      (number, start[number].colors()[dice.below(start[number].colors().size)])
    })

    if lineup.tie(ends[0].0, [ends[0].1], ends[1].0, [ends[1].1], edit dice) { ties.push(ends) }
    expect ties.all(
      tie => lineup.position(tie[0].0, tie[0].1) == lineup.position(tie[1].0, tie[1].1)
    )
  }

  expect not ties.is_empty()
  for number, kept in locked { expect lineup.palettes[number].keeps(kept) }
  expect lineup.palettes.map(it => it.colors().sorted()) == start.map(it => it.colors().sorted())
}

test "a locked color never moves, and what's tied to it comes to it" {
  var lineup = Lineup(["abc", "def", "ghi"].map(palette), ["a__", "_e_"].map(palette))
  expect not lineup.tie_letters(0, "a", 1, "e")
  expect lineup.tie_letters(0, "a", 2, "i") and lineup.tie_letters(1, "e", 2, "g")
  expect lineup.palettes[0].color(0) == Color('a') and lineup.palettes[1].color(1) == Color('e')
  expect lineup.palettes[2] == palette("igh")
}

test "pinning moves a color and what's tied to it, and copies one that's pinned elsewhere" {
  var lineup = Lineup(["ab_", "cd_"].map(palette), [palette("a__")]), dice = random.new(1)
  expect lineup.tie_letters(0, "b", 1, "d")
  expect lineup.cost_of_pinning(0, palette("b__")) is none
  expect lineup.cost_of_pinning(0, palette("_ab")) == (1, 2)
  expect lineup.pin(0, palette("_ab"), edit dice)
  expect lineup.palettes[0] == palette("aab") and lineup.position(1, Color('d')) == 2
}

test "palettes are put in order with their ties, and skip an entry if a tie needs that" {
  var lineup = Lineup(["abc", "_xy", "pq_"].map(palette))
  expect lineup.tie_letters(1, "yx", 0, "ca") and lineup.sort_light_to_dark([0, 1])
  expect lineup.palettes[..2] == ["cba", "y_x"].map(palette)
  expect lineup.palettes[2] == palette("pq_")
}

test "ties that cross can't be put in order, unless one of the palettes needn't be" {
  var lineup = Lineup(["ba", "xy"].map(palette))
  expect lineup.tie_letters(1, "xy", 0, "ba") and not lineup.sort_light_to_dark([0, 1])
  expect lineup.sort_light_to_dark([0]) and lineup.palettes == ["ba", "xy"].map(palette)
}

test "a locked palette can be put in order only if its new colors come after its own" {
  locked = [palette("m__")]
  var darker = Lineup([palette("mab")], locked), lighter = Lineup([palette("maz")], locked)
  expect darker.sort_light_to_dark([0]) and darker.palettes == [palette("mba")]
  expect not lighter.sort_light_to_dark([0]) and lighter.palettes == [palette("maz")]
}

test "putting palettes in order keeps every tie, locked color and other color" (seed: u8) {
  (start, locked) =
    (["dcba_", "gfe__", "ihea_", "jk___"].map(palette), ["dc___", "_f___"].map(palette))
  var lineup = Lineup(start, locked), dice = random.new(seed), ties = List<List<(Int, Color)>>()
  for _ in 0..12 {
    ends = dice.sample([0, 1, 2, 3], 2).map(number => {
      (number, start[number].colors()[dice.below(start[number].colors().size)])
    })

    var trial = copy lineup
    if not trial.tie(ends[0].0, [ends[0].1], ends[1].0, [ends[1].1], edit dice) { continue }
    if not trial.sort_light_to_dark([0, 1, 2]) { continue }
    lineup = trial
    ties.push(ends)
  }

  expect ties.all(tie => lineup.position(tie[0].0, tie[0].1) == lineup.position(tie[1].0, tie[1].1))
  expect lineup.palettes[..3].map(it => it.colors()) == start[..3].map(it => it.colors())
  expect lineup.palettes[3].colors().sorted() == inks("jk")
  for number, kept in locked { expect lineup.palettes[number].keeps(kept) }
}
