// Shows that a doe can't have an option in her dead end, unless an earlier doe moves.
part of ties

// How many does have one of the first `options` that's on this side of a dead end.
spec fn count_on(side: Bool, inside: [Bool], choices: [Size], options: Int) -> Int {
  decreases max(options, 0)

  if options <= 0 or options > inside.size { return 0 }
  count_on(side, inside, choices, options - 1)
    + if inside[options - 1] == side { count_of(choices, options - 1) } else { 0 }
}

proof fn a_doe_counts_on_her_side(
  side: Bool,
  inside: [Bool],
  choices: [Size],
  doe: Int,
  options: Int,
) {
  require 0 <= doe < choices.size, 0 <= options <= inside.size
  claim count_on(side, inside, choices[..doe + 1], options)
    == count_on(side, inside, choices[..doe], options)
      + Int(choices[doe] < options and inside[choices[doe]] == side)
  decreases options

  if options > 0 {
    a_doe_counts_on_her_side(side, inside, choices, doe, options - 1)
  }
}

// `more` has `first` on this side, as well as all the does that `fewer` has there.
proof fn a_side_gains_a_doe(
  side: Bool,
  inside: [Bool],
  fewer: [Size],
  more: [Size],
  first: Int,
  does: Int,
) {
  require fewer.size == more.size, 0 <= first < does <= more.size, fewer[..first] == more[..first]
  require every doe in first..more.size {
    fewer[doe] < inside.size
      and more[doe] < inside.size
      and (inside[fewer[doe]] != side or inside[more[doe]] == side)
  }

  require inside[fewer[first]] != side, inside[more[first]] == side
  claim count_on(side, inside, fewer[..does], inside.size)
    < count_on(side, inside, more[..does], inside.size)
  decreases does

  a_doe_counts_on_her_side(side, inside, fewer, does - 1, inside.size)
  a_doe_counts_on_her_side(side, inside, more, does - 1, inside.size)
  if does > first + 1 {
    a_side_gains_a_doe(side, inside, fewer, more, first, does - 1)
  }
}

// Otherwise an option inside would gain a doe, and one outside would lose one.
proof fn no_choices_enter_a_dead_end(
  ties: Ties,
  choices: [Size],
  other: [Size],
  doe: Size,
  inside: [Bool],
) {
  require ties.is_dead_end(choices, doe, inside), ties.allows(other), choices[..doe] == other[..doe]
  claim choices[doe] <= other[doe]

  if other[doe] < choices[doe] {
    a_side_gains_a_doe(true, inside, choices, other, doe, choices.size)
    a_side_gains_a_doe(false, inside, other, choices, doe, choices.size)
  }
}
