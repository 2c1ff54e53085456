import random

fn ties_of(options: [List<Size>], capacities: [Int], must_fill: [Int] = []) -> Ties {
  quotas = List.filled_by(capacities.size, at => Quota {
    capacity: Nat.from_u64(u64(capacities[at])),
    must_fill: must_fill.has(at),
  })

  Ties { options, quotas }
}

test "later does move around to give an earlier one her first option" {
  expect ties_of([[0, 2], [0, 1], [1, 2]], [1, 1, 1]).earliest([2, 0, 1]) == [0, 1, 2]
  expect ties_of([[0, 2], [0, 1], [1]], [1, 1, 1]).earliest([2, 0, 1]) == [2, 0, 1]
}

test "a doe only leaves an option that has to be filled if another takes her place" {
  expect ties_of([[0, 1], [2]], [1, 1, 1]).earliest([1, 2]) == [0, 2]
  expect ties_of([[0, 1], [2]], [1, 1, 1], must_fill: [1]).earliest([1, 2]) == [1, 2]
  expect ties_of([[0, 1], [1, 2]], [1, 1, 1], must_fill: [1]).earliest([1, 2]) == [0, 1]
}

test "the check refuses a dead end that a doe could enter" {
  (options, capacities, must_fill, inside, is_right): (
    List<Size>,
    List<Int>,
    List<Int>,
    List<Bool>,
    Bool,
  ) = each(
    ([0], [1, 1], [], [true, false], true),
    ([0], [2, 1], [1], [true, false], true),
    ([0], [1, 1], [], [false, false], false),    // It lacks her earlier option.
    ([0], [1, 1], [], [true, true], false),      // It has her own.
    ([0, 1], [1, 1], [], [true, false], false),  // The later doe can leave it.
    ([0], [2, 1], [], [true, false], false),     // It has room.
  )
  expect ties_of([[0, 1], options], capacities, must_fill).check_dead_end([1, 0], [1, 1], 0, inside)
    == is_right
}

// Lists every way to give each doe one of her options, the earliest first.
fn all_choices(options: [List<Size>]) -> List<List<Size>> {
  last = options.last() else return [[]]
  all_choices(options[..options.size - 1]).flat_map(start => last.map(option => start + [option]))
}

test "from any start, the choices are the first that trying them all finds" (seed: u64) {
  var rng = random.new(seed)
  numbers = List.filled_by(1 + rng.below(4), option => Size(option))
  sample = List.filled_by(rng.below(6), _ => numbers[rng.below(numbers.size)])
  options = sample.map(own => numbers.filter(option => option == own or rng.below(2) == 0))
  must_fill = numbers.filter(_ => rng.below(3) == 0).map(option => Int(option))
  capacities = numbers.map(option => {
    sample.count(own => own == option) + if must_fill.has(option) { 0 } else { rng.below(2) }
  })

  allowed = all_choices(options).filter(choices => numbers.all(option => {
    room = capacities[option] - choices.count(own => own == option)
    room == 0 or (room > 0 and not must_fill.has(option))
  }))

  for start in allowed {
    expect ties_of(options, capacities, must_fill).earliest(start) == allowed[0]
  }
}
