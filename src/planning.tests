import ./pedigrees { sample }
import ./season { Buck, Doe }

// Each buck serves one doe, and the limit is 1/4.
fn plan_for(bucks: [Id], does: [Id]) -> SeasonPlan {
  one = Nat.from_u64(1)
  limit = Rational { top: one, bottom: Nat.from_u64(4) }
  plan(sample(), Season {
    limit,
    bucks: bucks.map(goat => Buck { goat, capacity: one }),
    does: does.map(goat => Doe { goat }),
  })
}

test "the average is of the does that are placed" {
  found = plan_for([0, 2, 4], [5, 3, 1])
  expect found.choices == [2, 1, 0]
  expect average(found.placed()).map(value => "{value}") == "1/24"
  expect plan_for([0], [5, 3]).placed().map(value => "{value.rational()}") == ["1/4"]
  expect average(plan_for([0], [5]).placed()) is none
}

test "the least related buck is the earliest on a tie" {
  expect plan_for([0, 2], [5]).least_related(0) == 1
  expect plan_for([0, 6, 4], [5]).least_related(0) == 1
}

test "the gaps come by their distance from the nearest listed goat, placed or not" {
  expect plan_for([2], [5, 1]).gaps == [
    Gap { goat: 1, no_father: true, no_mother: true, side: :both, distance: 0 },
    Gap { goat: 0, no_father: true, no_mother: true, side: :both, distance: 1 },
    Gap { goat: 3, no_father: false, no_mother: true, side: :doe, distance: 1 },
  ]
}

test "an ancestor in two places counts twice" {
  expect [0, 2, 3, 5].map(goat => known_ancestors(sample(), Id(goat))) == [0, 2, 1, 3]
}
