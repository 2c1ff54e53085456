import ./families { Recipe, family_from }
import ./pedigrees { family_of }

// The coefficient for the last two goats, after three founders 0, 1 and 2.
fn coefficient(descendants: [(Id?, Id?)]) -> Text {
  var parents = List<(Id?, Id?)>.filled(3, (none, none))
  parents.extend(descendants)
  "{inbreeding(family_of(parents), parents.size - 2, parents.size - 1).rational()}"
}

test "the textbook matings" {
  expect coefficient([]) == "0"
  expect coefficient([(2, 1)]) == "1/4"                                 // Father and daughter.
  expect coefficient([(0, 1), (0, 1)]) == "1/4"                         // Full siblings.
  expect coefficient([(0, 1), (0, 2)]) == "1/8"                         // Half siblings.
  expect coefficient([(0, 1), (0, 1), (3, none), (none, 4)]) == "1/16"  // First cousins.
}

test "unknown parents are unrelated, even to each other" {
  expect coefficient([(0, none), (0, none)]) == "1/8"
  expect coefficient([(none, none), (none, none)]) == "0"
}

test "an inbred shared ancestor counts for more" {
  // Half siblings, whose father is the kid of full siblings: (1/2)^3 * (1 + 1/4).
  expect coefficient([(0, 1), (0, 1), (3, 4), (5, none), (5, none)]) == "5/32"
}

fn sibling_line(generations: Int) -> Text {
  var descendants: List<(Id?, Id?)> = [(0, 1), (0, 1)]
  for at in 1..generations { descendants.grow_by(2, (2 * at + 1, 2 * at + 2)) }
  coefficient(descendants)
}

test "repeated mating of siblings follows Wright's series, beyond 64 bits" {
  expect [1, 2, 3, 4, 5].map(generations => sibling_line(generations))
    == ["1/4", "3/8", "1/2", "19/32", "43/64"]

  // 1 - Fibonacci(103) / 2^101
  expect sibling_line(100) == "2535301198955938266786510327475/2535301200456458802993406410752"
}

test "a table has the coefficient that each pair gets by itself" (recipe: Recipe) {
  family = family_of(
    family_from(recipe)
      .map(goat => (goat.father.map(id => Size(id)), goat.mother.map(id => Size(id))))
  )
  everyone = List<Id>.filled_by(family.goats.size, id => id)
  (bucks, does) =
    (everyone.filter(id => id % 2 == 0), everyone.filter(id => id % 2 == 1).reversed())
  expect inbreeding_table(family, bucks, does)
    == does.map(doe => bucks.map(buck => inbreeding(family, buck, doe)))
}
