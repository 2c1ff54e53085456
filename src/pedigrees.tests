// Pedigrees for the tests that need no charts.
import ./merge { Goat, Id }
import ./pedigree { Pedigree }

// Each goat is given as its father's and its mother's positions in the list.
pub fn family_of(parents: [(Id?, Id?)]) -> Pedigree {
  Pedigree(parents.map(((father, mother)) => Goat { tag: "", father, mother }))
}

// 0 is the father of 2, 3 and 5, and also the grandfather of 5 through 3. 4 and 6 are no relation.
pub fn sample() -> Pedigree {
  family_of([(none, none), (none, none), (0, 1), (0, none), (none, none), (0, 3), (none, none)])
}
