// Plans a breeding season.
import big { Nat }
import ./ancestry
import ./fraction { Fraction }
import ./kinship
import ./merge { Id }
import ./pedigree { Pedigree }
import ./rational { Rational }
import ./season { Season }
import ./sharing { Flock }

// A goat with a parent that no chart records, and how far back it is from the nearest listed goat.
pub data Unknown { goat: Id, distance: Int }

// The flock and the choices have the does and the bucks in the season's order.
pub data SeasonPlan { season: Season, flock: Flock, choices: List<Size>, unknowns: List<Unknown> }

pub fn plan(family: Pedigree, take listed: Season) -> SeasonPlan {
  bucks = listed.bucks.map(buck => buck.goat)
  flock = Flock {
    coefficients: kinship.inbreeding_table(family, bucks, listed.does),
    capacities: listed.bucks.map(buck => buck.capacity),
    limit: listed.limit,
  }

  choices = flock.best_choices()
  unknowns = find_unknowns(family, bucks + listed.does)
  SeasonPlan { season: listed, flock, choices, unknowns }
}

// Returns these goats and their ancestors, each with its distance from the nearest of the goats.
fn nearest_distances(family: Pedigree, goats: [Id]) -> Map<Id, Int> {
  var nearest = Map<Id, Int>()
  for goat in goats {
    for id, distance in ancestry.distances(family, goat) {
      if nearest.get(id) is some(least) and least <= distance { continue }
      nearest[id] = distance
    }
  }

  nearest
}

fn find_unknowns(family: Pedigree, goats: [Id]) -> List<Unknown> {
  nearest = nearest_distances(family, goats)
  var found = List<Unknown>()
  for id, goat in family.goats {
    if goat.father is not none and goat.mother is not none { continue }
    if nearest.get(id) is some(distance) { found.push(Unknown { goat: id, distance }) }
  }

  found.sort_by(unknown => unknown.distance)
  found
}

// Returns the coefficients of the does that are placed.
pub fn SeasonPlan.placed(self) -> List<Fraction> {
  var found = List<Fraction>()
  for doe, choice in @choices {
    if choice != @flock.no_buck() { found.push(@flock.coefficients[doe][choice]) }
  }

  found
}

pub fn average(coefficients: [Fraction]) -> Rational? {
  halvings = try coefficients.map(coefficient => coefficient.halvings).max()
  var top = Nat.zero()
  for coefficient in coefficients { top = top.add(coefficient.in_units(halvings)) }
  Rational { top, bottom: Nat.from_u64(u64(coefficients.size)).shl(halvings) }
}

// Returns the position of a doe's least related buck, which is the earliest on a tie.
pub fn SeasonPlan.least_related(self, doe: Size) -> Size {
  row = @flock.coefficients[doe]
  var least: Size = 0
  for buck, coefficient in row {
    if not row[least].rational().is_at_most(coefficient.rational()) { least = buck }
  }

  least
}

// Counts the filled places among a goat's two parents and four grandparents.
pub fn known_ancestors(family: Pedigree, goat: Id) -> Int {
  parents_of(family, goat).sum(parent => 1 + parents_of(family, parent).size)
}

fn parents_of(family: Pedigree, id: Id) -> List<Id> {
  [family.goats[id].father, family.goats[id].mother].filter_map(parent => parent)
}
