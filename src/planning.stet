// Plans a breeding season.
import big { Nat }
import ./ancestry
import ./fraction { Fraction }
import ./kinship
import ./merge { Id }
import ./pedigree { Pedigree }
import ./rational { Rational }
import ./season { Season }
import ./sharing { Flock }

// A goat with a parent that no chart records, and how far back it is from the nearest listed goat.
pub data Unknown { goat: Id, distance: Int }

// The flock and the choices have the does and the bucks in the season's order.
pub data SeasonPlan { season: Season, flock: Flock, choices: List<Size>, unknowns: List<Unknown> }

pub spec fn SeasonPlan.is_right_for(self, family: Pedigree) -> Bool {
  bucks = @season.bucks.map(buck => buck.goat)
  does = @season.does.map(doe => doe.goat)
  @flock.limit == @season.limit
    and @flock.capacities == @season.bucks.map(buck => buck.capacity)
    and @flock.kept_with == @season.does.map(doe => doe.kept_with)
    and kinship.is_table_of(@flock.coefficients, family, bucks, does)
    and @flock.is_best(@choices)
    and are_the_unknowns(@unknowns, family, bucks + does)
}

// Whether the list has, once each, just the goats in these goats' ancestry that lack a parent.
pub spec fn are_the_unknowns(list: [Unknown], family: Pedigree, goats: [Id]) -> Bool {
  (every id in 0..family.goats.size {
    list.any(unknown => unknown.goat == id)
      == ((any goat in goats { family.descends_from(goat, id) })
        and (family.goats[id].father is none or family.goats[id].mother is none))
  })
    and (every unknown in list {
      unknown.goat < family.goats.size and is_nearest(family, goats, unknown.goat, unknown.distance)
    })
    and list.all_distinct(unknown => unknown.goat)
    and every i in 1..list.size { list[i - 1].distance <= list[i].distance }
}

// Whether an ancestor is just this far back from the nearest of the goats.
pub spec fn is_nearest(family: Pedigree, goats: [Id], ancestor: Id, distance: Int) -> Bool {
  (any goat in goats { family.descends_within(goat, ancestor, distance) })
    and every goat in goats { not family.descends_within(goat, ancestor, distance - 1) }
}

pub fn plan(family: Pedigree, take listed: Season) -> SeasonPlan {
  proved require season.are_kept_with_listed_bucks(listed.does, listed.bucks)
  claim result.season == old listed and result.is_right_for(family)

  // A doe who's already in a buck's pen is never sent to another, or left out.
  claim every at in 0..result.season.does.size {
    if result.season.does[at].kept_with is some(buck) {
      result.choices[at] == buck and buck < result.season.bucks.size
    }
  }

  bucks = listed.bucks.map(buck => buck.goat)
  does = listed.does.map(doe => doe.goat)
  flock = Flock {
    coefficients: kinship.inbreeding_table(family, bucks, does),
    capacities: listed.bucks.map(buck => buck.capacity),
    limit: listed.limit,
    kept_with: listed.does.map(doe => doe.kept_with),
  }

  choices = flock.best_choices()
  unknowns = find_unknowns(family, bucks + does)
  SeasonPlan { season: listed, flock, choices, unknowns }
}

// Returns these goats and their ancestors, each with its distance from the nearest of the goats.
fn nearest_distances(family: Pedigree, goats: [Id]) -> Map<Id, Int> {
  claim are_nearest(result, family, goats)

  var nearest = Map<Id, Int>()
  for at, goat in goats {
    invariant are_nearest(nearest, family, goats[..at])

    spec before = nearest
    of_goat = ancestry.distances(family, goat)
    keep_least(edit nearest, of_goat)
    prove every id, distance in nearest { is_nearest(family, goats[..at + 1], id, distance) } by {
      pedigree.a_line_is_within_any_longer_limit(
        family,
        goat,
        id,
        distance - 1,
        (of_goat.get(id) else distance) - 1,
      )
      prove every other in goats[..at] { not family.descends_within(other, id, distance - 1) } by {
        pedigree.a_line_is_within_any_longer_limit(
          family,
          other,
          id,
          distance - 1,
          (before.get(id) else distance) - 1,
        )
      }
    }
  }

  nearest
}

spec fn are_nearest(nearest: Map<Id, Int>, family: Pedigree, goats: [Id]) -> Bool {
  (every id: Id {
    nearest.has(id) == any goat in goats { family.descends_from(goat, id) }
  }) and every id, distance in nearest { is_nearest(family, goats, id, distance) }
}

fn keep_least(edit least: Map<Id, Int>, others: Map<Id, Int>) {
  claim every id: Id {
    least.get(id) == match ((old least).get(id), others.get(id)) {
      (some(a), some(b)) => min(a, b)
      (a, b) => a else b
    }
  }

  for id, distance in others {
    if least.get(id) is some(known) and known <= distance { continue }
    least[id] = distance
  }
}

fn find_unknowns(family: Pedigree, goats: [Id]) -> List<Unknown> {
  claim are_the_unknowns(result, family, goats)

  nearest = nearest_distances(family, goats)
  var found = List<Unknown>()
  for id, goat in family.goats {
    invariant found.all_distinct(unknown => unknown.goat)
      and every unknown in found { unknown.goat < id }

    if goat.father is not none and goat.mother is not none { continue }
    if nearest.get(id) is some(distance) { found.push(Unknown { goat: id, distance }) }
  }

  found.sort_by(unknown => unknown.distance)
  found
}

// Returns the coefficients of the does that are placed.
pub fn SeasonPlan.placed(self) -> List<Fraction> {
  var found = List<Fraction>()
  for doe, choice in @choices {
    if choice != @flock.no_buck() { found.push(@flock.coefficients[doe][choice]) }
  }

  found
}

pub fn average(coefficients: [Fraction]) -> Rational? {
  halvings = try coefficients.map(coefficient => coefficient.halvings).max()
  var top = Nat.zero()
  for coefficient in coefficients { top = top.add(coefficient.in_units(halvings)) }
  Rational { top, bottom: Nat.from_u64(u64(coefficients.size)).shl(halvings) }
}

// Returns the position of a doe's least related buck, which is the earliest on a tie.
pub fn SeasonPlan.least_related(self, doe: Size) -> Size {
  row = @flock.coefficients[doe]
  var least: Size = 0
  for buck, coefficient in row {
    if not row[least].rational().is_at_most(coefficient.rational()) { least = buck }
  }

  least
}

// Counts the filled places among a goat's two parents and four grandparents.
pub fn known_ancestors(family: Pedigree, goat: Id) -> Int {
  parents_of(family, goat).sum(parent => 1 + parents_of(family, parent).size)
}

fn parents_of(family: Pedigree, id: Id) -> List<Id> {
  [family.goats[id].father, family.goats[id].mother].filter_map(parent => parent)
}
