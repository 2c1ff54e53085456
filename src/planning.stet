// Plans a breeding season. Plans are ranked by three rules: the most does placed, then the lowest
// sum of coefficients, and then the earliest bucks for the earliest does. Four modules find the
// best one, and each calls the next:
//
// - planning works out every pair's coefficient, and gives them to sharing as a Flock.
// - sharing turns the flock into a Market, whose options are the bucks and then no buck. An
//   option's cost stands for the first two rules.
// - assignment finds the cheapest way to give each doe an option.
// - ties applies the third rule, to all the ways that are just as cheap.
//
// The searches in the last two aren't proved. Each one's answer is checked on every call, and it's
// proved that an answer which passes is the best.
import big { Nat }
import ./ancestry
import ./fraction { Fraction }
import ./gaps { Gap }
import ./kinship
import ./merge { Id }
import ./pedigree { Pedigree }
import ./rational { Rational }
import ./season { Season }
import ./sharing { Flock }

// The flock and the choices have the does and the bucks in the season's order.
pub data SeasonPlan { season: Season, flock: Flock, choices: List<Size>, gaps: List<Gap> }

pub spec fn SeasonPlan.is_right_for(self, family: Pedigree) -> Bool {
  bucks = @season.bucks.map(buck => buck.goat)
  does = @season.does.map(doe => doe.goat)
  @flock.limit == @season.limit
    and @flock.capacities == @season.bucks.map(buck => buck.capacity)
    and @flock.kept_with == @season.does.map(doe => doe.kept_with)
    and kinship.is_table_of(@flock.coefficients, family, bucks, does)
    and @flock.is_best(@choices)
    and gaps.are_the_gaps(@gaps, family, bucks, does)
}

pub fn plan(family: Pedigree, take listed: Season) -> SeasonPlan {
  proved require season.are_kept_with_listed_bucks(listed.does, listed.bucks)
  claim result.season == old listed and result.is_right_for(family)

  // A doe who's already in a buck's pen is never sent to another, or left out.
  claim every at in 0..result.season.does.size {
    if result.season.does[at].kept_with is some(buck) {
      result.choices[at] == buck and buck < result.season.bucks.size
    }
  }

  bucks = listed.bucks.map(buck => buck.goat)
  does = listed.does.map(doe => doe.goat)
  flock = Flock {
    coefficients: kinship.inbreeding_table(family, bucks, does),
    capacities: listed.bucks.map(buck => buck.capacity),
    limit: listed.limit,
    kept_with: listed.does.map(doe => doe.kept_with),
  }

  choices = flock.best_choices()
  of_bucks = ancestry.nearest_distances(family, bucks)
  of_does = ancestry.nearest_distances(family, does)
  found = gaps.find(family, of_bucks, of_does, proof_only(bucks), proof_only(does))
  SeasonPlan { season: listed, flock, choices, gaps: found }
}

// Returns the coefficients of the does that are placed.
pub fn SeasonPlan.placed(self) -> List<Fraction> {
  var found = List<Fraction>()
  for doe, choice in @choices {
    if choice != @flock.no_buck() { found.push(@flock.coefficients[doe][choice]) }
  }

  found
}

pub fn average(coefficients: [Fraction]) -> Rational? {
  halvings = try coefficients.map(coefficient => coefficient.halvings).max()
  var top = Nat.zero()
  for coefficient in coefficients { top = top.add(coefficient.in_units(halvings)) }
  Rational { top, bottom: Nat.from_u64(u64(coefficients.size)).shl(halvings) }
}

// Returns the position of a doe's least related buck, which is the earliest on a tie.
pub fn SeasonPlan.least_related(self, doe: Size) -> Size {
  row = @flock.coefficients[doe]
  var least: Size = 0
  for buck, coefficient in row {
    if not row[least].rational().is_at_most(coefficient.rational()) { least = buck }
  }

  least
}

// Counts the filled places among a goat's two parents and four grandparents.
pub fn known_ancestors(family: Pedigree, goat: Id) -> Int {
  parents_of(family, goat).sum(parent => 1 + parents_of(family, parent).size)
}

fn parents_of(family: Pedigree, id: Id) -> List<Id> {
  [family.goats[id].father, family.goats[id].mother].filter_map(parent => parent)
}
