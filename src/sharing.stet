// Shares out the does among the bucks, by the three rules that rank plans. It hands that job to a
// market, in which each buck is an option, and no buck is the last.
part sharing_proof

import big { Integer, Nat, power }
import ./assignment { Market, cost_in }
import ./fraction { Fraction }
import ./ratio { Ratio, is_at_most, is_same, plus }
import ./rational { Rational }
import ./tally { count_of }
import ./ties { is_as_early }

// `coefficients` has a row for each doe, and a column for each buck's capacity. `kept_with` has,
// for each doe, the position of the buck that she has to have, if there is one.
pub data Flock {
  coefficients: List<List<Fraction>>,
  capacities: List<Nat>,
  limit: Rational,
  kept_with: List<Size?>,
}

// A doe's choice is her buck's position, or this, which comes after all the bucks.
pub fn Flock.no_buck(self) -> Size {
  claim every buck in 0..@capacities.size { buck < result }  // The specs below rely on this.

  @capacities.size
}

pub spec fn Flock.is_complete(self) -> Bool {
  @kept_with.size == @coefficients.size
    and (every kept in @kept_with {
      if kept is some(buck) { buck < @capacities.size }
    })
    and every row in @coefficients {
      row.size == @capacities.size
        and every coefficient in row { coefficient.value().top <= coefficient.value().bottom }
    }
}

// The coefficient that a choice adds to the sum, which is 0 for no buck.
pub spec fn Flock.coefficient(self, doe: Int, choice: Int) -> Ratio {
  if 0 <= doe < @coefficients.size and 0 <= choice < @coefficients[doe].size {
    @coefficients[doe][choice].value()
  } else {
    Ratio { top: 0, bottom: 1 }
  }
}

pub spec fn Flock.may_have(self, doe: Int, choice: Int) -> Bool {
  if 0 <= doe < @kept_with.size and @kept_with[doe] is some(buck) and choice != buck {
    return false
  }

  choice == @no_buck()
    or (0 <= choice < @capacities.size and is_at_most(@coefficient(doe, choice), @limit.value()))
}

// Whether each kept doe has her buck and each other doe one or none, no pair is over the limit, and
// no buck over his number.
pub spec fn Flock.allows(self, choices: [Size]) -> Bool {
  choices.size == @coefficients.size
    and (every doe in 0..choices.size { @may_have(doe, choices[doe]) })
    and every buck in 0..@capacities.size { count_of(choices, buck) <= @capacities[buck].value() }
}

// The sum of the first `does` coefficients.
pub spec fn Flock.sum(self, choices: [Size], does: Int) -> Ratio {
  decreases max(does, 0)

  if does <= 0 or does > choices.size { return Ratio { top: 0, bottom: 1 } }
  plus(@sum(choices, does - 1), @coefficient(does - 1, choices[does - 1]))
}

// The three rules: the fewest does left out, then the lowest sum, and then the earliest bucks.
pub spec fn Flock.is_as_good(self, a: [Size], b: [Size]) -> Bool {
  (left_by_a, left_by_b) = (count_of(a, @no_buck()), count_of(b, @no_buck()))
  if left_by_a != left_by_b { return left_by_a < left_by_b }
  (sum_of_a, sum_of_b) = (@sum(a, a.size), @sum(b, b.size))
  if not is_same(sum_of_a, sum_of_b) { return is_at_most(sum_of_a, sum_of_b) }
  is_as_early(a, b)
}

pub spec fn Flock.is_best(self, choices: [Size]) -> Bool {
  @allows(choices) and every other: List<Size> {
    if @allows(other) { @is_as_good(choices, other) }
  }
}

pub fn Flock.permits(self, coefficient: Fraction) -> Bool {
  claim result == is_at_most(coefficient.value(), @limit.value())

  coefficient.rational().is_at_most(@limit)
}

spec fn Flock.fits_in(self, halvings: Size) -> Bool {
  every row in @coefficients {
    every coefficient in row { coefficient.halvings <= halvings }
  }
}

// Returns the most halvings in any coefficient, so that each is a whole number of 1 / 2^halvings.
fn Flock.finest_halvings(self) -> Size {
  claim @fits_in(result)

  var finest: Size = 0
  for row in @coefficients {
    for coefficient in row { finest = max(finest, coefficient.halvings) }
  }

  finest
}

// A choice's coefficient, as a number of 1 / 2^halvings.
spec fn Flock.units(self, halvings: Size, doe: Int, choice: Int) -> Int {
  if 0 <= doe < @coefficients.size and 0 <= choice < @coefficients[doe].size {
    @coefficients[doe][choice].numerator.value()
      * power(2, halvings - @coefficients[doe][choice].halvings)
  } else {
    0
  }
}

spec fn Flock.cost(self, halvings: Size, doe: Int, choice: Int) -> Int {
  if choice == @no_buck() {
    (@coefficients.size + 1) * power(2, halvings)
  } else {
    @units(halvings, doe, choice)
  }
}

spec fn Flock.has_costs(self, halvings: Size, doe: Int, row: [Integer?]) -> Bool {
  every choice in 0..row.size {
    if @may_have(doe, choice) {
      cost_in(row, choice) == @cost(halvings, doe, choice)
    } else {
      cost_in(row, choice) is none
    }
  }
}

spec fn Flock.has_market(self, halvings: Size, market: Market) -> Bool {
  @is_complete()
    and @fits_in(halvings)
    and market.costs.size == @coefficients.size
    and (every doe in 0..market.costs.size {
      market.costs[doe].size == @capacities.size + 1
        and @has_costs(halvings, doe, market.costs[doe])
    })
    and market.capacities.size == @capacities.size + 1
    and (every buck in 0..@capacities.size {
      market.capacities[buck].value() == @capacities[buck].value()
    })
    and market.capacities[@no_buck()].value() == @coefficients.size
}

// Folds the first two rules into one cost, in which leaving a doe out outweighs any sum of
// coefficients. The market breaks its ties by the third.
fn Flock.market(self, halvings: Size) -> Market {
  proved require @is_complete(), @fits_in(halvings)
  claim @has_market(halvings, result)

  does = @coefficients.size
  left_out = Nat.from_u64(u64(does + 1)).shl(halvings).to_integer()
  var costs = List<List<Integer?>>()
  for doe, coefficients in @coefficients {
    invariant costs.size == doe and every done in 0..doe {
      costs[done].size == @capacities.size + 1 and @has_costs(halvings, done, costs[done])
    }

    kept = @kept_with[doe]
    var row = List<Integer?>()
    for buck, coefficient in coefficients {
      invariant row.size == buck and @has_costs(halvings, doe, row)

      is_open = (kept is none or kept == buck) and @permits(coefficient)
      row.push(if is_open { coefficient.in_units(halvings).to_integer() } else { none })
    }

    row.push(if kept is none { left_out } else { none })
    costs.push(row)
  }

  Market { costs, capacities: @capacities + [Nat.from_u64(u64(does))] }
}

// Returns each doe's choice. The kept pairs have to be within the limit and the bucks' numbers.
pub fn Flock.best_choices(self) -> List<Size> {
  proved require @is_complete()
  claim @is_best(result)

  halvings = @finest_halvings()
  market = @market(halvings)
  choices = market.cheapest()
  prove every other: List<Size> {
    if @allows(other) { @is_as_good(choices, other) }
  } by {
    cheaper_is_better(self, halvings, market, choices, other)
  }

  choices
}
