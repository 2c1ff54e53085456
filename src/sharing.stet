// Shares out the does among the bucks, by the three rules that rank plans.
import big { Integer, Nat }
import ./assignment { Market }
import ./fraction { Fraction }
import ./rational { Rational }

// `coefficients` has a row for each doe, and a column for each buck's capacity.
pub data Flock { coefficients: List<List<Fraction>>, capacities: List<Nat>, limit: Rational }

// A doe's choice is her buck's position, or this, which comes after all the bucks.
pub fn Flock.no_buck(self) -> Size { @capacities.size }

pub fn Flock.permits(self, coefficient: Fraction) -> Bool {
  coefficient.rational().is_at_most(@limit)
}

// Returns the most halvings in any coefficient, so that each is a whole number of 1 / 2^halvings.
fn Flock.finest_halvings(self) -> Size {
  var finest: Size = 0
  for row in @coefficients {
    for coefficient in row { finest = max(finest, coefficient.halvings) }
  }

  finest
}

// Folds the three rules into one cost, in which each rule outweighs all that the later ones can add
// up to. The lowest digits of a plan's total are its choices, the first doe's first. Above those is
// the sum of its coefficients, and above that, how many does it leaves out.
fn Flock.market(self) -> Market {
  (does, halvings) = (@coefficients.size, @finest_halvings())
  base = Nat.from_u64(u64(@no_buck() + 1))
  above_choices = base.pow(does)
  left_out = Nat.from_u64(u64(does + 1)).shl(halvings)
  var costs = List<List<Integer?>>()
  for doe, coefficients in @coefficients {
    digit = base.pow(does - 1 - doe)
    var row = List<Integer?>()
    for buck, coefficient in coefficients {
      units = coefficient.in_units(halvings)
      row.push(if @permits(coefficient) { weigh(units, above_choices, buck, digit) } else { none })
    }

    row.push(weigh(left_out, above_choices, @no_buck(), digit))
    costs.push(row)
  }

  Market { costs, capacities: @capacities + [Nat.from_u64(u64(does))] }
}

fn weigh(units: Nat, above_choices: Nat, choice: Size, digit: Nat) -> Integer {
  units.mul(above_choices).add(Nat.from_u64(u64(choice)).mul(digit)).to_integer()
}

// Returns each doe's choice.
pub fn Flock.best_choices(self) -> List<Size> { @market().cheapest() }
