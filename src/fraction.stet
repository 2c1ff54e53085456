// The chance that's worked out for a pair. Inheritance only ever halves a chance, so every
// denominator is a power of two. That keeps a Fraction small, and lets it be added and reduced by
// shifts, which matters as a large herd has millions. To be compared with a limit or written out,
// it's turned into a Rational.
import big { Nat, power }
import ./ratio { Ratio, is_same, mean }
import ./rational { Rational }

// numerator / 2^halvings
pub type Fraction { pub readonly numerator: Nat, pub readonly halvings: Size }
  // It's in lowest terms.
  claim @halvings == 0 or @numerator.value() % 2 == 1

pub spec fn Fraction.value(self) -> Ratio {
  Ratio { top: @numerator.value(), bottom: power(2, @halvings) }
}

pub fn Fraction.whole(number: u64) -> Fraction {
  claim result.value() == Ratio { top: number, bottom: 1 }

  Fraction { numerator: Nat.from_u64(number), halvings: 0 }
}

fn lowest_terms(numerator: Nat, halvings: Size) -> Fraction {
  claim is_same(result.value(), Ratio { top: numerator.value(), bottom: power(2, halvings) })

  var top = copy numerator, left = halvings
  while left > 0 and not top.is_odd() {
    // Halving both the top and the bottom leaves the value as it was.
    invariant top.value() * power(2, halvings) == numerator.value() * power(2, left)

    top = top.shr(1)
    left -= 1
  }

  Fraction { numerator: top, halvings: left }
}

pub fn Fraction.mean(self, other: Fraction) -> Fraction {
  claim is_same(result.value(), mean(@value(), other.value()))

  halvings = max(@halvings, other.halvings)
  sum = @numerator.shl(halvings - @halvings).add(other.numerator.shl(halvings - other.halvings))
  reduced = lowest_terms(sum, halvings + 1)

  spec unreduced = Ratio { top: sum.value(), bottom: power(2, halvings + 1) }
  prove is_same(unreduced, mean(@value(), other.value())) by {
    big.exponents_add(2, halvings - @halvings, @halvings)
    big.exponents_add(2, halvings - other.halvings, other.halvings)
  }

  reduced
}

// Returns the numerator that it has over 2^halvings.
pub fn Fraction.in_units(self, halvings: Size) -> Nat {
  require @halvings <= halvings
  claim result.value() == @numerator.value() * power(2, halvings - @halvings)

  @numerator.shl(halvings - @halvings)
}

pub fn Fraction.rational(self) -> Rational {
  claim result.value() == @value()

  Rational { top: @numerator, bottom: Nat.from_u64(1).shl(@halvings) }
}
