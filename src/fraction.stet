// Exact chances. Inheritance only ever halves a chance, so every denominator is a power of two.
import big { Nat, power }
import ./rational { Rational }

// A fraction as it's written on paper, for claims.
pub spec data Ratio { top: Int, bottom: Int }

pub spec fn is_same(a: Ratio, b: Ratio) -> Bool {
  a.bottom > 0 and b.bottom > 0 and a.top * b.bottom == b.top * a.bottom
}

pub spec fn is_at_most(a: Ratio, b: Ratio) -> Bool {
  a.bottom > 0 and b.bottom > 0 and a.top * b.bottom <= b.top * a.bottom
}

pub spec fn plus(a: Ratio, b: Ratio) -> Ratio {
  Ratio { top: a.top * b.bottom + b.top * a.bottom, bottom: a.bottom * b.bottom }
}

// (a + b) / 2
pub spec fn mean(a: Ratio, b: Ratio) -> Ratio {
  Ratio { top: a.top * b.bottom + b.top * a.bottom, bottom: 2 * a.bottom * b.bottom }
}

// numerator / 2^halvings
pub type Fraction { pub readonly numerator: Nat, pub readonly halvings: Size }
  // It's in lowest terms.
  claim @halvings == 0 or @numerator.value() % 2 == 1

pub spec fn Fraction.value(self) -> Ratio {
  Ratio { top: @numerator.value(), bottom: power(2, @halvings) }
}

pub fn Fraction.whole(number: u64) -> Fraction {
  claim result.value() == Ratio { top: number, bottom: 1 }

  Fraction { numerator: Nat.from_u64(number), halvings: 0 }
}

fn lowest_terms(numerator: Nat, halvings: Size) -> Fraction {
  claim is_same(result.value(), Ratio { top: numerator.value(), bottom: power(2, halvings) })

  var top = copy numerator, left = halvings
  while left > 0 and not top.is_odd() {
    // Halving both the top and the bottom leaves the value as it was.
    invariant top.value() * power(2, halvings) == numerator.value() * power(2, left)

    top = top.shr(1)
    left -= 1
  }

  Fraction { numerator: top, halvings: left }
}

pub fn Fraction.mean(self, other: Fraction) -> Fraction {
  claim is_same(result.value(), mean(@value(), other.value()))

  halvings = max(@halvings, other.halvings)
  sum = @numerator.shl(halvings - @halvings).add(other.numerator.shl(halvings - other.halvings))
  reduced = lowest_terms(sum, halvings + 1)

  spec unreduced = Ratio { top: sum.value(), bottom: power(2, halvings + 1) }
  prove is_same(unreduced, mean(@value(), other.value())) by {
    big.exponents_add(2, halvings - @halvings, @halvings)
    big.exponents_add(2, halvings - other.halvings, other.halvings)
  }

  reduced
}

pub proof fn same_is_transitive(a: Ratio, b: Ratio, c: Ratio) {
  require is_same(a, b), is_same(b, c)
  claim is_same(a, c)
}

pub proof fn same_ratios_have_the_same_mean(a: Ratio, b: Ratio, x: Ratio, y: Ratio) {
  require is_same(a, x), is_same(b, y)
  claim is_same(mean(a, b), mean(x, y))
}

pub Fraction is Shown {
  fn text(self) -> Text {
    if @halvings == 0 { return @numerator.decimal() }
    "{@numerator.decimal()}/{Nat.from_u64(1).shl(@halvings).decimal()}"
  }
}

// Returns the numerator that it has over 2^halvings.
pub fn Fraction.in_units(self, halvings: Size) -> Nat {
  require @halvings <= halvings
  claim result.value() == @numerator.value() * power(2, halvings - @halvings)

  @numerator.shl(halvings - @halvings)
}

pub fn Fraction.rational(self) -> Rational {
  claim result.value() == @value()

  Rational { top: @numerator, bottom: Nat.from_u64(1).shl(@halvings) }
}

pub fn Fraction.percentage(self) -> Text { @rational().percentage() }
