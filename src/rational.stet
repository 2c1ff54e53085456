// A chance with any denominator. A limit such as 5% or an average such as 1/48 needs one, since a
// Fraction's is a power of two. Every chance is written out here.
import big { Nat }
import ./ratio { Ratio }

// top / bottom, which needn't be in lowest terms.
pub data Rational { top: Nat, bottom: Nat } where not bottom.is_zero()

pub spec fn Rational.value(self) -> Ratio { Ratio { top: @top.value(), bottom: @bottom.value() } }

pub fn Rational.is_at_most(self, other: Rational) -> Bool {
  claim result == ratio.is_at_most(@value(), other.value())

  @top.mul(other.bottom).compare(other.top.mul(@bottom)) <= 0
}

fn divide(top: Nat, bottom: Nat) -> big.NatDivision {
  top.div_rem(bottom) else panic("a denominator isn't 0")
}

// It's written in lowest terms.
pub Rational is Shown {
  fn text(self) -> Text {
    common = @top.gcd(@bottom)
    (top, bottom) = (divide(@top, common).quotient, divide(@bottom, common).quotient)
    if bottom == Nat.from_u64(1) { top.decimal() } else { "{top.decimal()}/{bottom.decimal()}" }
  }
}

// Writes a chance as a percentage with up to two places, and says so if it had to be rounded. Only
// an exact 0 or 1 is ever written as 0% or 100%.
pub fn Rational.percentage(self) -> Text {
  scaled = divide(@top.mul(Nat.from_u64(20_000)), @bottom)
  halves = scaled.quotient.to_u64() else panic("a chance is at most 1")
  hundredths = Int(halves + 1) / 2
  digits = "{hundredths / 100}.{(hundredths % 100).zero_pad(2)}"
  if scaled.remainder.is_zero() and halves % 2 == 0 { return "{digits.without_trailing_zeros()}%" }

  match hundredths {
    0 => "less than 0.01%"
    10_000 => "more than 99.99%"
    else => "about {digits}%"
  }
}

// Writes a chance as people are shown it, as in "1/16 (6.25%)".
pub fn Rational.with_percentage(self) -> Text { "{self} ({@percentage()})" }
