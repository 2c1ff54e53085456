// Shows that of two allowed plans, the one that costs less is the better by the three rules.
part of sharing

spec fn Flock.sum_in_units(self, halvings: Size, choices: [Size], does: Int) -> Int {
  decreases max(does, 0)

  if does <= 0 or does > choices.size { return 0 }
  @sum_in_units(halvings, choices, does - 1) + @units(halvings, does - 1, choices[does - 1])
}

// The first `does` choices, read as the digits of a number.
spec fn as_digits(choices: [Size], base: Int, does: Int) -> Int {
  decreases max(does, 0)

  if does <= 0 or does > choices.size { return 0 }
  as_digits(choices, base, does - 1) * base + choices[does - 1]
}

proof fn units_are_exact(flock: Flock, halvings: Size, doe: Int, choice: Int) {
  require flock.is_complete(), flock.fits_in(halvings)
  claim is_same(flock.coefficient(doe, choice), Ratio {
    top: flock.units(halvings, doe, choice),
    bottom: power(2, halvings),
  })

  claim 0 <= flock.units(halvings, doe, choice) <= power(2, halvings)

  if 0 <= doe < flock.coefficients.size and 0 <= choice < flock.coefficients[doe].size {
    own = flock.coefficients[doe][choice].halvings
    big.exponents_add(2, halvings - own, own)
  }
}

proof fn units_keep_the_order(a: Ratio, b: Ratio, x: Int, y: Int, bottom: Int) {
  require is_same(a, Ratio { top: x, bottom }), is_same(b, Ratio { top: y, bottom })
  claim is_at_most(a, b) == (x <= y)
  claim is_same(a, b) == (x == y)
}

proof fn the_sum_is_exact(flock: Flock, halvings: Size, choices: [Size], does: Int) {
  require flock.is_complete(), flock.fits_in(halvings), 0 <= does <= choices.size
  claim is_same(flock.sum(choices, does), Ratio {
    top: flock.sum_in_units(halvings, choices, does),
    bottom: power(2, halvings),
  })

  claim 0 <= flock.sum_in_units(halvings, choices, does) <= does * power(2, halvings)
  decreases does

  if does > 0 {
    the_sum_is_exact(flock, halvings, choices, does - 1)
    units_are_exact(flock, halvings, does - 1, choices[does - 1])
  }
}

proof fn digits_fit(choices: [Size], base: Int, does: Int) {
  require 0 <= does <= choices.size, every choice in choices { choice < base }
  claim 0 <= as_digits(choices, base, does) < power(base, does)
  decreases does

  if does > 0 { digits_fit(choices, base, does - 1) }
}

proof fn the_first_different_digit_decides(a: [Size], b: [Size], base: Int, first: Int, does: Int) {
  require a.size == b.size,
    0 <= first < a.size,
    0 <= does <= a.size,
    every choice in b { choice < base }
  require a[..first] == b[..first], a[first] > b[first]
  claim if does <= first {
    as_digits(a, base, does) == as_digits(b, base, does)
  } else {
    as_digits(a, base, does) > as_digits(b, base, does)
  }

  decreases does

  if does > 0 {
    the_first_different_digit_decides(a, b, base, first, does - 1)
  }
}

// The part of a total that's above the digits of the choices.
spec fn Flock.penalty(self, halvings: Size, choices: [Size], does: Int) -> Int {
  if does < 0 or does > choices.size { return 0 }
  count_of(choices[..does], @capacities.size) * ((@coefficients.size + 1) * power(2, halvings))
    + @sum_in_units(halvings, choices, does)
}

proof fn a_total_has_three_parts(
  flock: Flock,
  halvings: Size,
  market: Market,
  choices: [Size],
  does: Int,
) {
  require flock.has_market(halvings, market), flock.allows(choices), 0 <= does <= choices.size
  claim market.total(choices, does)
    == flock.penalty(halvings, choices, does) * power(flock.capacities.size + 1, choices.size)
      + as_digits(choices, flock.capacities.size + 1, does) * power(
        flock.capacities.size + 1,
        choices.size - does,
      )
  decreases does

  if does > 0 {
    a_total_has_three_parts(flock, halvings, market, choices, does - 1)
    (bucks, choice) = (flock.capacities.size, choices[does - 1])
    prove count_of(choices[..does], bucks)
      == count_of(choices[..does - 1], bucks) + Int(choice == bucks)
    prove market.total(choices, does)
      == market.total(choices, does - 1) + flock.cost(halvings, does - 1, choice)
    prove power(bucks + 1, choices.size - does + 1)
      == (bucks + 1) * power(bucks + 1, choices.size - does)
  }
}

proof fn the_high_part_decides(high_a: Int, low_a: Int, high_b: Int, low_b: Int, step: Int) {
  require 0 <= low_a < step, 0 <= low_b < step, high_a * step + low_a <= high_b * step + low_b
  claim high_a < high_b or (high_a == high_b and low_a <= low_b)
}

proof fn cheaper_is_better(flock: Flock, halvings: Size, market: Market, a: [Size], b: [Size]) {
  require flock.has_market(halvings, market), flock.allows(a), flock.allows(b)
  require market.total(a, a.size) <= market.total(b, b.size)
  claim flock.is_as_good(a, b)

  (does, bucks) = (a.size, flock.capacities.size)
  (digits_a, digits_b) = (as_digits(a, bucks + 1, does), as_digits(b, bucks + 1, does))
  (units_a, units_b) =
    (flock.sum_in_units(halvings, a, does), flock.sum_in_units(halvings, b, does))
  a_total_has_three_parts(flock, halvings, market, a, does)
  a_total_has_three_parts(flock, halvings, market, b, does)
  digits_fit(a, bucks + 1, does)
  digits_fit(b, bucks + 1, does)
  the_high_part_decides(
    flock.penalty(halvings, a, does),
    digits_a,
    flock.penalty(halvings, b, does),
    digits_b,
    power(bucks + 1, does),
  )
  the_sum_is_exact(flock, halvings, a, does)
  the_sum_is_exact(flock, halvings, b, does)
  the_high_part_decides(
    count_of(a, bucks),
    units_a,
    count_of(b, bucks),
    units_b,
    (does + 1) * power(2, halvings),
  )
  units_keep_the_order(flock.sum(a, does), flock.sum(b, does), units_a, units_b, power(2, halvings))
  prove every doe in 0..does {
    if a[..doe] == b[..doe] and a[doe] > b[doe] { digits_a > digits_b }
  } by {
    the_first_different_digit_decides(a, b, bucks + 1, doe, does)
  }
}
