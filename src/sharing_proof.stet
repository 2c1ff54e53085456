// Shows that the market ranks allowed plans as the three rules do.
part of sharing

spec fn Flock.sum_in_units(self, halvings: Size, choices: [Size], does: Int) -> Int {
  decreases max(does, 0)

  if does <= 0 or does > choices.size { return 0 }
  @sum_in_units(halvings, choices, does - 1) + @units(halvings, does - 1, choices[does - 1])
}

proof fn units_are_exact(flock: Flock, halvings: Size, doe: Int, choice: Int) {
  require flock.is_complete(), flock.fits_in(halvings)
  claim is_same(flock.coefficient(doe, choice), Ratio {
    top: flock.units(halvings, doe, choice),
    bottom: power(2, halvings),
  })

  claim 0 <= flock.units(halvings, doe, choice) <= power(2, halvings)

  if 0 <= doe < flock.coefficients.size and 0 <= choice < flock.coefficients[doe].size {
    own = flock.coefficients[doe][choice].halvings
    big.exponents_add(2, halvings - own, own)
  }
}

proof fn units_keep_the_order(a: Ratio, b: Ratio, x: Int, y: Int, bottom: Int) {
  require is_same(a, Ratio { top: x, bottom }), is_same(b, Ratio { top: y, bottom })
  claim is_at_most(a, b) == (x <= y)
  claim is_same(a, b) == (x == y)
}

proof fn the_sum_is_exact(flock: Flock, halvings: Size, choices: [Size], does: Int) {
  require flock.is_complete(), flock.fits_in(halvings), 0 <= does <= choices.size
  claim is_same(flock.sum(choices, does), Ratio {
    top: flock.sum_in_units(halvings, choices, does),
    bottom: power(2, halvings),
  })

  claim 0 <= flock.sum_in_units(halvings, choices, does) <= does * power(2, halvings)
  decreases does

  if does > 0 {
    the_sum_is_exact(flock, halvings, choices, does - 1)
    units_are_exact(flock, halvings, does - 1, choices[does - 1])
  }
}

proof fn a_total_has_two_parts(
  flock: Flock,
  halvings: Size,
  market: Market,
  choices: [Size],
  does: Int,
) {
  require flock.has_market(halvings, market), flock.allows(choices), 0 <= does <= choices.size
  claim market.total(choices, does)
    == count_of(choices[..does], flock.no_buck()) * ((choices.size + 1) * power(2, halvings))
      + flock.sum_in_units(halvings, choices, does)
  decreases does

  if does > 0 {
    a_total_has_two_parts(flock, halvings, market, choices, does - 1)
    prove market.total(choices, does)
      == market.total(choices, does - 1) + flock.cost(halvings, does - 1, choices[does - 1])
  }
}

proof fn the_high_part_decides(high_a: Int, low_a: Int, high_b: Int, low_b: Int, step: Int) {
  require 0 <= low_a < step, 0 <= low_b < step, high_a * step + low_a <= high_b * step + low_b
  claim high_a < high_b or (high_a == high_b and low_a <= low_b)
}

proof fn cheaper_is_better(flock: Flock, halvings: Size, market: Market, a: [Size], b: [Size]) {
  require flock.has_market(halvings, market), flock.allows(a), flock.allows(b)
  require market.is_as_good(a, b)
  claim flock.is_as_good(a, b)

  does = a.size
  (units_a, units_b) =
    (flock.sum_in_units(halvings, a, does), flock.sum_in_units(halvings, b, does))

  // In each total, the does that are left out outweigh the sum.
  a_total_has_two_parts(flock, halvings, market, a, does)
  a_total_has_two_parts(flock, halvings, market, b, does)
  the_sum_is_exact(flock, halvings, a, does)
  the_sum_is_exact(flock, halvings, b, does)
  the_high_part_decides(
    count_of(a, flock.no_buck()),
    units_a,
    count_of(b, flock.no_buck()),
    units_b,
    (does + 1) * power(2, halvings),
  )
  units_keep_the_order(flock.sum(a, does), flock.sum(b, does), units_a, units_b, power(2, halvings))
}
