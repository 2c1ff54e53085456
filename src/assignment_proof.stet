// Shows that no other choices cost less than those that pass the check.
part of assignment

// The prices that the first `does` pay for the first `options`.
spec fn bill(prices: [Integer], choices: [Size], does: Int, options: Int) -> Int {
  decreases max(does, 0)

  if does <= 0 or does > choices.size { return 0 }
  choice = choices[does - 1]
  bill(prices, choices, does - 1, options)
    + if choice < options and choice < prices.size { prices[choice].value() } else { 0 }
}

proof fn others_cost_more_with_prices(market: Market, found: Solution, other: [Size], does: Int) {
  require market.clears(found.prices, found.choices), market.allows(other), 0 <= does <= other.size

  spec own =
    market.total(found.choices, does) + bill(found.prices, found.choices, does, found.prices.size)
  spec others = market.total(other, does) + bill(found.prices, other, does, found.prices.size)
  claim own <= others
  claim if own == others {
    every doe in 0..does { is_best_buy(market.costs[doe], found.prices, other[doe]) }
  }

  decreases does

  if does > 0 { others_cost_more_with_prices(market, found, other, does - 1) }
}

proof fn bill_grows_by_one_option(prices: [Integer], choices: [Size], does: Int, option: Int) {
  require 0 <= does <= choices.size, 0 <= option < prices.size
  claim bill(prices, choices, does, option + 1)
    == bill(prices, choices, does, option)
      + prices[option].value() * count_of(choices[..does], option)
  decreases does

  if does > 0 { bill_grows_by_one_option(prices, choices, does - 1, option) }
}

proof fn others_pay_less(market: Market, found: Solution, other: [Size], options: Int) {
  require market.clears(found.prices, found.choices),
    market.allows(other),
    0 <= options <= found.prices.size
  claim bill(found.prices, other, other.size, options)
    <= bill(found.prices, found.choices, other.size, options)
  claim if bill(found.prices, other, other.size, options)
      == bill(found.prices, found.choices, other.size, options) {
    every option in 0..options {
      is_fair(
        found.prices[option].value(),
        count_of(other, option),
        market.capacities[option].value(),
      )
    }
  }

  decreases options

  if options > 0 {
    others_pay_less(market, found, other, options - 1)
    bill_grows_by_one_option(found.prices, other, other.size, options - 1)
    bill_grows_by_one_option(found.prices, found.choices, other.size, options - 1)
  }
}
