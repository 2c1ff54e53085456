// Checks that the prices bear out the choices. It relies on nothing that the search did.
part of assignment

// Whether a doe can have this option, and no other would cost her less, with its price.
spec fn is_best_buy(costs: [Integer?], prices: [Integer], choice: Size) -> Bool {
  costs.size == prices.size
    and cost_in(costs, choice) is some(paid)
    and every option in 0..costs.size {
      if cost_in(costs, option) is some(cost) {
        paid + prices[choice].value() <= cost + prices[option].value()
      }
    }
}

fn check_buy(costs: [Integer?], prices: [Integer], choice: Size) -> Bool {
  claim if result { is_best_buy(costs, prices, choice) }

  if costs.size != prices.size or choice >= costs.size { return false }
  paid = (costs[choice] else return false).add(prices[choice])
  for option, offer in costs {
    if offer is some(cost) and cost.add(prices[option]).compare(paid) < 0 { return false }
  }

  true
}

// Whether an option has no more does than it can take, and is free unless it's full.
spec fn is_fair(price: Int, taken: Int, capacity: Int) -> Bool {
  (taken < capacity and price == 0) or (taken == capacity and price >= 0)
}

fn takers(choices: [Size], option: Size) -> Nat {
  claim result.value() == count_of(choices, option)

  Nat.from_u64(u64(choices.count(choice => choice == option)))
}

fn check_price(price: Integer, taken: Nat, capacity: Nat) -> Bool {
  claim if result { is_fair(price.value(), taken.value(), capacity.value()) }

  match taken.compare(capacity) {
    -1 => price.sign() == 0
    0 => price.sign() >= 0
    else => false
  }
}

// Whether each doe has a best buy at these prices, and each option that has a price is full.
spec fn Market.clears(self, prices: [Integer], choices: [Size]) -> Bool {
  choices.size == @costs.size
    and prices.size == @capacities.size
    and (every doe in 0..choices.size { is_best_buy(@costs[doe], prices, choices[doe]) })
    and every option in 0..prices.size {
      is_fair(prices[option].value(), count_of(choices, option), @capacities[option].value())
    }
}

fn Solution.is_right_for(self, market: Market) -> Bool {
  claim if result { market.clears(@prices, @choices) }

  if @choices.size != market.costs.size or @prices.size != market.capacities.size { return false }
  for doe, choice in @choices {
    if not check_buy(market.costs[doe], @prices, choice) { return false }
  }

  for option, price in @prices {
    if not check_price(price, takers(@choices, option), market.capacities[option]) { return false }
  }

  true
}
