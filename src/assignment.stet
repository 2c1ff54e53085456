// Gives each doe one of several options, at the lowest total cost, and on a tie the earliest. In a
// plan, an option is one of the bucks, or no buck.
//
// The search finds the cheapest choices, and a price for each option. A full option's price is just
// high enough that no doe would rather have it than her own. The search isn't proved, so its answer
// is checked on every call, and the proof shows that no choices cost less than those that pass.
part assignment_search, assignment_check, assignment_proof

import big { Integer, Nat }
import ./tally { count_of, is_full }
import ./ties { Quota, Ties, is_as_early }

// `costs` has a row for each doe, with none for an option that she can't have. `capacities` says
// how many does each option can take.
pub data Market { costs: List<List<Integer?>>, capacities: List<Nat> }

pub spec fn cost_in(costs: [Integer?], option: Int) -> Int? {
  if 0 <= option < costs.size and costs[option] is some(cost) { cost.value() } else { none }
}

// Whether each doe has an option that she can have, and none has more does than it can take.
pub spec fn Market.allows(self, choices: [Size]) -> Bool {
  choices.size == @costs.size
    and (every doe in 0..choices.size { cost_in(@costs[doe], choices[doe]) is not none })
    and every option in 0..@capacities.size {
      count_of(choices, option) <= @capacities[option].value()
    }
}

// What the first `does` of the choices cost.
pub spec fn Market.total(self, choices: [Size], does: Int) -> Int {
  decreases max(does, 0)

  if does <= 0 or does > choices.size or does > @costs.size { return 0 }
  @total(choices, does - 1) + (cost_in(@costs[does - 1], choices[does - 1]) else 0)
}

// Whether `a` costs less, or costs the same and is as early.
pub spec fn Market.is_as_good(self, a: [Size], b: [Size]) -> Bool {
  (total_a, total_b) = (@total(a, @costs.size), @total(b, @costs.size))
  total_a < total_b or (total_a == total_b and is_as_early(a, b))
}

fn Market.cost(self, doe: Size, option: Size) -> read Integer {
  @costs[doe][option] else panic("a doe only gets an option that she can have")
}

// Each doe's option, and each option's price.
data Solution { choices: List<Size>, prices: List<Integer> }

// Returns the options that cost a doe no more than her own, with their prices.
fn Market.best_buys(self, doe: Size, own: Size, prices: [Integer]) -> List<Size> {
  claim every option: Size {
    if is_best_buy(@costs[doe], prices, option) { result.has(option) }
  }

  paid = @cost(doe, own).add(prices[own])
  var found = List<Size>()
  for option, offer in @costs[doe] {
    invariant every done in 0..option {
      if is_best_buy(@costs[doe], prices, done) { found.has(done) }
    }

    if offer is some(cost) and cost.add(prices[option]).compare(paid) <= 0 { found.push(option) }
  }

  found
}

// Describes all the choices that cost as little as these.
fn Solution.ties(self, market: Market) -> Ties {
  claim every other: List<Size> {
    if market.clears(@prices, other) { result.allows(other) }
  }

  var options = List<List<Size>>()
  for doe in 0..market.costs.size { options.push(market.best_buys(doe, @choices[doe], @prices)) }
  quotas = List.filled_by(@prices.size, option => Quota {
    capacity: market.capacities[option],
    must_fill: @prices[option].sign() > 0,
  })

  Ties { options, quotas }
}

// Returns each doe's option. There has to be some way to give them all one.
pub fn Market.cheapest(self) -> List<Size> {
  claim @allows(result)
  claim every other: List<Size> {
    if @allows(other) { @is_as_good(result, other) }
  }

  var search = Search(@capacities.size)
  for _ in @costs { search.add_doe(self) }

  var found = Solution { choices: search.choices, prices: search.prices }
  found.choices = found.ties(self).earliest(found.choices)
  if not found.is_right_for(self) { panic("the prices show that the choices are the cheapest") }

  // Other choices cost at least as much with their prices, and their prices add up to no more.
  // So they only tie if they clear the market at these same prices.
  prove every other: List<Size> {
    if @allows(other) { @is_as_good(found.choices, other) }
  } by {
    others_cost_more_with_prices(self, found, other, @costs.size)
    others_pay_less(self, found, other, @capacities.size)
  }

  found.choices
}
