// Gives each doe one of several options, at the lowest total cost, and on a tie the earliest.
//
// Does are added one at a time, each by the cheapest chain of moves that makes room for her. A full
// option has a price, which is just high enough that no doe would rather have it than her own.
// Those prices show that no other choices cost less, and they're checked at the end.
import big { Integer, Nat }
import ./ties { Quota, Ties, count_of, is_as_early }

// `costs` has a row for each doe, with none for an option that she can't have. `capacities` says
// how many does each option can take.
pub data Market { costs: List<List<Integer?>>, capacities: List<Nat> }

pub spec fn cost_in(costs: [Integer?], option: Int) -> Int? {
  if 0 <= option < costs.size and costs[option] is some(cost) { cost.value() } else { none }
}

// Whether each doe has an option that she can have, and none has more does than it can take.
pub spec fn Market.allows(self, choices: [Size]) -> Bool {
  choices.size == @costs.size
    and (every doe in 0..choices.size { cost_in(@costs[doe], choices[doe]) is not none })
    and every option in 0..@capacities.size {
      count_of(choices, option) <= @capacities[option].value()
    }
}

// What the first `does` of the choices cost.
pub spec fn Market.total(self, choices: [Size], does: Int) -> Int {
  decreases max(does, 0)

  if does <= 0 or does > choices.size or does > @costs.size { return 0 }
  @total(choices, does - 1) + (cost_in(@costs[does - 1], choices[does - 1]) else 0)
}

// Whether `a` costs less, or costs the same and is as early.
pub spec fn Market.is_as_good(self, a: [Size], b: [Size]) -> Bool {
  (total_a, total_b) = (@total(a, @costs.size), @total(b, @costs.size))
  total_a < total_b or (total_a == total_b and is_as_early(a, b))
}

// Each doe's option, and each option's price.
data Solution { choices: List<Size>, prices: List<Integer> }

// The cheapest known way to bring one more doe to an option: `doe` moves there, and if she leaves
// another option, that one's own chain fills her place.
data Chain { cost: Integer, doe: Size }

fn takers(choices: [Size], option: Size) -> Nat {
  claim result.value() == count_of(choices, option)

  Nat.from_u64(u64(choices.count(choice => choice == option)))
}

fn Market.has_room(self, choices: [Size], held: [Size], option: Size) -> Bool {
  takers(choices, option).add(Nat.from_u64(u64(held[option]))).compare(@capacities[option]) < 0
}

fn only_option(costs: [Integer?]) -> Size? {
  if costs.count(offer => offer is not none) != 1 { return none }
  costs.find_where(offer => offer is not none)
}

fn Market.cost(self, doe: Size, option: Size) -> read Integer {
  @costs[doe][option] else panic("a doe only gets an option that she can have")
}

// Tries moving a doe to each option that's still open, once it has cost `so_far` to free her.
fn Market.try_moves(self, doe: Size, so_far: Integer, is_settled: [Bool], edit chains: [Chain?]) {
  for option, offer in @costs[doe] {
    if is_settled[option] { continue }
    cost = so_far.add(offer else continue)
    if chains[option] is some(best) and best.cost.compare(cost) <= 0 { continue }
    chains[option] = Chain { cost, doe }
  }
}

// Returns the open option whose chain and price cost the least together, with that chain's cost.
fn nearest_open(chains: [Chain?], prices: [Integer], is_settled: [Bool]) -> (Size, Integer) {
  var nearest: (Size, Integer)? = none
  for option, chain in chains {
    if is_settled[option] { continue }
    total = (chain else continue).cost.add(prices[option])
    if nearest is some((_, least)) and least.compare(total) <= 0 { continue }
    nearest = (option, total)
  }

  (option, total) = nearest else panic("there's room for every doe")
  (option, total.sub(prices[option]))
}

// This is Dijkstra's search, over the options. With the prices counted in, no move saves anything.
// `held` has the number of each option's places that are held for later does.
fn Solution.add_doe(edit self, market: Market, held: [Size]) {
  newcomer = @choices.size
  var chains = List<Chain?>.filled(@prices.size, none)
  var is_settled = List.filled(@prices.size, false)
  market.try_moves(newcomer, Integer.from_int(0), is_settled, edit chains)
  loop {
    (option, cost) = nearest_open(chains, @prices, is_settled)
    if market.has_room(@choices, held, option) {
      for full, chain in chains {
        if is_settled[full] and chain is some(found) { @prices[full] = cost.sub(found.cost) }
      }

      @move_along(chains, option)
      return
    }

    is_settled[option] = true
    for doe, choice in @choices {
      if choice != option { continue }
      market.try_moves(doe, cost.sub(market.cost(doe, option)), is_settled, edit chains)
    }
  }
}

// Makes a chain's moves, from the option with room back to the new doe.
fn Solution.move_along(edit self, chains: [Chain?], end: Size) {
  var option = end
  loop {
    chain = chains[option] else panic("a doe only leaves an option that has a chain")
    if chain.doe == @choices.size { break }
    option = replace(edit @choices[chain.doe], option)
  }

  @choices.push(option)
}

// Whether a doe can have this option, and no other would cost her less, with its price.
spec fn is_best_buy(costs: [Integer?], prices: [Integer], choice: Size) -> Bool {
  costs.size == prices.size
    and cost_in(costs, choice) is some(paid)
    and every option in 0..costs.size {
      if cost_in(costs, option) is some(cost) {
        paid + prices[choice].value() <= cost + prices[option].value()
      }
    }
}

fn check_buy(costs: [Integer?], prices: [Integer], choice: Size) -> Bool {
  claim if result { is_best_buy(costs, prices, choice) }

  if costs.size != prices.size or choice >= costs.size { return false }
  paid = (costs[choice] else return false).add(prices[choice])
  for option, offer in costs {
    if offer is some(cost) and cost.add(prices[option]).compare(paid) < 0 { return false }
  }

  true
}

// Whether an option has no more does than it can take, and is free unless it's full.
spec fn is_fair(price: Int, taken: Int, capacity: Int) -> Bool {
  (taken < capacity and price == 0) or (taken == capacity and price >= 0)
}

fn check_price(price: Integer, taken: Nat, capacity: Nat) -> Bool {
  claim if result { is_fair(price.value(), taken.value(), capacity.value()) }

  match taken.compare(capacity) {
    -1 => price.sign() == 0
    0 => price.sign() >= 0
    else => false
  }
}

// Whether each doe has a best buy at these prices, and each option that has a price is full.
spec fn Market.clears(self, prices: [Integer], choices: [Size]) -> Bool {
  choices.size == @costs.size
    and prices.size == @capacities.size
    and (every doe in 0..choices.size { is_best_buy(@costs[doe], prices, choices[doe]) })
    and every option in 0..prices.size {
      is_fair(prices[option].value(), count_of(choices, option), @capacities[option].value())
    }
}

fn Solution.is_right_for(self, market: Market) -> Bool {
  claim if result { market.clears(@prices, @choices) }

  if @choices.size != market.costs.size or @prices.size != market.capacities.size { return false }
  for doe, choice in @choices {
    if not check_buy(market.costs[doe], @prices, choice) { return false }
  }

  for option, price in @prices {
    if not check_price(price, takers(@choices, option), market.capacities[option]) { return false }
  }

  true
}

// Returns the options that cost a doe no more than her own, with their prices.
fn best_buys(costs: [Integer?], prices: [Integer], own: Size) -> List<Size> {
  claim every option: Size {
    if is_best_buy(costs, prices, option) { result.has(option) }
  }

  paid = (costs[own] else panic("a doe only gets an option that she can have")).add(prices[own])
  var found = List<Size>()
  for option, offer in costs {
    if offer is some(cost) and cost.add(prices[option]).compare(paid) <= 0 { found.push(option) }
  }

  found
}

fn Solution.ties(self, market: Market) -> Ties {
  claim every other: List<Size> {
    if market.clears(@prices, other) { result.allows(other) }
  }

  var options = List<List<Size>>()
  for doe, row in market.costs { options.push(best_buys(row, @prices, @choices[doe])) }
  quotas = List.filled_by(@prices.size, option => Quota {
    capacity: market.capacities[option],
    must_fill: @prices[option].sign() > 0,
  })

  Ties { options, quotas }
}

// Returns each doe's option. There has to be some way to give them all one.
pub fn Market.cheapest(self) -> List<Size> {
  claim @allows(result)
  claim every other: List<Size> {
    if @allows(other) { @is_as_good(result, other) }
  }

  // A doe with just one option has her place held, since it's slow to move others out of it later.
  var held = List<Size>.filled(@capacities.size, 0)
  for option in @costs.filter_map(row => only_option(row)) { held[option] += 1 }

  var found = Solution { choices: [], prices: List.filled(@capacities.size, Integer.from_int(0)) }
  for row in @costs {
    if only_option(row) is some(option) { held[option] -= 1 }
    found.add_doe(self, held)
  }

  found.choices = found.ties(self).earliest(found.choices)
  if not found.is_right_for(self) { panic("the prices show that the choices are the cheapest") }

  // Other choices cost at least as much with their prices, and their prices add up to no more.
  // So they only tie if they clear the market at these same prices.
  prove every other: List<Size> {
    if @allows(other) { @is_as_good(found.choices, other) }
  } by {
    others_cost_more_with_prices(self, found, other, @costs.size)
    others_pay_less(self, found, other, @capacities.size)
  }

  found.choices
}

// The prices that the first `does` pay for the first `options`.
spec fn bill(prices: [Integer], choices: [Size], does: Int, options: Int) -> Int {
  decreases max(does, 0)

  if does <= 0 or does > choices.size { return 0 }
  choice = choices[does - 1]
  bill(prices, choices, does - 1, options)
    + if choice < options and choice < prices.size { prices[choice].value() } else { 0 }
}

proof fn others_cost_more_with_prices(market: Market, found: Solution, other: [Size], does: Int) {
  require market.clears(found.prices, found.choices), market.allows(other), 0 <= does <= other.size
  claim market.total(found.choices, does)
      + bill(found.prices, found.choices, does, found.prices.size)
    <= market.total(other, does) + bill(found.prices, other, does, found.prices.size)
  decreases does

  if does > 0 { others_cost_more_with_prices(market, found, other, does - 1) }
}

proof fn bill_grows_by_one_option(prices: [Integer], choices: [Size], does: Int, option: Int) {
  require 0 <= does <= choices.size, 0 <= option < prices.size
  claim bill(prices, choices, does, option + 1)
    == bill(prices, choices, does, option)
      + prices[option].value() * count_of(choices[..does], option)
  decreases does

  if does > 0 { bill_grows_by_one_option(prices, choices, does - 1, option) }
}

proof fn others_pay_less(market: Market, found: Solution, other: [Size], options: Int) {
  require market.clears(found.prices, found.choices),
    market.allows(other),
    0 <= options <= found.prices.size
  claim bill(found.prices, other, other.size, options)
    <= bill(found.prices, found.choices, other.size, options)
  decreases options

  if options > 0 {
    others_pay_less(market, found, other, options - 1)
    bill_grows_by_one_option(found.prices, other, other.size, options - 1)
    bill_grows_by_one_option(found.prices, found.choices, other.size, options - 1)
  }
}
