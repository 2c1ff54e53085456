// Gives each doe one of several options, at the lowest total cost, and on a tie the earliest.
//
// Does are added one at a time, each by the cheapest chain of moves that makes room for her. A full
// option has a price, which is just high enough that no doe would rather have it than her own.
// Those prices show that no other choices cost less, and they're checked at the end.
import big { Integer, Nat }
import ./tally { count_of, is_full }
import ./ties { Quota, Ties, is_as_early }

// `costs` has a row for each doe, with none for an option that she can't have. `capacities` says
// how many does each option can take.
pub data Market { costs: List<List<Integer?>>, capacities: List<Nat> }

pub spec fn cost_in(costs: [Integer?], option: Int) -> Int? {
  if 0 <= option < costs.size and costs[option] is some(cost) { cost.value() } else { none }
}

// Whether each doe has an option that she can have, and none has more does than it can take.
pub spec fn Market.allows(self, choices: [Size]) -> Bool {
  choices.size == @costs.size
    and (every doe in 0..choices.size { cost_in(@costs[doe], choices[doe]) is not none })
    and every option in 0..@capacities.size {
      count_of(choices, option) <= @capacities[option].value()
    }
}

// What the first `does` of the choices cost.
pub spec fn Market.total(self, choices: [Size], does: Int) -> Int {
  decreases max(does, 0)

  if does <= 0 or does > choices.size or does > @costs.size { return 0 }
  @total(choices, does - 1) + (cost_in(@costs[does - 1], choices[does - 1]) else 0)
}

// Whether `a` costs less, or costs the same and is as early.
pub spec fn Market.is_as_good(self, a: [Size], b: [Size]) -> Bool {
  (total_a, total_b) = (@total(a, @costs.size), @total(b, @costs.size))
  total_a < total_b or (total_a == total_b and is_as_early(a, b))
}

// Each doe's option, and each option's price.
data Solution { choices: List<Size>, prices: List<Integer> }

// A doe goes to an option, which adds `cost` to the total. If she leaves a full one, another move
// fills her place. Such a chain is known by its last move, whose cost is that of the whole chain.
data Move { cost: Integer, doe: Size }

fn is_cheaper(a: Move, b: Move) -> Bool { a.cost.compare(b.cost) < 0 }

// The solution for the does so far, and how many of them each option has. `moves[from][to]` saves a
// chain from trying every doe of a full option. An option's row is empty until it gets a doe.
data Search {
  choices: List<Size> = [],
  prices: List<Integer>,
  taken: List<Size>,
  moves: List<List<Heap<Move>>>,
}

fn Search.new(options: Size) -> Search {
  Search {
    prices: List.filled(options, Integer.from_int(0)),
    taken: List.filled(options, 0),
    moves: List.filled(options, []),
  }
}

fn Market.cost(self, doe: Size, option: Size) -> read Integer {
  @costs[doe][option] else panic("a doe only gets an option that she can have")
}

fn Search.has_room(self, market: Market, option: Size) -> Bool {
  not is_full(@taken[option], market.capacities[option])
}

// Tries the cheapest move from a full option to each that's still open, once it has cost `so_far`
// to bring one more doe there.
fn Search.try_moves(
  edit self,
  full: Size,
  so_far: Integer,
  is_settled: [Bool],
  edit chains: [Move?],
) {
  for option, edit moves in @moves[full] {
    if is_settled[option] { continue }

    // A doe's moves stay behind when she leaves.
    while moves.peek() is some(first) and @choices[first.doe] != full { moves.pop(is_cheaper) }
    cheapest = moves.peek() else continue
    cost = so_far.add(cheapest.cost)
    if chains[option] is some(best) and best.cost.compare(cost) <= 0 { continue }
    chains[option] = Move { cost, doe: cheapest.doe }
  }
}

// Returns the open option whose chain and price cost the least together, with that chain's cost. On
// a tie, one with room ends the search soonest.
fn Search.nearest_open(
  self,
  market: Market,
  chains: [Move?],
  is_settled: [Bool],
) -> (Size, Integer) {
  var nearest: (Size, Integer)? = none
  for option, chain in chains {
    if is_settled[option] { continue }
    total = (chain else continue).cost.add(@prices[option])
    if nearest is some((best, least)) {
      order = least.compare(total)
      if order < 0 or (order == 0 and @has_room(market, best)) { continue }
    }

    nearest = (option, total)
  }

  (option, total) = nearest else panic("there's room for every doe")
  (option, total.sub(@prices[option]))
}

// This is Dijkstra's search, over the options. With the prices counted in, no move saves anything.
fn Search.add_doe(edit self, market: Market) {
  doe = @choices.size
  var chains = market.costs[doe].map(offer => offer.map(cost => Move { cost, doe }))
  var is_settled = List.filled(@prices.size, false)
  loop {
    (option, cost) = @nearest_open(market, chains, is_settled)
    if @has_room(market, option) {
      for full, chain in chains {
        if is_settled[full] and chain is some(found) { @prices[full] = cost.sub(found.cost) }
      }

      @move_along(market, chains, option)
      return
    }

    is_settled[option] = true
    @try_moves(option, cost, is_settled, edit chains)
  }
}

// Makes a chain's moves, from the option with room back to the new doe.
fn Search.move_along(edit self, market: Market, chains: [Move?], end: Size) {
  @taken[end] += 1
  var option = end
  loop {
    chain = chains[option] else panic("a doe only leaves an option that has a chain")
    @add_moves(market, chain.doe, option)
    if chain.doe == @choices.size { break }
    option = replace(edit @choices[chain.doe], option)
  }

  @choices.push(option)
}

// Notes the moves that a doe could make from her new option.
fn Search.add_moves(edit self, market: Market, doe: Size, own: Size) {
  @moves[own].grow_to(@prices.size, Heap())
  for option, offer in market.costs[doe] {
    cost = (offer else continue).sub(market.cost(doe, own))
    @moves[own][option].push(Move { cost, doe }, is_cheaper)
  }
}

// Whether a doe can have this option, and no other would cost her less, with its price.
spec fn is_best_buy(costs: [Integer?], prices: [Integer], choice: Size) -> Bool {
  costs.size == prices.size
    and cost_in(costs, choice) is some(paid)
    and every option in 0..costs.size {
      if cost_in(costs, option) is some(cost) {
        paid + prices[choice].value() <= cost + prices[option].value()
      }
    }
}

fn check_buy(costs: [Integer?], prices: [Integer], choice: Size) -> Bool {
  claim if result { is_best_buy(costs, prices, choice) }

  if costs.size != prices.size or choice >= costs.size { return false }
  paid = (costs[choice] else return false).add(prices[choice])
  for option, offer in costs {
    if offer is some(cost) and cost.add(prices[option]).compare(paid) < 0 { return false }
  }

  true
}

// Whether an option has no more does than it can take, and is free unless it's full.
spec fn is_fair(price: Int, taken: Int, capacity: Int) -> Bool {
  (taken < capacity and price == 0) or (taken == capacity and price >= 0)
}

fn takers(choices: [Size], option: Size) -> Nat {
  claim result.value() == count_of(choices, option)

  Nat.from_u64(u64(choices.count(choice => choice == option)))
}

fn check_price(price: Integer, taken: Nat, capacity: Nat) -> Bool {
  claim if result { is_fair(price.value(), taken.value(), capacity.value()) }

  match taken.compare(capacity) {
    -1 => price.sign() == 0
    0 => price.sign() >= 0
    else => false
  }
}

// Whether each doe has a best buy at these prices, and each option that has a price is full.
spec fn Market.clears(self, prices: [Integer], choices: [Size]) -> Bool {
  choices.size == @costs.size
    and prices.size == @capacities.size
    and (every doe in 0..choices.size { is_best_buy(@costs[doe], prices, choices[doe]) })
    and every option in 0..prices.size {
      is_fair(prices[option].value(), count_of(choices, option), @capacities[option].value())
    }
}

fn Solution.is_right_for(self, market: Market) -> Bool {
  claim if result { market.clears(@prices, @choices) }

  if @choices.size != market.costs.size or @prices.size != market.capacities.size { return false }
  for doe, choice in @choices {
    if not check_buy(market.costs[doe], @prices, choice) { return false }
  }

  for option, price in @prices {
    if not check_price(price, takers(@choices, option), market.capacities[option]) { return false }
  }

  true
}

// Returns the options that cost a doe no more than her own, with their prices.
fn Market.best_buys(self, doe: Size, own: Size, prices: [Integer]) -> List<Size> {
  claim every option: Size {
    if is_best_buy(@costs[doe], prices, option) { result.has(option) }
  }

  paid = @cost(doe, own).add(prices[own])
  var found = List<Size>()
  for option, offer in @costs[doe] {
    invariant every done in 0..option {
      if is_best_buy(@costs[doe], prices, done) { found.has(done) }
    }

    if offer is some(cost) and cost.add(prices[option]).compare(paid) <= 0 { found.push(option) }
  }

  found
}

// Describes all the choices that cost as little as these.
fn Solution.ties(self, market: Market) -> Ties {
  claim every other: List<Size> {
    if market.clears(@prices, other) { result.allows(other) }
  }

  var options = List<List<Size>>()
  for doe in 0..market.costs.size { options.push(market.best_buys(doe, @choices[doe], @prices)) }
  quotas = List.filled_by(@prices.size, option => Quota {
    capacity: market.capacities[option],
    must_fill: @prices[option].sign() > 0,
  })

  Ties { options, quotas }
}

// Returns each doe's option. There has to be some way to give them all one.
pub fn Market.cheapest(self) -> List<Size> {
  claim @allows(result)
  claim every other: List<Size> {
    if @allows(other) { @is_as_good(result, other) }
  }

  var search = Search(@capacities.size)
  for _ in @costs { search.add_doe(self) }

  var found = Solution { choices: search.choices, prices: search.prices }
  found.choices = found.ties(self).earliest(found.choices)
  if not found.is_right_for(self) { panic("the prices show that the choices are the cheapest") }

  // Other choices cost at least as much with their prices, and their prices add up to no more.
  // So they only tie if they clear the market at these same prices.
  prove every other: List<Size> {
    if @allows(other) { @is_as_good(found.choices, other) }
  } by {
    others_cost_more_with_prices(self, found, other, @costs.size)
    others_pay_less(self, found, other, @capacities.size)
  }

  found.choices
}

// The prices that the first `does` pay for the first `options`.
spec fn bill(prices: [Integer], choices: [Size], does: Int, options: Int) -> Int {
  decreases max(does, 0)

  if does <= 0 or does > choices.size { return 0 }
  choice = choices[does - 1]
  bill(prices, choices, does - 1, options)
    + if choice < options and choice < prices.size { prices[choice].value() } else { 0 }
}

proof fn others_cost_more_with_prices(market: Market, found: Solution, other: [Size], does: Int) {
  require market.clears(found.prices, found.choices), market.allows(other), 0 <= does <= other.size

  spec own =
    market.total(found.choices, does) + bill(found.prices, found.choices, does, found.prices.size)
  spec others = market.total(other, does) + bill(found.prices, other, does, found.prices.size)
  claim own <= others
  claim if own == others {
    every doe in 0..does { is_best_buy(market.costs[doe], found.prices, other[doe]) }
  }

  decreases does

  if does > 0 { others_cost_more_with_prices(market, found, other, does - 1) }
}

proof fn bill_grows_by_one_option(prices: [Integer], choices: [Size], does: Int, option: Int) {
  require 0 <= does <= choices.size, 0 <= option < prices.size
  claim bill(prices, choices, does, option + 1)
    == bill(prices, choices, does, option)
      + prices[option].value() * count_of(choices[..does], option)
  decreases does

  if does > 0 { bill_grows_by_one_option(prices, choices, does - 1, option) }
}

proof fn others_pay_less(market: Market, found: Solution, other: [Size], options: Int) {
  require market.clears(found.prices, found.choices),
    market.allows(other),
    0 <= options <= found.prices.size
  claim bill(found.prices, other, other.size, options)
    <= bill(found.prices, found.choices, other.size, options)
  claim if bill(found.prices, other, other.size, options)
      == bill(found.prices, found.choices, other.size, options) {
    every option in 0..options {
      is_fair(
        found.prices[option].value(),
        count_of(other, option),
        market.capacities[option].value(),
      )
    }
  }

  decreases options

  if options > 0 {
    others_pay_less(market, found, other, options - 1)
    bill_grows_by_one_option(found.prices, other, other.size, options - 1)
    bill_grows_by_one_option(found.prices, found.choices, other.size, options - 1)
  }
}
