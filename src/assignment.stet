// Gives each doe one of several options, at the lowest total cost.
//
// Does are added one at a time, each by the cheapest chain of moves that makes room for her. A full
// option has a price, which is just high enough that no doe would rather have it than her own.
// Those prices show that no other choices cost less, and they're checked at the end.
import big { Integer, Nat }

// `costs` has a row for each doe, with none for an option that she can't have. `capacities` says
// how many does each option can take.
pub data Market { costs: List<List<Integer?>>, capacities: List<Nat> }

// Each doe's option, and each option's price.
data Solution { choices: List<Size>, prices: List<Integer> }

// The cheapest known way to bring one more doe to an option: `doe` moves there, and if she leaves
// another option, that one's own chain fills her place.
data Chain { cost: Integer, doe: Size }

fn takers(choices: [Size], option: Size) -> Nat {
  Nat.from_u64(u64(choices.count(choice => choice == option)))
}

fn Market.has_room(self, choices: [Size], option: Size) -> Bool {
  takers(choices, option).compare(@capacities[option]) < 0
}

fn Market.cost(self, doe: Size, option: Size) -> read Integer {
  @costs[doe][option] else panic("a doe only gets an option that she can have")
}

// Tries moving a doe to each option that's still open, once it has cost `so_far` to free her.
fn Market.try_moves(self, doe: Size, so_far: Integer, is_settled: [Bool], edit chains: [Chain?]) {
  for option, offer in @costs[doe] {
    if is_settled[option] { continue }
    cost = so_far.add(offer else continue)
    if chains[option] is some(best) and best.cost.compare(cost) <= 0 { continue }
    chains[option] = Chain { cost, doe }
  }
}

// Returns the open option whose chain and price cost the least together, with that chain's cost.
fn nearest_open(chains: [Chain?], prices: [Integer], is_settled: [Bool]) -> (Size, Integer) {
  var nearest: (Size, Integer)? = none
  for option, chain in chains {
    if is_settled[option] { continue }
    total = (chain else continue).cost.add(prices[option])
    if nearest is some((_, least)) and least.compare(total) <= 0 { continue }
    nearest = (option, total)
  }

  (option, total) = nearest else panic("there's room for every doe")
  (option, total.sub(prices[option]))
}

// This is Dijkstra's search, over the options. With the prices counted in, no move saves anything.
fn Solution.add_doe(edit self, market: Market) {
  newcomer = @choices.size
  var chains = List<Chain?>.filled(@prices.size, none)
  var is_settled = List.filled(@prices.size, false)
  market.try_moves(newcomer, Integer.from_int(0), is_settled, edit chains)
  loop {
    (option, cost) = nearest_open(chains, @prices, is_settled)
    if market.has_room(@choices, option) {
      for full, chain in chains {
        if is_settled[full] and chain is some(found) { @prices[full] = cost.sub(found.cost) }
      }

      @move_along(chains, option)
      return
    }

    is_settled[option] = true
    for doe, choice in @choices {
      if choice != option { continue }
      market.try_moves(doe, cost.sub(market.cost(doe, option)), is_settled, edit chains)
    }
  }
}

// Makes a chain's moves, from the option with room back to the new doe.
fn Solution.move_along(edit self, chains: [Chain?], end: Size) {
  var option = end
  loop {
    chain = chains[option] else panic("a doe only leaves an option that has a chain")
    if chain.doe == @choices.size { break }
    option = replace(edit @choices[chain.doe], option)
  }

  @choices.push(option)
}

// Whether a doe can have this option, and no other would cost her less, with its price.
fn is_best_buy(costs: [Integer?], prices: [Integer], choice: Size) -> Bool {
  if costs.size != prices.size or choice >= costs.size { return false }
  paid = (costs[choice] else return false).add(prices[choice])
  for option, offer in costs {
    if offer is some(cost) and cost.add(prices[option]).compare(paid) < 0 { return false }
  }

  true
}

// Whether an option has no more does than it can take, and is free unless it's full.
fn is_fairly_priced(price: Integer, taken: Nat, capacity: Nat) -> Bool {
  match taken.compare(capacity) {
    -1 => price.sign() == 0
    0 => price.sign() >= 0
    else => false
  }
}

fn Solution.is_right_for(self, market: Market) -> Bool {
  if @choices.size != market.costs.size or @prices.size != market.capacities.size { return false }
  for doe, choice in @choices {
    if not is_best_buy(market.costs[doe], @prices, choice) { return false }
  }

  for option, price in @prices {
    if not is_fairly_priced(price, takers(@choices, option), market.capacities[option]) {
      return false
    }
  }

  true
}

// Returns each doe's option. There has to be some way to give them all one.
pub fn Market.cheapest(self) -> List<Size> {
  var found = Solution { choices: [], prices: List.filled(@capacities.size, Integer.from_int(0)) }
  for _ in @costs { found.add_doe(self) }
  if not found.is_right_for(self) { panic("the prices show that the choices are the cheapest") }
  found.choices
}
