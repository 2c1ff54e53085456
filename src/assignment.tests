import random

fn market_of(costs: [List<Int?>], capacities: [Int]) -> Market {
  Market {
    costs: costs.map(row => row.map(offer => offer.map(cost => Integer.from_int(cost)))),
    capacities: capacities.map(capacity => Nat.from_u64(u64(capacity))),
  }
}

test "a new doe moves a chain of others, if that's cheaper" {
  costs: List<List<Int?>> = [[0, 1, none], [none, 0, 1], [0, none, 3]]
  expect market_of(costs, [1, 1, 1]).cheapest() == [1, 2, 0]
  expect market_of(costs, [2, 1, 1]).cheapest() == [0, 1, 0]
  expect market_of(costs[..2] + [[0, none, 1]], [1, 1, 1]).cheapest() == [0, 1, 2]
}

test "the check refuses choices that aren't allowed, or that the prices don't bear out" {
  market = market_of([[0, 5, none], [0, 2, 9]], [1, 1, 1])
  (choices, prices, is_right): (List<Size>, List<Int>, Bool) = each(
    ([0, 1], [2, 0, 0], true),
    ([1, 0], [2, 0, 0], false),   // The first doe would rather have option 0.
    ([0, 0], [0, 0, 0], false),   // Option 0 has too many.
    ([2, 1], [9, 0, 0], false),   // The first doe can't have option 2.
    ([0, 2], [9, 7, 0], false),   // Option 1 has room, but isn't free.
    ([0, 2], [0, 0, -9], false),  // A price is below 0.
    ([0], [0, 0, 0], false),      // A doe is left out.
  )
  solution = Solution { choices, prices: prices.map(price => Integer.from_int(price)) }
  expect solution.is_right_for(market) == is_right
}

test "larger markets, with many ties or few, pass the check" (seed: u64) {
  var rng = random.new(seed), costs = List<List<Int?>>()
  (does, options, spread) = (rng.below(60), 1 + rng.below(10), 1 << rng.below(12))
  for _ in 0..does {
    var row = List<Int?>()
    for _ in 0..options {
      row.push(if rng.below(4) == 0 { none } else { rng.below(spread) })
    }

    costs.push(row + [spread])
  }

  capacities = List.filled_by(options, _ => 1 + rng.below(8)) + [does]
  expect market_of(costs, capacities).cheapest().size == does
}

test "does with just one option get it, wherever they come in a larger market" (seed: u64) {
  var rng = random.new(seed), costs = List<List<Int?>>(), only = Map<Int, Int>()
  (does, options, spread) = (rng.below(60), 1 + rng.below(10), 1 << rng.below(12))
  var capacities = List.filled_by(options, _ => rng.below(3)) + [does]
  for doe in 0..does {
    var row: List<Int?> = List.filled_by(options, _ => rng.below(spread)) + [spread]
    if rng.below(2) == 0 {
      only[doe] = rng.below(options)
      capacities[only[doe]] += 1
      row = List.filled_by(row.size, option => if option == only[doe] { row[option] } else { none })
    }

    costs.push(row)
  }

  choices = market_of(costs, capacities).cheapest()
  expect only.all((doe, option) => choices[doe] == option)
}
