// Adds the does one at a time, each by the cheapest chain of moves that makes room for her.
part of assignment

// A doe goes to an option, which adds `cost` to the total. If she leaves a full one, another move
// fills her place. Such a chain is known by its last move, whose cost is that of the whole chain.
data Move { cost: Integer, doe: Size }

fn is_cheaper(a: Move, b: Move) -> Bool { a.cost.compare(b.cost) < 0 }

// The solution for the does so far, and how many of them each option has. `moves[from][to]` saves a
// chain from trying every doe of a full option. An option's row is empty until it gets a doe.
data Search {
  choices: List<Size> = [],
  prices: List<Integer>,
  taken: List<Size>,
  moves: List<List<Heap<Move>>>,
}

fn Search.new(options: Size) -> Search {
  Search {
    prices: List.filled(options, Integer.from_int(0)),
    taken: List.filled(options, 0),
    moves: List.filled(options, []),
  }
}

fn Search.has_room(self, market: Market, option: Size) -> Bool {
  not is_full(@taken[option], market.capacities[option])
}

// Tries the cheapest move from a full option to each that's still open, once it has cost `so_far`
// to bring one more doe there.
fn Search.try_moves(
  edit self,
  full: Size,
  so_far: Integer,
  is_settled: [Bool],
  edit chains: [Move?],
) {
  for option, edit moves in @moves[full] {
    if is_settled[option] { continue }

    // A doe's moves stay behind when she leaves.
    while moves.peek() is some(first) and @choices[first.doe] != full { moves.pop(is_cheaper) }
    cheapest = moves.peek() else continue
    cost = so_far.add(cheapest.cost)
    if chains[option] is some(best) and best.cost.compare(cost) <= 0 { continue }
    chains[option] = Move { cost, doe: cheapest.doe }
  }
}

// Returns the open option whose chain and price cost the least together, with that chain's cost. On
// a tie, one with room ends the search soonest.
fn Search.nearest_open(
  self,
  market: Market,
  chains: [Move?],
  is_settled: [Bool],
) -> (Size, Integer) {
  var nearest: (Size, Integer)? = none
  for option, chain in chains {
    if is_settled[option] { continue }
    total = (chain else continue).cost.add(@prices[option])
    if nearest is some((best, least)) {
      order = least.compare(total)
      if order < 0 or (order == 0 and @has_room(market, best)) { continue }
    }

    nearest = (option, total)
  }

  (option, total) = nearest else panic("there's room for every doe")
  (option, total.sub(@prices[option]))
}

// This is Dijkstra's search, over the options. With the prices counted in, no move saves anything.
fn Search.add_doe(edit self, market: Market) {
  doe = @choices.size
  var chains = market.costs[doe].map(offer => offer.map(cost => Move { cost, doe }))
  var is_settled = List.filled(@prices.size, false)
  loop {
    (option, cost) = @nearest_open(market, chains, is_settled)
    if @has_room(market, option) {
      for full, chain in chains {
        if is_settled[full] and chain is some(found) { @prices[full] = cost.sub(found.cost) }
      }

      @move_along(market, chains, option)
      return
    }

    is_settled[option] = true
    @try_moves(option, cost, is_settled, edit chains)
  }
}

// Makes a chain's moves, from the option with room back to the new doe.
fn Search.move_along(edit self, market: Market, chains: [Move?], end: Size) {
  @taken[end] += 1
  var option = end
  loop {
    chain = chains[option] else panic("a doe only leaves an option that has a chain")
    @add_moves(market, chain.doe, option)
    if chain.doe == @choices.size { break }
    option = replace(edit @choices[chain.doe], option)
  }

  @choices.push(option)
}

// Notes the moves that a doe could make from her new option.
fn Search.add_moves(edit self, market: Market, doe: Size, own: Size) {
  @moves[own].grow_to(@prices.size, Heap())
  for option, offer in market.costs[doe] {
    cost = (offer else continue).sub(market.cost(doe, own))
    @moves[own][option].push(Move { cost, doe }, is_cheaper)
  }
}
