import random
import ./plain_plans { Choices, best_plan }

// Returns top / 2^halvings, which has to be below 1.
fn over(top: Int, halvings: Int) -> Fraction {
  var value = Fraction.whole(0)
  for bit in 0..halvings {
    value = value.mean(Fraction.whole(if bit < 8 { u64((top >> bit) & 1) } else { 0 }))
  }

  value
}

// The does after those in `kept` are free.
fn share(
  coefficients: [List<Fraction>],
  capacities: [Int],
  limit: Fraction,
  kept: Choices = [],
) -> Choices {
  flock = Flock {
    coefficients,
    capacities: capacities.map(capacity => Nat.from_u64(u64(capacity))),
    limit: limit.rational(),
    kept_with: List.filled_by(
      coefficients.size,
      doe => (kept.get(doe) else none).map(buck => Size(buck)),
    ),
  }

  flock.best_choices().map(choice => if choice == flock.no_buck() { none } else { Int(choice) })
}

fn share_sixteenths(
  coefficients: [List<Int>],
  capacities: [Int],
  limit: Int,
  kept: Choices = [],
) -> Choices {
  share(coefficients.map(row => row.map(top => over(top, 4))), capacities, over(limit, 4), kept)
}

test "placing one more doe outweighs any sum" {
  expect share_sixteenths([[0, 15, 15], [15, 0, 15], [15, 15, 15]], [1, 1, 1], 15) == [0, 1, 2]
  expect share_sixteenths([[0, 14, 15], [15, 0, 14], [14, 15, 15]], [1, 1, 1], 14) == [1, 2, 0]
}

test "the smallest difference in the sum outweighs the order" {
  (zero, tiny) = (over(0, 0), over(1, 200))
  expect share([[tiny, zero], [zero, zero]], [1, 1], tiny) == [1, 0]
  expect share([[tiny], [zero]], [1], tiny) == [none, 0]
}

test "among equal plans, earlier does get earlier bucks, and any buck before none" {
  expect share_sixteenths([[1, 1], [1, 1], [1, 1], [1, 1]], [1, 2], 1) == [0, 1, 1, none]
  expect share_sixteenths([[2, 1], [1, 0]], [1, 1], 2) == [0, 1]
}

test "a pair may be at the limit, but not over it" {
  expect share_sixteenths([[3], [4]], [2], 3) == [0, none]
}

test "a kept doe stays, though another buck is less related, or moving her would make room" {
  expect share_sixteenths([[3, 0]], [1, 1], 3, kept: [0]) == [0]
  expect share_sixteenths([[0, 0], [0, 4]], [1, 1], 3, kept: [0]) == [0, none]
}

test "a kept doe comes before earlier and less related does, who are shared out around her" {
  expect share_sixteenths([[0, 1], [0, 2], [3, 0]], [1, 1], 3, kept: [none, none, 0])
    == [1, none, 0]
  expect share_sixteenths([[0], [3], [3]], [2], 3, kept: [none, 0, 0]) == [none, 0, 0]
}

test "the plan is the one that trying them all finds" (seed: u64) {
  var rng = random.new(seed)
  for _ in 0..10 {
    (does, bucks, spread) = (1 + rng.below(5), 1 + rng.below(3), 2 << rng.below(4))
    coefficients = List.filled_by(does, _ => List.filled_by(bucks, _ => rng.below(spread)))
    capacities = List.filled_by(bucks, _ => 1 + rng.below(3))
    limit = rng.below(spread)
    expect share_sixteenths(coefficients, capacities, limit)
      == best_plan(coefficients, capacities, limit, [])

    // Season.read refuses a season whose kept pairs leave no allowed plan.
    kept: Choices =
      List.filled_by(does, _ => if rng.below(3) == 0 { rng.below(bucks) } else { none })
    if best_plan(coefficients, capacities, limit, kept) is some(best) {
      expect share_sixteenths(coefficients, capacities, limit, kept) == best
    }
  }
}
