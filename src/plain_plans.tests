// Finds the best plan by trying every one, by README.md's rules and with none of the program's
// code.

// Each doe's buck, or none.
pub type Choices = List<Int?>

// Lists every plan, with the first doe's earliest buck first, and any buck before none.
fn all_plans(does: Int, bucks: Int) -> List<Choices> {
  if does == 0 { return [[]] }
  var plans = List<Choices>()
  for start in all_plans(does - 1, bucks) {
    for buck in 0..bucks { plans.push(start + [buck]) }
    plans.push(start + [none])
  }

  plans
}

fn keeps_pairs(plan: Choices, kept: Choices) -> Bool {
  for doe, buck in kept {
    if buck is not none and plan[doe] != buck { return false }
  }

  true
}

// There's a row of coefficients for each doe. They and the limit are over one denominator.
// `kept` has the buck that each doe's line names. It returns none if no plan is allowed.
pub fn best_plan(
  coefficients: [List<Int>],
  capacities: [Int],
  limit: Int,
  kept: Choices,
) -> Choices? {
  var best: Choices? = none, most_placed = -1, lowest_sum = 0
  for plan in all_plans(coefficients.size, capacities.size) {
    if not keeps_pairs(plan, kept) { continue }
    var paired = List<Int>(), room = copy capacities
    for doe, choice in plan {
      buck = choice else continue
      paired.push(coefficients[doe][buck])
      room[buck] -= 1
    }

    if paired.any(coefficient => coefficient > limit) or room.any(left => left < 0) { continue }
    if paired.size > most_placed or (paired.size == most_placed and paired.sum() < lowest_sum) {
      best = plan
      most_placed = paired.size
      lowest_sum = paired.sum()
    }
  }

  best
}
