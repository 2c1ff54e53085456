// Finds all the ancestors of one goat, or of several.
import ./merge { Id }
import ./pedigree { Pedigree }

// Returns the goat and its ancestors, each with how many generations back it is by its shortest
// line. The search is breadth first, so that's the line by which it's found.
pub fn distances(family: Pedigree, start: Id) -> Map<Id, Int> {
  require start < family.goats.size
  claim every id: Id { result.has(id) == family.descends_from(start, id) }
  claim every id, distance in result { family.is_distance(start, id, distance) }

  var found = Map<Id, Int>(), queue: List<Id> = [start], done = 0
  found[start] = 0
  while done < queue.size {
    invariant 0 <= done <= queue.size and found.has(start)
    invariant every id: Id { found.has(id) == queue.has(id) }
    invariant every id in queue { id < family.goats.size and family.descends_from(start, id) }
    invariant every at in 0..done { has_parents_of(found, family, queue[at]) }
    invariant found[start] == 0
    invariant every id, steps in found { family.descends_within(start, id, steps) }

    // The queue is in order of distance, and its last goat is at most one further than the next.
    invariant every i in 0..queue.size {
      every j in 0..i { found[queue[j]] <= found[queue[i]] }
    }

    invariant if done < queue.size {
      every _, steps in found { steps <= found[queue[done]] + 1 }
    }

    child = queue[done]
    distance = found[child] + 1
    proof parents_are_ancestors(family, start, child)
    proof parents_are_one_step_further(family, start, child, found[child])
    if family.goats[child].father is some(father) and not found.has(father) {
      found[father] = distance
      queue.push(father)
    }

    if family.goats[child].mother is some(mother) and not found.has(mother) {
      found[mother] = distance
      queue.push(mother)
    }

    done += 1
  }

  prove every id: Id {
    if family.descends_from(start, id) { found.has(id) }
  } by {
    parents_lead_to_every_ancestor(found, family, start, id)
  }

  prove every id, steps in found { not family.descends_within(start, id, steps - 1) } by {
    no_line_is_shorter(found, family, start, id, steps - 1)
  }

  found
}

// Whether a goat's parents are found, and are at most one generation further back than it is.
spec fn has_parents_of(found: Map<Id, Int>, family: Pedigree, id: Id) -> Bool {
  id < family.goats.size
    and found.has(id)
    and (if family.goats[id].father is some(father) {
      found.has(father) and found[father] <= found[id] + 1
    })
    and (if family.goats[id].mother is some(mother) {
      found.has(mother) and found[mother] <= found[id] + 1
    })
}

proof fn parents_are_ancestors(family: Pedigree, start: Id, ancestor: Id) {
  require family.descends_from(start, ancestor),
    start < family.goats.size,
    ancestor < family.goats.size
  claim if family.goats[ancestor].father is some(father) { family.descends_from(start, father) }
  claim if family.goats[ancestor].mother is some(mother) { family.descends_from(start, mother) }
  decreases family.generations[start]

  if family.goats[start].father is some(father) and family.descends_from(father, ancestor) {
    parents_are_ancestors(family, father, ancestor)
  }

  if family.goats[start].mother is some(mother) and family.descends_from(mother, ancestor) {
    parents_are_ancestors(family, mother, ancestor)
  }
}

proof fn parents_lead_to_every_ancestor(
  found: Map<Id, Int>,
  family: Pedigree,
  start: Id,
  ancestor: Id,
) {
  require every id, _ in found { has_parents_of(found, family, id) }
  require found.has(start), start < family.goats.size
  claim if family.descends_from(start, ancestor) { found.has(ancestor) }
  decreases family.generations[start]

  if family.goats[start].father is some(father) {
    parents_lead_to_every_ancestor(found, family, father, ancestor)
  }

  if family.goats[start].mother is some(mother) {
    parents_lead_to_every_ancestor(found, family, mother, ancestor)
  }
}

proof fn parents_are_one_step_further(family: Pedigree, start: Id, ancestor: Id, steps: Int) {
  require family.descends_within(start, ancestor, steps),
    start < family.goats.size,
    ancestor < family.goats.size
  claim if family.goats[ancestor].father is some(father) {
    family.descends_within(start, father, steps + 1)
  }

  claim if family.goats[ancestor].mother is some(mother) {
    family.descends_within(start, mother, steps + 1)
  }

  decreases family.generations[start]

  if family.goats[start].father is some(father)
      and family.descends_within(father, ancestor, steps - 1) {
    parents_are_one_step_further(family, father, ancestor, steps - 1)
  }

  if family.goats[start].mother is some(mother)
      and family.descends_within(mother, ancestor, steps - 1) {
    parents_are_one_step_further(family, mother, ancestor, steps - 1)
  }
}

proof fn no_line_is_shorter(
  found: Map<Id, Int>,
  family: Pedigree,
  start: Id,
  ancestor: Id,
  steps: Int,
) {
  require every id, _ in found { has_parents_of(found, family, id) }
  require found.has(start), found.has(ancestor), start < family.goats.size
  claim if family.descends_within(start, ancestor, steps) {
    found[ancestor] <= found[start] + steps
  }

  decreases family.generations[start]

  if family.goats[start].father is some(father) {
    no_line_is_shorter(found, family, father, ancestor, steps - 1)
  }

  if family.goats[start].mother is some(mother) {
    no_line_is_shorter(found, family, mother, ancestor, steps - 1)
  }
}

// Whether any of the goats is this one, or descends from it.
pub spec fn is_behind(family: Pedigree, goats: [Id], ancestor: Id) -> Bool {
  any goat in goats { family.descends_from(goat, ancestor) }
}

// Whether an ancestor is at most this many generations back from any of the goats.
pub spec fn is_within(family: Pedigree, goats: [Id], ancestor: Id, steps: Int) -> Bool {
  any goat in goats { family.descends_within(goat, ancestor, steps) }
}

// Whether these are just the goats and their ancestors, each with its distance from the nearest.
pub spec fn are_nearest(nearest: Map<Id, Int>, family: Pedigree, goats: [Id]) -> Bool {
  (every id: Id { nearest.has(id) == is_behind(family, goats, id) })
    and every id, distance in nearest {
      is_within(family, goats, id, distance) and not is_within(family, goats, id, distance - 1)
    }
}

// Returns these goats and their ancestors, each with its distance from the nearest of the goats.
pub fn nearest_distances(family: Pedigree, goats: [Id]) -> Map<Id, Int> {
  claim are_nearest(result, family, goats)

  var nearest = Map<Id, Int>()
  for at, goat in goats {
    invariant are_nearest(nearest, family, goats[..at])

    spec before = nearest
    of_goat = distances(family, goat)
    keep_least(edit nearest, of_goat)
    prove every id, distance in nearest {
      not is_within(family, goats[..at + 1], id, distance - 1)
    } by {
      none_is_nearer(family, goats[..at], before, id, distance - 1)
      none_is_nearer(family, [goat], of_goat, id, distance - 1)
    }
  }

  nearest
}

fn keep_least(edit least: Map<Id, Int>, others: Map<Id, Int>) {
  claim every id: Id {
    least.get(id) == match ((old least).get(id), others.get(id)) {
      (some(a), some(b)) => min(a, b)
      (a, b) => a else b
    }
  }

  for id, distance in others {
    if least.get(id) is some(known) and known <= distance { continue }
    least[id] = distance
  }
}

pub proof fn none_is_nearer(
  family: Pedigree,
  goats: [Id],
  nearest: Map<Id, Int>,
  ancestor: Id,
  steps: Int,
) {
  require are_nearest(nearest, family, goats)
  require if nearest.get(ancestor) is some(distance) { steps < distance }
  claim every goat in goats { not family.descends_within(goat, ancestor, steps) } by {
    pedigree.a_line_is_within_any_longer_limit(
      family,
      goat,
      ancestor,
      steps,
      (nearest.get(ancestor) else 0) - 1,
    )
  }
}
