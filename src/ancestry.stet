// Finds all of one goat's ancestors.
import ./merge { Id }
import ./pedigree { Pedigree }

// Returns the goat and its ancestors, each with how many generations back it is by its shortest
// line. The search is breadth first, so that's the line by which it's found.
pub fn distances(family: Pedigree, start: Id) -> Map<Id, Int> {
  require start < family.goats.size
  claim every id: Id { result.has(id) == family.descends_from(start, id) }

  var found = Map<Id, Int>(), queue: List<Id> = [start], done = 0
  found[start] = 0
  while done < queue.size {
    invariant 0 <= done <= queue.size and found.has(start)
    invariant every id: Id { found.has(id) == queue.has(id) }
    invariant every id in queue { id < family.goats.size and family.descends_from(start, id) }
    invariant every at in 0..done { has_parents_of(found, family, queue[at]) }

    child = queue[done]
    distance = found[child] + 1
    proof parents_are_ancestors(family, start, child)
    if family.goats[child].father is some(father) and not found.has(father) {
      found[father] = distance
      queue.push(father)
    }

    if family.goats[child].mother is some(mother) and not found.has(mother) {
      found[mother] = distance
      queue.push(mother)
    }

    done += 1
  }

  prove every id: Id {
    if family.descends_from(start, id) { found.has(id) }
  } by {
    parents_lead_to_every_ancestor(found, family, start, id)
  }

  found
}

spec fn has_parents_of(found: Map<Id, Int>, family: Pedigree, id: Id) -> Bool {
  id < family.goats.size
    and (if family.goats[id].father is some(father) { found.has(father) })
    and (if family.goats[id].mother is some(mother) { found.has(mother) })
}

proof fn parents_are_ancestors(family: Pedigree, start: Id, ancestor: Id) {
  require family.descends_from(start, ancestor),
    start < family.goats.size,
    ancestor < family.goats.size
  claim if family.goats[ancestor].father is some(father) { family.descends_from(start, father) }
  claim if family.goats[ancestor].mother is some(mother) { family.descends_from(start, mother) }
  decreases family.generations[start]

  if family.goats[start].father is some(father) and family.descends_from(father, ancestor) {
    parents_are_ancestors(family, father, ancestor)
  }

  if family.goats[start].mother is some(mother) and family.descends_from(mother, ancestor) {
    parents_are_ancestors(family, mother, ancestor)
  }
}

proof fn parents_lead_to_every_ancestor(
  found: Map<Id, Int>,
  family: Pedigree,
  start: Id,
  ancestor: Id,
) {
  require every id, _ in found { has_parents_of(found, family, id) }
  require found.has(start), start < family.goats.size
  claim if family.descends_from(start, ancestor) { found.has(ancestor) }
  decreases family.generations[start]

  if family.goats[start].father is some(father) {
    parents_lead_to_every_ancestor(found, family, father, ancestor)
  }

  if family.goats[start].mother is some(mother) {
    parents_lead_to_every_ancestor(found, family, mother, ancestor)
  }
}
