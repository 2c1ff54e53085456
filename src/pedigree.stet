// The merged goats, once it's known that none is its own ancestor.
import ./merge { Goat, Id }
import ./row { Role }

// A goat with no known parents is in generation 1, and any other is one after its later parent.
pub type Pedigree { pub readonly goats: List<Goat>, pub readonly generations: List<Int> }
  claim @generations.size == @goats.size
  claim every id in 0..@goats.size { is_after_parents(@goats[id], @generations[id], @generations) }

// Each goat here is a child of the next one, and the last is a child of the first.
pub data Loop { goats: List<Id> }

pub spec fn is_child_of(goats: [Goat], child: Id, parent: Id) -> Bool {
  child < goats.size and (goats[child].father == parent or goats[child].mother == parent)
}

pub spec fn is_line_of_descent(ids: [Id], goats: [Goat]) -> Bool {
  every i in 1..ids.size { is_child_of(goats, ids[i - 1], ids[i]) }
}

pub spec fn Loop.is_in(self, goats: [Goat]) -> Bool {
  not @goats.is_empty()
    and is_line_of_descent(@goats, goats)
    and is_child_of(goats, @goats[@goats.size - 1], @goats[0])
}

pub spec fn is_after_parents(goat: Goat, generation: Int, generations: [Int]) -> Bool {
  generation >= 1 and every role: Role {
    if goat.parent(role) is some(parent) {
      parent < generations.size and 1 <= generations[parent] < generation
    }
  }
}

pub fn Pedigree.new(take goats: List<Goat>) -> Pedigree {
  claim if succeeds { result.goats == old goats }
  claim if fails found { found.is_in(old goats) }

  generations = number_generations(goats)
  Pedigree { goats, generations }
}

pub fn Pedigree.find(self, tag: Str) -> Id? {
  claim if result is some(id) { id < @goats.size and @goats[id].tag == tag }

  @goats.find_where(goat => goat.tag == tag)
}

// Whether `ancestor` is the goat itself, or one of its parents, or one of theirs, and so on.
pub spec fn Pedigree.descends_from(self, id: Id, ancestor: Id) -> Bool {
  decreases if id < @goats.size { @generations[id] } else { 0 }

  if id >= @goats.size { return false }
  id == ancestor
    or (@goats[id].father is some(father) and @descends_from(father, ancestor))
    or (@goats[id].mother is some(mother) and @descends_from(mother, ancestor))
}

// Whether some line of descent reaches `ancestor` in at most this many generations.
pub spec fn Pedigree.descends_within(self, id: Id, ancestor: Id, steps: Int) -> Bool {
  decreases max(steps + 1, 0)

  if id >= @goats.size or steps < 0 { return false }
  id == ancestor
    or (@goats[id].father is some(father) and @descends_within(father, ancestor, steps - 1))
    or (@goats[id].mother is some(mother) and @descends_within(mother, ancestor, steps - 1))
}

// Whether `ancestor` is just this many generations back, by its shortest line.
pub spec fn Pedigree.is_distance(self, id: Id, ancestor: Id, steps: Int) -> Bool {
  @descends_within(id, ancestor, steps) and not @descends_within(id, ancestor, steps - 1)
}

pub proof fn a_line_is_within_any_longer_limit(
  pedigree: Pedigree,
  id: Id,
  ancestor: Id,
  steps: Int,
  limit: Int,
) {
  claim if pedigree.descends_within(id, ancestor, steps) {
    pedigree.descends_from(id, ancestor)
      and (if steps <= limit { pedigree.descends_within(id, ancestor, limit) })
  }

  decreases max(steps + 1, 0)

  if id < pedigree.goats.size and steps >= 0 {
    if pedigree.goats[id].father is some(father) {
      a_line_is_within_any_longer_limit(pedigree, father, ancestor, steps - 1, limit - 1)
    }

    if pedigree.goats[id].mother is some(mother) {
      a_line_is_within_any_longer_limit(pedigree, mother, ancestor, steps - 1, limit - 1)
    }
  }
}

pub proof fn ancestors_are_earlier(pedigree: Pedigree, id: Id, ancestor: Id) {
  claim if pedigree.descends_from(id, ancestor) {
    ancestor < pedigree.goats.size
      and (id == ancestor or pedigree.generations[ancestor] < pedigree.generations[id])
  }

  decreases if id < pedigree.goats.size { pedigree.generations[id] } else { 0 }

  if id < pedigree.goats.size {
    if pedigree.goats[id].father is some(father) {
      ancestors_are_earlier(pedigree, father, ancestor)
    }

    if pedigree.goats[id].mother is some(mother) {
      ancestors_are_earlier(pedigree, mother, ancestor)
    }
  }
}

pub proof fn no_goat_is_its_own_ancestor(pedigree: Pedigree, id: Id, role: Role) {
  require id < pedigree.goats.size
  claim if pedigree.goats[id].parent(role) is some(parent) {
    not pedigree.descends_from(parent, id)
  }

  if pedigree.goats[id].parent(role) is some(parent) { ancestors_are_earlier(pedigree, parent, id) }
}

pub proof fn some_ancestor_has_no_father(pedigree: Pedigree, id: Id) {
  require id < pedigree.goats.size
  claim any ancestor in 0..pedigree.goats.size {
    pedigree.descends_from(id, ancestor) and pedigree.goats[ancestor].father is none
  }

  decreases pedigree.generations[id]

  if pedigree.goats[id].father is some(father) { some_ancestor_has_no_father(pedigree, father) }
}

const unnumbered = 0

fn unnumbered_parent(goat: Goat, generations: [Int]) -> Id? {
  if goat.father is some(father) and generations[father] == unnumbered { return father }
  if goat.mother is some(mother) and generations[mother] == unnumbered { return mother }
  none
}

fn generation_after_parents(goat: Goat, generations: [Int]) -> Int {
  fathers = goat.father.map(father => generations[father]) else 0
  mothers = goat.mother.map(mother => generations[mother]) else 0
  max(fathers, mothers) + 1
}

// Climbs from each goat to the ancestors that have no number yet, and numbers them on the way back.
// It keeps its own stack, since the charts decide how deep this goes.
fn number_generations(goats: [Goat]) -> List<Int> {
  claim if succeeds {
    result.size == goats.size
      and every id in 0..goats.size { is_after_parents(goats[id], result[id], result) }
  }

  claim if fails found { found.is_in(goats) }

  var generations = List.filled(goats.size, unnumbered)
  var was_reached = List.filled(goats.size, false), path = List<Id>()
  for start in 0..goats.size {
    while generations[start] == unnumbered {
      invariant is_numbered_up_to(goats, generations, start)
      invariant is_line_of_descent(path, goats)

      if path.is_empty() { path.push(start) }
      id = path[path.size - 1]
      was_reached[id] = true
      parent = unnumbered_parent(goats[id], generations) else {
        generations[id] = generation_after_parents(goats[id], generations)
        _ = path.pop()
        continue
      }

      if was_reached[parent] {
        first = path.find(parent) else panic("a goat stays on the path until it has a number")
        fail Loop { goats: path[first..] }
      }

      path.push(parent)
    }
  }

  generations
}

spec fn is_numbered_up_to(goats: [Goat], generations: [Int], end: Int) -> Bool {
  generations.size == goats.size and every id in 0..goats.size {
    (id >= end and generations[id] == unnumbered)
      or is_after_parents(goats[id], generations[id], generations)
  }
}
