// A quick way to tell that two goats are unrelated. Without it, two large and mostly separate
// ancestries would have every goat of one compared with every goat of the other.
import ./merge { Id }
import ./pedigree { Pedigree }

// Each goat gets a number, and its span covers that number and those of all its ancestors.
pub data Span { low: Int, high: Int }

pub fn Span.overlaps(self, other: Span) -> Bool { @low <= other.high and other.low <= @high }

fn Span.joined(self, other: Span) -> Span {
  Span { low: min(@low, other.low), high: max(@high, other.high) }
}

pub spec fn Span.covers(self, other: Span) -> Bool { @low <= other.low and other.high <= @high }

pub spec fn covers_parents(spans: [Span], family: Pedigree, id: Id) -> Bool {
  spans.size == family.goats.size
    and id < spans.size
    and spans[id].low <= spans[id].high
    and (if family.goats[id].father is some(father) { spans[id].covers(spans[father]) })
    and (if family.goats[id].mother is some(mother) { spans[id].covers(spans[mother]) })
}

pub spec fn are_nested(spans: [Span], family: Pedigree) -> Bool {
  spans.size == family.goats.size
    and every id in 0..spans.size { covers_parents(spans, family, id) }
}

// Any numbers would give right answers. Those of a depth-first walk keep each family's close
// together, whatever order the charts are in. Goats that the walk doesn't reach are left at 0.
fn walk_numbers(family: Pedigree, take stack: List<Id>) -> List<Int> {
  claim result.size == family.goats.size

  var numbers = List.filled(family.goats.size, 0), count = 0
  while stack.pop() is some(id) {
    if numbers[id] != 0 { continue }
    count += 1
    numbers[id] = count
    if family.goats[id].mother is some(mother) { stack.push(mother) }
    if family.goats[id].father is some(father) { stack.push(father) }
  }

  numbers
}

// Returns a span for every goat, which is narrow for the ancestors of `goats`.
pub fn around(family: Pedigree, goats: [Id]) -> List<Span> {
  claim are_nested(result, family)

  numbers = walk_numbers(family, goats)
  var spans = numbers.map(number => Span { low: number, high: number })
  var oldest_first = List<Id>.filled_by(spans.size, id => id)
  oldest_first.sort_by(id => family.generations[id])
  for at, id in oldest_first {
    invariant every done in 0..at { covers_parents(spans, family, oldest_first[done]) }

    var span = Span { low: numbers[id], high: numbers[id] }
    if family.goats[id].father is some(father) { span = span.joined(spans[father]) }
    if family.goats[id].mother is some(mother) { span = span.joined(spans[mother]) }
    spans[id] = span
  }

  spans
}

pub proof fn covers_ancestors(spans: [Span], family: Pedigree, id: Id, ancestor: Id) {
  require are_nested(spans, family), id < spans.size, ancestor < spans.size
  claim if family.descends_from(id, ancestor) { spans[id].covers(spans[ancestor]) }
  decreases family.generations[id]

  if family.goats[id].father is some(father) { covers_ancestors(spans, family, father, ancestor) }
  if family.goats[id].mother is some(mother) { covers_ancestors(spans, family, mother, ancestor) }
}

pub proof fn relatives_overlap(spans: [Span], family: Pedigree, a: Id, b: Id) {
  require are_nested(spans, family), a < spans.size, b < spans.size
  claim every id in 0..spans.size {
    if family.descends_from(a, id) and family.descends_from(b, id) { spans[a].overlaps(spans[b]) }
  } by {
    covers_ancestors(spans, family, a, id)
    covers_ancestors(spans, family, b, id)
  }
}
