// The inbreeding coefficient of a kid, which is the kinship of its parents.
import ./fraction { Fraction }
import ./merge { Id }
import ./pedigree { Pedigree }
import ./ratio { Ratio, is_same, mean }
import ./spans { Span }

// The chance that a gene picked from `a` and one picked from `b` are copies of one ancestral gene.
// This is the textbook definition, which only claims use.
pub spec fn kinship(family: Pedigree, a: Id?, b: Id?) -> Ratio {
  decreases generation_of(family, a) + generation_of(family, b)
  claim 0 <= result.top < result.bottom

  // An unknown parent is related to nobody.
  (some(x), some(y)) = (a, b) else return Ratio { top: 0, bottom: 1 }
  if x >= family.goats.size or y >= family.goats.size { return Ratio { top: 0, bottom: 1 } }

  // Two picks from one goat are the same gene half of the time, and else one from each parent.
  if x == y {
    of_parents = kinship(family, family.goats[x].father, family.goats[x].mother)
    return mean(Ratio { top: 1, bottom: 1 }, of_parents)
  }

  // The later goat isn't an ancestor of the other, and its gene is as likely to be either parent's.
  (later, other) = if (family.generations[x], x) > (family.generations[y], y) {
    (x, y)
  } else {
    (y, x)
  }

  mean(
    kinship(family, family.goats[later].father, other),
    kinship(family, family.goats[later].mother, other),
  )
}

// A pair that shares an ancestor is never given a coefficient of 0, and one that doesn't always is.
pub proof fn is_zero_just_when_unrelated(family: Pedigree, a: Id, b: Id) {
  require a < family.goats.size, b < family.goats.size
  claim (kinship(family, a, b).top > 0) == have_shared_ancestor(family, a, b)
  decreases family.generations[a] + family.generations[b]

  if a == b { return }

  (later, other) = if (family.generations[a], a) > (family.generations[b], b) {
    (a, b)
  } else {
    (b, a)
  }

  pedigree.ancestors_are_earlier(family, other, later)
  if family.goats[later].father is some(father) {
    is_zero_just_when_unrelated(family, father, other)
  }

  if family.goats[later].mother is some(mother) {
    is_zero_just_when_unrelated(family, mother, other)
  }
}

pub spec fn have_shared_ancestor(family: Pedigree, a: Id, b: Id) -> Bool {
  any id in 0..family.goats.size { family.descends_from(a, id) and family.descends_from(b, id) }
}

spec fn generation_of(family: Pedigree, goat: Id?) -> Int {
  claim result >= 0

  if goat is some(id) and id < family.goats.size { family.generations[id] } else { 0 }
}

// Two goats, in one order only, so that their kinship is worked out just once.
data Pair { later: Id, other: Id }

// A number that a kinship is worked out from.
type Term = zero | one | kinship_of(Pair)

spec fn Term.value(self, family: Pedigree) -> Ratio {
  match self {
    :zero => Ratio { top: 0, bottom: 1 }
    :one => Ratio { top: 1, bottom: 1 }
    :kinship_of(pair) => kinship(family, pair.later, pair.other)
  }
}

spec fn Pair.is_ordered(self, family: Pedigree) -> Bool {
  @later < family.goats.size
    and @other < family.goats.size
    and (family.generations[@later], @later) >= (family.generations[@other], @other)
}

fn term_for(family: Pedigree, a: Id?, b: Id?) -> Term {
  claim result.value(family) == kinship(family, a, b)
  claim if result is :kinship_of(pair) { pair.is_ordered(family) }

  (some(x), some(y)) = (a, b) else return :zero
  is_x_later = (family.generations[x], x) > (family.generations[y], y)
  :kinship_of(if is_x_later { Pair { later: x, other: y } } else { Pair { later: y, other: x } })
}

// Returns the two terms whose mean is the pair's kinship.
fn Pair.terms(self, family: Pedigree) -> (Term, Term) {
  proved require @is_ordered(family)
  claim mean(result.0.value(family), result.1.value(family)) == kinship(family, @later, @other)
  claim if result.0 is :kinship_of(pair) { pair.is_ordered(family) }
  claim if result.1 is :kinship_of(pair) { pair.is_ordered(family) }

  goat = family.goats[@later]
  if @later == @other { return (:one, term_for(family, goat.father, goat.mother)) }
  (term_for(family, goat.father, @other), term_for(family, goat.mother, @other))
}

type Lookup = found(Fraction) | missing(Pair)

fn Term.look_up(self, known: Map<Pair, Fraction>) -> Lookup {
  match self {
    :zero => :found(Fraction.whole(0))
    :one => :found(Fraction.whole(1))
    :kinship_of(pair) => if known.get(pair) is some(value) { :found(value) } else { :missing(pair) }
  }
}

spec fn are_right(known: Map<Pair, Fraction>, family: Pedigree) -> Bool {
  every pair, value in known {
    is_same(value.value(), kinship(family, pair.later, pair.other))
  }
}

pub fn inbreeding(family: Pedigree, father: Id, mother: Id) -> Fraction {
  claim is_same(result.value(), kinship(family, father, mother))

  var known = Map<Pair, Fraction>()
  work_out(family, spans.around(family, [father, mother]), father, mother, edit known)
}

// Whether there's a row for each mother, with her kids' coefficient by each father.
pub spec fn is_table_of(
  rows: [List<Fraction>],
  family: Pedigree,
  fathers: [Id],
  mothers: [Id],
) -> Bool {
  rows.size == mothers.size
    and every at in 0..rows.size { is_row_of(rows[at], family, fathers, mothers[at]) }
}

pub spec fn is_row_of(row: [Fraction], family: Pedigree, fathers: [Id], mother: Id) -> Bool {
  row.size == fathers.size and every at in 0..row.size {
    is_same(row[at].value(), kinship(family, fathers[at], mother))
  }
}

// The pairs of a flock have most of their ancestors in common, so they share what's worked out.
pub fn inbreeding_table(family: Pedigree, fathers: [Id], mothers: [Id]) -> List<List<Fraction>> {
  claim is_table_of(result, family, fathers, mothers)

  span_of = spans.around(family, fathers + mothers)
  var known = Map<Pair, Fraction>(), rows = List<List<Fraction>>()
  for mother in mothers {
    var row = List<Fraction>()
    for father in fathers {
      row.push(work_out(family, span_of, father, mother, edit known))
    }

    rows.push(row)
  }

  rows
}

// Follows the definition, but remembers each pair's kinship, since the lines of descent between two
// goats can double with every generation. It keeps its own stack, as the charts decide the depth.
fn work_out(
  family: Pedigree,
  span_of: [Span],
  father: Id,
  mother: Id,
  edit known: Map<Pair, Fraction>,
) -> Fraction {
  proved require spans.are_nested(span_of, family), are_right(known, family)
  claim is_same(result.value(), kinship(family, father, mother))
  claim are_right(known, family)

  goal = term_for(family, father, mother)
  var waiting = List<Pair>()
  loop {
    invariant are_right(known, family)
    invariant every pair in waiting { pair.is_ordered(family) }

    pair = waiting.last() else {
      match goal.look_up(known) {
        :found(value) => return value
        :missing(first) => waiting.push(first)
      }

      continue
    }

    if not span_of[pair.later].overlaps(span_of[pair.other]) {
      proof spans.relatives_overlap(span_of, family, pair.later, pair.other)
      proof is_zero_just_when_unrelated(family, pair.later, pair.other)
      known[pair] = Fraction.whole(0)
      _ = waiting.pop()
      continue
    }

    (left, right) = pair.terms(family)
    match (left.look_up(known), right.look_up(known)) {
      (:missing(needed), _) | (_, :missing(needed)) => waiting.push(needed)
      (:found(a), :found(b)) => {
        value = a.mean(b)
        prove is_same(value.value(), kinship(family, pair.later, pair.other)) by {
          ratio.same_ratios_have_the_same_mean(
            a.value(),
            b.value(),
            left.value(family),
            right.value(family),
          )
          ratio.same_is_transitive(
            value.value(),
            mean(a.value(), b.value()),
            mean(left.value(family), right.value(family)),
          )
        }

        known[pair] = value
        _ = waiting.pop()
      }
    }
  }
}
