// The arithmetic that claims about chances are stated in. None of it runs.

// A fraction as it's written on paper, for claims.
pub spec data Ratio { top: Int, bottom: Int }

pub spec fn is_same(a: Ratio, b: Ratio) -> Bool {
  a.bottom > 0 and b.bottom > 0 and a.top * b.bottom == b.top * a.bottom
}

pub spec fn is_at_most(a: Ratio, b: Ratio) -> Bool {
  a.bottom > 0 and b.bottom > 0 and a.top * b.bottom <= b.top * a.bottom
}

pub spec fn plus(a: Ratio, b: Ratio) -> Ratio {
  Ratio { top: a.top * b.bottom + b.top * a.bottom, bottom: a.bottom * b.bottom }
}

// (a + b) / 2
pub spec fn mean(a: Ratio, b: Ratio) -> Ratio {
  Ratio { top: a.top * b.bottom + b.top * a.bottom, bottom: 2 * a.bottom * b.bottom }
}

pub proof fn same_is_transitive(a: Ratio, b: Ratio, c: Ratio) {
  require is_same(a, b), is_same(b, c)
  claim is_same(a, c)
}

pub proof fn same_ratios_have_the_same_mean(a: Ratio, b: Ratio, x: Ratio, y: Ratio) {
  require is_same(a, x), is_same(b, y)
  claim is_same(mean(a, b), mean(x, y))
}
