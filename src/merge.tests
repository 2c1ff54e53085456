import ./records { ChartFile }

fn merged(text: Str) -> List<Goat> {
  drawn = records.read([ChartFile { name: "f", text }])
  merge(drawn.mentions, drawn.links)
}

test "a goat's parents are gathered from all of its places" {
  expect merged("/-- A2\nA1\n\\-- ?\n\n/-- ?\nA1\n\\-- A3") == [
    Goat { tag: "A2", father: none, mother: none },
    Goat { tag: "A1", father: 0, mother: 2 },
    Goat { tag: "A3", father: none, mother: none },
  ]
}

test "only the tag decides whether two goats are one" {
  expect merged("A1 Khar\n\nA1 Bor").size == 1
  expect merged("A1 Khar\n\n{each("A2", "a1", "A01", "A-1", "А1")} Khar").size == 2
}
