fn read_text(text: Str) -> Herd { Herd.read([ChartFile { name: "f", text }]) }

fn problems_in(text: Str) -> List<Text> {
  _ = read_text(text) catch refused { return refused.problems.map(problem => "{problem}") }
  []
}

test "a goat is one generation after its later parent" {
  herd = read_text("A1\n\\-- A3\n\n  /-- A4\n/-- A2\nA1")
  expect herd.pedigree.goats.map(goat => goat.tag) == ["A1", "A3", "A4", "A2"]
  expect herd.pedigree.generations == [3, 1, 1, 2]
}

expect problems_in("/-- A1\nA1") == ["f:1: A1 is its own ancestor: the father of A1 is A1"]

test "a loop through several charts is reported link by link, without the goats that lead to it" {
  expect problems_in("A0\n\\-- A1\n\n/-- A2\nA1\n\n/-- A3\nA2\n\nA3\n\\-- A1") == [
    "f:4: A1 is its own ancestor: the father of A1 is A2",
    "f:7: ...and the father of A2 is A3",
    "f:11: ...and the mother of A3 is A1",
  ]
}

test "continuations that lead back to their start are a loop" {
  expect problems_in("Chart 1\n/-- -> 2\nA1\nChart 2\n/-- -> 1\nA2").size == 2
}

test "an ancestor that's reached twice isn't a loop" {
  expect problems_in("A1\n\\-- A3\n\n/-- A2\nA1\n\n/-- A2\nA3").is_empty()
}

test "both kinds of conflict are reported together" {
  expect problems_in("/-- A2\nA1\n\n/-- A3\nA1\n\\-- A2").size == 2
}

expect read_text("A1\n\nA1 Bor\n\nA1 Khar").name(0) == "Bor"
