import ./records { ChartFile }

fn conflicts_in(text: Str) -> List<Text> {
  links = records.read([ChartFile { name: "f", text }]).links
  (different_parents(links) + different_sexes(links)).map(problem => "{problem}")
}

test "a repeated, unknown or missing parent is no conflict" {
  expect conflicts_in("/-- A2\nA1\n\n{each("/-- A2\n", "/-- ?\n", "")}A1\n\\-- A3").is_empty()
}

test "each different parent is reported with both places" {
  expect conflicts_in("/-- A2\nA1\n\\-- A3\n\n/-- A4\nA1\n\\-- A5") == [
    "f:5: the father of A1 is A4 here, but A2 at f:1",
    "f:7: the mother of A1 is A5 here, but A3 at f:3",
  ]
}

test "a goat can't be both a father and a mother" {
  expect conflicts_in("/-- A2\nA1\n\nB1\n\\-- A2")
    == ["f:5: A2 is a mother here, but a father at f:1"]
  expect conflicts_in("/-- A2\nA1\n\\-- A2") == ["f:3: A2 is a mother here, but a father at f:1"]
}
