// Reads the texts as the files a and b, and gives their links, or else their problems.
fn summary(first: Str, second: Str = "Z9") -> Text {
  files = [ChartFile { name: "a", text: first }, ChartFile { name: "b", text: second }]
  records = read(files) catch refused {
    return refused.problems.map(problem => "{problem}").join("\n")
  }

  records.links.map(link => "{link.place} {link.parent} {link.role} of {link.child}").join(", ")
}

test "an unknown parent is neither a goat nor a link" {
  records = read([ChartFile { name: "a", text: "  /-- ? Khar\nA1 Bor\n  \\-- A3" }])
  expect records.mentions.map(mention => mention.tag) == ["A1", "A3"]
  expect records.mentions[0]
    == Mention { tag: "A1", name: "Bor", place: Place { file: "a", line: 2 } }
  expect records.links
    == [Link { child: "A1", role: :mother, parent: "A3", place: Place { file: "a", line: 3 } }]
}

test "a continuation stands for the goat that its chart starts from" {
  expect summary("  /-- {each("A2 ", "")}-> 2\nA1\nChart 2\n  /-- A4\nA2")
    == "a:1 A2 father of A1, a:4 A4 father of A2"
}

test "a continuation looks in its own file first" {
  expect summary("  /-- -> 2\nA1\nChart 2\nA2\n\\- ?", "  /-- -> 2\nB1\nChart 2\nB2\n\\- ?")
    == "a:1 A2 father of A1, b:1 B2 father of B1"
  expect summary("  /-- B2 -> 2\nA1\nChart 2\nA2", "Chart 2\nB2")
    == "a:1: chart 2 starts from A2, and not from B2"
}

test "only an arrow with a tag leads to a chart with no branch, whatever other charts have" {
  other = "Chart 2\nA2\n\\- ?"
  expect summary("/-- A2 -> 2\nA1\nChart 2\nA2", other) == "a:1 A2 father of A1"
  expect summary("/-- -> 2\nA1\nChart 2\nA2{each("", " --+")}", other)
    == "a:1: chart 2 has only A2 and no branch, so write this goat's tag before the arrow"
}

test "a continuation only leads to another file by a matching tag" {
  expect summary("  /-- B2 -> 2\nA1", "Chart 2\nB2") == "a:1 B2 father of A1"
  expect summary("  /-- A2 -> 2\nA1", "Chart 2\nB2") == "a:1: no chart 2 starts from A2"
  expect summary("  /-- -> 2\nA1", "Chart 2\nB2")
    == "a:1: chart 2 is in another file, so write this goat's tag before the arrow"
}

expect summary("  /-- A2 -> 2\nA1\n  \\-- -> 3")
  == "a:1: there's no chart 2\na:3: there's no chart 3"

test "an arrow that repeats a heading's name doesn't lead to another chart" {
  expect summary("/-- -> chart 2 +\nA1\nChart 2\nA2\nChart 2 +\nA4")
    == "a:5: there's already a chart 2, on line 3"
}

expect summary("/-- -> chart 2\nA1\nChart 2 :\nA2\n\\- ?") == "a:1 A2 father of A1"

test "an arrow leads to the chart whose name it repeats, however that's spelled" {
  pieces = ["", " ", "b", ":", "-", " +", " |", "┤", "→", " chart"]
  name = "2{each(pieces)}{each(pieces)}"
  charts = "/-- -> chart {name}\nA1\nChart {name}{each("", ":")}\nA2\n\\- ?\n"
  expect summary(charts) == "a:1 A2 father of A1"

  // Names that are too much alike may be refused, but never mixed up.
  expect ["a:1 A2 father of A1", "a:6: there's already a chart 2, on line 3"].has(
    summary("{charts}Chart 2\nA4")
  )
}

test "a chart that can't be read isn't also called missing" {
  expect summary("  /-- B2 -> 2\nA1", "Chart 2\nB2\n|")
    == "b:3: the bar in column 1 belongs to no branch"
}
