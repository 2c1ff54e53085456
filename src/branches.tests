import ./row

fn lines_of(drawing: Str) -> List<Line> {
  var lines = List<Line>()
  for at, text in drawing.lines() {
    lines.push(Line { place: Place { file: "f", line: at + 1 }, row: row.parse(text) })
  }

  lines
}

// Describes each branch, or else the problem.
fn traced(drawing: Str) -> Text {
  lines = lines_of(drawing)
  tree = trace(lines) catch problem { return "{problem}" }
  tree.branches
    .map(branch => {
      parent = label_at(lines, branch.parent).tag else "?"
      "{parent} {branch.role} of {label_at(lines, branch.child).tag else "?"}"
    })
    .join(", ")
}

test "fathers are above and mothers are below" {
  drawing = """
          /-- A4
      /-- A2
      |   \\-- A5
      |
    A1
      |   /-- ?
      \\-- A3
          \\-- A7
    """
  expect traced(drawing)
    == "A4 father of A2, A2 father of A1, A5 mother of A2, ? father of A3, A3 mother of A1, "
      + "A7 mother of A3"
  expect trace(lines_of(drawing)).root == 4
}

test "a fork can be drawn at the right of a goat" {
  drawing = """
           ┌─ A2 Бор ┐
           │         └─ A5
    A1 Хар ┤
           └─ A3
    """
  expect traced(drawing) == "A2 father of A1, A5 mother of A2, A3 mother of A1"
}

test "a branch is refused just if it's more than two columns to the right of its kid's fork" {
  kid = each("A1 Хар ┤", "A1 Хар─┐ ", "A1 ----+", "A1 → 2 |")
  (role, corner) = each(("father", "/-"), ("father", "┌─"), ("mother", "\\-"), ("mother", "╰─"))
  parent = each("A2", "?")
  for column in 1..=13 {
    branch = "{" ".repeat(column - 1)}{corner} {parent}"
    (drawing, line) = if role == "father" { ("{branch}\n{kid}", 1) } else { ("{kid}\n{branch}", 2) }
    refusal = "f:{line}: this {role}'s branch is in column {column}, but its kid's fork ends in "
      + "column 8; a goat's line may be missing"
    expect traced(drawing) == if column <= 10 { "{parent} {role} of A1" } else { refusal }
  }
}

expect traced("A1") == ""
expect traced("A1\n\\-- A3") == "A3 mother of A1"

test "a branch that breaks off is refused" {
  expect traced("  /-- A2\n      \\-- A5\nA1")
    == "f:1: this father's branch doesn't lead down to a goat; check the bars in column 3"
  expect traced("  /-- A2\n   |\nA1").starts_with("f:1: this father's branch doesn't lead down")
  expect traced("A1\n  /-- A2").starts_with("f:2: this father's branch doesn't lead down")
  expect traced("  \\-- A3\nA1").starts_with("f:1: this mother's branch doesn't lead up")
  expect traced("/-- A2\n  A1").starts_with("f:1: this father's branch doesn't lead down")
  expect traced("  /-- A4\n  /-- A2\nA1").starts_with("f:1: this father's branch doesn't lead down")
}

test "a drawing has to be one tree" {
  expect traced("A1\nA2").starts_with("f:2: this goat is on no branch")
  expect traced("  /-- A2").starts_with("f:1: every goat in this chart is on a branch")
  expect traced("  /-- A2\n  | /-- A4\nA1")
    == "f:2: this is a second father for one goat; the first is on line 1"
  expect traced("  /-- A2\nA1\n  |") == "f:3: the bar in column 3 belongs to no branch"
  expect traced("    /-- A4\n  /-- ?\nA1").starts_with("f:2: a goat marked ? can't have parents")
}
