// Gives each chart's name and first goat, or else the problems.
fn summary(text: Str) -> Text {
  charts = read_file("f", text) catch refused {
    return refused.problems.map(problem => "{problem}").join("\n")
  }

  charts.map(chart => "{chart.name else "-"}={chart.root_tag()}").join(" ")
}

test "headings and blank lines separate charts" {
  expect summary("A1\n\n\nA2\nChart 2\nA3\nCHART  Bat's herd:\n \nA4\n\nA5")
    == "-=A1 -=A2 2=A3 Bat's herd=A4 -=A5"
}

test "a line of only white space is blank" {
  space = each("\u{c}", "\u{b}", "\r ", "\u{85}", " \u{2028}\t")
  expect summary("A1\n{space}\nB1") == "-=A1 -=B1"
}

test "comments, a byte-order mark and Windows line ends are ignored" {
  expect summary("\u{feff}Chart 1\r\n  /-- A2\r\n  # from memory\r\nA1\r\n") == "1=A1"
}

test "a comment doesn't hide a line that follows another kind of line break" {
  expect summary("# from memory{each("\r", "\u{2028}")}  /-- A2\nA1")
    == "f:1: the line has a control character"
}

test "every line that can't be read is reported" {
  expect summary("  /--\nA1\n  \\--\n\nChart 2\n") == """
    f:1: the branch has no goat on it; write ? if the parent is unknown
    f:3: the branch has no goat on it; write ? if the parent is unknown
    f:5: this heading has no chart below it
    """
}

test "a branch on a heading's line isn't read as a part of the chart's name" {
  expect summary("Chart 1  {each("/--", "/-", "┌─")} A2\nA1")
    .starts_with("f:1: the name has part of a drawing in it")
}

test "a corner with no dash is refused, since it would vanish with its line break" {
  expect summary("Chart 1\n  {each("/", "┌")} A2\nA1")
    == "f:2: start a father's branch with /-- and a mother's with \\--"
}

expect summary("Chart 2024/17 -- Bat's\nA1") == "2024/17 -- Bat's=A1"
expect summary("# nothing\n\n") == "f:1: the file has no charts"
expect summary("Chart 1\nA1\nChart 1\nA2") == "f:3: there's already a chart 1, on line 1"
expect summary("Chart \u{1b}[2J\nA1") == "f:1: the line has a control character"
expect summary("  /-- A2\n\nA1").starts_with("f:1: every goat in this chart is on a branch")
expect summary("?").starts_with("f:1: the goat that a chart starts from needs an ear tag")
expect summary("A1 -> 2").starts_with("f:1: the goat that a chart starts from needs an ear tag")
