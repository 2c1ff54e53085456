fn label_of(line: Str) -> Label { (parse(line).node else panic("the line has a goat")).label }

test "a line has its bars, its corner and its goat" {
  label = Label { tag: "MN-101", name: "Их Хар" }
  expect parse(" |  |  /-- MN-101 Их  Хар")
    == Row { bars: Set.of([1, 4]), node: Node { column: 7, role: :father, label } }
  expect parse("│\u{a0}└─MN-101 Их Хар")
    == Row { bars: Set.of([0]), node: Node { column: 2, role: :mother, label } }
  expect parse("  MN-101\tИх Хар ")
    == Row { bars: Set(), node: Node { column: 2, role: none, label } }
  expect parse("  |   ") == Row { bars: Set.of([2]), node: none }
}

test "a fork after the label isn't part of it" {
  fork = each(" --+", " -|", " ──┤", "┤", "─┐ ", " ┘")
  expect label_of("A1{fork}") == Label { tag: "A1" }
  expect label_of("A1 Bor{fork}") == Label { tag: "A1", name: "Bor" }
}

test "a fork ends in the column of its last character, on either side of a continuation" {
  goat = "{each("", " │ └── ", "/-")}A1{each("", " Их\u{a0}Хар")}"
  fork = each(" --+", " -|", " - -", " ──┤", "┤", "─┐", " -┘")
  (before, after) = each(("", ""), ("", " \t"), (" → 2", ""), (" -> 2:", " :"), ("", " -> 2"))
  drawn = goat + before + fork
  expect parse(drawn + after).node?.fork_end == drawn.char_count() - 1
}

expect parse("A1 --+ --> 2").node?.fork_end == 5

test "an arrow's dashes, the end of a name and marks before a goat aren't forks" {
  line = each("A1", "A1 --> 2", "A1 ─→ 2", "/-- -> 2", "A1 Grade A+", "A1 - Bor", "┌─┤ -> 2")
  expect parse(line).node is some(Node { fork_end: none, .. })
}

test "a tab before a fork is refused" {
  line = each("A1\t┤", "A1\tBor --+", "/--\tA1 +", "A1 --\t+", "/-- ?\t┤", "/-- A1 ->\t2 ┤")
  expect parse(line) fails :tab_before_fork
}

test "a goat can continue in another chart" {
  arrow = each("-> 2", "->2", "--> chart 2", "→ Chart 2", "-> chart 2: ┤")
  expect label_of("/-- A1 Bor {arrow}") == Label { tag: "A1", name: "Bor", continuation: "2" }
  expect label_of("/-- {arrow}") == Label { continuation: "2" }
}

expect label_of("\\-- ?").is_unknown()
expect label_of("\\-- ? bought in 2019").is_unknown()

expect ["17", "УБ-0042", "2024/17", "a.1_b"].all(tag => is_tag(tag))
expect ["", "Khar", "unknown", "A1?", "A1,", "-1", "[A1]"].all(word => not is_tag(word))

test "a tag needs a letter or a digit other than zero, wherever it's drawn" {
  (before, after) = each(("", ""), ("/-- ", " Bor"), ("│ └─", "┤"), ("\\- ", " -> 2"))
  (start, end) = (each("0", "00-", "᠐/", "０_"), each("0", "0.", "᠐０"))
  expect parse("{before}{start}{end}{after}") fails :zero_tag(_)
  for other in ["7", "᠗", "O", "Б"] {
    for tag in ["{other}{start}{end}", "{start}{other}{end}", "{start}{end}{other}"] {
      expect label_of("{before}{tag}{after}").tag == tag
    }
  }
}

test "a name or a remark may only have chart in it if a letter touches that" {
  (goat, end) = each(("A1", ""), ("/-- ?", ""), ("└─ A1 Charter", " ┤"), ("/-- A1", " -> 2"))
  word = each("chart", "CHART", "cHaRt")
  letters: List<Text> = ["s", "Ө", "e\u{301}", "chart"]
  neighbors = letters + ["", "2", "(", "_", "'", "⟶", ",\u{a0}"]
  for before in neighbors {
    for after in neighbors {
      line = "{goat} {before}{word}{after}{end}"
      if letters.has(before) or letters.has(after) {
        expect label_of(line).name.contains(word)
      } else {
        expect parse(line) fails :chart_in_name
      }
    }
  }
}

expect label_of("/-- Chart-2 -> old chart") == Label { tag: "Chart-2", continuation: "old chart" }

expect parse("\t/-- A1") fails :tab_in_drawing
expect parse("A1 \u{1b}[2J") fails :control_character
expect parse("  +-- A1") fails :unknown_corner
expect parse("  ├── A1") fails :unknown_corner
expect parse("  /--") fails :no_goat
expect parse("  /-- Khar A1") fails :bad_tag("Khar")
expect parse("A1 ---- A2") fails :drawing_in_name
expect parse("A1 ─┬─ A2") fails :drawing_in_name
expect parse("/-- A1 Bor > 2") fails :drawing_in_name
expect parse("/-- A1 ->") fails :no_chart_name
expect parse("/-- ? -> 2") fails :unknown_goat_continues

test "a + may be in a name or a remark, unless it touches a dash" {
  (goat, end) = each(("A1", ""), ("/-- ?", ""), ("└─ A1 Bor", " --+"), ("/-- A1", " --> 2"))
  (dash, rest) = (each("-", "–", "—"), each("", "x", " x"))
  for name in ["A{dash}+{rest}", "A+{dash}{rest}", "{dash}{dash}+ x"] {
    expect parse("{goat} {name}{end}") fails :fork_in_name
  }

  for name in ["A+{rest}", "A{dash}{rest}", "A{dash} +x", "A+ {dash}x", "A+B{dash}{rest}"] {
    expect label_of("{goat} {name}{end}").name.ends_with(name)
  }
}

test "an arrow may touch a name's +" {
  expect label_of("/-- A1 Grade A+{each("->", "-->", "→")} 2").continuation == "2"
}

test "a label is cut at its first arrow, of either kind" {
  (first, second) = (each("->", "→"), each("->", "→"))
  expect label_of("/-- A1 Bor {first} 2 {second} 3")
    == Label { tag: "A1", name: "Bor", continuation: "2 -> 3" }
}

test "a dash after a + is only let off if it touches an arrow" {
  expect parse("/-- A1 Grade A+-{each(" --> 2", "─→ 2", "")}") fails :fork_in_name
}

test "a label with several mistakes is refused for the first in a fixed order" {
  expect parse("/-- Khar /- A-+ ->") fails :drawing_in_name
  expect parse("/-- Khar A-+ ->") fails :no_chart_name
  expect parse("/-- Khar A-+ |x") fails :fork_in_name
  expect parse("/-- Khar |x chart") fails :drawing_in_name
  expect parse("/-- Khar chart") fails :bad_tag("Khar")
  expect parse("/-- ? chart -> 2") fails :unknown_goat_continues
  expect parse("/-- A1 chart\t┤") fails :chart_in_name
}

test "a second branch on a line isn't read as a part of a tag, a name or a remark" {
  line = each("  /-- A4/-- A2", "A1/-- A2", "/- A4 Bor /- A2", "\\-- ? /- A3", "┌─ A4┌─ A2")
  expect parse(line) fails :drawing_in_name
}

test "dashes that are drawn from a tag aren't read as a part of it" {
  expect parse(
    each("/-- A2--┤", "/-- A2-- +", "/-- A2--> 2", "/-- A2----A4")
  ) fails :drawing_in_tag(_)
}

test "whatever is drawn after a tag, the line is refused or has just that tag" {
  marks = ["", " ", "-", "+", "|", ">", "─", "┤", "┐", "│", "→"]
  drawn = "{each(marks)}{each(marks)}{each(marks)}"
  for next in ["", " Bor", " 2", "A4"] {
    // These are tags in their own right.
    if next == "A4" and (drawn == "" or drawn == "-") { continue }

    label = label_of("/-- A2{drawn}{next}") catch _ { continue }
    expect label.tag == "A2"
  }
}

expect label_of("2024/17 Khar/Bor") == Label { tag: "2024/17", name: "Khar/Bor" }

test "any text is read or refused, without a panic" (line: Text) {
  _ = parse(line) catch _ { return }
}
