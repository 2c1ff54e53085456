// Makes typing slips in good charts. A slip may be refused, and may leave a chart that says
// something else, but what's accepted has to be read just as it's typed.
import ./drawing { Style, draw }
import ./families { Model, Recipe, family_from }
import ./herd { Herd }
import ./plain_reader { read_plainly }
import ./records { ChartFile, Records }

type CharSlip = replaced(Mark) | added(Mark) | left_out
type LineSlip = lost | doubled | swapped_with_next | joined_to_next

table Mark   | char: Char {
  space      | ' '
  newline    | '\n'
  bar        | '|'
  slash      | '/'
  backslash  | '\\'
  dash       | '-'
  long_dash  | '—'
  plus       | '+'
  box_bar    | '│'
  top_corner | '┌'
  low_corner | '└'
  question   | '?'
  hash       | '#'
  arrow_head | '>'
  letter     | 'G'
  digit      | '0'
}

fn with_char_slip(text: Str, at: Int, slip: CharSlip) -> Text {
  var chars = text.char_list()
  match slip {
    :replaced(mark) => chars[at] = mark.char
    :added(mark) => chars.insert(at, mark.char)
    :left_out => _ = chars.remove(at)
  }

  chars.map(c => "{c}").join("")
}

fn with_line_slip(text: Str, at: Int, slip: LineSlip) -> Text {
  var lines = text.lines().map(line => "{line}") + [""]
  match slip {
    :lost => _ = lines.remove(at)
    :doubled => lines.insert(at, lines[at])
    :swapped_with_next => lines.swap(at, at + 1)
    :joined_to_next => {
      next = lines.remove(at + 1)
      lines[at].add(next)
    }
  }

  lines.join("\n")
}

// Returns the files with another text in the first.
fn retyped(take files: List<ChartFile>, text: Str) -> List<ChartFile> {
  files[0].text = text
  files
}

fn facts_of(found: Records) -> List<Text> {
  goats = found.mentions.map(mention => "{mention.place} {mention.tag}")
  links = found.links.map(link => "{link.place} {link.parent} {link.role} of {link.child}")
  (goats + links).sorted()
}

fn expect_refused_or_read_as_typed(files: [ChartFile]) {
  // Conflicts and loops mustn't panic, but mustn't hide a misreading either.
  _ = Herd.read(files) catch _ {}
  found = records.read(files) catch _ { return }
  plain = read_plainly(files) catch unreadable { panic("{unreadable.why} in:\n{files[0].text}") }
  expect (files[0].text, facts_of(found)) == (files[0].text, plain)
}

test "the plain reader agrees on undamaged charts" (recipe: Recipe, style: Style) {
  files = draw(family_from(recipe), style).files
  expect facts_of(records.read(files)) == read_plainly(files)
}

test "a chart with a wrong character is refused or read as typed" (
  recipe: Recipe,
  style: Style,
  at: u16,
  slip: CharSlip,
) {
  files = draw(family_from(recipe), style).files
  text = files[0].text
  expect_refused_or_read_as_typed(
    retyped(files, with_char_slip(text, Int(at) % text.char_count(), slip))
  )
}

test "a chart with a wrong line is refused or read as typed" (
  recipe: Recipe,
  style: Style,
  at: u16,
  slip: LineSlip,
) {
  files = draw(family_from(recipe), style).files
  text = files[0].text
  expect_refused_or_read_as_typed(
    retyped(files, with_line_slip(text, Int(at) % text.lines().size, slip))
  )
}

// These are small enough to try every slip in.
fn each_sample() -> Text {
  each(
    "Chart 1\n  /-- G4\n/-- G2 Bor\n|  \\- ?\n|\nG1\n| /- G6\n\\-- -> 2\n\nChart 2\nG3\n \\-- G7\n",
    "      ┌─ G4\n   ┌─ G2 ┐\n   │     └─ G5\nG1 ┤\n   └─ G3\n\n/- G6\nG3\n",
  )
}

fn char_slips(marks: [Mark]) -> List<CharSlip> {
  marks.map(mark => CharSlip.replaced(mark)) + marks.map(mark => CharSlip.added(mark)) + [:left_out]
}

test "every slip in a sample is refused or read as typed" {
  text = each_sample()
  files: List<ChartFile> = [ChartFile { name: "f", text }]
  _ = Herd.read(files)
  for at in 0..text.char_count() {
    for slip in char_slips(Mark.all) {
      expect_refused_or_read_as_typed(retyped(files, with_char_slip(text, at, slip)))
    }
  }

  for at in 0..text.lines().size {
    for slip in LineSlip.all {
      expect_refused_or_read_as_typed(retyped(files, with_line_slip(text, at, slip)))
    }
  }
}

// The positions of the spaces, bars, corners and dashes that come before each line's label.
fn positions_in_branches(text: Str) -> List<Int> {
  drawing_chars = " |│/\\┌└╭╰-─".char_list()
  var positions = List<Int>(), line_start = 0
  for line in text.split('\n') {
    chars = line.char_list()
    for column, c in chars {
      if not drawing_chars.has(c) { break }
      positions.push(line_start + column)
    }

    line_start += chars.size + 1
  }

  positions
}

fn parentage(files: [ChartFile]) -> List<Text> {
  records.read(files).links.map(link => "{link.parent} {link.role} of {link.child}")
}

const branch_marks: List<Mark> = [
  :space,
  :newline,
  :bar,
  :slash,
  :backslash,
  :dash,
  :box_bar,
  :top_corner,
  :low_corner,
]

// This needs no model of the notation. It's what a herder would be hurt by.
test "one slip in drawing a branch never drops a goat or gives it to another kid" (
  recipe: Recipe,
  style: Style,
  choice: u16,
) {
  files = draw(family_from(recipe), style).files
  meant = parentage(files)
  positions = positions_in_branches(files[0].text)
  if positions.is_empty() { return }

  at = positions[Int(choice) % positions.size]
  for slip in char_slips(branch_marks) {
    text = with_char_slip(files[0].text, at, slip)
    found = parentage(retyped(files, text)) catch _ { continue }
    expect (text, found) == (text, meant)
  }
}

// Losing a line of the first file may lose a parent, or get the charts refused, but that's all.
fn expect_no_wrong_parent(files: [ChartFile], lost_line: Int, meant: [Text]) {
  text = with_line_slip(files[0].text, lost_line, :lost)
  found = parentage(retyped(files, text)) catch _ { return }
  expect (text, found.filter(link => not meant.has(link))) == (text, [])
}

test "where branches line up with forks, a lost line never gives a goat a wrong parent" (
  recipe: Recipe,
  style: Style,
) {
  files = draw(family_from(recipe), Style { ..style, forks_every_goat: true }).files
  meant = parentage(files)
  for at in 0..files[0].text.lines().size { expect_no_wrong_parent(files, at, meant) }
}

// This can't be told from a good chart.
test "if a heading loses its only goat, only an arrow with a tag notices" {
  rest = "A1 +\n\nChart 2\n\nB1\n\\- ?"
  expect parentage([ChartFile { name: "f", text: "   /-- -> 2\n{rest}" }]) == ["B1 father of A1"]
  expect parentage([ChartFile { name: "f", text: "   /-- A2 -> 2\n{rest}" }]) fails _
}

test "a lost line never gives a wrong parent, however short it is and wherever its kid's fork is" {
  is_father = each(true, false)
  corner = if is_father { each("/-", "┌─") } else { each("\\-", "└─") }
  (kid, after_fork) = each(("1┤", ""), ("1 Хар --+", " "), ("1 → 9 ┐", ""), ("1 -|", " -> 9"))
  var lines: List<Text> = ["4┤", " {corner}{kid}{after_fork}"]
  margin = " ".repeat(2 + kid.char_count())
  lines.append(["{margin}{corner}2┤", "{margin}   {corner}3"])
  if is_father { lines.reverse() }

  files: List<ChartFile> = [ChartFile { name: "f", text: "{lines.join("\n")}\nChart 9\n1" }]
  meant = parentage(files)
  for at in 0..lines.size { expect_no_wrong_parent(files, at, meant) }
}

// Every run of up to three pluses and dashes in which there are both.
fn typed_forks() -> List<Text> {
  marks = ["+", "-", "–", "—"]
  pairs = marks.flat_map(a => marks.map(b => "{a}{b}"))
  (pairs + pairs.flat_map(pair => marks.map(c => "{pair}{c}"))).filter(
    fork => 0 < fork.count("+") < fork.char_count()
  )
}

test "however a fork is typed, it's refused or shows that a line was lost" {
  (corner, kid) = each(("", ""), ("/-- ", "\nA0"))
  name = each("", " Altai", " Их Бор,")
  (gap, after) = (each("", " "), each("", " (sold)", "x", ":", "-> 2", "--> 2", " → 2"))
  for fork in typed_forks() {
    text = "{" ".repeat(40)}/-- S1\n{corner}A1{name}{gap}{fork}{after}{kid}\nChart 2\nA1"

    // This is a name that ends in +, and then a long arrow.
    if gap == "" and after == "-> 2" and (fork == "+-" or fork == "++-") { continue }
    found = parentage([ChartFile { name: "f", text }]) catch _ { [] }
    expect (text, found) == (text, [])
  }
}

test "however a fork is typed, a parent after it is never taken for a name or a remark" {
  goat = each("A1", "A1 Altai", "?", "? bought")
  (before, after) = (each("", " "), each("", " "))
  for fork in typed_forks() {
    text = "/-- {goat}{before}{fork}{after}S1 Bor\nA0"
    expect parentage([ChartFile { name: "f", text }]) fails _
  }
}

type ZeroMarks = List<u8> where it.size <= 4

test "however zeros are written for unknown parents, they never invent one" (
  recipe: Recipe,
  style: Style,
  marks: ZeroMarks,
) {
  files = draw(family_from(recipe), Style { ..style, draws_unknown: true }).files
  zero = each("0", "０", "᠐")
  choices = [zero, "0", "-{zero}", "/", ".", "_"]
  zeros = zero + marks.map(mark => choices[Int(mark) % choices.size]).join("")
  expect parentage(retyped(files, files[0].text.replace("?", zeros))) fails _
}

test "however a goat's line points to a chart, a missing chart never goes unnoticed" (
  recipe: Recipe,
  style: Style,
  choice: u8,
) {
  files = draw(family_from(recipe), Style { ..style, draws_unknown: true }).files
  text = files[0].text
  pointer = each("-> chart 99", "see chart 99", "⟶ CHART 99", "(Chart99)", "99-р chart-аас үз")
  unknown = text.split_text(" ?").list()
  at = unknown[..=Int(choice) % (unknown.size - 1)].join(" ?").size
  for goat in ["?", "G98", "G98 Bor"] {
    expect parentage(retyped(files, "{text[..at]} {goat} {pointer}{text[at + 2..]}")) fails _
  }
}

// Slips find the ways of typing a branch that are accepted, though README.md doesn't give them.
test "however a branch is typed, a lost line break never drops its goat" {
  sample = "Chart 1\n  /- G4\n/- G2 Bor\nG1\n\\- G3\n\nChart 2\n  ╭─ G6\n┌─ G8\nG3\n└─ G7\n"
  files: List<ChartFile> = [ChartFile { name: "f", text: sample }]
  meant = parentage(files)
  for at in positions_in_branches(sample) {
    for slip in char_slips(branch_marks) {
      accepted = with_char_slip(sample, at, slip)
      _ = parentage(retyped(files, accepted)) catch _ { continue }
      for line in 0..accepted.lines().size {
        text = with_line_slip(accepted, line, :joined_to_next)
        found = parentage(retyped(files, text)) catch _ { continue }
        expect (text, found) == (text, meant)
      }
    }
  }
}

test "another kind of line break, after any kind of line, never drops a goat" {
  sample =
    "# Bat's\nChart 1\n  # sold\n/- G2\n|\nG1 Bor\n# bought\n\\- -> 2\n\nChart 2:\n/- ? lost\nG3\n"
      + "# and\n\n# also\nG4\n\\- G5\n"
  files: List<ChartFile> = [ChartFile { name: "f", text: sample }]
  meant = parentage(files)

  // These are all the others that Unicode has.
  line_break = each("\r", "\u{b}", "\u{c}", "\u{85}", "\u{2028}", "\u{2029}")
  for at, byte in sample.bytes {
    if byte != '\n' { continue }

    text = sample[..at] + line_break + sample[at + 1..]
    found = parentage(retyped(files, text)) catch _ { continue }
    expect (text, found) == (text, meant)
  }
}
