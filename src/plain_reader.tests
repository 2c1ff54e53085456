// A slow reader of chart files, which shares no code with the program. It reads as a person does,
// from each kid outward, where the program goes from each parent to its kid.
import unicode
import ./records { ChartFile }

// Something is drawn that can't be accounted for.
pub data Unreadable { why: Text }

// `start` is the column of the first character that's neither a space nor a bar.
data Typed { number: Int, chars: List<Char>, start: Int }

data Sheet { file: Text, name: Text?, lines: List<Typed> = [] }

fn is_bar(c: Char) -> Bool { c is '|' | '│' }
fn is_dash(c: Char) -> Bool { c is '-' | '─' }

fn role_of(c: Char) -> Text? {
  if c is '/' | '┌' | '╭' { "father" } else if c is '\\' | '└' | '╰' { "mother" } else { none }
}

fn Typed.has_goat(self) -> Bool { @start < @chars.size }
fn Typed.role(self) -> Text? { role_of(try @chars.get(@start)) }
fn Typed.has_bar(self, column: Int) -> Bool { column < @start and is_bar(@chars[column]) }

// Returns the first word of the label, and the name of the chart that its arrow points to.
fn Typed.label(self) -> (Text?, Text?) {
  var at = @start + (if @role() is none { 0 } else { 1 })
  while at < @chars.size and is_dash(@chars[at]) { at += 1 }
  var text = ""
  for c in @chars[at..] {
    if c == '→' {
      text.add("->")
    } else if c is not '─' | '│' | '┤' | '┐' | '┘' {
      text.push_char(c)
    }
  }

  (goat, arrow) = text.cut_text("->")
  tag = goat.words().first_where(word => word.trim_chars(fork_marks) != "")
  name = goat.trim().cut(' ').1 else ""
  letters = name.chars.map(c => if unicode.is_letter(c) { "{c}" } else { " " }).join("")
  if " {letters.lower_ascii()} ".contains(" chart ") {
    fail Unreadable { why: "line {@number} has a continuation in words" }
  }

  var words = name.words().list()
  while words.last() is some(last) and last.trim_chars(fork_marks) == "" { _ = words.pop() }
  dashed = words.join(" ").replace("–", "-").replace("—", "-")
  if dashed.contains("-+") or dashed.contains("+-") {
    fail Unreadable { why: "line {@number} has a fork in a name" }
  }

  target = (arrow else "").words().first_where(word => word.lower_ascii() != "chart")
  (tag.map(word => "{word}"), target.map(word => "{word.trim_chars(name_padding)}"))
}

// Returns the column where the last fork after the goat ends. Only an arrow may follow a fork.
fn Typed.fork_end(self) -> Int? {
  for end in reverse @start + 1..@chars.size {
    before = @chars[@start + 1..=end].map(c => "{c}").join("")
    after = @chars[end + 1..].map(c => "{c}").join("").replace("→", "->")
    is_in_arrow = is_dash(@chars[end]) and after.starts_with("->")
    if is_in_arrow or not (after.is_blank() or after.trim().starts_with("->")) { continue }

    word = before.words().last() else continue
    is_fork = @chars[end] is '─' | '┤' | '┐' | '┘' or word.trim_chars(fork_marks) == ""
    is_after_goat = @role() is none or before.chars.any(c => not " -+|─┤┐┘".contains("{c}"))
    if @chars[end] != ' ' and is_fork and is_after_goat { return end }
  }

  none
}

const fork_marks = ascii_set("-+|")
const zero_marks = ascii_set("0-/._")
const name_padding = ascii_set(" :")

fn sheets_of(file: ChartFile) -> List<Sheet> {
  var sheets: List<Sheet> = [Sheet { file: file.name, name: none }]
  for at, text in file.text.lines() {
    if text.trim().starts_with("#") { continue }

    chars = text.char_list()
    start = chars.find_where(c => c != ' ' and not is_bar(c)) else chars.size
    for column in start + 1..chars.size - 1 {
      if role_of(chars[column]) is not none and is_dash(chars[column + 1]) {
        fail Unreadable { why: "a branch starts in the middle of line {at + 1}" }
      }
    }

    if text.trim().lower_ascii().starts_with("chart ") {
      sheets.push(Sheet { file: file.name, name: text.trim()[6..].trim_chars(name_padding) })
    } else if not text.is_blank() {
      sheets[sheets.size - 1].lines.push(Typed { number: at + 1, chars, start })
    } else if not sheets[sheets.size - 1].lines.is_empty() {
      sheets.push(Sheet { file: file.name, name: none })
    }
  }

  sheets.filter(sheet => not sheet.lines.is_empty())
}

fn Sheet.root(self) -> Int {
  @lines.find_where(line => line.has_goat() and line.role() is none)
    else fail Unreadable { why: "a chart has no goat to start from" }
}

fn Sheet.root_tag(self) -> Text? { @lines[@root()].label().0 }

// Returns the tag of the goat on a line, or none if it's unknown.
fn Sheet.tag(self, at: Int, sheets: [Sheet]) -> Text? {
  (tag, arrow) = @lines[at].label()
  if tag is some(word) and word.trim_chars(zero_marks) == "" {
    fail Unreadable { why: "the tag on line {@lines[at].number} is all zeros" }
  }

  if arrow is none {
    return if tag == "?" { none } else { tag }
  }

  var named = sheets.filter(sheet => sheet.name == arrow)
  if tag is none or named.any(sheet => sheet.file == @file) {
    named.retain(sheet => sheet.file == @file)
  }

  for sheet in named {
    if tag is none and sheet.lines.all(line => line.role() is none) { continue }
    if tag is none or tag == sheet.root_tag() { return sheet.root_tag() }
  }

  fail Unreadable { why: "the arrow on line {@lines[at].number} leads nowhere" }
}

// Notes the goat on one line and all of its ancestors, and returns how many goats and bars that
// was.
fn Sheet.climb(self, kid: Int, sheets: [Sheet], edit facts: List<Text>) -> Int {
  kid_tag = @tag(kid, sheets)
  if kid_tag is some(tag) { facts.push("{@file}:{@lines[kid].number} {tag}") }

  var marks = 1
  leftmost = @lines[kid].start + (if @lines[kid].role() is none { 0 } else { 1 })
  for (step, role) in [(-1, "father"), (1, "mother")] {
    var parents = 0
    next = @lines.get(kid + step) else continue
    for column in leftmost..=next.start {
      var at = kid + step
      while @lines.get(at) is some(line) and line.has_bar(column) { at += step }
      line = @lines.get(at) else continue
      if line.start != column or line.role() != role { continue }

      if @lines[kid].fork_end() is some(end) and column - end >= 3 {
        fail Unreadable { why: "the branch on line {line.number} is far from its fork" }
      }

      parents += 1
      child = kid_tag else fail Unreadable { why: "an unknown goat has a {role}" }
      if @tag(at, sheets) is some(tag) {
        facts.push("{@file}:{line.number} {tag} {role} of {child}")
      }

      marks += (at - kid).abs() - 1 + @climb(at, sheets, edit facts)
    }

    if parents > 1 { fail Unreadable { why: "a goat has a second {role}" } }
  }

  marks
}

// Returns a sorted line for each goat and each branch, as in "f:1 G0" and "f:1 G0 father of G2".
pub fn read_plainly(files: [ChartFile]) -> List<Text> {
  var sheets = List<Sheet>(), facts = List<Text>()
  for file in files { sheets.append(sheets_of(file)) }

  for sheet in sheets {
    goats = sheet.lines.count(line => line.has_goat())
    bars = sheet.lines.sum(line => line.chars[..line.start].count(is_bar))
    if sheet.climb(sheet.root(), sheets, edit facts) != goats + bars {
      fail Unreadable { why: "a goat or a bar is on no branch" }
    }
  }

  facts.sorted()
}
