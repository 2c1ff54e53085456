// Reads one line of a chart, such as `|    /-- MN-101 Khar -> chart 2`.
import unicode

const bar_chars = "|│"
const dash_chars = "-─"

// What may follow a goat's name to draw the fork at its right, as in `MN-301 Altai --+`.
const fork_chars = "-+|─┤┐┘"

pub type Role = father | mother

// What's written about a goat. An unknown goat has neither a tag nor a continuation.
pub data Label {
  tag: Text? = none,
  name: Text = "",
  continuation: Text? = none,  // The name of the chart that has the goat's ancestors.
}

// A goat's place in a drawing. `column` is that of its corner, or of its label if it has no corner.
// Only the goat that a chart starts from has no role.
pub data Node { column: Int, role: Role?, label: Label }

// A line of a drawing. `bars` has the columns of the branches that pass by on their way.
pub data Row { bars: Set<Int>, node: Node? }

pub type Mistake =
  | tab_in_drawing
  | control_character
  | unknown_corner
  | no_goat
  | bad_tag(Text)
  | drawing_in_tag(Text)
  | drawing_in_name
  | no_chart_name
  | unknown_goat_continues

pub fn Mistake.message(self) -> Text {
  match self {
    :tab_in_drawing => "a tab hides which column a branch is in, so use spaces"
    :control_character => "the line has a control character"
    :unknown_corner => "start a father's branch with /-- and a mother's with \\--"
    :no_goat => "the branch has no goat on it; write ? if the parent is unknown"
    :bad_tag(word) => "\"{word}\" isn't an ear tag, which has a digit, and otherwise only letters "
      + "and - / . _; write the tag before the name, or ? if the goat is unknown"
    :drawing_in_tag(word) => "\"{word}\" has part of a drawing in it; put a space after the tag, "
      + "and each goat on its own line"
    :drawing_in_name => "the name has part of a drawing in it; put each goat on its own line, and "
      + "write a continuation as -> chart NAME"
    :no_chart_name => "the arrow doesn't say which chart continues this goat"
    :unknown_goat_continues => "a goat marked ? can't continue in another chart; give it a tag"
  }
}

pub fn Label.is_unknown(self) -> Bool { @tag is none and @continuation is none }

// A tag needs a digit, so that two goats that are both called Khar, or both "unknown", can't be
// merged because their tags were left out.
pub fn is_tag(word: Str) -> Bool {
  chars = word.char_list()
  chars.any(unicode.is_digit)
    and is_letter_or_digit(chars[0])
    and chars.all(c => is_letter_or_digit(c) or c is '-' | '/' | '.' | '_')
}

fn is_letter_or_digit(c: Char) -> Bool { unicode.is_letter(c) or unicode.is_digit(c) }

fn is_one_of(c: Char, choices: Str) -> Bool { choices.char_list().has(c) }

fn is_box_drawing(c: Char) -> Bool { c is '\u{2500}'..='\u{257f}' }

table corner_role(c: Char) -> Role? {
  '/' or '┌' or '╭'  => :father
  '\\' or '└' or '╰' => :mother
  else               => none
}

// Whether a corner and a dash start a branch anywhere in the text. In a heading or a label, that's
// a goat whose line break was lost, and it mustn't be read as a part of a name or a tag.
pub fn has_branch(text: Str) -> Bool {
  var is_after_corner = false
  for c in text.chars {
    if is_after_corner and is_one_of(c, dash_chars) { return true }
    is_after_corner = corner_role(c) is not none
  }

  false
}

fn with_plain_arrows(text: Str) -> Text { text.replace("→", "->") }

// Returns NAME if the text is `chart NAME`, in any case, and with or without a final colon or fork.
// Headings and arrows both get their names here, so that they can't disagree.
pub fn chart_name(text: Str) -> Text? {
  (before_colon, _) = unicode.split_suffix_where(text, c => c.is_space() or c == ':')
  words = label_words(before_colon)
  if words.size < 2 or not words[0].equals_no_case_ascii("chart") { return none }
  with_plain_arrows(words[1..].join(" ").trim_suffix(":"))
}

pub fn has_control_character(text: Str) -> Bool {
  text.char_list().any(c => c.is_unsafe_to_print() and c != '\t')
}

// Returns the words of a label, without the fork that may be drawn after them.
fn label_words(text: Str) -> List<Str> {
  (before_box, _) = unicode.split_suffix_where(
    text,
    c => c.is_space() or (is_box_drawing(c) and is_one_of(c, fork_chars)),
  )
  var words = unicode.words(before_box)
  while words.last() is some(word) and word.char_list().all(c => is_one_of(c, fork_chars)) {
    _ = words.pop()
  }

  words
}

fn parse_continuation(text: Str) -> Text {
  chart_name(text) else chart_name("chart {text}") else fail Mistake.no_chart_name
}

fn parse_label(text: Str) -> Label {
  if has_branch(text) { fail Mistake.drawing_in_name }

  plain = with_plain_arrows(text)
  (goat, after_arrow) = plain.cut_text("->")
  continuation: Text? = if after_arrow is some(target) { parse_continuation(target) } else { none }
  words = label_words(goat)
  if words.is_empty() {
    if continuation is none { fail Mistake.no_goat }
    return Label { continuation }
  }

  // A second goat on the line would otherwise be read as a part of the name, and be lost.
  name = words[1..].join(" ")
  if name.contains("--") or name.char_list().any(c => is_box_drawing(c) or c is '|' | '\\' | '>') {
    fail Mistake.drawing_in_name
  }

  if words[0] == "?" {
    if continuation is not none { fail Mistake.unknown_goat_continues }
    return Label { name }
  }

  // A fork or an arrow that touches a tag would otherwise make it another goat's.
  if words[0].contains("--") or words[0].ends_with("-") { fail Mistake.drawing_in_tag(words[0]) }
  if not is_tag(words[0]) { fail Mistake.bad_tag(words[0]) }
  Label { tag: words[0], name, continuation }
}

// Reads the part of a line that follows its bars.
fn parse_node(text: Str, column: Int) -> Node? {
  first = try text.char_list().first()
  role = corner_role(first) else {
    if is_box_drawing(first) or is_one_of(first, "+-,.`'") { fail Mistake.unknown_corner }
    return Node { column, role: none, label: parse_label(text) }
  }

  (dashes, label) =
    unicode.split_prefix_where(text[first.utf8_size()..], c => is_one_of(c, dash_chars))

  // Without a dash, `has_branch` couldn't find this branch if its line break were lost.
  if dashes.is_empty() { fail Mistake.unknown_corner }
  Node { column, role, label: parse_label(label) }
}

pub fn parse(line: Str) -> Row {
  if has_control_character(line) { fail Mistake.control_character }
  (margin, rest) = unicode.split_prefix_where(line, c => c.is_space() or is_one_of(c, bar_chars))
  if margin.contains("\t") { fail Mistake.tab_in_drawing }

  var bars = Set<Int>()
  for column, c in margin.char_list() {
    if not c.is_space() { bars.add(column) }
  }

  Row { bars, node: parse_node(rest, margin.char_count()) }
}
