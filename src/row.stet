// Reads one line of a chart, such as `|    /-- MN-101 Khar -> chart 2`. A line has bars, then a
// corner, and then a label. `split_label` cuts a label into its parts, and `parse_label` judges
// what each part holds.
import unicode

const bar_chars = "|│"
const dash_chars = "-─"

// What may follow a goat's name to draw the fork at its right, as in `MN-301 Altai --+`.
const fork_chars = "-+|─┤┐┘"

pub type Role = father | mother

// What's written about a goat. An unknown goat has neither a tag nor a continuation.
pub data Label {
  tag: Text? = none,
  name: Text = "",
  continuation: Text? = none,  // The name of the chart that has the goat's ancestors.
}

// A goat's place in a drawing. `column` is that of its corner, or of its label if it has no corner.
// Only the goat that a chart starts from has no role. `fork_end` is the column of the last
// character of the fork at its right, if it has one.
pub data Node { column: Int, role: Role?, label: Label, fork_end: Int? = none }

// A line of a drawing. `bars` has the columns of the branches that pass by on their way.
pub data Row { bars: Set<Int>, node: Node? }

pub type Mistake =
  | tab_in_drawing
  | tab_before_fork
  | control_character
  | unknown_corner
  | no_goat
  | bad_tag(Text)
  | zero_tag(Text)
  | drawing_in_tag(Text)
  | drawing_in_name
  | fork_in_name
  | chart_in_name
  | no_chart_name
  | unknown_goat_continues

pub fn Mistake.message(self) -> Text {
  match self {
    :tab_in_drawing => "a tab hides which column a branch is in, so use spaces"
    :tab_before_fork => "a tab hides which column a fork is in, so use spaces"
    :control_character => "the line has a control character"
    :unknown_corner => "start a father's branch with /-- and a mother's with \\--"
    :no_goat => "the branch has no goat on it; write ? if the parent is unknown"
    :bad_tag(word) => "\"{word}\" isn't an ear tag, which has a digit, and otherwise only letters "
      + "and - / . _; write the tag before the name, or ? if the goat is unknown"
    :zero_tag(word) => "\"{word}\" is all zeros; write ? for an unknown parent, or give a real "
      + "goat's tag a prefix"
    :drawing_in_tag(word) => "\"{word}\" has part of a drawing in it; put a space after the tag, "
      + "and each goat on its own line"
    :drawing_in_name => "the name has part of a drawing in it; put each goat on its own line, and "
      + "write a continuation as -> chart NAME"
    :fork_in_name => "the name or remark has a + that touches a dash; a fork like \" --+\" ends "
      + "its line, with a space before it, and each goat needs its own line"
    :chart_in_name => "the name or remark has the word \"chart\" in it; write a continuation as "
      + "-> chart NAME, or move the remark to a comment"
    :no_chart_name => "the arrow doesn't say which chart continues this goat"
    :unknown_goat_continues => "a goat marked ? can't continue in another chart; give it a tag"
  }
}

pub fn Label.is_unknown(self) -> Bool { @tag is none and @continuation is none }

// A tag needs a digit, so that two goats that are both called Khar, or both "unknown", can't be
// merged because their tags were left out.
pub fn is_tag(word: Str) -> Bool {
  chars = word.char_list()
  chars.any(unicode.is_digit)
    and is_letter_or_digit(chars[0])
    and chars.all(c => is_letter_or_digit(c) or c is '-' | '/' | '.' | '_')
}

// Some herd books write an unknown parent in this way, and those mustn't merge into one goat.
fn is_all_zeros(tag: Str) -> Bool {
  tag.chars.all(c => not is_letter_or_digit(c) or unicode.digit_value(c) == 0)
}

pub fn is_letter_or_digit(c: Char) -> Bool { unicode.is_letter(c) or unicode.is_digit(c) }

fn is_one_of(c: Char, choices: Str) -> Bool { choices.char_list().has(c) }

fn is_box_drawing(c: Char) -> Bool { c is '\u{2500}'..='\u{257f}' }

table corner_role(c: Char) -> Role? {
  '/' or '┌' or '╭'  => :father
  '\\' or '└' or '╰' => :mother
  else               => none
}

// Whether a corner and a dash start a branch anywhere in the text. In a heading or a label, that's
// a goat whose line break was lost, and it mustn't be read as a part of a name or a tag.
pub fn has_corner(text: Str) -> Bool {
  var is_after_corner = false
  for c in text.chars {
    if is_after_corner and is_one_of(c, dash_chars) { return true }
    is_after_corner = corner_role(c) is not none
  }

  false
}

fn without_final_colon(text: Str) -> Str {
  unicode.split_suffix_where(text, c => c.is_space() or c == ':').0
}

// Returns NAME if the text is `chart NAME`, in any case, and with or without a final colon or fork.
// Headings and arrows both get their names here, so that they can't disagree.
pub fn chart_name(text: Str) -> Text? {
  words = unicode.words(split_fork(without_final_colon(text)).0)
  if words.size < 2 or not words[0].equals_no_case_ascii("chart") { return none }
  words[1..].join(" ").trim_suffix(":").replace("→", "->")
}

pub fn has_control_character(text: Str) -> Bool {
  text.char_list().any(c => c.is_unsafe_to_print() and c != '\t')
}

// Splits the text before the fork that it ends with, which is empty if there's none. Only a fork's
// box-drawing characters may touch a word, since a name such as `A+` may end in one of the others.
fn split_fork(text: Str) -> (Str, Str) {
  (drawn, _) = unicode.split_suffix_where(text, c => c.is_space())
  var before = unicode.split_suffix_where(
    drawn,
    c => c.is_space() or (is_box_drawing(c) and is_one_of(c, fork_chars)),
  ).0
  while not before.is_empty() {
    (rest, word) = unicode.split_suffix_where(before, c => not c.is_space())
    if not word.chars.all(c => is_one_of(c, fork_chars)) { break }
    before = unicode.split_suffix_where(rest, c => c.is_space()).0
  }

  (before, drawn[before.size..])
}

// Returns the text up to the end of its fork, if it has some words and then a fork.
fn through_final_fork(text: Str) -> Str? {
  (words, fork) = split_fork(text)
  if words.is_empty() or fork.is_empty() { none } else { text[..words.size + fork.size] }
}

// Returns what's before a label's first arrow, and what's after it if there is one.
fn split_arrow(text: Str) -> (Str, Str?) {
  (typed, drawn) = (text.cut_text("->"), text.cut_text("→"))
  if drawn.0.size < typed.0.size { drawn } else { typed }
}

// A label as it's written, before any of it is judged. In `A1 Их Хар --+ -> chart 2`, the first
// word is `A1`, the name is `Их Хар`, the target is ` chart 2` and the fork ends at the `+`.
data LabelParts {
  first_word: Str?,  // The tag, or a ?.
  name: Text,
  touches_arrow: Bool,  // Whether the last word runs into the arrow, as in `Saran--> 2`.
  target: Str?,
  through_fork: Str?,  // The label up to the end of its fork, if it has one.
}

fn split_label(text: Str) -> LabelParts {
  (goat, target) = split_arrow(text)
  (written, _) = split_fork(goat)
  words = unicode.words(written)
  through_fork = if target is none {
    through_final_fork(text)
  } else {
    // A fork may be on either side of a continuation, but a long arrow's dashes aren't one.
    (before_dashes, _) = unicode.split_suffix_where(goat, c => is_one_of(c, dash_chars))
    through_final_fork(without_final_colon(text)) else through_final_fork(before_dashes)
  }

  LabelParts {
    first_word: words.first(),
    name: if words.is_empty() { "" } else { words[1..].join(" ") },
    touches_arrow: target is not none and written.size == goat.size,
    target,
    through_fork,
  }
}

// An arrow's target is a chart's name, with or without the word "chart".
fn parse_target(target: Str) -> Text {
  chart_name(target) else chart_name("chart {target}") else fail Mistake.no_chart_name
}

// Whether a + touches a dash, even a long one, as an editor may make of `--`.
fn has_mistyped_fork(name: Str) -> Bool {
  ["-+", "+-", "–+", "+–", "—+", "+—"].any(fork => name.contains(fork))
}

// A name or a remark may hold anything but a part of a drawing.
fn check_name(name: Str, touches_arrow: Bool) {
  // A fork in a name may have a parent after it, and couldn't show that a line was lost. The dash
  // that a long arrow leaves in the name, as in `A+--> 2`, doesn't make one.
  if has_mistyped_fork(if touches_arrow { name.trim_end_chars("-") } else { name }) {
    fail Mistake.fork_in_name
  }

  // A second goat on the line would otherwise be read as a part of the name, and be lost.
  if name.contains("--") or name.char_list().any(c => is_box_drawing(c) or c is '|' | '\\' | '>') {
    fail Mistake.drawing_in_name
  }
}

// The first word is a tag, or else the ? of a goat that has none.
fn parse_tag(word: Str) -> Text? {
  if word == "?" { return none }

  // A fork or an arrow that touches a tag would otherwise make it another goat's.
  if word.contains("--") or word.ends_with("-") { fail Mistake.drawing_in_tag(word) }
  if not is_tag(word) { fail Mistake.bad_tag(word) }
  if is_all_zeros(word) { fail Mistake.zero_tag(word) }
  word
}

// In a name, that word is probably a continuation with no arrow. An accent that's typed after its
// letter is joined to it first, so that it doesn't end a word.
fn mentions_chart(name: Str) -> Bool {
  unicode
    .split_where(unicode.nfc(name), c => not unicode.is_letter(c))
    .any(word => word.equals_no_case_ascii("chart"))
}

// A goat continues only by an arrow, and only if it isn't marked ?.
fn check_continuation(label: Label) {
  if label.tag is none and label.continuation is not none { fail Mistake.unknown_goat_continues }
  if mentions_chart(label.name) { fail Mistake.chart_in_name }
}

// A line is refused for only one mistake, so the order here decides which.
fn parse_label(parts: LabelParts) -> Label {
  continuation = parts.target.map(target => parse_target(target))
  first_word = parts.first_word else {
    if continuation is none { fail Mistake.no_goat }
    return Label { continuation }
  }

  check_name(parts.name, parts.touches_arrow)
  label = Label { tag: parse_tag(first_word), name: parts.name, continuation }
  check_continuation(label)
  label
}

// Returns the role that a line's corner gives its goat, if it has a corner, and the goat's label.
fn split_corner(text: Str, first: Char) -> (Role?, Str) {
  role = corner_role(first) else {
    if is_box_drawing(first) or is_one_of(first, "+-,.`'") { fail Mistake.unknown_corner }
    return (none, text)
  }

  (dashes, label) =
    unicode.split_prefix_where(text[first.utf8_size()..], c => is_one_of(c, dash_chars))

  // Without a dash, `has_corner` couldn't find this branch if its line break were lost.
  if dashes.is_empty() { fail Mistake.unknown_corner }
  (role, label)
}

// Reads the part of a line that follows its bars.
fn parse_node(text: Str, column: Int) -> Node? {
  (role, written) = split_corner(text, try text.char_list().first())
  if has_corner(written) { fail Mistake.drawing_in_name }  // A line has only one branch.

  parts = split_label(written)
  label = parse_label(parts)
  forked = parts.through_fork else return Node { column, role, label }
  if forked.contains("\t") { fail Mistake.tab_before_fork }

  label_column = column + text.char_count() - written.char_count()
  Node { column, role, label, fork_end: label_column + forked.char_count() - 1 }
}

pub fn parse(line: Str) -> Row {
  if has_control_character(line) { fail Mistake.control_character }
  (margin, rest) = unicode.split_prefix_where(line, c => c.is_space() or is_one_of(c, bar_chars))
  if margin.contains("\t") { fail Mistake.tab_in_drawing }

  var bars = Set<Int>()
  for column, c in margin.char_list() {
    if not c.is_space() { bars.add(column) }
  }

  Row { bars, node: parse_node(rest, margin.char_count()) }
}
