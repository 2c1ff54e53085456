// Splits a file into its charts.
import unicode
import ./branches { Line, Tree }
import ./problems { Place, Problem, refuse, refuse_if_any }
import ./row { Label }

// `name` is from the heading `Chart NAME`, and `place` is the chart's first line.
pub type Chart {
  pub readonly name: Text?,
  pub readonly place: Place,
  pub readonly lines: List<Line>,
  pub readonly tree: Tree,
}
  claim @tree.is_drawn_in(@lines)

pub spec fn Chart.starts_from(self, tag: Str) -> Bool {
  @lines.get(@tree.root)?.row.node?.label.tag == tag
}

pub fn Chart.label(self, at: Size) -> Label { branches.label_at(@lines, at) }

pub fn Chart.root_tag(self) -> Text {
  @label(@tree.root).tag else panic("a chart is only read if its first goat has a tag")
}

// The lines of one chart, before they're read.
data Block { name: Text?, place: Place, lines: List<(Place, Text)> = [] }

// A control character may be a line break in the herder's editor, with a goat after it. So a
// comment that has one is read as a line of a drawing, which reports it.
fn is_comment(content: Str) -> Bool {
  content.starts_with("#") and not row.has_control_character(content)
}

// A heading with a mistake in it is read as a line of a drawing, which reports the mistake.
fn heading_name(line: Str) -> Text? {
  name = try row.chart_name(line)
  if row.has_control_character(line) or row.has_corner(line) { none } else { name }
}

// A chart ends at a heading or a blank line, but blank lines may follow its own heading.
fn split_blocks(file: Str, text: Str) -> List<Block> {
  var blocks = List<Block>(), is_open = false
  for at, line in text.trim_prefix("\u{feff}").lines() {
    place = Place { file, line: at + 1 }
    content = unicode.trim(line)
    if is_comment(content) { continue }

    if content.is_empty() {
      if is_open and not blocks[blocks.size - 1].lines.is_empty() { is_open = false }
    } else if heading_name(line) is some(name) {
      blocks.push(Block { name, place })
      is_open = true
    } else {
      if not is_open { blocks.push(Block { name: none, place }) }
      blocks[blocks.size - 1].lines.push((place, line))
      is_open = true
    }
  }

  blocks
}

fn read_block(block: Block) -> Chart {
  var lines = List<Line>(), found = List<Problem>()
  for (place, text) in block.lines {
    parsed = row.parse(text) catch mistake {
      found.push(Problem { place, message: mistake.message() })
      continue
    }

    lines.push(Line { place, row: parsed })
  }

  refuse_if_any(found)
  if lines.is_empty() { refuse(block.place, "this heading has no chart below it") }

  tree = branches.trace(lines) catch problem { refuse(problem.place, problem.message) }
  root = branches.label_at(lines, tree.root)
  if root.tag is none or root.continuation is not none {
    refuse(
      lines[tree.root].place,
      "the goat that a chart starts from needs an ear tag, and can't continue in another chart",
    )
  }

  Chart { name: block.name, place: block.place, lines, tree }
}

// Fails with the problems of all the charts, so that they can be mended together.
pub fn read_file(file: Str, text: Str) -> List<Chart> {
  blocks = split_blocks(file, text)
  if blocks.is_empty() { refuse(Place { file, line: 1 }, "the file has no charts") }

  var charts = List<Chart>(), found = List<Problem>(), headings = Map<Text, Int>()
  for block in blocks {
    if block.name is some(name) {
      first_line = headings.get_or_insert(name, block.place.line)
      if first_line != block.place.line {
        message = "there's already a chart {name}, on line {first_line}"
        found.push(Problem { place: block.place, message })
      }
    }

    charts.push(read_block(block)) catch refused { found.extend(refused.problems) }
  }

  refuse_if_any(found)
  charts
}
