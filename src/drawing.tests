// Draws a generated family as chart files, in all the ways that README.md allows, and keeps what
// each line is meant to say.
import random { Rng }
import ./families { Model }
import ./problems { Place }
import ./records { ChartFile, Link, Mention }
import ./row { Role }

// `seed` decides the rest: each branch's indent and dashes, and where forks and spare lines go.
pub data Style {
  depth: Depth,
  file_count: FileCount,
  is_boxed: Bool,
  draws_unknown: Bool,
  forks_every_goat: Bool,  // Otherwise only some of those that may have parents get a fork.
  has_bare_arrows: Bool,
  repeats_chart_names: Bool,  // Each file numbers its charts from 0.
  has_windows_line_ends: Bool,
  seed: u64,
}

pub type Depth = Int where 1 <= it <= 4
pub type FileCount = Int where 1 <= it <= 3

pub data Drawing { files: List<ChartFile>, mentions: List<Mention>, links: List<Link> }

// A line's text, the known goat on it, and whose parent that goat is.
data Stroke { text: Text, goat: Int? = none, name: Text = "", branch: (Role, Int)? = none }

// A goat's line, and the lines of its ancestors. Their texts start just after the goat's corner.
data Figure { above: List<Stroke> = [], own: Stroke, below: List<Stroke> = [] }

data Pen { family: List<Model>, style: Style, rng: Rng, file: Int = 0 }

const names: List<Text> = ["Khar", "Их Бор", "", "Saran-Uul", "Цагаан", "Shar 2", "Altai", "Хөх"]

pub fn name_of(goat: Int) -> Text { names[goat % names.size] }

fn Pen.pick(edit self, choices: [Str]) -> Text { choices[@rng.below(choices.size)] }

fn Pen.chart_name(self, goat: Int) -> Int {
  if @style.repeats_chart_names { goat / @style.file_count } else { goat }
}

// Returns the label of a goat whose ancestors are left to its own chart.
fn Pen.continued(edit self, goat: Int) -> Text {
  name = @chart_name(goat)
  arrow = "{@pick(["-> ", "-> chart ", "→ Chart "])}{name}"
  if goat % @style.file_count == @file {
    has_branch = @style.draws_unknown or @family[goat] != Model { father: none, mother: none }
    return if @style.has_bare_arrows and has_branch { arrow } else { "G{goat} {arrow}" }
  }

  // An arrow can't reach another file past a chart of the same name in this one.
  is_hidden = @style.repeats_chart_names and name * @style.file_count + @file < @family.size
  if is_hidden { "G{goat}" } else { "G{goat} {arrow}" }
}

fn after(margin: Str, strokes: [Stroke]) -> List<Stroke> {
  strokes.map(stroke => Stroke { ..stroke, text: margin + stroke.text })
}

// Returns all the lines of one parent's branch, with its corner in the column `indent`.
fn Pen.branch(edit self, kid: Int, role: Role, depth: Int, indent: Int) -> List<Stroke> {
  parent = if role is :father { @family[kid].father } else { @family[kid].mother }
  if parent is none and not @style.draws_unknown { return [] }

  (corners, dash, bar) = match (@style.is_boxed, role) {
    (true, :father) => (["┌", "╭"], "─", "│")
    (true, :mother) => (["└", "╰"], "─", "│")
    (false, :father) => (["/", "/"], "-", "|")
    (false, :mother) => (["\\", "\\"], "-", "|")
  }

  figure = @figure(parent, depth, "{dash.repeat(1 + @rng.below(3))} ")
  margin = " ".repeat(indent)
  own = Stroke {
    ..figure.own,
    text: margin + @pick(corners) + figure.own.text,
    branch: (role, kid),
  }

  spare = List.filled(@rng.below(4) / 3, Stroke { text: "" })
  match role {
    :father => after("{margin} ", figure.above) + [own] + after(margin + bar, figure.below + spare)
    :mother => after(margin + bar, spare + figure.above) + [own] + after("{margin} ", figure.below)
  }
}

fn Pen.figure(edit self, goat: Int?, depth: Int, lead: Str) -> Figure {
  at = goat else return Figure { own: Stroke { text: lead + @pick(["?", "? bought in 2019"]) } }
  if depth == 0 {
    return Figure { own: Stroke { text: lead + @continued(at), goat } }
  }

  name = name_of(at)
  var text: Text = "{lead}G{at} {name}".trim_end()
  var indents = [@rng.below(7), @rng.below(7)]
  if @style.forks_every_goat or @rng.below(3) == 0 {
    text.add(@pick(if @style.is_boxed { [" ┤", "─┤"] } else { [" --+", " -|"] }))
    indents = [text.char_count() - 1; 2]
  }

  above = @branch(at, :father, depth - 1, indents[0])
  below = @branch(at, :mother, depth - 1, indents[1])
  Figure { above, own: Stroke { text, goat, name }, below }
}

fn Pen.chart(edit self, goat: Int) -> List<Stroke> {
  figure = @figure(goat, @style.depth, "")
  var strokes = after(" ".repeat(@rng.below(3)), figure.above + [figure.own] + figure.below)
  if @rng.below(4) == 0 {
    strokes.insert(@rng.below(strokes.size), Stroke { text: " # G99?" })
  }

  if @rng.below(2) == 0 { strokes.push(Stroke { text: "" }) }

  // A chart that nothing continues in needs only a blank line above it.
  heading = "Chart {@chart_name(goat)}{@pick(["", ":"])}"
  is_parent = @family.any(kid => kid.father == goat or kid.mother == goat)
  [Stroke { text: if is_parent { heading } else { @pick([heading, ""]) } }] + strokes
}

// Every goat gets a chart, and the youngest comes first, so that parents aren't always met first.
pub fn draw(family: [Model], style: Style) -> Drawing {
  var pen = Pen { family, style, rng: random.new(style.seed) }
  var drawing = Drawing { files: [], mentions: [], links: [] }
  for file in 0..min(style.file_count, family.size) {
    pen.file = file
    var strokes = List<Stroke>()
    for goat in reverse 0..family.size {
      if goat % style.file_count == file { strokes.append(pen.chart(goat)) }
    }

    line_end = if style.has_windows_line_ends { "\r\n" } else { "\n" }
    text = strokes.map(stroke => stroke.text + line_end).join("")
    drawing.files.push(ChartFile { name: "f{file}", text })
    for at, stroke in strokes {
      goat = stroke.goat else continue
      place = Place { file: "f{file}", line: at + 1 }
      drawing.mentions.push(Mention { tag: "G{goat}", name: stroke.name, place })
      (role, kid) = stroke.branch else continue
      drawing.links.push(Link { child: "G{kid}", role, parent: "G{goat}", place })
    }
  }

  drawing
}
