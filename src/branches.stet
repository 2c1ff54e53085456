// Follows the branches of one drawing, to find whose parent each goat is.
import ./problems { Place, Problem }
import ./row { Label, Node, Role, Row }

pub data Line { place: Place, row: Row }

// Says that the goat on one line is the father or the mother of the goat on another. Both numbers
// are positions in the drawing's lines.
pub data Branch { parent: Size, role: Role, child: Size }

pub data Tree { root: Size, branches: List<Branch> }

// Follows a branch from its corner along its bars, down from a father and up from a mother. Returns
// the line of the goat that it reaches, or none if it breaks off.
fn follow(lines: [Line], start: Size, column: Int, role: Role) -> Size? {
  require start < lines.size
  claim if result is some(child) {
    child < lines.size
      and (if role is :father { start < child } else { child < start })
      and (lines[child].row.node is some(node) and starts_left_of(node, column))
      and every at in min(start, child) + 1..max(start, child) { lines[at].row.bars.has(column) }
  }

  step = if role is :father { 1 } else { -1 }
  var at = start + step
  while 0 <= at < lines.size and lines[at].row.bars.has(column) { at += step }

  node = try (try lines.get(at)).row.node
  if starts_left_of(node, column) { at } else { none }
}

// A branch can meet a goat at its label or to the right of that, but not at its corner.
fn starts_left_of(node: Node, column: Int) -> Bool {
  if node.role is none { node.column <= column } else { node.column < column }
}

fn problem_at(line: Line, message: Str) -> Problem { Problem { place: line.place, message } }

fn find_root(lines: [Line]) -> Size {
  require not lines.is_empty()

  var root: Size? = none
  for at, line in lines {
    if line.row.node is not some(Node { role: none, .. }) { continue }
    if root is not none {
      fail problem_at(
        line,
        "this goat is on no branch; draw its corner, or start a new chart with a blank line",
      )
    }

    root = at
  }

  root else fail problem_at(
    lines[0],
    "every goat in this chart is on a branch, so it has none to start from; a blank line ends a chart",
  )
}

pub fn label_at(lines: [Line], at: Size) -> Label {
  (lines[at].row.node else panic("a tree only names lines that have a goat")).label
}

// Fails with the first problem, since one slip in a drawing tends to break several branches.
pub fn trace(lines: [Line]) -> Tree {
  require not lines.is_empty()

  root = find_root(lines)
  var branches = List<Branch>(), parent_lines = Map<(Int, Role), Int>()
  var used_bars = Set<(Int, Int)>()
  for parent, line in lines {
    some(Node { column, role: some(role), .. }) = line.row.node else continue
    child = follow(lines, parent, column, role) else {
      direction = if role is :father { "down" } else { "up" }
      fail problem_at(
        line,
        "this {role}'s branch doesn't lead {direction} to a goat; check the bars in column {column + 1}",
      )
    }

    if label_at(lines, child).is_unknown() {
      fail problem_at(
        lines[child],
        "a goat marked ? can't have parents; make up a tag for it, and use that in every chart",
      )
    }

    if parent_lines.get((child, role)) is some(other) {
      fail problem_at(line, "this is a second {role} for one goat; the first is on line {other}")
    }

    parent_lines[(child, role)] = line.place.line
    for at in min(parent, child) + 1..max(parent, child) { used_bars.add((at, column)) }
    branches.push(Branch { parent, role, child })
  }

  // A bar that's left over is often all that shows that a parent's line was lost.
  for at, line in lines {
    for column in line.row.bars {
      if not used_bars.has((at, column)) {
        fail problem_at(line, "the bar in column {column + 1} belongs to no branch")
      }
    }
  }

  Tree { root, branches }
}
