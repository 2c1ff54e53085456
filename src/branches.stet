// Follows the branches of one drawing, to find whose parent each goat is.
import ./problems { Place, Problem }
import ./row { Label, Node, Role, Row }

// How many columns to the right of a goat's fork its branches may be. The shortest line with a
// fork, such as `┌─1┤`, moves three columns on, so a larger number would let a lost line through.
const fork_slack = 2

pub data Line { place: Place, row: Row }

// Says that the goat on one line is the father or the mother of the goat on another. Both numbers
// are positions in the drawing's lines.
pub data Branch { parent: Size, role: Role, child: Size }

pub data Tree { root: Size, branches: List<Branch> }

pub spec fn is_root(line: Line) -> Bool { line.row.node is some(node) and node.role is none }

pub spec fn has_corner(line: Line) -> Bool { line.row.node is some(node) and node.role is not none }

pub spec fn has_known_goat(line: Line) -> Bool {
  line.row.node is some(node)
    and (node.label.tag is not none or node.label.continuation is not none)
}

pub spec fn is_between(at: Int, a: Int, b: Int) -> Bool { a < at < b or b < at < a }

// Whether bars run from a corner in this column, down from a father or up from a mother, and end at
// the goat on the line `child`.
pub spec fn leads_to(lines: [Line], start: Int, column: Int, role: Role, child: Int) -> Bool {
  0 <= start < lines.size
    and 0 <= child < lines.size
    and (if role is :father { start < child } else { child < start })
    and (every at in 0..lines.size {
      if is_between(at, start, child) { lines[at].row.bars.has(column) }
    })
    and not lines[child].row.bars.has(column)
    and lines[child].row.node is some(kid)
    and (kid.column < column or (kid.column == column and kid.role is none))
}

pub spec fn is_far_from_fork(column: Int, kid: Line) -> Bool {
  kid.row.node is some(node) and node.fork_end is some(fork_end) and column > fork_end + 2
}

pub spec fn Branch.is_drawn_in(self, lines: [Line]) -> Bool {
  @parent < lines.size
    and lines[@parent].row.node is some(corner)
    and corner.role == @role
    and leads_to(lines, @parent, corner.column, @role, @child)
    and not is_far_from_fork(corner.column, lines[@child])
    and has_known_goat(lines[@child])
}

pub spec fn Branch.has_bar(self, lines: [Line], at: Int, column: Int) -> Bool {
  is_between(at, @parent, @child) and lines.get(@parent)?.row.node?.column == column
}

pub spec fn use_every_bar(branches: [Branch], lines: [Line]) -> Bool {
  every at in 0..lines.size {
    every column in lines[at].row.bars {
      any branch in branches { branch.has_bar(lines, at, column) }
    }
  }
}

// Whether the tree accounts for every goat and every bar of the drawing, and has nothing else.
pub spec fn Tree.is_drawn_in(self, lines: [Line]) -> Bool {
  @root < lines.size
    and (every at in 0..lines.size { is_root(lines[at]) == (at == @root) })
    and (every branch in @branches { branch.is_drawn_in(lines) })
    and (every at in 0..lines.size {
      if has_corner(lines[at]) {
        any branch in @branches { branch.parent == at }
      }
    })
    and @branches.all_distinct(branch => branch.parent)
    and @branches.all_distinct(branch => (branch.child, branch.role))
    and use_every_bar(@branches, lines)
}

// Follows a branch from its corner along its bars, down from a father and up from a mother. Returns
// the line of the goat that it reaches, or none if it breaks off.
fn follow(lines: [Line], start: Size, column: Int, role: Role) -> Size? {
  require start < lines.size
  claim if result is some(child) { leads_to(lines, start, column, role, child) }
  claim every child in 0..lines.size {
    if leads_to(lines, start, column, role, child) { result == child }
  }

  step = if role is :father { 1 } else { -1 }
  var at = start + step
  while 0 <= at < lines.size and lines[at].row.bars.has(column) { at += step }

  node = try (try lines.get(at)).row.node
  if starts_left_of(node, column) { at } else { none }
}

// A branch can meet a goat at its label or to the right of that, but not at its corner.
fn starts_left_of(node: Node, column: Int) -> Bool {
  if node.role is none { node.column <= column } else { node.column < column }
}

fn problem_at(line: Line, message: Str) -> Problem { Problem { place: line.place, message } }

fn find_root(lines: [Line]) -> Size {
  require not lines.is_empty()
  claim if succeeds {
    result < lines.size and every at in 0..lines.size { is_root(lines[at]) == (at == result) }
  }

  claim if fails {
    every root in 0..lines.size {
      any at in 0..lines.size { is_root(lines[at]) != (at == root) }
    }
  }

  var root: Size? = none
  for at, line in lines {
    invariant if root is some(found) { found < at }
    invariant every i in 0..at { is_root(lines[i]) == (root == i) }

    if line.row.node is not some(Node { role: none, .. }) { continue }
    if root is not none {
      fail problem_at(
        line,
        "this goat is on no branch; draw its corner, or start a new chart with a blank line",
      )
    }

    root = at
  }

  root else fail problem_at(
    lines[0],
    "every goat in this chart is on a branch, so it has none to start from; a blank line ends a chart",
  )
}

pub fn label_at(lines: [Line], at: Size) -> Label {
  (lines[at].row.node else panic("a tree only names lines that have a goat")).label
}

// A bar that's left over is often all that shows that a parent's line was lost.
fn check_bars(lines: [Line], branches: [Branch]) {
  claim succeeds == use_every_bar(branches, lines)

  var used_bars = Set<(Int, Int)>()
  for done, branch in branches {
    invariant every at: Int {
      every column: Int {
        used_bars.has((at, column)) == any i in 0..done { branches[i].has_bar(lines, at, column) }
      }
    }

    corner = lines[branch.parent].row.node else panic("a branch starts at a goat")
    spec before = used_bars
    first = min(branch.parent, branch.child) + 1
    for at in first..max(branch.parent, branch.child) {
      invariant every i: Int {
        every column: Int {
          used_bars.has((i, column))
            == (before.has((i, column)) or (first <= i < at and column == corner.column))
        }
      }

      used_bars.add((at, corner.column))
    }
  }

  for at, line in lines {
    for column in line.row.bars {
      if not used_bars.has((at, column)) {
        fail problem_at(line, "the bar in column {column + 1} belongs to no branch")
      }
    }
  }
}

// Fails with the first problem, since one slip in a drawing tends to break several branches.
pub fn trace(lines: [Line]) -> Tree {
  require not lines.is_empty()
  claim if succeeds { result.is_drawn_in(lines) }

  // A drawing is only refused if there's no way to read it.
  claim if fails {
    every tree: Tree { not tree.is_drawn_in(lines) }
  }

  root = find_root(lines)
  var branches = List<Branch>(), parent_lines = Map<(Int, Role), Int>()
  for parent, line in lines {
    invariant every branch in branches { branch.parent < parent and branch.is_drawn_in(lines) }
    invariant every at in 0..parent {
      if has_corner(lines[at]) {
        any branch in branches { branch.parent == at }
      }
    }

    invariant branches.all_distinct(branch => branch.parent)
    invariant branches.all_distinct(branch => (branch.child, branch.role))
    invariant every branch in branches { parent_lines.has((branch.child, branch.role)) }
    invariant every key, _ in parent_lines {
      any branch in branches { branch.child == key.0 and branch.role == key.1 }
    }

    some(Node { column, role: some(role), .. }) = line.row.node else continue
    child = follow(lines, parent, column, role) else {
      direction = if role is :father { "down" } else { "up" }
      fail problem_at(
        line,
        "this {role}'s branch doesn't lead {direction} to a goat; check the bars in column {column + 1}",
      )
    }

    if lines[child].row.node?.fork_end is some(fork_end) and column > fork_end + fork_slack {
      fail problem_at(
        line,
        "this {role}'s branch is in column {column + 1}, but its kid's fork ends in column "
          + "{fork_end + 1}; a goat's line may be missing",
      )
    }

    if label_at(lines, child).is_unknown() {
      fail problem_at(
        lines[child],
        "a goat marked ? can't have parents; make up a tag for it, and use that in every chart",
      )
    }

    if parent_lines.get((child, role)) is some(other) {
      fail problem_at(line, "this is a second {role} for one goat; the first is on line {other}")
    }

    parent_lines[(child, role)] = line.place.line
    branches.push(Branch { parent, role, child })
  }

  check_bars(lines, branches)
  Tree { root, branches }
}
