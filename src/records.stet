// Follows the continuations between charts, and lists all that the charts say, in terms of tags.
import ./branches { Branch, Line, has_known_goat }
import ./chart { Chart }
import ./problems { Place, Problem, refuse_if_any }
import ./row { Label, Role }

pub data ChartFile { name: Text, text: Text }

// One of the places where a goat is drawn.
pub data Mention { tag: Text, name: Text, place: Place }

// Says that `parent`, which is drawn at `place`, is the father or the mother of `child`.
pub data Link { child: Text, role: Role, parent: Text, place: Place }

// The words that follow a goat's tag, or the ? of an unknown one, which has no `tag`.
pub data Caption { tag: Text?, text: Text, place: Place }

pub type Records {
  pub readonly chart_count: Size,
  pub readonly mentions: List<Mention>,
  pub readonly links: List<Link>,
  pub readonly captions: List<Caption>,
}
  claim has_both_ends(@mentions, @links)

pub spec fn is_mentioned(tag: Str, mentions: [Mention]) -> Bool {
  any mention in mentions { mention.tag == tag }
}

pub spec fn has_both_ends(mentions: [Mention], links: [Link]) -> Bool {
  every link in links {
    is_mentioned(link.child, mentions) and is_mentioned(link.parent, mentions)
  }
}

// Whether a label in this file stands for the goat with this tag. A continuation has to lead to a
// chart that starts from that goat. Only a tag that's written out can lead to one in another file,
// or to one with no branch.
pub spec fn stands_for(charts: [Chart], label: Label, file: Str, tag: Str) -> Bool {
  name = label.continuation else return label.tag == tag
  if any own in charts { own.name == name and own.place.file == file } {
    (label.tag is none or label.tag == tag) and any own in charts {
      own.name == name
        and own.place.file == file
        and own.starts_from(tag)
        and (label.tag is not none or not own.tree.branches.is_empty())
    }
  } else {
    label.tag == tag and any other in charts { other.name == name and other.starts_from(tag) }
  }
}

pub spec fn has_goat(charts: [Chart], line: Line, tag: Str) -> Bool {
  line.row.node is some(node) and stands_for(charts, node.label, line.place.file, tag)
}

pub spec fn Mention.is_of(self, line: Line, charts: [Chart]) -> Bool {
  @place == line.place and line.row.node?.label.name == @name and has_goat(charts, line, @tag)
}

pub spec fn Link.is_of(self, branch: Branch, lines: [Line], charts: [Chart]) -> Bool {
  branch.parent < lines.size
    and branch.child < lines.size
    and @role == branch.role
    and @place == lines[branch.parent].place
    and has_goat(charts, lines[branch.parent], @parent)
    and has_goat(charts, lines[branch.child], @child)
}

pub spec fn Mention.is_in(self, drawn: Chart, charts: [Chart]) -> Bool {
  any line in drawn.lines { @is_of(line, charts) }
}

pub spec fn Link.is_in(self, drawn: Chart, charts: [Chart]) -> Bool {
  any branch in drawn.tree.branches { @is_of(branch, drawn.lines, charts) }
}

// Whether each of a chart's known goats has a mention, and each branch from one has a link.
pub spec fn Records.cover(self, drawn: Chart, charts: [Chart]) -> Bool {
  (every line in drawn.lines {
    if has_known_goat(line) {
      any mention in @mentions { mention.is_of(line, charts) }
    }
  })
    and every branch in drawn.tree.branches {
      if drawn.lines.get(branch.parent) is some(line) and has_known_goat(line) {
        any link in @links { link.is_of(branch, drawn.lines, charts) }
      }
    }
}

// Whether every mention and every link comes from one of the charts.
pub spec fn Records.come_from(self, charts: [Chart]) -> Bool {
  (every mention in @mentions {
    any drawn in charts { mention.is_in(drawn, charts) }
  })
    and every link in @links {
      any drawn in charts { link.is_in(drawn, charts) }
    }
}

pub spec fn Records.say_just(self, charts: [Chart]) -> Bool {
  @come_from(charts) and every drawn in charts { @cover(drawn, charts) }
}

// The goat that a chart starts from. With no branch, it may be just a date under the heading.
data Root { tag: Text, has_branch: Bool }

// For each chart's name, the goat that it starts from in each file that has a chart of that name.
type Headings { roots: Map<Text, Map<Text, Root>>, charts: ProofOnly<List<Chart>> }
  claim is_index_of(@roots, @charts)

spec fn is_index_of(roots: Map<Text, Map<Text, Root>>, charts: [Chart]) -> Bool {
  (every name, by_file in roots {
    every file, root in by_file {
      any drawn in charts {
        drawn.name == name
          and drawn.place.file == file
          and drawn.starts_from(root.tag)
          and root.has_branch == not drawn.tree.branches.is_empty()
      }
    }
  })
    and every drawn in charts {
      if drawn.name is some(name) {
        roots.get(name) is some(by_file) and by_file.has(drawn.place.file)
      }
    }
}

fn Headings.new(charts: [Chart]) -> Headings {
  claim identical(result.charts, charts)

  var roots = Map<Text, Map<Text, Root>>()
  for at, each_chart in charts {
    invariant is_index_of(roots, charts[..at])

    name = each_chart.name else continue
    root = Root { tag: each_chart.root_tag(), has_branch: not each_chart.tree.branches.is_empty() }
    roots.get_or_insert(name, Map()).put(each_chart.place.file, root)
  }

  Headings { roots, charts: proof_only(charts) }
}

// Returns the tag of the goat that a label stands for, or none if the goat is unknown. Many herders
// have a chart 2, so a continuation only leads to another file if the tags at both ends match.
fn Headings.resolve(self, label: Label, place: Place) -> Text? {
  claim if succeeds and result is some(tag) { stands_for(@charts, label, place.file, tag) }

  // A continuation never turns a goat into one with another tag, or into an unknown one.
  claim if succeeds and label.tag is not none { result == label.tag }
  claim if succeeds { (result is none) == label.is_unknown() }

  name = label.continuation else return label.tag
  roots = @roots.get(name) else fail Problem { place, message: "there's no chart {name}" }
  if roots.get(place.file) is some(root) {
    if label.tag is some(tag) and tag != root.tag {
      fail Problem { place, message: "chart {name} starts from {root.tag}, and not from {tag}" }
    }

    if label.tag is none and not root.has_branch {
      fail Problem {
        place,
        message: "chart {name} has only {root.tag} and no branch, so write this goat's tag before "
          + "the arrow",
      }
    }

    return root.tag
  }

  tag = label.tag else fail Problem {
    place,
    message: "chart {name} is in another file, so write this goat's tag before the arrow",
  }

  if not roots.any((_, root) => root.tag == tag) {
    fail Problem { place, message: "no chart {name} starts from {tag}" }
  }

  tag
}

// Adds a chart's goats and branches, and returns the problems with its continuations.
fn Records.add(edit self, drawn: Chart, headings: Headings) -> List<Problem> {
  spec charts = headings.charts
  claim (old @mentions).is_prefix_of(@mentions) and (old @links).is_prefix_of(@links)
  claim @chart_count == old @chart_count
  claim every i in (old @mentions).size..@mentions.size { @mentions[i].is_in(drawn, charts) }
  claim every i in (old @links).size..@links.size { @links[i].is_in(drawn, charts) }
  claim if result.is_empty() { @cover(drawn, charts) }

  var tags = Map<Int, Text>(), found = List<Problem>()
  for at, line in drawn.lines {
    invariant every i, tag in tags {
      0 <= i < at and has_goat(charts, drawn.lines[i], tag) and is_mentioned(tag, @mentions)
    }

    invariant if found.is_empty() {
      every i in 0..at {
        if has_known_goat(drawn.lines[i]) {
          tags.has(i) and any mention in @mentions { mention.is_of(drawn.lines[i], charts) }
        }
      }
    }

    node = line.row.node else continue
    resolved = headings.resolve(node.label, line.place) catch problem {
      found.push(problem)
      continue
    }

    tag = resolved else continue
    tags[at] = tag
    @mentions.push(Mention { tag, name: node.label.name, place: line.place })
  }

  if not found.is_empty() { return found }

  for at, branch in drawn.tree.branches {
    invariant every i in 0..at {
      if tags.has(drawn.tree.branches[i].parent) {
        any link in @links { link.is_of(drawn.tree.branches[i], drawn.lines, charts) }
      }
    }

    parent = tags.get(branch.parent) else continue
    child = tags.get(branch.child) else panic("a branch never leads to an unknown goat")
    @links.push(Link { child, role: branch.role, parent, place: drawn.lines[branch.parent].place })
  }

  []
}

fn caption_on(line: Line) -> Caption? {
  label = (try line.row.node).label
  if label.name.is_empty() { return none }
  Caption { tag: label.tag, text: label.name, place: line.place }
}

pub fn Records.new(charts: [Chart]) -> Records {
  claim if succeeds {
    result.chart_count == charts.size and result.say_just(charts)
  }

  headings = Headings(charts)
  captions = charts.flat_map(drawn => drawn.lines.filter_map(caption_on))
  var records = Records { chart_count: charts.size, mentions: [], links: [], captions }
  var found = List<Problem>()
  for at, drawn in charts {
    invariant records.chart_count == charts.size and records.come_from(charts)
    invariant if found.is_empty() {
      every i in 0..at { records.cover(charts[i], charts) }
    }

    found.append(records.add(drawn, headings))
  }

  refuse_if_any(found)
  records
}

pub fn read_charts(files: [ChartFile]) -> List<Chart> {
  var charts = List<Chart>(), found = List<Problem>()
  for file in files {
    charts.append(chart.read_file(file.name, file.text)) catch refused {
      found.extend(refused.problems)
    }
  }

  refuse_if_any(found)
  charts
}

// A chart that couldn't be read would look as if it were missing, so all are read before any
// continuation is followed.
pub fn read(files: [ChartFile]) -> Records {
  claim if succeeds { result.say_just(read_charts(files)) }

  Records(read_charts(files))
}
