// Follows the continuations between charts, and lists all that the charts say, in terms of tags.
import ./chart { Chart }
import ./problems { Place, Problem, refuse_if_any }
import ./row { Label, Role }

pub data ChartFile { name: Text, text: Text }

// One of the places where a goat is drawn.
pub data Mention { tag: Text, name: Text, place: Place }

// Says that `parent`, which is drawn at `place`, is the father or the mother of `child`.
pub data Link { child: Text, role: Role, parent: Text, place: Place }

pub data Records { chart_count: Size, mentions: List<Mention>, links: List<Link> }

// For each chart's name, the tag that it starts from in each file that has a chart of that name.
type Headings { roots: Map<Text, Map<Text, Text>> }

fn Headings.new(charts: [Chart]) -> Headings {
  var roots = Map<Text, Map<Text, Text>>()
  for each_chart in charts {
    name = each_chart.name else continue
    roots.get_or_insert(name, Map()).put(each_chart.place.file, each_chart.root_tag())
  }

  Headings { roots }
}

// Returns the tag of the goat that a label stands for, or none if the goat is unknown. Many herders
// have a chart 2, so a continuation only leads to another file if the tags at both ends match.
fn Headings.resolve(self, label: Label, place: Place) -> Text? {
  // A continuation never turns a goat into one with another tag, or into an unknown one.
  claim if succeeds and label.tag is not none { result == label.tag }
  claim if succeeds { (result is none) == label.is_unknown() }

  name = label.continuation else return label.tag
  roots = @roots.get(name) else fail Problem { place, message: "there's no chart {name}" }
  if roots.get(place.file) is some(root) {
    if label.tag is some(tag) and tag != root {
      fail Problem { place, message: "chart {name} starts from {root}, and not from {tag}" }
    }

    return root
  }

  tag = label.tag else fail Problem {
    place,
    message: "chart {name} is in another file, so write this goat's tag before the arrow",
  }

  if not roots.any((_, root) => root == tag) {
    fail Problem { place, message: "no chart {name} starts from {tag}" }
  }

  tag
}

// Adds a chart's goats and branches, and returns the problems with its continuations.
fn Records.add(edit self, drawn: Chart, headings: Headings) -> List<Problem> {
  var tags = Map<Int, Text>(), found = List<Problem>()
  for at, line in drawn.lines {
    node = line.row.node else continue
    resolved = headings.resolve(node.label, line.place) catch problem {
      found.push(problem)
      continue
    }

    tag = resolved else continue
    tags[at] = tag
    @mentions.push(Mention { tag, name: node.label.name, place: line.place })
  }

  if not found.is_empty() { return found }

  for branch in drawn.tree.branches {
    parent = tags.get(branch.parent) else continue
    child = tags.get(branch.child) else panic("a branch never leads to an unknown goat")
    @links.push(Link { child, role: branch.role, parent, place: drawn.lines[branch.parent].place })
  }

  []
}

pub fn read(files: [ChartFile]) -> Records {
  var charts = List<Chart>(), found = List<Problem>()
  for file in files {
    charts.append(chart.read_file(file.name, file.text)) catch refused {
      found.extend(refused.problems)
    }
  }

  // A chart that couldn't be read would look as if it were missing, so this comes first.
  refuse_if_any(found)

  headings = Headings(charts)
  var records = Records { chart_count: charts.size, mentions: [], links: [] }
  for drawn in charts { found.append(records.add(drawn, headings)) }

  refuse_if_any(found)
  records
}
