// Turns chart files into one pedigree, or refuses them.
import ./conflicts
import ./merge { Goat, Id, has_exactly, is_one_for_each_tag }
import ./pedigree { Loop, Pedigree }
import ./problems { Problem, Refused }
import ./records { ChartFile, Link, Mention, Records }

// What the charts say, and the pedigree that says just the same.
pub type Herd {
  pub readonly records: Records,
  pub readonly pedigree: Pedigree,
  mentions_by_tag: Map<Text, List<Mention>>,
}
  claim is_one_for_each_tag(@pedigree.goats, @records.mentions)
  claim has_exactly(@pedigree.goats, @records.links)
  claim conflicts.parents_agree(@records.links) and conflicts.sexes_agree(@records.links)

// Whether these are some of the links, and each one's parent is the next one's child, in a circle.
pub spec fn is_loop_in(steps: [Link], links: [Link]) -> Bool {
  not steps.is_empty()
    and (every step in steps { links.has(step) })
    and (every i in 1..steps.size { steps[i - 1].parent == steps[i].child })
    and steps[steps.size - 1].parent == steps[0].child
}

// Whether the problems are all real conflicts, or else are at the links of a real loop.
pub spec fn is_justified(refused: Refused, links: [Link]) -> Bool {
  if conflicts.parents_agree(links) and conflicts.sexes_agree(links) {
    any steps: List<Link> { is_loop_in(steps, links) and are_at(refused.problems, steps) }
  } else {
    not refused.problems.is_empty()
      and every problem in refused.problems { conflicts.is_real(problem, links) }
  }
}

pub spec fn are_at(found: [Problem], steps: [Link]) -> Bool {
  found.size == steps.size and every i in 0..steps.size { found[i].place == steps[i].place }
}

pub fn Herd.read(files: [ChartFile]) -> Herd {
  claim if succeeds { result.records.say_just(records.read_charts(files)) }
  claim if fails refused {
    if records.read(files) returns drawn { is_justified(refused, drawn.links) }
  }

  drawn = records.read(files)
  problems.refuse_if_any(
    conflicts.different_parents(drawn.links) + conflicts.different_sexes(drawn.links)
  )

  goats = merge.merge(drawn.mentions, drawn.links)
  merged = Pedigree(goats) catch found {
    fail Refused { problems: describe_loop(links_of(found, goats, drawn.links)) }
  }

  mentions_by_tag = drawn.mentions.group_by(mention => mention.tag)
  Herd { records: drawn, pedigree: merged, mentions_by_tag }
}

pub fn Herd.tag(self, id: Id) -> Str { @pedigree.goats[id].tag }

pub fn Herd.has_tag(self, tag: Str) -> Bool { @mentions_by_tag.has(tag) }

// Returns the places where a goat is drawn, of which there's at least one.
pub fn Herd.mentions(self, id: Id) -> [Mention] { @mentions_by_tag[@tag(id)] }

// Returns the first name that a goat is drawn with, or "" if it has none.
pub fn Herd.name(self, id: Id) -> Text {
  @mentions(id).first_where(mention => not mention.name.is_empty())?.name else ""
}

// Returns the first link that's drawn for each step of a loop.
fn links_of(found: Loop, goats: [Goat], links: [Link]) -> List<Link> {
  proved require found.is_in(goats)
  claim is_loop_in(result, links)

  var first_links = Map<(Text, Text), Link>()
  for link in links {
    invariant every key, first in first_links {
      links.has(first) and key == (first.child, first.parent)
    }

    _ = first_links.get_or_insert((link.child, link.parent), link)
  }

  tags = found.goats.map(id => goats[id].tag)
  var steps = List<Link>()
  for at, child in tags {
    invariant steps.size == at
    invariant every i in 0..at {
      links.has(steps[i])
        and steps[i].child == tags[i]
        and steps[i].parent == tags[if i + 1 < tags.size { i + 1 } else { 0 }]
    }

    parent = tags.get(at + 1) else tags[0]
    steps.push(first_links.get((child, parent)) else panic("parents come from links"))
  }

  steps
}

// Any link of a loop could be the wrong one, so each gets a line.
fn describe_loop(steps: [Link]) -> List<Problem> {
  claim are_at(result, steps)

  var found = List<Problem>()
  for at, link in steps {
    lead = if at == 0 { "{link.child} is its own ancestor:" } else { "...and" }
    message = "{lead} the {link.role} of {link.child} is {link.parent}"
    found.push(Problem { place: link.place, message })
  }

  found
}
