// Turns chart files into one pedigree, or refuses them.
import ./conflicts
import ./merge { Goat, Id, has_exactly, is_one_for_each_tag }
import ./pedigree { Loop, Pedigree }
import ./problems { Problem, Refused }
import ./records { ChartFile, Link, Mention, Records }

// What the charts say, and the pedigree that says just the same.
pub type Herd {
  pub readonly records: Records,
  pub readonly pedigree: Pedigree,
  mentions_by_tag: Map<Text, List<Mention>>,
}
  claim is_one_for_each_tag(@pedigree.goats, @records.mentions)
  claim has_exactly(@pedigree.goats, @records.links)
  claim conflicts.sexes_agree(@records.links)

pub fn Herd.read(files: [ChartFile]) -> Herd {
  drawn = records.read(files)
  problems.refuse_if_any(
    conflicts.different_parents(drawn.links) + conflicts.different_sexes(drawn.links)
  )

  goats = merge.merge(drawn.mentions, drawn.links)
  merged = Pedigree(goats) catch found {
    fail Refused { problems: describe_loop(found, goats, drawn.links) }
  }

  mentions_by_tag = drawn.mentions.group_by(mention => mention.tag)
  Herd { records: drawn, pedigree: merged, mentions_by_tag }
}

pub fn Herd.tag(self, id: Id) -> Str { @pedigree.goats[id].tag }

// Returns the places where a goat is drawn, of which there's at least one.
pub fn Herd.mentions(self, id: Id) -> [Mention] { @mentions_by_tag[@tag(id)] }

// Returns the first name that a goat is drawn with, or "" if it has none.
pub fn Herd.name(self, id: Id) -> Text {
  @mentions(id).first_where(mention => not mention.name.is_empty())?.name else ""
}

// Any link of a loop could be the wrong one, so each gets a line.
fn describe_loop(found: Loop, goats: [Goat], links: [Link]) -> List<Problem> {
  var first_links = Map<(Text, Text), Link>()
  for link in links {
    _ = first_links.get_or_insert((link.child, link.parent), link)
  }

  tags = found.goats.map(id => goats[id].tag)
  var steps = List<Problem>()
  for at, child in tags {
    link =
      first_links.get((child, tags[(at + 1) % tags.size])) else panic("parents come from links")
    lead = if at == 0 { "{child} is its own ancestor:" } else { "...and" }
    message = "{lead} the {link.role} of {child} is {link.parent}"
    steps.push(Problem { place: link.place, message })
  }

  steps
}
