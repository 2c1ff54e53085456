// Words the results for people.
import unicode
import ./herd { Herd }
import ./merge { Id }

fn format_table(headings: [Str], take rows: List<List<Text>>) -> Text {
  rows.insert(0, headings.map(heading => "{heading}"))
  unicode.format_table(rows, [])
}

fn parent_tag(goats: Herd, parent: Id?) -> Text {
  if parent is some(id) { goats.tag(id) } else { "?" }
}

pub fn merged_goats(goats: Herd) -> Text {
  var rows = List<List<Text>>(), repeated = 0
  for id, goat in goats.pedigree.goats {
    places = goats.mentions(id).map(mention => "{mention.place}")
    if places.size > 1 { repeated += 1 }
    father = parent_tag(goats, goat.father)
    mother = parent_tag(goats, goat.mother)
    rows.push([goat.tag, goats.name(id), father, mother, places.join(", ")])
  }

  "Read {goats.records.chart_count.with_noun("chart", "charts")} with no conflicts: "
    + "{rows.size.with_noun("goat", "goats")}, {repeated.with_commas()} drawn in several places.\n\n"
    + format_table(["Tag", "Name", "Father", "Mother", "Drawn at"], rows)
}
