// Words the results for people.
import unicode
import ./herd { Herd }
import ./mating { Assessment, Gap, Shared, Side }
import ./merge { Id }
import ./warnings

fn format_table(headings: [Str], take rows: List<List<Text>>) -> Text {
  rows.insert(0, headings.map(heading => "{heading}"))
  unicode.format_table(rows, [])
}

fn parent_tag(goats: Herd, parent: Id?) -> Text {
  if parent is some(id) { goats.tag(id) } else { "?" }
}

// These are a part of each report, so that they stay with it when it's saved or printed.
fn tags_to_check(goats: Herd) -> Text {
  lines = warnings.find(goats).map(warning => "{warning}\n")
  if lines.is_empty() { "" } else { "\nCheck these tags:\n{lines.join("")}" }
}

pub fn merged_goats(goats: Herd) -> Text {
  var rows = List<List<Text>>(), repeated = 0
  for id, goat in goats.pedigree.goats {
    places = goats.mentions(id).map(mention => "{mention.place}")
    if places.size > 1 { repeated += 1 }
    father = parent_tag(goats, goat.father)
    mother = parent_tag(goats, goat.mother)
    rows.push([goat.tag, goats.name(id), father, mother, places.join(", ")])
  }

  "Read {goats.records.chart_count.with_noun("chart", "charts")} with no conflicts: "
    + "{rows.size.with_noun("goat", "goats")}, {repeated.with_commas()} drawn in several places.\n\n"
    + format_table(["Tag", "Name", "Father", "Mother", "Drawn at"], rows)
    + tags_to_check(goats)
}

fn tag_and_name(goats: Herd, id: Id) -> Text { "{goats.tag(id)} {goats.name(id)}".trim_end() }

fn relation(distance: Int) -> Text {
  match distance {
    0 => "the same goat"
    1 => "parent"
    2 => "grandparent"
    3 => "great-grandparent"
    else => "{distance} generations back"
  }
}

fn shared_row(goats: Herd, shared: Shared) -> List<Text> {
  [
    goats.tag(shared.goat),
    goats.name(shared.goat),
    relation(shared.from_buck),
    relation(shared.from_doe),
  ]
}

fn shared_ancestors(goats: Herd, ancestors: [Shared]) -> Text {
  if ancestors.is_empty() { return "The charts record no shared ancestors.\n" }

  rows = ancestors.map(shared => shared_row(goats, shared))
  "Shared ancestors, nearest first:\n"
    + format_table(["Tag", "Name", "To the buck", "To the doe"], rows)
}

table unknown_parents(no_father: Bool, no_mother: Bool) -> Str {
  true  | true  => "both parents"
  true  | false => "father"
  false | true  => "mother"
  false | false => panic("a gap has an unknown parent")
}

table side_name(side: Side) -> Str {
  :buck => "buck's"
  :doe  => "doe's"
  :both => "both"
}

fn gap_row(goats: Herd, gap: Gap) -> List<Text> {
  [
    goats.tag(gap.goat),
    goats.name(gap.goat),
    unknown_parents(gap.no_father, gap.no_mother),
    side_name(gap.side),
    "{goats.mentions(gap.goat)[0].place}",
  ]
}

fn assumptions(goats: Herd, gaps: [Gap]) -> Text {
  "These goats' unknown parents were treated as unrelated, so the true coefficient may be higher:\n"
    + format_table(
      ["Tag", "Name", "Unknown", "Side", "Drawn at"],
      gaps.map(gap => gap_row(goats, gap)),
    )
}

pub fn assessment(goats: Herd, pair: Assessment) -> Text {
  // No command can word a result that isn't proved right for these goats.
  proved require pair.is_right_for(goats.pedigree)

  "Buck: {tag_and_name(goats, pair.buck)}\n"
    + "Doe:  {tag_and_name(goats, pair.doe)}\n"
    + "Inbreeding coefficient of their kids: {pair.coefficient} ({pair.coefficient.percentage()})\n"
    + tags_to_check(goats)
    + "\n{shared_ancestors(goats, pair.shared)}"
    + "\n{assumptions(goats, pair.gaps)}"
}
