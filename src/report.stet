// Words the results for people.
import unicode
import ./gaps { Gap, Side }
import ./herd { Herd }
import ./mating { Assessment, Shared }
import ./merge { Id }
import ./planning { SeasonPlan }
import ./season
import ./warnings

fn format_table(headings: [Str], take rows: List<List<Text>>) -> Text {
  rows.insert(0, headings.map(heading => "{heading}"))
  unicode.format_table(rows, [])
}

fn parent_tag(goats: Herd, parent: Id?) -> Text {
  if parent is some(id) { goats.tag(id) } else { "?" }
}

// These are a part of each report, so that they stay with it when it's saved or printed.
fn tags_to_check(goats: Herd) -> Text {
  lines = warnings.find(goats).map(warning => "{warning}\n")
  if lines.is_empty() { "" } else { "\nCheck these tags:\n{lines.join("")}" }
}

pub fn merged_goats(goats: Herd) -> Text {
  var rows = List<List<Text>>(), repeated = 0
  for id, goat in goats.pedigree.goats {
    places = goats.mentions(id).map(mention => "{mention.place}")
    if places.size > 1 { repeated += 1 }
    father = parent_tag(goats, goat.father)
    mother = parent_tag(goats, goat.mother)
    rows.push([goat.tag, goats.name(id), father, mother, places.join(", ")])
  }

  "Read {goats.records.chart_count.with_noun("chart", "charts")} with no conflicts: "
    + "{rows.size.with_noun("goat", "goats")}, {repeated.with_commas()} drawn in several places.\n\n"
    + format_table(["Tag", "Name", "Father", "Mother", "Drawn at"], rows)
    + tags_to_check(goats)
}

fn tag_and_name(goats: Herd, id: Id) -> Text { "{goats.tag(id)} {goats.name(id)}".trim_end() }

fn relation(distance: Int) -> Text {
  match distance {
    0 => "the same goat"
    1 => "parent"
    2 => "grandparent"
    3 => "great-grandparent"
    else => "{distance} generations back"
  }
}

fn shared_row(goats: Herd, shared: Shared) -> List<Text> {
  [
    goats.tag(shared.goat),
    goats.name(shared.goat),
    relation(shared.from_buck),
    relation(shared.from_doe),
  ]
}

fn shared_ancestors(goats: Herd, ancestors: [Shared]) -> Text {
  if ancestors.is_empty() { return "The charts record no shared ancestors.\n" }

  rows = ancestors.map(shared => shared_row(goats, shared))
  "Shared ancestors, nearest first:\n"
    + format_table(["Tag", "Name", "To the buck", "To the doe"], rows)
}

table unknown_parents(no_father: Bool, no_mother: Bool) -> Str {
  true  | true  => "both parents"
  true  | false => "father"
  false | true  => "mother"
  false | false => panic("a gap has an unknown parent")
}

table side_name(side: Side) -> Str {
  :buck => "buck's"
  :doe  => "doe's"
  :both => "both"
}

fn gap_row(goats: Herd, gap: Gap, shows_side: Bool) -> List<Text> {
  var row: List<Text> = [
    goats.tag(gap.goat),
    goats.name(gap.goat),
    unknown_parents(gap.no_father, gap.no_mother),
  ]
  if shows_side { row.push(side_name(gap.side)) }
  row.push("{goats.mentions(gap.goat)[0].place}")
  row
}

fn gap_table(goats: Herd, found: [Gap], shows_side: Bool) -> Text {
  var headings: List<Str> = ["Tag", "Name", "Unknown"]
  if shows_side { headings.push("Side") }
  headings.push("Drawn at")
  "These goats' unknown parents were treated as unrelated, so the true coefficient may be higher:\n"
    + format_table(headings, found.map(gap => gap_row(goats, gap, shows_side)))
}

pub fn assessment(goats: Herd, pair: Assessment) -> Text {
  // No command can word a result that isn't proved right for these goats.
  proved require pair.is_right_for(goats.pedigree)

  "Buck: {tag_and_name(goats, pair.buck)}\n"
    + "Doe:  {tag_and_name(goats, pair.doe)}\n"
    + "Inbreeding coefficient of their kids: {pair.coefficient.rational().with_percentage()}\n"
    + tags_to_check(goats)
    + "\n{shared_ancestors(goats, pair.shared)}"
    + "\n{gap_table(goats, pair.gaps, shows_side: true)}"
}

fn table_if_any(headings: [Str], take rows: List<List<Text>>) -> Text {
  if rows.is_empty() { "" } else { "\n{format_table(headings, rows)}" }
}

fn known_ancestors(goats: Herd, id: Id) -> Text {
  "{planning.known_ancestors(goats.pedigree, id)} of 6 known"
}

fn placed_does(goats: Herd, plan: SeasonPlan) -> Text {
  var rows = List<List<Text>>()
  for at, choice in plan.choices {
    if choice == plan.flock.no_buck() { continue }
    (doe, buck) = (plan.season.does[at], plan.season.bucks[choice].goat)
    rows.push([
      tag_and_name(goats, doe.goat),
      tag_and_name(goats, buck) + if doe.kept_with is none { "" } else { " (kept)" },
      plan.flock.coefficients[at][choice].rational().with_percentage(),
      known_ancestors(goats, doe.goat),
      known_ancestors(goats, buck),
    ])
  }

  table_if_any(["Doe", "Buck", "Coefficient", "Her ancestors", "His ancestors"], rows)
}

fn other_does(goats: Herd, plan: SeasonPlan) -> Text {
  var rows = List<List<Text>>()
  for at, choice in plan.choices {
    if choice != plan.flock.no_buck() { continue }
    least = plan.least_related(at)
    coefficient = plan.flock.coefficients[at][least]
    rows.push([
      tag_and_name(goats, plan.season.does[at].goat),
      if plan.flock.permits(coefficient) { "no room" } else { "over the limit" },
      tag_and_name(goats, plan.season.bucks[least].goat),
      coefficient.rational().with_percentage(),
    ])
  }

  table_if_any(["Not placed", "Why", "Least related buck", "Coefficient"], rows)
}

fn buck_loads(goats: Herd, plan: SeasonPlan) -> Text {
  var rows = List<List<Text>>()
  for at, buck in plan.season.bucks {
    served = plan.choices.count(choice => choice == at)
    rows.push([tag_and_name(goats, buck.goat), "{served} of {buck.capacity}"])
  }

  table_if_any(["Buck", "Does"], rows)
}

pub fn season_plan(goats: Herd, plan: SeasonPlan) -> Text {
  proved require plan.is_right_for(goats.pedigree)
  proved require season.can_breed(goats, plan.season.bucks, plan.season.does)

  placed = plan.placed()
  average =
    planning.average(placed).map(value => "Average coefficient: {value.with_percentage()}\n")
  "Does placed: {placed.size} of {plan.choices.size}\n{average else ""}"
    + tags_to_check(goats)
    + placed_does(goats, plan)
    + other_does(goats, plan)
    + buck_loads(goats, plan)
    + "\n{gap_table(goats, plan.gaps, shows_side: false)}"
}
