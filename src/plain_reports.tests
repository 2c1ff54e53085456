// Words the reports for a generated family, from the family itself, with none of the program's
// code.
import ./drawing { Drawing, name_of }
import ./families { Model, chance_of_same_gene, fraction_text, steps_back }
import ./plain_plans { Choices, best_plan }

// Every character in these tables is one column wide.
fn lined_up(rows: [List<Text>]) -> Text {
  var text = ""
  for row in rows {
    var line = ""
    for column, cell in row {
      width = rows.map(other => other[column].char_count()).max() else panic("there's a heading")
      line.add(cell + " ".repeat(width + 2 - cell.char_count()))
    }

    text.add("{line.trim_end()}\n")
  }

  text
}

fn places_of(drawn: Drawing, goat: Int) -> List<Text> {
  drawn.mentions
    .filter(mention => mention.tag == "G{goat}")
    .map(mention => "{mention.place.file}:{mention.place.line}")
}

fn in_drawn_order(family: [Model], drawn: Drawing) -> List<Int> {
  List
    .filled_by(family.size, goat => Int(goat))
    .sorted_by(goat => drawn.mentions.find_where(mention => mention.tag == "G{goat}") else 0)
}

fn tag_of(goat: Int?) -> Text {
  if goat is some(at) { "G{at}" } else { "?" }
}

pub fn check_report(family: [Model], drawn: Drawing) -> Text {
  var rows: List<List<Text>> = [["Tag", "Name", "Father", "Mother", "Drawn at"]]
  var repeated = 0
  for goat in in_drawn_order(family, drawn) {
    places = places_of(drawn, goat)
    if places.size > 1 { repeated += 1 }
    parents = family[goat]
    rows.push([
      tag_of(goat),
      name_of(goat),
      tag_of(parents.father),
      tag_of(parents.mother),
      places.join(", "),
    ])
  }

  "Read {family.size} charts with no conflicts: {family.size} goats, "
    + "{repeated} drawn in several places.\n\n{lined_up(rows)}"
}

// `chance` is a numerator and a denominator, and is below 1.
pub fn percentage_text(chance: (Int, Int)) -> Text {
  (top, bottom) = chance
  left_over = top * 10_000 % bottom
  hundredths = top * 10_000 / bottom + (if 2 * left_over >= bottom { 1 } else { 0 })
  (whole, tenth, hundredth) = (hundredths / 100, hundredths / 10 % 10, hundredths % 10)
  if left_over > 0 and hundredths == 0 { return "less than 0.01%" }
  if left_over > 0 and hundredths == 10_000 { return "more than 99.99%" }
  if left_over > 0 { return "about {whole}.{tenth}{hundredth}%" }
  if hundredth > 0 { return "{whole}.{tenth}{hundredth}%" }
  if tenth > 0 { "{whole}.{tenth}%" } else { "{whole}%" }
}

const relations: List<Text> = ["the same goat", "parent", "grandparent", "great-grandparent"]

fn relation(steps: Int) -> Text { relations.get(steps) else "{steps} generations back" }

// Each row comes with its distance. Rows at the same distance stay in their order.
fn nearest_first(headings: List<Text>, rows: [(Int, List<Text>)]) -> Text {
  lined_up([headings] + rows.sorted_by(row => row.0).map(row => row.1))
}

fn shared_section(family: [Model], drawn: Drawing, buck: Int, doe: Int) -> Text {
  var rows = List<(Int, List<Text>)>()
  for goat in in_drawn_order(family, drawn) {
    from_buck = steps_back(family, buck, goat) else continue
    from_doe = steps_back(family, doe, goat) else continue
    rows.push(
      (from_buck + from_doe, [tag_of(goat), name_of(goat), relation(from_buck), relation(from_doe)])
    )
  }

  if rows.is_empty() { return "The charts record no shared ancestors.\n" }
  "Shared ancestors, nearest first:\n"
    + nearest_first(["Tag", "Name", "To the buck", "To the doe"], rows)
}

fn lacking(goat: Model) -> Text? {
  match (goat.father, goat.mother) {
    (none, none) => "both parents"
    (none, some(_)) => "father"
    (some(_), none) => "mother"
    (some(_), some(_)) => none
  }
}

fn unknown_section(family: [Model], drawn: Drawing, buck: Int, doe: Int) -> Text {
  var rows = List<(Int, List<Text>)>()
  for goat in in_drawn_order(family, drawn) {
    from_buck = steps_back(family, buck, goat)
    from_doe = steps_back(family, doe, goat)
    distance = [from_buck, from_doe].filter_map(steps => steps).min() else continue
    side = if from_doe is none { "buck's" } else if from_buck is none { "doe's" } else { "both" }
    unknown = lacking(family[goat]) else continue
    rows.push((distance, [tag_of(goat), name_of(goat), unknown, side, places_of(drawn, goat)[0]]))
  }

  "These goats' unknown parents were treated as unrelated, so the true coefficient may be higher:\n"
    + nearest_first(["Tag", "Name", "Unknown", "Side", "Drawn at"], rows)
}

pub fn pair_report(family: [Model], drawn: Drawing, buck: Int, doe: Int) -> Text {
  chance = chance_of_same_gene(family, buck, doe)
  [
    "Buck: G{buck} {name_of(buck)}".trim_end(),
    "Doe:  G{doe} {name_of(doe)}".trim_end(),
    "Inbreeding coefficient of their kids: {fraction_text(chance)} ({percentage_text(chance)})\n",
    shared_section(family, drawn, buck, doe),
    unknown_section(family, drawn, buck, doe),
  ].join("\n")
}

// A season in a generated family. Each buck comes with his number, and the limit is over
// `denominator`. `kept` has the position of the buck that each doe's line names.
pub data Listed { bucks: List<(Int, Int)>, does: List<Int>, limit: Int, kept: Choices }

// Every coefficient in a generated family can be written over this.
pub const denominator = 1 << 14

fn chance_text(top: Int, bottom: Int) -> Text {
  chance = (top / top.gcd(bottom), bottom / top.gcd(bottom))
  "{fraction_text(chance)} ({percentage_text(chance)})"
}

fn label_of(goat: Int) -> Text { "G{goat} {name_of(goat)}".trim_end() }

fn filled_places(family: [Model], goat: Int) -> Text {
  var places = [family[goat].father, family[goat].mother].map(parent => parent)
  for side in 0..2 {
    if places[side] is some(parent) {
      places.extend([family[parent].father, family[parent].mother])
    }
  }

  "{places.count(place => place is not none)} of 6 known"
}

fn season_unknowns(family: [Model], drawn: Drawing, goats: [Int]) -> Text {
  var rows = List<(Int, List<Text>)>()
  for goat in in_drawn_order(family, drawn) {
    distance = goats.filter_map(start => steps_back(family, start, goat)).min() else continue
    unknown = lacking(family[goat]) else continue
    rows.push((distance, [tag_of(goat), name_of(goat), unknown, places_of(drawn, goat)[0]]))
  }

  "These goats' unknown parents were treated as unrelated, so the true coefficient may be higher:\n"
    + nearest_first(["Tag", "Name", "Unknown", "Drawn at"], rows)
}

// Returns none if no allowed plan keeps the pairs.
pub fn plan_report(family: [Model], drawn: Drawing, listed: Listed) -> Text? {
  bucks = listed.bucks.map(buck => buck.0)
  coefficients = listed.does.map(doe => bucks.map(buck => {
    (top, bottom) = chance_of_same_gene(family, buck, doe)
    top * denominator / bottom
  }))

  choices = try best_plan(coefficients, listed.bucks.map(buck => buck.1), listed.limit, listed.kept)

  var placed: List<List<Text>> = [["Doe", "Buck", "Coefficient", "Her ancestors", "His ancestors"]]
  var others: List<List<Text>> = [["Not placed", "Why", "Least related buck", "Coefficient"]]
  var loads: List<List<Text>> = [["Buck", "Does"]], sum = 0
  for at, doe in listed.does {
    row = coefficients[at]
    if choices[at] is some(choice) {
      sum += row[choice]
      placed.push([
        label_of(doe),
        if listed.kept[at] is none {
          label_of(bucks[choice])
        } else {
          "{label_of(bucks[choice])} (kept)"
        },
        chance_text(row[choice], denominator),
        filled_places(family, doe),
        filled_places(family, bucks[choice]),
      ])
    } else {
      why = if row.all(top => top > listed.limit) { "over the limit" } else { "no room" }
      least = row.find_where(top => row.all(other => top <= other)) else panic("there's a buck")
      others.push([
        label_of(doe),
        why,
        label_of(bucks[least]),
        chance_text(row[least], denominator),
      ])
    }
  }

  for at, (buck, number) in listed.bucks {
    loads.push([label_of(buck), "{choices.count(choice => choice == at)} of {number}"])
  }

  count = placed.size - 1
  var summary = "Does placed: {count} of {listed.does.size}\n"
  if count > 0 {
    summary.add("Average coefficient: {chance_text(sum, count * denominator)}\n")
  }

  tables = [placed, others, loads].filter(rows => rows.size > 1).map(rows => lined_up(rows))
  ([summary] + tables + [season_unknowns(family, drawn, bucks + listed.does)]).join("\n")
}
