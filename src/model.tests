// Draws generated families as charts, and compares what the program finds with slow models that
// share none of its code.
import ./herd { Herd }
import ./mating
import ./records { ChartFile }

// Even goats are bucks and odd ones are does. Each goat's parents come before it.
data Model { father: Int?, mother: Int? }

data Choices { father: u8, mother: u8 }

// There are up to eight goats, as each one with known parents multiplies the model's work by four.
type Plan = List<Choices> where it.size <= 6

fn family_from(plan: Plan) -> List<Model> {
  var family = List.filled(2, Model { father: none, mother: none })
  for choices in plan {
    bucks = (family.size + 1) / 2
    does = family.size / 2
    family.push(Model {
      father: if choices.father % 7 == 6 { none } else { 2 * (Int(choices.father) % bucks) },
      mother: if choices.mother % 7 == 6 { none } else { 2 * (Int(choices.mother) % does) + 1 },
    })
  }

  family
}

// Follows one of a goat's two genes back to where it entered the records. Each bit of `tosses` says
// which of a parent's genes was passed on.
fn origin(family: [Model], tosses: Int, goat: Int, gene: Int) -> (Int, Int) {
  parent =
    (if gene == 0 { family[goat].father } else { family[goat].mother }) else return (goat, gene)
  origin(family, tosses, parent, (tosses >> (2 * (goat - 2) + gene)) & 1)
}

// Counts, among all the ways that genes could be inherited, those in which the kid's two genes are
// copies of the same one. That's the spec's own definition of the coefficient.
fn chance_of_same_gene(family: [Model], buck: Int, doe: Int) -> Text {
  with_kid = family + [Model { father: buck, mother: doe }]
  kid = family.size
  ways = 1 << (2 * (kid - 1))
  var same = 0
  for tosses in 0..ways {
    if origin(with_kid, tosses, kid, 0) == origin(with_kid, tosses, kid, 1) { same += 1 }
  }

  if same == 0 { "0" } else { "{same / same.gcd(ways)}/{ways / same.gcd(ways)}" }
}

fn steps_back(family: [Model], goat: Int?, ancestor: Int) -> Int? {
  at = try goat
  if at == ancestor { return 0 }
  steps = [family[at].father, family[at].mother].filter_map(
    parent => steps_back(family, parent, ancestor)
  )
  (try steps.min()) + 1
}

data Style { depth: Depth, is_boxed: Bool, draws_unknown: Bool, has_bare_arrows: Bool }
type Depth = Int where 1 <= it <= 4

// Returns a goat's drawing in three parts: the lines above it, its label, and the lines below it.
fn draw(family: [Model], goat: Int?, depth: Int, style: Style) -> (List<Text>, Text, List<Text>) {
  at = goat else return ([], "?", [])
  if depth == 0 {
    return ([], if style.has_bare_arrows { "-> {at}" } else { "G{at} -> {at}" }, [])
  }

  (up, bar, down) = if style.is_boxed { ("┌─ ", "│  ", "└─ ") } else { (" /-- ", " | ", " \\-- ") }
  gap = " ".repeat(bar.char_count())
  var above = List<Text>(), below = List<Text>()
  if family[at].father is not none or style.draws_unknown {
    (over, label, under) = draw(family, family[at].father, depth - 1, style)
    above = over.map(line => gap + line) + [up + label] + under.map(line => bar + line)
  }

  if family[at].mother is not none or style.draws_unknown {
    (over, label, under) = draw(family, family[at].mother, depth - 1, style)
    below = over.map(line => bar + line) + [down + label] + under.map(line => gap + line)
  }

  (above, "G{at} Khar", below)
}

// Every goat gets a chart, and the youngest comes first, so that parents aren't always met first.
fn charts_of(family: [Model], style: Style) -> Text {
  var text = ""
  for goat in reverse 0..family.size {
    (above, label, below) = draw(family, goat, style.depth, style)
    text.add("Chart {goat}\n{(above + [label] + below).join("\n")}\n")
  }

  text
}

fn read_text(text: Str) -> Herd { Herd.read([ChartFile { name: "f", text }]) }

test "a family's charts merge back into that family" (plan: Plan, style: Style) {
  family = family_from(plan)
  goats = read_text(charts_of(family, style))
  expect goats.pedigree.goats.size == family.size
  for at, model in family {
    goat = goats.pedigree.goats[goats.pedigree.find("G{at}") else panic("every goat is drawn")]
    expect goat.father.map(id => "{goats.tag(id)}") == model.father.map(id => "G{id}")
    expect goat.mother.map(id => "{goats.tag(id)}") == model.mother.map(id => "G{id}")
  }
}

test "the youngest pair's assessment matches the models" (plan: Plan, style: Style) {
  family = family_from(plan)
  buck = (family.size - 1) / 2 * 2
  doe = family.size / 2 * 2 - 1
  goats = read_text(charts_of(family, style))
  pair = mating.assess_tags(goats, "G{buck}", "G{doe}")
  expect "{pair.coefficient}" == chance_of_same_gene(family, buck, doe)

  var shared = List<Text>(), gaps = List<Text>()
  for at, model in family {
    lines = [steps_back(family, buck, at), steps_back(family, doe, at)]
    side = match lines {
      [none, none] => continue
      [some(from_buck), some(from_doe)] => {
        shared.push("G{at} {from_buck} {from_doe}")
        "both"
      }
      [some(_), none] => "buck"
      else => "doe"
    }

    if model.father is none or model.mother is none {
      gaps.push("G{at} {model.father is none} {model.mother is none} {side}")
    }
  }

  expect pair.shared.map(it => "{goats.tag(it.goat)} {it.from_buck} {it.from_doe}").sorted()
    == shared
  expect pair.gaps
      .map(it => "{goats.tag(it.goat)} {it.no_father} {it.no_mother} {it.side.name}")
      .sorted()
    == gaps
}

test "one more link is refused just when it contradicts the family" (
  plan: Plan,
  a: u8,
  b: u8,
  is_father: Bool,
) {
  family = family_from(plan)
  child = Int(a) % family.size
  parent = Int(b) % family.size
  recorded = if is_father { family[child].father } else { family[child].mother }
  is_wrong = (recorded is some(other) and other != parent)
    or family.any(goat => parent == if is_father { goat.mother } else { goat.father })
    or steps_back(family, parent, child) is not none

  style = Style { depth: 2, is_boxed: false, draws_unknown: true, has_bare_arrows: false }
  extra = if is_father { "/-- G{parent}\nG{child}" } else { "G{child}\n\\-- G{parent}" }
  text = "{charts_of(family, style)}\n{extra}"
  if is_wrong { expect read_text(text) fails _ } else { _ = read_text(text) }
}

test "a damaged chart is read or refused, without a panic" (
  plan: Plan,
  style: Style,
  at: u16,
  choice: u8,
) {
  var chars = charts_of(family_from(plan), style).char_list()
  marks = " \n|/\\?#->G0".char_list()
  position = Int(at) % chars.size
  if marks.get(Int(choice) % (marks.size + 1)) is some(mark) {
    chars[position] = mark
  } else {
    _ = chars.remove(position)
  }

  _ = read_text(chars.map(c => "{c}").join("")) catch _ { return }
}
