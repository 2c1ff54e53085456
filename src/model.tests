// Draws generated families as charts, and compares what the program finds with slow models that
// share none of its code.
import ./drawing { Style, draw }
import ./families { Recipe, chance_of_same_gene, family_from, fraction_text, steps_back }
import ./herd { Herd }
import ./mating
import ./records { ChartFile }

test "every drawn goat and branch is read, at its own line" (recipe: Recipe, style: Style) {
  drawn = draw(family_from(recipe), style)
  found = records.read(drawn.files)
  expect found.mentions == drawn.mentions
  expect found.links == drawn.links
}

test "a family's charts merge back into that family" (recipe: Recipe, style: Style) {
  family = family_from(recipe)
  goats = Herd.read(draw(family, style).files)
  expect goats.pedigree.goats.size == family.size
  for at, model in family {
    goat = goats.pedigree.goats[goats.pedigree.find("G{at}") else panic("every goat is drawn")]
    expect goat.father.map(id => "{goats.tag(id)}") == model.father.map(id => "G{id}")
    expect goat.mother.map(id => "{goats.tag(id)}") == model.mother.map(id => "G{id}")
  }
}

test "the youngest pair's assessment matches the models" (recipe: Recipe, style: Style) {
  family = family_from(recipe)
  buck = (family.size - 1) / 2 * 2
  doe = family.size / 2 * 2 - 1
  goats = Herd.read(draw(family, style).files)
  pair = mating.assess_tags(goats, "G{buck}", "G{doe}")
  expect "{pair.coefficient.rational()}" == fraction_text(chance_of_same_gene(family, buck, doe))

  var shared = List<Text>(), gaps = List<Text>()
  for at, model in family {
    lines = [steps_back(family, buck, at), steps_back(family, doe, at)]
    side = match lines {
      [none, none] => continue
      [some(from_buck), some(from_doe)] => {
        shared.push("G{at} {from_buck} {from_doe}")
        "both"
      }
      [some(_), none] => "buck"
      else => "doe"
    }

    if model.father is none or model.mother is none {
      gaps.push("G{at} {model.father is none} {model.mother is none} {side}")
    }
  }

  expect pair.shared.map(it => "{goats.tag(it.goat)} {it.from_buck} {it.from_doe}").sorted()
    == shared
  expect pair.gaps
      .map(it => "{goats.tag(it.goat)} {it.no_father} {it.no_mother} {it.side.name}")
      .sorted()
    == gaps
}

test "one more link is refused just when it contradicts the family" (
  recipe: Recipe,
  style: Style,
  a: u8,
  b: u8,
  is_father: Bool,
) {
  family = family_from(recipe)
  child = Int(a) % family.size
  parent = Int(b) % family.size
  recorded = if is_father { family[child].father } else { family[child].mother }
  is_wrong = (recorded is some(other) and other != parent)
    or family.any(goat => parent == if is_father { goat.mother } else { goat.father })
    or steps_back(family, parent, child) is not none

  extra = if is_father { "/-- G{parent}\nG{child}" } else { "G{child}\n\\-- G{parent}" }
  files = draw(family, style).files + [ChartFile { name: "extra", text: extra }]
  if is_wrong { expect Herd.read(files) fails _ } else { _ = Herd.read(files) }
}
