import random
import ./drawing { Style, draw }
import ./families { Recipe, family_from }
import ./records { ChartFile }

fn warnings_for(first: Str, second: Str) -> List<Text> {
  goats = Herd.read([ChartFile { name: "a", text: first }, ChartFile { name: "b", text: second }])
  find(goats).map(problem => "{problem}")
}

test "tags that differ only in case, punctuation or leading zeros" {
  tag = each("mn-10", "MN10", "MN/10", "MN-0010")
  expect warnings_for("MN-10", tag)
    == ["b:1: {tag} looks like MN-10 at a:1, but they count as two goats"]
}

test "tags that differ only in their alphabet" {
  expect warnings_for("XO-7", "ХО-7") == [
    "b:1: ХО-7 looks like XO-7 at a:1 (they differ in Cyrillic and Latin letters), but they count as two goats",
  ]
}

test "a letter that's typed for a digit" {
  tag = each("MN-1O1", "MN-l01")
  expect warnings_for("MN-101", tag) == [
    "b:1: {tag} looks like MN-101 at a:1 (one has a letter for a digit), but they count as two goats",
  ]
}

test "the alphabet is blamed in any case, but not if both tags are Cyrillic" {
  expect warnings_for("xo-7", "хо-7")[0].contains("they differ in Cyrillic and Latin letters")
  expect warnings_for("У-7", "Ү-7")
    == ["b:1: Ү-7 looks like У-7 at a:1, but they count as two goats"]
}

// The characters of each group are easily typed or read for each other, in either case.
const twins: List<Text> = [
  "0OО０", "1IІL１", "3З", "7７᠗", "AАＡ", "BВ", "CС", "EЕ", "HНҺ", "JЈ", "KК", "MМ", "PР", "SЅ",
  "TТ", "XХ", "YУҮ",
]

fn in_either_case(group: Str) -> List<Char> { (group + unicode.lower(group)).char_list() }

test "any character's twin gets one warning, wherever it is in a tag" {
  chars = in_either_case(twins[each(0..twins.size)])
  (before, after) =
    each(("", "5"), ("N-", "5"), ("N-5", "5"), ("N5", ""), ("N", "N-5"), ("N", "-5"))
  for a in chars {
    for b in chars {
      (first, second) = ("{before}{a}{after}", "{before}{b}{after}")
      expect (first, second, warnings_for(first, second).size)
        == (first, second, if a == b { 0 } else { 1 })
    }
  }
}

test "tags get one warning, however many of their characters are twins" (seed: u64) {
  var rng = random.new(seed), first = "5", second = "5"
  for _ in 0..1 + rng.below(8) {
    chars = in_either_case(twins[rng.below(twins.size)])
    first.push_char(chars[rng.below(chars.size)])
    second.push_char(chars[rng.below(chars.size)])
  }

  expect (first, second, warnings_for(first, second).size) == (first, second, Int(first != second))
}

test "tags that are plainly different" {
  (first, second) =
    each(("MN-10", "MN-1"), ("MN-10", "MN-100"), ("1-12", "11-2"), ("A0", "0A"), ("MO7", "M7"))
  expect warnings_for(first, second).is_empty()
}

test "each other name for a tag is reported once" {
  expect warnings_for("A1\n\nA1 Хар", "A1 ХАР\n\nA1 Бор\n\nA1 Бор")
    == ["b:3: A1 is Бор here and Хар at a:3, but they count as one goat"]
}

fn only_in_name(place: Str, tag: Str) -> Text {
  "{place}: {tag} is only in a name or remark here, so it isn't read as that goat"
}

// Returns the tag or the ? on a generated line, and where it ends.
fn goat_on(line: Str) -> (Str, Int)? {
  if line.has('#') { return none }
  start = try line.find_in(ascii_set("G?"))
  end = line.skip(start + 1, ascii_set("0123456789"))
  (line[start..end], end)
}

// What may be typed around a tag, and whether it's then still a word.
const surroundings: List<(Text, Text, Bool)> = [
  (" ", "", true),
  ("\u{a0}", ",", true),
  (" (", "?)", true),
  (" «", "».", true),
  (" #", "_", true),
  (" x", "", false),
  (" ", "ын", false),
  (" ", "0", false),
  (" 1.", "", false),
  (" ", "/G0", false),
]

test "other goats' tags in names and remarks get just their warnings, and change no parent" (
  recipe: Recipe,
  style: Style,
) {
  family = family_from(recipe)
  plain = draw(family, style).files
  var rng = random.new(style.seed), files = List<ChartFile>(), expected = List<Text>()
  for file in plain {
    var lines = file.text.lines().map(line => "{line}")
    for at, line in file.text.lines() {
      (own, end) = goat_on(line) else continue
      var words = ""
      for _ in 0..rng.below(4) {
        goat = rng.below(family.size + 1)
        (before, after, is_word) = surroundings[rng.below(surroundings.size)]
        words.add("{before}G{goat}{after}")
        if is_word and goat < family.size and "G{goat}" != own {
          expected.push_unique(only_in_name("{file.name}:{at + 1}", "G{goat}"))
        }
      }

      lines[at].insert(end, words)
    }

    files.push(ChartFile { name: file.name, text: lines.join("\n") })
  }

  goats = Herd.read(files)
  renamed = different_names(goats).map(problem => "{problem}")
  expect find(goats).map(problem => "{problem}") == renamed + expected
  expect goats.pedigree.goats == Herd.read(plain).pedigree.goats
}

test "a tag that ends in a mark is found too" {
  tag = "S1{each(".", "/", "_")}"
  expect warnings_for("A1 or {tag}", tag) == [only_in_name("a:1", tag)]
}

test "comments, chart names and other spellings of a tag get no warning" {
  text = each("# S1\nA1", "/-- A2 -> S1\nA1\nChart S1\nA2", "A1 s1 S-1")
  expect warnings_for(text, "S1").is_empty()
}
