// Finds what may be mistyped or misplaced tags. They never change what's merged, but such a slip
// can hide a shared ancestor or invent one, and nothing else would show it.
import unicode
import ./herd { Herd }
import ./merge { Id }
import ./problems { Problem }
import ./row

// Cyrillic capitals, and the Latin ones that look the same.
const cyrillic = "АВЕКМНОРСТУХҮІҺЅЈ"
const latin = "ABEKMHOPCTYXYIHSJ"

fn as_latin(c: Char) -> Char {
  if cyrillic.char_list().find(c) is some(at) { Char(latin[at]) } else { c }
}

// Returns a tag in capitals, with Latin letters and Western digits wherever they can stand in.
fn plain_form(tag: Str) -> Text {
  var plain = ""
  for c in unicode.upper(unicode.nfkc(tag)).chars {
    if unicode.digit_value(c) is some(digit) {
      plain.add_int(digit)
    } else {
      plain.push_char(as_latin(c))
    }
  }

  plain
}

// Returns a tag's runs of letters and of digits, whatever their case, alphabet and leading zeros.
fn runs_of(tag: Str) -> List<Text> {
  var runs = List<Text>()
  for part in unicode.split_where(plain_form(tag), c => c is '-' | '/' | '.' | '_') {
    for chars in part.char_list().chunks_by(unicode.is_digit) {
      var run = ""
      for c in chars {
        if c != '0' or not run.is_empty() { run.push_char(c) }
      }

      runs.push(run)
    }
  }

  runs
}

// Returns a tag with a digit for each letter that looks like one. This isn't a part of `runs_of`,
// where the O of MO7 would be dropped as a leading zero.
fn shape_of(tag: Str) -> Text {
  plain_form(tag).replace("I", "1").replace("L", "1").replace("O", "0").replace("З", "3")
}

fn is_cyrillic(c: Char) -> Bool { unicode.script(c) is :cyrillic }

// Points out a difference between two tags that's hard to see.
fn hint_for(a: Str, b: Str) -> Str {
  (left, right) = (a.char_list(), b.char_list())
  if plain_form(a) == plain_form(b) and left.map(is_cyrillic) != right.map(is_cyrillic) {
    " (they differ in Cyrillic and Latin letters)"
  } else if shape_of(a) == shape_of(b)
      and left.map(unicode.is_digit) != right.map(unicode.is_digit) {
    " (one has a letter for a digit)"
  } else {
    ""
  }
}

fn similar_tags(goats: Herd) -> List<Problem> {
  var by_runs = Map<List<Text>, Id>(), by_shape = Map<Text, Id>(), found = List<Problem>()
  for id, goat in goats.pedigree.goats {
    first = min(
      by_runs.get_or_insert(runs_of(goat.tag), id),
      by_shape.get_or_insert(shape_of(goat.tag), id),
    )
    if first == id { continue }

    other = goats.mentions(first)[0]
    hint = hint_for(goat.tag, other.tag)
    message =
      "{goat.tag} looks like {other.tag} at {other.place}{hint}, but they count as two goats"
    found.push(Problem { place: goats.mentions(id)[0].place, message })
  }

  found
}

fn different_names(goats: Herd) -> List<Problem> {
  var found = List<Problem>()
  for id in 0..goats.pedigree.goats.size {
    named = goats.mentions(id).filter(mention => not mention.name.is_empty())
    first = named.first() else continue
    var seen = Set.of([unicode.name_key(first.name)])
    for mention in named[1..] {
      if not seen.add(unicode.name_key(mention.name)) { continue }
      message = "{mention.tag} is {mention.name} here and {first.name} at {first.place}, "
        + "but they count as one goat"
      found.push(Problem { place: mention.place, message })
    }
  }

  found
}

fn tags_in_captions(goats: Herd) -> List<Problem> {
  var found = List<Problem>()
  for caption in goats.records.captions {
    var seen = Set<Text>()
    for word in unicode.words(caption.text) {
      // The whole word counts too, since a tag may end in a mark, as `17.` does.
      for tag in [word, unicode.trim_where(word, c => not row.is_letter_or_digit(c))] {
        if caption.tag == tag or not goats.has_tag(tag) or not seen.add(tag) { continue }
        message = "{tag} is only in a name or remark here, so it isn't read as that goat"
        found.push(Problem { place: caption.place, message })
      }
    }
  }

  found
}

pub fn find(goats: Herd) -> List<Problem> {
  similar_tags(goats) + different_names(goats) + tags_in_captions(goats)
}
