// Finds what may be mistyped tags. They never change what's merged, but a slip in a tag can hide a
// shared ancestor or invent one, and nothing else would show it.
import unicode
import ./herd { Herd }
import ./problems { Problem }

// Cyrillic capitals, and the Latin ones that look the same.
const cyrillic = "АВЕКМНОРСТУХҮ"
const latin = "ABEKMHOPCTYXY"

fn as_latin(c: Char) -> Char {
  if cyrillic.char_list().find(c) is some(at) { Char(latin[at]) } else { c }
}

// Returns a tag's runs of letters and of digits, whatever their case, alphabet and leading zeros.
fn appearance(tag: Str) -> List<Text> {
  var runs = List<Text>()
  for part in unicode.split_where(unicode.upper(tag), c => c is '-' | '/' | '.' | '_') {
    for chars in part.char_list().chunks_by(unicode.is_digit) {
      var run = ""
      for c in chars {
        if c != '0' or not run.is_empty() { run.push_char(as_latin(c)) }
      }

      runs.push(run)
    }
  }

  runs
}

fn similar_tags(goats: Herd) -> List<Problem> {
  var firsts = Map<List<Text>, Int>(), found = List<Problem>()
  for id, goat in goats.pedigree.goats {
    first = firsts.get_or_insert(appearance(goat.tag), id)
    if first == id { continue }

    other = goats.mentions(first)[0]
    is_same_to_the_eye = goat.tag.char_list().map(as_latin) == other.tag.char_list().map(as_latin)
    hint = if is_same_to_the_eye { " (they differ in Cyrillic and Latin letters)" } else { "" }
    message =
      "{goat.tag} looks like {other.tag} at {other.place}{hint}, but they count as two goats"
    found.push(Problem { place: goats.mentions(id)[0].place, message })
  }

  found
}

fn different_names(goats: Herd) -> List<Problem> {
  var found = List<Problem>()
  for id in 0..goats.pedigree.goats.size {
    named = goats.mentions(id).filter(mention => not mention.name.is_empty())
    first = named.first() else continue
    var seen = Set.of([unicode.name_key(first.name)])
    for mention in named[1..] {
      if not seen.add(unicode.name_key(mention.name)) { continue }
      message = "{mention.tag} is {mention.name} here and {first.name} at {first.place}, "
        + "but they count as one goat"
      found.push(Problem { place: mention.place, message })
    }
  }

  found
}

pub fn find(goats: Herd) -> List<Problem> { similar_tags(goats) + different_names(goats) }
