// Reads a season's file, which has the limit, the bucks and the does.
import big { Nat }
import printf
import system
import unicode
import ./fraction { Fraction }
import ./herd { Herd }
import ./kinship
import ./mating
import ./merge { Id }
import ./problems { Place, Problem }
import ./rational { Rational }
import ./row { Role }

// `capacity` is the most does that he can serve.
pub data Buck { goat: Id, capacity: Nat }

// `kept_with` is the position among the bucks of the one that her line names.
pub data Doe { goat: Id, kept_with: Size? = none }

// The goats are in the file's order.
pub data Season { limit: Rational, bucks: List<Buck>, does: List<Doe> }

spec fn is_fit_for(goats: Herd, id: Id, role: Role) -> Bool {
  id < goats.pedigree.goats.size and mating.can_be(goats, goats.pedigree.goats[id].tag, role)
}

// Whether no goat is listed twice, and `pair` would accept any of the bucks with any of the does.
pub spec fn can_breed(goats: Herd, bucks: [Buck], does: [Doe]) -> Bool {
  (every buck in bucks {
    is_fit_for(goats, buck.goat, :father) and every doe in does { doe.goat != buck.goat }
  })
    and (every doe in does { is_fit_for(goats, doe.goat, :mother) })
    and bucks.all_distinct(buck => buck.goat)
    and does.all_distinct(doe => doe.goat)
}

pub spec fn are_kept_with_listed_bucks(does: [Doe], bucks: [Buck]) -> Bool {
  every doe in does {
    if doe.kept_with is some(buck) { buck < bucks.size }
  }
}

// The failure for a season that can't be used, with a line to print for each reason.
pub data BadSeason { messages: List<Text> }

data BadLine { message: Text }

fn parse_number(digits: Str) -> Nat? { Nat.parse_decimal(digits, system.no_limit) }

fn parse_percentage(number: Str) -> Rational? {
  (whole, after_point) = number.cut('.')
  decimals = after_point else "0"
  if whole.is_empty() or decimals.is_empty() { return none }
  top = try parse_number("{whole}{decimals}")
  Rational { top, bottom: try parse_number("100{"0".repeat(decimals.size)}") }
}

fn parse_fraction(word: Str) -> Rational? {
  (top, some(digits)) = word.cut('/') else return none
  bottom = try parse_number(digits)
  if bottom.is_zero() { return none }
  Rational { top: try parse_number(top), bottom }
}

fn read_limit(word: Str) -> Rational {
  parsed = if word.strip_suffix("%") is some(number) {
    parse_percentage(number)
  } else {
    parse_fraction(word)
  }

  if parsed is some(limit) and limit.top.compare(limit.bottom) <= 0 { return limit }
  fail BadLine {
    message: "the limit has to be a percentage such as 6.25% or a fraction such as 1/16, "
      + "from 0 to 100%, and not {word}",
  }
}

fn read_capacity(word: Str) -> Nat {
  if parse_number(word) is some(capacity) and not capacity.is_zero() { return capacity }
  fail BadLine { message: "a buck's number has to be a whole one from 1 up, and not {word}" }
}

// Finds the goat that a line lists, and adds it to `listed`, which has each one's line.
fn list_goat(goats: Herd, tag: Str, role: Role, line: Int, edit listed: Map<Id, Int>) -> Id {
  claim if succeeds {
    is_fit_for(goats, result, role) and not (old listed).has(result) and listed.has(result)
  }

  claim every id, _ in old listed { listed.has(id) }

  id = goats.pedigree.find(tag) else fail BadLine { message: "no chart has the tag {tag}" }
  if listed.get(id) is some(earlier) {
    fail BadLine { message: "{tag} is already listed, on line {earlier}" }
  }

  listed[id] = line
  if mating.contradiction(goats, tag, role) is some(link) {
    kind = if role is :father { "buck" } else { "doe" }
    fail BadLine { message: "{tag} is a {link.role} at {link.place}, so it can't be a {kind}" }
  }

  id
}

// A line that names a doe's buck. `doe` is her position, and `buck` his tag.
data Request { doe: Size, buck: Text, line: Int }

// What the lines have said so far. `buck_tags` includes those of bad `buck` lines.
data Draft {
  limit: Rational? = none,
  limit_line: Int? = none,
  bucks: List<Buck> = [],
  does: List<Doe> = [],
  listed: Map<Id, Int> = Map(),
  buck_tags: Set<Text> = Set(),
  requests: List<Request> = [],
}

spec fn Draft.is_sound(self, goats: Herd) -> Bool {
  can_breed(goats, @bucks, @does)
    and are_kept_with_listed_bucks(@does, @bucks)
    and (every buck in @bucks { @listed.has(buck.goat) })
    and every doe in @does { @listed.has(doe.goat) }
}

fn Draft.add(edit self, goats: Herd, words: [Str], line: Int) {
  proved require @is_sound(goats)
  claim @is_sound(goats)

  match words {
    ["limit", limit] => {
      if @limit_line is some(earlier) {
        fail BadLine { message: "there's already a limit, on line {earlier}" }
      }

      @limit_line = line
      @limit = read_limit(limit)
    }
    ["buck", tag, capacity] => {
      @buck_tags.add(tag)
      goat = list_goat(goats, tag, :father, line, edit @listed)
      @bucks.push(Buck { goat, capacity: read_capacity(capacity) })
    }
    ["doe", tag] => @does.push(Doe { goat: list_goat(goats, tag, :mother, line, edit @listed) })
    ["doe", tag, "with", buck] => {
      goat = list_goat(goats, tag, :mother, line, edit @listed)
      @requests.push(Request { doe: @does.size, buck, line })
      @does.push(Doe { goat })
    }
    else => fail BadLine {
      message: "expected `limit AMOUNT`, `buck TAG NUMBER`, `doe TAG` or `doe TAG with BUCK`",
    }
  }
}

// Keeps a doe with her buck, if a plan could have that pair. `coefficients` are hers with each
// buck.
fn Draft.keep(edit self, goats: Herd, request: Request, coefficients: [Fraction]) {
  proved require @is_sound(goats)
  claim @is_sound(goats)

  if not @buck_tags.has(request.buck) {
    fail BadLine { message: "{request.buck} needs his own line, `buck {request.buck} NUMBER`" }
  }

  // If he isn't found, his own line is bad, and refuses the season.
  buck = @bucks.find_where(listed => goats.tag(listed.goat) == request.buck) else return
  (coefficient, capacity) = (coefficients[buck].rational(), @bucks[buck].capacity)
  pair = "{goats.tag(@does[request.doe].goat)} can't be kept with {request.buck}"
  if @limit is some(limit) and not coefficient.is_at_most(limit) {
    fail BadLine {
      message: "{pair}, since their coefficient of {coefficient.with_percentage()} "
        + "is over the limit",
    }
  }

  kept = @does.count(doe => doe.kept_with == buck)
  if Nat.from_u64(u64(kept)).compare(capacity) >= 0 {
    fail BadLine { message: "{pair}, since earlier lines have used up his number, {capacity}" }
  }

  @does[request.doe].kept_with = buck
}

// Returns the problems of the lines that name a buck. It needs all the lines first, since his and
// the limit's may come after hers.
fn Draft.keep_all(edit self, goats: Herd, file: Str) -> List<Problem> {
  proved require @is_sound(goats)
  claim @is_sound(goats)

  if @requests.is_empty() { return [] }
  coefficients = kinship.inbreeding_table(
    goats.pedigree,
    @bucks.map(buck => buck.goat),
    @requests.map(request => @does[request.doe].goat),
  )

  var found = List<Problem>()
  for at, request in copy @requests {
    @keep(goats, request, coefficients[at]) catch bad {
      found.push(Problem { place: Place { file, line: request.line }, message: bad.message })
    }
  }

  found
}

// Fails with the problems of all the lines, so that they can be mended together.
pub fn Season.read(goats: Herd, file: Str, text: Str) -> Season {
  claim if succeeds { can_breed(goats, result.bucks, result.does) }
  claim if succeeds { are_kept_with_listed_bucks(result.does, result.bucks) }

  var draft = Draft {}, found = List<Problem>(), first_words = Set<Text>()
  for at, line in text.lines() {
    place = Place { file, line: at + 1 }
    words = unicode.trim(line).split_in(ascii_set(" \t")).filter(word => not word.is_empty())
    first = words.first() else continue
    first_words.add(first)

    // It may be a line break in the buyer's editor, with a goat after it, even in a comment.
    if row.has_control_character(line) {
      found.push(Problem { place, message: "this line has a control character" })
    } else if not first.starts_with("#") {
      draft.add(goats, words, place.line) catch bad {
        found.push(Problem { place, message: bad.message })
      }
    }
  }

  found.append(draft.keep_all(goats, file))
  found.sort_by(problem => problem.place.line)
  var messages = found.map(problem => "{problem}")
  for word in ["limit", "buck", "doe"] {
    if not first_words.has(word) {
      messages.push("{printf.replace_control_chars(file)}: there's no {word}")
    }
  }

  if not messages.is_empty() { fail BadSeason { messages } }
  limit = draft.limit else panic("a line that starts with limit gives one, or has a problem")
  Season { limit, bucks: draft.bucks, does: draft.does }
}
