import ./records { ChartFile }

// A1 is a father and A2 a mother. Nothing says what B1, B2, D1 and Д2 are.
fn sample() -> Herd {
  Herd.read([ChartFile { name: "herd", text: "/-- A1\nB1\n\\-- A2\n\nB2\n\nD1\n\nД2" }])
}

// Returns the season in one line, or else its problems.
fn outcome(text: Str) -> Text {
  goats = sample()
  found = Season.read(goats, "s", text) catch bad { return bad.messages.join("\n") }
  bucks = found.bucks.map(buck => "{goats.tag(buck.goat)} {buck.capacity}")
  does = found.does.map(doe => {
    kept = doe.kept_with.map(buck => " with {goats.tag(found.bucks[buck].goat)}")
    "{goats.tag(doe.goat)}{kept else ""}"
  })

  "{found.limit}; {bucks.join(", ")}; {does.join(", ")}"
}

test "lines come in any order, with any spaces and tabs, among blank lines and comments" {
  lines = [
    "\u{feff}doe Д2",
    "",
    " # doe D1",
    "\tbuck\tB2  02 ",
    "limit 5%",
    " ",
    "buck A1 1",
    "doe A2",
  ]
  expect outcome(lines.join(each("\n", "\r\n"))) == "1/20; B2 2, A1 1; Д2, A2"
}

test "a limit is read exactly" {
  (word, value) = each(
    ("6.25%", "1/16"),
    ("3.1249%", "31249/1000000"),
    ("0%", "0"),
    ("100.000%", "1"),
    ("007%", "7/100"),
    ("2/6", "1/3"),
    ("0/1", "0"),
    ("7/7", "1"),
  )
  expect outcome("limit {word}\nbuck B1 1\ndoe D1") == "{value}; B1 1; D1"
}

test "numbers may be of any length" {
  zeros = "0".repeat(6_000)
  expect outcome("limit 0.{zeros}1%\nbuck B1 1{zeros}\ndoe D1") == "1/1000{zeros}; B1 1{zeros}; D1"
}

test "a limit in another form, or outside 0 to 100%, is refused" {
  word = each(
    "0",
    "5",
    "0.05",
    "%",
    ".5%",
    "5.%",
    "1.2.3%",
    "6,25%",
    "-1%",
    "+1%",
    "5%%",
    "1e1%",
    "101%",
    "100.00000000000000000000001%",
    "17/16",
    "1/0",
    "0/0",
    "1/",
    "/2",
    "1/2/3",
    "1/2%",
    "0.5/8",
  )
  expect outcome("limit {word}\nbuck B1 1\ndoe D1")
    == "s:1: the limit has to be a percentage such as 6.25% or a fraction such as 1/16, "
      + "from 0 to 100%, and not {word}"
}

test "a buck's number is a whole one from 1 up" {
  word = each("0", "00", "-1", "+1", "1.0", "1,000", "many")
  expect outcome("limit 5%\nbuck B1 {word}\ndoe D1")
    == "s:2: a buck's number has to be a whole one from 1 up, and not {word}"
}

test "a line of another form is refused" {
  line = each(
    "limit",
    "limit 5 %",
    "buck B2",
    "buck B2 1 2",
    "doe",
    "doe Д2 # new",
    "Doe Д2",
    "Д2",
    "doe Д2 with",
    "doe Д2 with B1 B2",
    "doe Д2 With B1",
    "doe Д2 B1",
    "doe with B1",
    "buck B2 1 with D1",
  )
  expect outcome("limit 5%\nbuck B1 1\ndoe D1\n{line}")
    == "s:4: expected `limit AMOUNT`, `buck TAG NUMBER`, `doe TAG` or `doe TAG with BUCK`"
}

test "a line of only white space is blank" {
  space = each("\u{c}", "\u{b}", "\r ", "\u{85}", " \u{2028}\t")
  expect outcome("limit 5%\nbuck B1 1\n{space}\ndoe D1") == "1/20; B1 1; D1"
}

test "a comment can't hide a doe behind another kind of line break" {
  expect outcome("limit 5%\nbuck B1 1\ndoe D1\n# new{each("\r", "\u{2028}")}doe Д2")
    == "s:4: this line has a control character"
}

test "a goat is listed once, is in a chart, and has no other role there" {
  (line, problem) = each(
    ("doe D1", "D1 is already listed, on line 3"),
    ("doe B1", "B1 is already listed, on line 2"),
    ("buck B1 2", "B1 is already listed, on line 2"),
    ("buck D1 2", "D1 is already listed, on line 3"),
    ("doe d1", "no chart has the tag d1"),
    ("buck B9 1", "no chart has the tag B9"),
    ("buck A2 1", "A2 is a mother at herd:3, so it can't be a buck"),
    ("doe A1", "A1 is a father at herd:1, so it can't be a doe"),
  )
  expect outcome("limit 5%\nbuck B1 1\ndoe D1\n{line}") == "s:4: {problem}"
}

test "every bad line is reported, and one with a bad number still comes first" {
  found = outcome("limit 5\nbuck B1 0\ndoe D1\nlimit 5%\nbuck B1 1").lines()
  expect found.map(line => "{line[..4]}") == ["s:1:", "s:2:", "s:4:", "s:5:"]
  expect found[2] == "s:4: there's already a limit, on line 1"
  expect found[3] == "s:5: B1 is already listed, on line 2"
}

test "a season says which of its parts are missing" {
  expect outcome("") == "s: there's no limit\ns: there's no buck\ns: there's no doe"
  expect outcome("buck B1 1\ndoe D1\n# limit 5%") == "s: there's no limit"
  expect outcome("limit 5%\ndoe D1") == "s: there's no buck"
  expect outcome("limit 5%\nbuck B9 1") == "s:2: no chart has the tag B9\ns: there's no doe"
}

test "a doe's line may name a buck whose line is before or after hers, and so may another's" {
  expect outcome("limit 5%\nbuck B1 1\ndoe D1\twith  B2\ndoe A2 with B2\nbuck B2 2\ndoe Д2 with B1")
    == "1/20; B1 1, B2 2; D1 with B2, A2 with B2, Д2 with B1"
}

test "a buck that's named needs his own line, and that's reported in the order of the lines" {
  buck = each("B2", "B9", "b1", "D1", "Д2")
  expect outcome("limit 5%\nbuck B1 1\ndoe D1 with {buck}\ndoe D1\ndoe Д2").lines() == [
    "s:3: {buck} needs his own line, `buck {buck} NUMBER`",
    "s:4: D1 is already listed, on line 3",
  ]
}

test "a kept doe has the same checks as any other, and they come first" {
  (doe, buck) = (each("D1", "B1", "d1", "A1"), each("B1", "B2"))
  start = "limit 5%\nbuck B1 1\ndoe D1\ndoe {doe}"
  expect outcome("{start} with {buck}") == outcome(start)
}

test "a doe's line isn't blamed for her buck's bad tag or number" {
  (buck, number) = each(("B1", 0), ("B9", 1), ("A2", 1))
  start = "limit 5%\nbuck {buck} {number}\ndoe D1"
  expect outcome("{start} with {buck}") == outcome(start)
}

test "a kept pair may be at the limit, but not over it" {
  start = "doe A2 with B1\nbuck B2 1\nbuck B1 1\nlimit"
  expect outcome("{start} 25%") == "1/4; B2 1, B1 1; A2 with B1"
  expect outcome("{start} {each("24.9999999999999999999999%", "0%")}")
    == "s:1: A2 can't be kept with B1, since their coefficient of 1/4 (25%) is over the limit"
}

test "each kept doe beyond her buck's number is refused" {
  does = "doe Д2 with B2\ndoe D1 with B2\ndoe A2 with B2\nlimit 0%"
  expect outcome("{does}\nbuck B2 3") == "0; B2 3; Д2 with B2, D1 with B2, A2 with B2"
  expect outcome("{does}\nbuck B2 1").lines() == [
    "s:2: D1 can't be kept with B2, since earlier lines have used up his number, 1",
    "s:3: A2 can't be kept with B2, since earlier lines have used up his number, 1",
  ]
}

test "pairs that can't be kept are reported with other bad lines, which use none of a number" {
  does = "doe A2 with B1\ndoe A1 with B1\ndoe D1 with B1\ndoe Д2 with B1\nbuck B1 1"
  places = each(("5%", "s:1 s:2 s:4"), ("25%", "s:2 s:3 s:4"), ("5", "s:2 s:3 s:4 s:6"))
  expect outcome("{does}\nlimit {places.0}").lines().map(line => "{line[..3]}").join(" ")
    == places.1
}
