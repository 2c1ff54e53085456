// Runs `pair`.
import server/scenarios { CommandResult, run_command, write_file }
import ./commands { in_empty_folder, with_examples, write_charts }
import ./drawing { Style, draw }
import ./families { Recipe, family_from }
import ./plain_reports { pair_report }

test "pair gives the coefficient, the shared ancestors and the assumptions" with scenarios {
  stdout = """
    Buck: MN-301 Altai
    Doe:  MN-302 Tsetseg
    Inbreeding coefficient of their kids: 5/32 (about 15.63%)

    Shared ancestors, nearest first:
    Tag     Name   To the buck  To the doe
    MN-202  Saran  parent       parent
    MN-101  Khar   grandparent  grandparent
    MN-103  Khukh  grandparent  grandparent

    These goats' unknown parents were treated as unrelated, so the true coefficient may be higher:
    Tag     Name     Unknown       Side    Drawn at
    MN-202  Saran    mother        both    bat.txt:7
    MN-101  Khar     both parents  both    bat.txt:3
    MN-102  Tsagaan  both parents  buck's  bat.txt:5
    MN-103  Khukh    both parents  both    bat.txt:10
    MN-104  Shar     both parents  doe's   oyun.txt:3

    """
  with_examples(() => {
    expect run_command("pair MN-301 MN-302 bat.txt oyun.txt") == CommandResult { stdout }
  })
}

test "a coefficient of 0 comes with its assumptions too" with scenarios {
  stdout = """
    Buck: A1
    Doe:  A2
    Inbreeding coefficient of their kids: 0 (0%)

    The charts record no shared ancestors.

    These goats' unknown parents were treated as unrelated, so the true coefficient may be higher:
    Tag  Name  Unknown       Side    Drawn at
    A1         both parents  buck's  f:2
    A2         father        doe's   f:5
    A3         both parents  doe's   f:6

    """
  in_empty_folder(() => {
    write_file("f", "/-- ? Khar\nA1\n\n/-- ? Khar\nA2\n\\-- A3\n")
    expect run_command("pair A1 A2 f") == CommandResult { stdout }
  })
}

test "an ancestor is named by how far back it is, even if it's one of the pair" with scenarios {
  stdout = """
    Buck: A4
    Doe:  A1
    Inbreeding coefficient of their kids: 1/16 (6.25%)

    Shared ancestors, nearest first:
    Tag  Name  To the buck    To the doe
    A4         the same goat  great-grandparent
    A5         parent         4 generations back
    A6         grandparent    5 generations back

    These goats' unknown parents were treated as unrelated, so the true coefficient may be higher:
    Tag  Name  Unknown       Side   Drawn at
    A4         mother        both   f:3
    A1         mother        doe's  f:6
    A5         mother        both   f:2
    A2         mother        doe's  f:5
    A6         both parents  both   f:1
    A3         mother        doe's  f:4

    """
  in_empty_folder(() => {
    write_file("f", "    /-- A6\n   /-- A5\n  /-- A4\n /-- A3\n/-- A2\nA1\n")
    expect run_command("pair A4 A1 f") == CommandResult { stdout }
  })
}

test "an inbred shared ancestor counts for more, though his chart is in another file"
    with scenarios {
  start = """
             ┌─ F1 Bor → chart 2
    A1 Altai ┤
             └─ ?

      /-- F1
    B1 Saran
      \\-- M1
    """
  continued = """
    Chart 2
          /-- S1
      /-- P1
      |   \\-- S2
    F1
      |   /-- S1
      \\-- P2
          \\-- S2
    """
  stdout = """
    Buck: A1 Altai
    Doe:  B1 Saran
    Inbreeding coefficient of their kids: 5/32 (about 15.63%)

    Shared ancestors, nearest first:
    Tag  Name  To the buck        To the doe
    F1   Bor   parent             parent
    P1         grandparent        grandparent
    P2         grandparent        grandparent
    S1         great-grandparent  great-grandparent
    S2         great-grandparent  great-grandparent

    These goats' unknown parents were treated as unrelated, so the true coefficient may be higher:
    Tag  Name   Unknown       Side    Drawn at
    A1   Altai  mother        buck's  bat.txt:2
    M1          both parents  doe's   bat.txt:7
    S1          both parents  both    oyun.txt:2
    S2          both parents  both    oyun.txt:4

    """
  in_empty_folder(() => {
    write_file("bat.txt", start)
    write_file("oyun.txt", continued)
    expect run_command("pair A1 B1 bat.txt oyun.txt") == CommandResult { stdout }
  })
}

test "a pair that can't breed is refused with 2" with scenarios {
  order = "give the buck first, and then the doe"
  (pair, message) = each(
    ("MN-301 MN-999", "no chart has the tag MN-999"),
    ("MN-301 MN-301", "MN-301 can't be both the buck and the doe"),
    (
      "MN-202 MN-301",
      "MN-202 is a mother at bat.txt:7, so it can't be the father of these kids; {order}",
    ),
    (
      "MN-301 MN-201",
      "MN-201 is a father at bat.txt:4, so it can't be the mother of these kids; {order}",
    ),
  )
  with_examples(() => {
    expect run_command("pair {pair} bat.txt")
      == CommandResult { exit_code: 2, stderr: "pedigree: {message}\n" }
  })
}

test "a mother can't be the buck, even if her kid is no relation of the doe" with scenarios {
  stderr = "pedigree: M1 is a mother at herd.txt:4, so it can't be the father of these kids; "
    + "give the buck first, and then the doe\n"
  in_empty_folder(() => {
    write_file("herd.txt", "A1\n\nB1\n  \\-- M1\n")
    expect run_command("pair M1 A1 herd.txt") == CommandResult { exit_code: 2, stderr }
  })
}

test "pair prints the assessment of any buck and doe in a generated family" (
  recipe: Recipe,
  style: Style,
  a: u8,
  b: u8,
) with scenarios {
  family = family_from(recipe)
  drawn = draw(family, style)

  // Small numbers are drawn most often, so they choose the youngest goats.
  (bucks, does) = ((family.size + 1) / 2, family.size / 2)
  buck = 2 * (bucks - 1 - Int(a) % bucks)
  doe = 2 * (does - 1 - Int(b) % does) + 1
  in_empty_folder(() => {
    expect run_command("pair G{buck} G{doe} {write_charts(drawn)}")
      == CommandResult { stdout: pair_report(family, drawn, buck, doe) }
  })
}
