// These tests run the real main on a simulated machine.
import server/scenarios { CommandResult, run_command, start_command, write_file }
import ./commands { bat, expect_plan, in_empty_folder, with_examples, write_charts }
import ./drawing { Style, draw }
import ./families { Plan, family_from }
import ./plain_reports { check_report, pair_report }

test "check lists the merged goats" with scenarios {
  stdout = """
    Read 3 charts with no conflicts: 9 goats, 2 drawn in several places.

    Tag     Name     Father  Mother  Drawn at
    MN-101  Khar     ?       ?       bat.txt:3, oyun.txt:1
    MN-201  Bor      MN-101  MN-102  bat.txt:4
    MN-102  Tsagaan  ?       ?       bat.txt:5
    MN-301  Altai    MN-201  MN-202  bat.txt:6
    MN-202  Saran    MN-103  ?       bat.txt:7, bat.txt:11, oyun.txt:5
    MN-103  Khukh    ?       ?       bat.txt:10
    MN-203  Baatar   MN-101  MN-104  oyun.txt:2
    MN-104  Shar     ?       ?       oyun.txt:3
    MN-302  Tsetseg  MN-203  MN-202  oyun.txt:4

    """
  with_examples(() => {
    expect run_command("check bat.txt oyun.txt") == CommandResult { stdout }
  })
}

test "a file that's named twice doesn't make its goats look repeated" with scenarios {
  with_examples(() => {
    expect run_command("check bat.txt bat.txt").stdout
      .starts_with("Read 2 charts with no conflicts: 6 goats, 1 drawn in several places.")
  })
}

test "naming a file again, by any path, changes nothing" with scenarios {
  again = each("bat.txt", "./bat.txt", "oyun.txt f", "f ./f copy")
  command = each("check", "pair MN-301 MN-302")
  with_examples(() => {
    write_file("f", each("MN-101 Bor", "/-- MN-103\nMN-201", "|"))
    write_file("copy", bat)
    once = "{command} bat.txt oyun.txt f copy"
    expect run_command("{once} {again}") == run_command(once)
  })
}

test "a file with a byte-order mark, CR LF and a form feed is read, and just once" with scenarios {
  stdout = """
    Buck: A1 Bor
    Doe:  B1
    Inbreeding coefficient of their kids: 1/4 (25%)

    Shared ancestors, nearest first:
    Tag  Name  To the buck    To the doe
    A1   Bor   the same goat  parent

    These goats' unknown parents were treated as unrelated, so the true coefficient may be higher:
    Tag  Name  Unknown       Side   Drawn at
    A1   Bor   both parents  both   herd.txt:2
    B1         mother        doe's  herd.txt:3

    """
  in_empty_folder(() => {
    write_file("herd.txt", "\u{feff}Chart 1\r\n  /-- A1 Bor\r\nB1\r\n\u{c}\r\nC1\r\n")
    expect run_command("pair A1 B1 herd.txt ./herd.txt") == CommandResult { stdout }
  })
}

test "a copy of a file is another file" with scenarios {
  with_examples(() => {
    write_file("copy", bat)
    expect run_command("check bat.txt copy").stdout.contains("bat.txt:3, copy:3\n")
  })
}

test "pair gives the coefficient, the shared ancestors and the assumptions" with scenarios {
  stdout = """
    Buck: MN-301 Altai
    Doe:  MN-302 Tsetseg
    Inbreeding coefficient of their kids: 5/32 (about 15.63%)

    Shared ancestors, nearest first:
    Tag     Name   To the buck  To the doe
    MN-202  Saran  parent       parent
    MN-101  Khar   grandparent  grandparent
    MN-103  Khukh  grandparent  grandparent

    These goats' unknown parents were treated as unrelated, so the true coefficient may be higher:
    Tag     Name     Unknown       Side    Drawn at
    MN-202  Saran    mother        both    bat.txt:7
    MN-101  Khar     both parents  both    bat.txt:3
    MN-102  Tsagaan  both parents  buck's  bat.txt:5
    MN-103  Khukh    both parents  both    bat.txt:10
    MN-104  Shar     both parents  doe's   oyun.txt:3

    """
  with_examples(() => {
    expect run_command("pair MN-301 MN-302 bat.txt oyun.txt") == CommandResult { stdout }
  })
}

test "a coefficient of 0 comes with its assumptions too" with scenarios {
  stdout = """
    Buck: A1
    Doe:  A2
    Inbreeding coefficient of their kids: 0 (0%)

    The charts record no shared ancestors.

    These goats' unknown parents were treated as unrelated, so the true coefficient may be higher:
    Tag  Name  Unknown       Side    Drawn at
    A1         both parents  buck's  f:2
    A2         father        doe's   f:5
    A3         both parents  doe's   f:6

    """
  in_empty_folder(() => {
    write_file("f", "/-- ? Khar\nA1\n\n/-- ? Khar\nA2\n\\-- A3\n")
    expect run_command("pair A1 A2 f") == CommandResult { stdout }
  })
}

test "an ancestor is named by how far back it is, even if it's one of the pair" with scenarios {
  stdout = """
    Buck: A4
    Doe:  A1
    Inbreeding coefficient of their kids: 1/16 (6.25%)

    Shared ancestors, nearest first:
    Tag  Name  To the buck    To the doe
    A4         the same goat  great-grandparent
    A5         parent         4 generations back
    A6         grandparent    5 generations back

    These goats' unknown parents were treated as unrelated, so the true coefficient may be higher:
    Tag  Name  Unknown       Side   Drawn at
    A4         mother        both   f:3
    A1         mother        doe's  f:6
    A5         mother        both   f:2
    A2         mother        doe's  f:5
    A6         both parents  both   f:1
    A3         mother        doe's  f:4

    """
  in_empty_folder(() => {
    write_file("f", "    /-- A6\n   /-- A5\n  /-- A4\n /-- A3\n/-- A2\nA1\n")
    expect run_command("pair A4 A1 f") == CommandResult { stdout }
  })
}

test "an inbred shared ancestor counts for more, though his chart is in another file"
    with scenarios {
  start = """
             ┌─ F1 Bor → chart 2
    A1 Altai ┤
             └─ ?

      /-- F1
    B1 Saran
      \\-- M1
    """
  continued = """
    Chart 2
          /-- S1
      /-- P1
      |   \\-- S2
    F1
      |   /-- S1
      \\-- P2
          \\-- S2
    """
  stdout = """
    Buck: A1 Altai
    Doe:  B1 Saran
    Inbreeding coefficient of their kids: 5/32 (about 15.63%)

    Shared ancestors, nearest first:
    Tag  Name  To the buck        To the doe
    F1   Bor   parent             parent
    P1         grandparent        grandparent
    P2         grandparent        grandparent
    S1         great-grandparent  great-grandparent
    S2         great-grandparent  great-grandparent

    These goats' unknown parents were treated as unrelated, so the true coefficient may be higher:
    Tag  Name   Unknown       Side    Drawn at
    A1   Altai  mother        buck's  bat.txt:2
    M1          both parents  doe's   bat.txt:7
    S1          both parents  both    oyun.txt:2
    S2          both parents  both    oyun.txt:4

    """
  in_empty_folder(() => {
    write_file("bat.txt", start)
    write_file("oyun.txt", continued)
    expect run_command("pair A1 B1 bat.txt oyun.txt") == CommandResult { stdout }
  })
}

test "check prints a generated family" (plan: Plan, style: Style) with scenarios {
  family = family_from(plan)
  drawn = draw(family, style)
  in_empty_folder(() => {
    expect run_command("check {write_charts(drawn)}")
      == CommandResult { stdout: check_report(family, drawn) }
  })
}

test "pair prints the assessment of any buck and doe in a generated family" (
  plan: Plan,
  style: Style,
  a: u8,
  b: u8,
) with scenarios {
  family = family_from(plan)
  drawn = draw(family, style)

  // Small numbers are drawn most often, so they choose the youngest goats.
  (bucks, does) = ((family.size + 1) / 2, family.size / 2)
  buck = 2 * (bucks - 1 - Int(a) % bucks)
  doe = 2 * (does - 1 - Int(b) % does) + 1
  in_empty_folder(() => {
    expect run_command("pair G{buck} G{doe} {write_charts(drawn)}")
      == CommandResult { stdout: pair_report(family, drawn, buck, doe) }
  })
}

test "every command warns of a tag that may be mistyped" with scenarios {
  warning = "f:1: MN101 looks like MN-101 at bat.txt:3, but they count as two goats"
  with_examples(() => {
    write_file("f", "/-- MN101\nMN-400\n")
    write_file("season", "limit 0%\nbuck MN-301 1\ndoe MN-400\n")
    run = run_command("{each("check", "pair MN-301 MN-400", "plan season")} bat.txt f")
    expect run.exit_code == 0 and run.stdout.contains("\n\nCheck these tags:\n{warning}\n")
  })
}

test "tags look alike with І, Һ, Ѕ or Ј, and with L in either case" with scenarios {
  stdout = """
    Read 6 charts with no conflicts: 6 goats, 0 drawn in several places.

    Tag     Name  Father  Mother  Drawn at
    BI-7          ?       ?       alike.txt:1
    ВІ-7          ?       ?       alike.txt:3
    AL-101        ?       ?       alike.txt:5
    al-1O1        ?       ?       alike.txt:7
    HSJ-4         ?       ?       alike.txt:9
    һѕј-4         ?       ?       alike.txt:11

    Check these tags:
    alike.txt:3: ВІ-7 looks like BI-7 at alike.txt:1 (they differ in Cyrillic and Latin letters), but they count as two goats
    alike.txt:7: al-1O1 looks like AL-101 at alike.txt:5 (one has a letter for a digit), but they count as two goats
    alike.txt:11: һѕј-4 looks like HSJ-4 at alike.txt:9 (they differ in Cyrillic and Latin letters), but they count as two goats

    """
  in_empty_folder(() => {
    write_file("alike.txt", "BI-7\n\nВІ-7\n\nAL-101\n\nal-1O1\n\nHSJ-4\n\nһѕј-4\n")
    expect run_command("check alike.txt") == CommandResult { stdout }
  })
}

test "a tag that's only in a name gets a warning, and isn't read as that goat" with scenarios {
  stdout = """
    Buck: A1
    Doe:  B1
    Inbreeding coefficient of their kids: 0 (0%)

    Check these tags:
    doubt.txt:1: S1 is only in a name or remark here, so it isn't read as that goat

    The charts record no shared ancestors.

    These goats' unknown parents were treated as unrelated, so the true coefficient may be higher:
    Tag  Name   Unknown       Side    Drawn at
    A1          mother        buck's  doubt.txt:2
    B1          mother        doe's   doubt.txt:5
    S2   or S1  both parents  buck's  doubt.txt:1
    S1   Bor    both parents  doe's   doubt.txt:4

    """
  in_empty_folder(() => {
    write_file("doubt.txt", "  /-- S2 or S1\nA1\n\n  /-- S1 Bor\nB1\n")
    expect run_command("pair A1 B1 doubt.txt") == CommandResult { stdout }
  })
}

test "tags that look alike are warned of before tags in names, which may end in a mark"
    with scenarios {
  stdout = """
    Read 3 charts with no conflicts: 3 goats, 0 drawn in several places.

    Tag     Name              Father  Mother  Drawn at
    MN-010                    ?       ?       tags.txt:2
    17.                       ?       ?       tags.txt:4
    mn10    twin of (MN-010)  ?       ?       tags.txt:6

    Check these tags:
    tags.txt:6: mn10 looks like MN-010 at tags.txt:2, but they count as two goats
    tags.txt:1: 17. is only in a name or remark here, so it isn't read as that goat
    tags.txt:6: MN-010 is only in a name or remark here, so it isn't read as that goat

    """
  in_empty_folder(() => {
    write_file("tags.txt", "  /-- ? maybe 17.\nMN-010\n\n17.\n\nmn10 twin of (MN-010)\n")
    expect run_command("check tags.txt") == CommandResult { stdout }
  })
}

test "every command warns of a tag that isn't first on its line" with scenarios {
  warning = "f:1: S1 is only in a name or remark here, so it isn't read as that goat"
  in_empty_folder(() => {
    write_file("f", "/-- {each("S2 or S1", "? S1 Bor", "1. S1 Bor")}\nA1\n\n/-- S1\nB1\n")
    write_file("season", "limit 0%\nbuck A1 1\ndoe B1\n")
    run = run_command("{each("check", "pair A1 B1", "plan season")} f")
    expect run.exit_code == 0 and run.stdout.contains("\n\nCheck these tags:\n{warning}\n")
  })
}

test "a pair that can't breed is refused with 2" with scenarios {
  order = "give the buck first, and then the doe"
  (pair, message) = each(
    ("MN-301 MN-999", "no chart has the tag MN-999"),
    ("MN-301 MN-301", "MN-301 can't be both the buck and the doe"),
    (
      "MN-202 MN-301",
      "MN-202 is a mother at bat.txt:7, so it can't be the father of these kids; {order}",
    ),
    (
      "MN-301 MN-201",
      "MN-201 is a father at bat.txt:4, so it can't be the mother of these kids; {order}",
    ),
  )
  with_examples(() => {
    expect run_command("pair {pair} bat.txt")
      == CommandResult { exit_code: 2, stderr: "pedigree: {message}\n" }
  })
}

test "a mother can't be the buck, even if her kid is no relation of the doe" with scenarios {
  stderr = "pedigree: M1 is a mother at herd.txt:4, so it can't be the father of these kids; "
    + "give the buck first, and then the doe\n"
  in_empty_folder(() => {
    write_file("herd.txt", "A1\n\nB1\n  \\-- M1\n")
    expect run_command("pair M1 A1 herd.txt") == CommandResult { exit_code: 2, stderr }
  })
}

test "charts that disagree are refused with 1" with scenarios {
  stderr = "dorj.txt:1: the father of MN-201 is MN-103 here, but MN-101 at bat.txt:3\n"
  with_examples(() => {
    write_file("dorj.txt", "  /-- MN-103\nMN-201\n")
    expect run_command("{each("check", "pair MN-301 MN-202")} bat.txt dorj.txt")
      == CommandResult { exit_code: 1, stderr }
  })
}

test "a loop through two files is refused with 1" with scenarios {
  stderr = """
    oyun.txt:5: A2 is its own ancestor: the mother of A2 is A3
    oyun.txt:1: ...and the father of A3 is A1
    bat.txt:1: ...and the father of A1 is A2

    """
  in_empty_folder(() => {
    write_file("bat.txt", "  /-- A2\nA1\n")
    write_file("oyun.txt", "  /-- A1\nA3\n\nA2\n  \\-- A3\n")
    expect run_command("check bat.txt oyun.txt") == CommandResult { exit_code: 1, stderr }
  })
}

test "a problem outside the pair's ancestry refuses them too, a round at a time" with scenarios {
  // Each chart is put above those of the later rounds, whose problems have to wait.
  rounds = [
    ("\t/-- D2\nD1", "f:1: a tab hides which column a branch is in, so use spaces"),
    ("/-- -> 9\nC1", "f:1: there's no chart 9"),
    ("/-- B2\nB1\n\\-- B2", "f:3: B2 is a mother here, but a father at f:1"),
    ("/-- A1\nA1", "f:1: A1 is its own ancestor: the father of A1 is A1"),
  ]
  first = each(0..rounds.size)
  with_examples(() => {
    write_file("f", rounds[first..].map(round => round.0).join("\n\n"))
    expect run_command("pair MN-301 MN-302 bat.txt oyun.txt f")
      == CommandResult { exit_code: 1, stderr: "{rounds[first].1}\n" }
  })
}

test "the problems of all the files are printed together" with scenarios {
  stderr = "a:2: the bar in column 1 belongs to no branch\nb:1: the file has no charts\n"
  with_examples(() => {
    write_file("a", "A1\n|\n")
    write_file("b", "")
    expect run_command("check a bat.txt b") == CommandResult { exit_code: 1, stderr }
  })
}

// Expects every command to refuse a file f that has this text, with just these problems.
fn expect_refused(text: Str, problems: [Text]) {
  in_empty_folder(() => {
    write_file("f", text)
    write_file("season", "limit 0%\nbuck A1 1\ndoe B1\n")
    for command in ["check", "pair A1 B1", "plan season"] {
      expect run_command("{command} f")
        == CommandResult { exit_code: 1, stderr: "{problems.join("\n")}\n" }
    }
  })
}

test "a lost line doesn't make a grandparent a parent" with scenarios {
  lost = """
                                   ┌─ MN-101 Khar
    MN-302 Tsetseg┤
                  └─ MN-202 Saran
    """
  deep = """
                    /-- A4
         /-- A2 ----+
         |             \\-- A5
    A1 --+

    B1
    """
  (text, problem) = each(
    (lost, "f:1: this father's branch is in column 32, but its kid's fork ends in column 15"),
    (deep, "f:3: this mother's branch is in column 20, but its kid's fork ends in column 17"),
  )
  expect_refused(text, ["{problem}; a goat's line may be missing"])
}

test "a fork isn't read as a part of a name" with scenarios {
  problem = "the name or remark has a + that touches a dash; a fork like \" --+\" ends its line, "
    + "with a space before it, and each goat needs its own line"
  (text, line) = each(
    ("A1 Altai -+- S1 Bor\n          \\- M1 Saran\n\n  /-- S1 Bor\nB1 Tsetseg\n", 1),
    ("                  /-- S1\nA1 Altai —+\n\n    /-- S1\nB1 -+\n", 2),
    ("                  /-- S1\nA1 Altai-+\n\n    /-- S1\nB1 -+\n", 2),
    ("                  /-- S1\nA1 Altai -+ (sold)\n\n    /-- S1\nB1 -+\n", 2),
  )
  expect_refused(text, ["f:{line}: {problem}"])
}

test "a branch may be near a fork, to its left, or anywhere if there is none" with scenarios {
  near = """
           /-- A2
    A1 --+
      \\-- A3

                        /-- A2
    B1
    """
  stdout = """
    Buck: A1
    Doe:  B1
    Inbreeding coefficient of their kids: 1/8 (12.5%)

    Shared ancestors, nearest first:
    Tag  Name  To the buck  To the doe
    A2         parent       parent

    These goats' unknown parents were treated as unrelated, so the true coefficient may be higher:
    Tag  Name  Unknown       Side    Drawn at
    B1         mother        doe's   near.txt:6
    A2         both parents  both    near.txt:1
    A3         both parents  buck's  near.txt:3

    """
  in_empty_folder(() => {
    write_file("near.txt", near)
    expect run_command("pair A1 B1 near.txt") == CommandResult { stdout }
  })
}

test "a 0 for an unknown parent doesn't become a goat" with scenarios {
  advice = "is all zeros; write ? for an unknown parent, or give a real goat's tag a prefix"
  (text, problems): (Text, List<Text>) = each(
    (
      "  /-- 0\nA1\n  \\-- A3\n\n  /-- 0\nB1\n  \\-- B3\n",
      ["f:1: \"0\" {advice}", "f:5: \"0\" {advice}"],
    ),
    ("  /-- A2\nA1\n  \\-- 00-0 Bor\n", ["f:3: \"00-0\" {advice}"]),
  )
  expect_refused(text, problems)
}

test "a continuation in words isn't dropped" with scenarios {
  problem = "the name or remark has the word \"chart\" in it; write a continuation as "
    + "-> chart NAME, or move the remark to a comment"
  text = each(
    "Chart 1\n  /-- ? see chart 2\nA1\n\nChart 2\n  /-- C1\nA2\n\n  /-- C1\nB1\n",
    "A1\n  \\-- A3 see chart 3\n",
    "A1\n  \\-- A3 Bor (Chart2)\n",
  )
  expect_refused(text, ["f:2: {problem}"])
}

test "a date under a heading doesn't become a father" with scenarios {
  expect_refused("  /-- -> chart 2\nA1\n\nChart 2\n2024-05-03\n\n  /-- S1\nF1\n\n  /-- S1\nB1\n", [
    "f:1: chart 2 has only 2024-05-03 and no branch, so write this goat's tag before the arrow",
  ])
}

test "an arrow may lead to a chart with just a ? branch, or by a tag to one with none"
    with scenarios {
  good = """
    # F1 -+- M1
                  /-- -> chart F1
    A1 Khar-Alag -+
                  \\-- M1 Grade A+-> chart 3

    Chart F1
      /-- ? not m1 or M1x
    F1 - Bor (F1)

    Chart 3
    M1
    """
  stdout = """
    Read 3 charts with no conflicts: 3 goats, 2 drawn in several places.

    Tag  Name        Father  Mother  Drawn at
    F1   - Bor (F1)  ?       ?       good.txt:2, good.txt:8
    A1   Khar-Alag   F1      M1      good.txt:3
    M1   Grade A+    ?       ?       good.txt:4, good.txt:11

    """
  in_empty_folder(() => {
    write_file("good.txt", good)
    expect run_command("check good.txt") == CommandResult { stdout }
  })
}

test "a long arrow that touches a name leaves its first dash in the name" with scenarios {
  arrows = """
      /-- F1 Bor --> chart 2
    A1
      \\-- M1 Saran--> chart 3

    Chart 2
    F1 Bor
      \\-- M2 Grade A+--> chart 4

    Chart 3
    M1 Saran

    Chart 4
    M2
    """
  stdout = """
    Read 4 charts with no conflicts: 4 goats, 3 drawn in several places.

    Tag  Name       Father  Mother  Drawn at
    F1   Bor        ?       M2      arrows.txt:1, arrows.txt:6
    A1              F1      M1      arrows.txt:2
    M1   Saran-     ?       ?       arrows.txt:3, arrows.txt:10
    M2   Grade A+-  ?       ?       arrows.txt:7, arrows.txt:13

    Check these tags:
    arrows.txt:10: M1 is Saran here and Saran- at arrows.txt:3, but they count as one goat

    """
  in_empty_folder(() => {
    write_file("arrows.txt", arrows)
    expect run_command("check arrows.txt") == CommandResult { stdout }
  })
}

test "other tags may have zeros, and other words may be or contain chart" with scenarios {
  good = """
    # see chart 2 for his father
      /-- MN-000 Charter -> chart old chart
    100

    Chart old chart
      /-- 007
    MN-000
    """
  stdout = """
    Read 2 charts with no conflicts: 3 goats, 1 drawn in several places.

    Tag     Name     Father  Mother  Drawn at
    MN-000  Charter  007     ?       good.txt:2, good.txt:7
    100              MN-000  ?       good.txt:3
    007              ?       ?       good.txt:6

    """
  in_empty_folder(() => {
    write_file("good.txt", good)
    expect run_command("check good.txt") == CommandResult { stdout }
  })
}

test "a wrong command line or a file that can't be read ends with 2" with scenarios {
  with_examples(() => {
    expect run_command("check bat.txt x")
      == CommandResult { exit_code: 2, stderr: "pedigree: \"x\": no such file or folder\n" }
    write_file("windows-1251.txt", [0xd5, 0xe0, 0xf0])
    expect run_command("check windows-1251.txt").exit_code == 2
    expect run_command("check").exit_code == 2
    expect run_command("--help").stdout.contains("usage")
  })
}

test "a reader that goes away ends the tool with 141" with scenarios {
  with_examples(() => {
    process = start_command("check bat.txt")
    process.close_output()
    expect process.wait_for_exit(1m) == 141
  })
}

test "plan succeeds with no doe placed, and warns about tags" with scenarios {
  listed = "limit 3.1249%\nbuck B1 30\ndoe D1\n"
  charts = "  /-- A2\nB1\n\n  /-- A1\nA2\n\n  /-- A3\nD1\n  \\-- a2\n\n  /-- A1\nA3\n"
  stdout = """
    Does placed: 0 of 1

    Check these tags:
    herd.txt:9: a2 looks like A2 at herd.txt:1, but they count as two goats

    Not placed  Why             Least related buck  Coefficient
    D1          over the limit  B1                  1/32 (about 3.13%)

    Buck  Does
    B1    0 of 30

    These goats' unknown parents were treated as unrelated, so the true coefficient may be higher:
    Tag  Name  Unknown       Drawn at
    B1         mother        herd.txt:2
    A2         mother        herd.txt:1
    A3         mother        herd.txt:7
    a2         both parents  herd.txt:9
    A1         both parents  herd.txt:4

    """
  expect_plan(listed, [("herd.txt", charts)], CommandResult { stdout })
}

test "plan warns of the tags in a remark, after its other warnings" with scenarios {
  charts = [
    ("bat.txt", "  /-- ? (S2?) or S1, likely S2, not S9\nA1\n"),
    ("oyun.txt", "  /-- S1 Bor\nB1\n\nS2\n\nS1 Khar\n"),
  ]
  stdout = """
    Does placed: 1 of 1
    Average coefficient: 0 (0%)

    Check these tags:
    oyun.txt:6: S1 is Khar here and Bor at oyun.txt:1, but they count as one goat
    bat.txt:1: S2 is only in a name or remark here, so it isn't read as that goat
    bat.txt:1: S1 is only in a name or remark here, so it isn't read as that goat

    Doe  Buck  Coefficient  Her ancestors  His ancestors
    B1   A1    0 (0%)       1 of 6 known   0 of 6 known

    Buck  Does
    A1    1 of 1

    These goats' unknown parents were treated as unrelated, so the true coefficient may be higher:
    Tag  Name  Unknown       Drawn at
    A1         both parents  bat.txt:2
    B1         mother        oyun.txt:2
    S1   Bor   both parents  oyun.txt:1

    """
  expect_plan("limit 0%\nbuck A1 1\ndoe B1\n", charts, CommandResult { stdout })
}

test "plan needs a season that can be read, and a chart file" with scenarios {
  with_examples(() => {
    write_file("empty", "")
    run = run_command(each("plan", "plan bat.txt", "plan missing bat.txt", "plan missing empty"))
    expect run.exit_code == 2 and run.stdout.is_empty() and not run.stderr.is_empty()
  })
}
