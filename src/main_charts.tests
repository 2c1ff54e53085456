// Runs each command on charts that are merged, refused, or close to being refused.
import server/scenarios { CommandResult, run_command, write_file }
import ./commands { in_empty_folder, with_examples, write_charts }
import ./drawing { Style, draw }
import ./families { Recipe, family_from }
import ./plain_reports { check_report }

test "check lists the merged goats" with scenarios {
  stdout = """
    Read 3 charts with no conflicts: 9 goats, 2 drawn in several places.

    Tag     Name     Father  Mother  Drawn at
    MN-101  Khar     ?       ?       bat.txt:3, oyun.txt:1
    MN-201  Bor      MN-101  MN-102  bat.txt:4
    MN-102  Tsagaan  ?       ?       bat.txt:5
    MN-301  Altai    MN-201  MN-202  bat.txt:6
    MN-202  Saran    MN-103  ?       bat.txt:7, bat.txt:11, oyun.txt:5
    MN-103  Khukh    ?       ?       bat.txt:10
    MN-203  Baatar   MN-101  MN-104  oyun.txt:2
    MN-104  Shar     ?       ?       oyun.txt:3
    MN-302  Tsetseg  MN-203  MN-202  oyun.txt:4

    """
  with_examples(() => {
    expect run_command("check bat.txt oyun.txt") == CommandResult { stdout }
  })
}

test "check prints a generated family" (recipe: Recipe, style: Style) with scenarios {
  family = family_from(recipe)
  drawn = draw(family, style)
  in_empty_folder(() => {
    expect run_command("check {write_charts(drawn)}")
      == CommandResult { stdout: check_report(family, drawn) }
  })
}

test "charts that disagree are refused with 1" with scenarios {
  stderr = "dorj.txt:1: the father of MN-201 is MN-103 here, but MN-101 at bat.txt:3\n"
  with_examples(() => {
    write_file("dorj.txt", "  /-- MN-103\nMN-201\n")
    expect run_command("{each("check", "pair MN-301 MN-202")} bat.txt dorj.txt")
      == CommandResult { exit_code: 1, stderr }
  })
}

test "a loop through two files is refused with 1" with scenarios {
  stderr = """
    oyun.txt:5: A2 is its own ancestor: the mother of A2 is A3
    oyun.txt:1: ...and the father of A3 is A1
    bat.txt:1: ...and the father of A1 is A2

    """
  in_empty_folder(() => {
    write_file("bat.txt", "  /-- A2\nA1\n")
    write_file("oyun.txt", "  /-- A1\nA3\n\nA2\n  \\-- A3\n")
    expect run_command("check bat.txt oyun.txt") == CommandResult { exit_code: 1, stderr }
  })
}

test "a problem outside the pair's ancestry refuses them too, a round at a time" with scenarios {
  // Each chart is put above those of the later rounds, whose problems have to wait.
  rounds = [
    ("\t/-- D2\nD1", "f:1: a tab hides which column a branch is in, so use spaces"),
    ("/-- -> 9\nC1", "f:1: there's no chart 9"),
    ("/-- B2\nB1\n\\-- B2", "f:3: B2 is a mother here, but a father at f:1"),
    ("/-- A1\nA1", "f:1: A1 is its own ancestor: the father of A1 is A1"),
  ]
  first = each(0..rounds.size)
  with_examples(() => {
    write_file("f", rounds[first..].map(round => round.0).join("\n\n"))
    expect run_command("pair MN-301 MN-302 bat.txt oyun.txt f")
      == CommandResult { exit_code: 1, stderr: "{rounds[first].1}\n" }
  })
}

test "the problems of all the files are printed together" with scenarios {
  stderr = "a:2: the bar in column 1 belongs to no branch\nb:1: the file has no charts\n"
  with_examples(() => {
    write_file("a", "A1\n|\n")
    write_file("b", "")
    expect run_command("check a bat.txt b") == CommandResult { exit_code: 1, stderr }
  })
}

// Expects every command to refuse a file f that has this text, with just these problems.
fn expect_refused(text: Str, problems: [Text]) {
  in_empty_folder(() => {
    write_file("f", text)
    write_file("season", "limit 0%\nbuck A1 1\ndoe B1\n")
    for command in ["check", "pair A1 B1", "plan season"] {
      expect run_command("{command} f")
        == CommandResult { exit_code: 1, stderr: "{problems.join("\n")}\n" }
    }
  })
}

test "a lost line doesn't make a grandparent a parent" with scenarios {
  lost = """
                                   ┌─ MN-101 Khar
    MN-302 Tsetseg┤
                  └─ MN-202 Saran
    """
  deep = """
                    /-- A4
         /-- A2 ----+
         |             \\-- A5
    A1 --+

    B1
    """
  (text, problem) = each(
    (lost, "f:1: this father's branch is in column 32, but its kid's fork ends in column 15"),
    (deep, "f:3: this mother's branch is in column 20, but its kid's fork ends in column 17"),
  )
  expect_refused(text, ["{problem}; a goat's line may be missing"])
}

test "a fork isn't read as a part of a name" with scenarios {
  problem = "the name or remark has a + that touches a dash; a fork like \" --+\" ends its line, "
    + "with a space before it, and each goat needs its own line"
  (text, line) = each(
    ("A1 Altai -+- S1 Bor\n          \\- M1 Saran\n\n  /-- S1 Bor\nB1 Tsetseg\n", 1),
    ("                  /-- S1\nA1 Altai —+\n\n    /-- S1\nB1 -+\n", 2),
    ("                  /-- S1\nA1 Altai-+\n\n    /-- S1\nB1 -+\n", 2),
    ("                  /-- S1\nA1 Altai -+ (sold)\n\n    /-- S1\nB1 -+\n", 2),
  )
  expect_refused(text, ["f:{line}: {problem}"])
}

test "a 0 for an unknown parent doesn't become a goat" with scenarios {
  advice = "is all zeros; write ? for an unknown parent, or give a real goat's tag a prefix"
  (text, problems): (Text, List<Text>) = each(
    (
      "  /-- 0\nA1\n  \\-- A3\n\n  /-- 0\nB1\n  \\-- B3\n",
      ["f:1: \"0\" {advice}", "f:5: \"0\" {advice}"],
    ),
    ("  /-- A2\nA1\n  \\-- 00-0 Bor\n", ["f:3: \"00-0\" {advice}"]),
  )
  expect_refused(text, problems)
}

test "a continuation in words isn't dropped" with scenarios {
  problem = "the name or remark has the word \"chart\" in it; write a continuation as "
    + "-> chart NAME, or move the remark to a comment"
  text = each(
    "Chart 1\n  /-- ? see chart 2\nA1\n\nChart 2\n  /-- C1\nA2\n\n  /-- C1\nB1\n",
    "A1\n  \\-- A3 see chart 3\n",
    "A1\n  \\-- A3 Bor (Chart2)\n",
  )
  expect_refused(text, ["f:2: {problem}"])
}

test "a date under a heading doesn't become a father" with scenarios {
  expect_refused("  /-- -> chart 2\nA1\n\nChart 2\n2024-05-03\n\n  /-- S1\nF1\n\n  /-- S1\nB1\n", [
    "f:1: chart 2 has only 2024-05-03 and no branch, so write this goat's tag before the arrow",
  ])
}

test "a branch may be near a fork, to its left, or anywhere if there is none" with scenarios {
  near = """
           /-- A2
    A1 --+
      \\-- A3

                        /-- A2
    B1
    """
  stdout = """
    Buck: A1
    Doe:  B1
    Inbreeding coefficient of their kids: 1/8 (12.5%)

    Shared ancestors, nearest first:
    Tag  Name  To the buck  To the doe
    A2         parent       parent

    These goats' unknown parents were treated as unrelated, so the true coefficient may be higher:
    Tag  Name  Unknown       Side    Drawn at
    B1         mother        doe's   near.txt:6
    A2         both parents  both    near.txt:1
    A3         both parents  buck's  near.txt:3

    """
  in_empty_folder(() => {
    write_file("near.txt", near)
    expect run_command("pair A1 B1 near.txt") == CommandResult { stdout }
  })
}

test "an arrow may lead to a chart with just a ? branch, or by a tag to one with none"
    with scenarios {
  good = """
    # F1 -+- M1
                  /-- -> chart F1
    A1 Khar-Alag -+
                  \\-- M1 Grade A+-> chart 3

    Chart F1
      /-- ? not m1 or M1x
    F1 - Bor (F1)

    Chart 3
    M1
    """
  stdout = """
    Read 3 charts with no conflicts: 3 goats, 2 drawn in several places.

    Tag  Name        Father  Mother  Drawn at
    F1   - Bor (F1)  ?       ?       good.txt:2, good.txt:8
    A1   Khar-Alag   F1      M1      good.txt:3
    M1   Grade A+    ?       ?       good.txt:4, good.txt:11

    """
  in_empty_folder(() => {
    write_file("good.txt", good)
    expect run_command("check good.txt") == CommandResult { stdout }
  })
}

test "a long arrow that touches a name leaves its first dash in the name" with scenarios {
  arrows = """
      /-- F1 Bor --> chart 2
    A1
      \\-- M1 Saran--> chart 3

    Chart 2
    F1 Bor
      \\-- M2 Grade A+--> chart 4

    Chart 3
    M1 Saran

    Chart 4
    M2
    """
  stdout = """
    Read 4 charts with no conflicts: 4 goats, 3 drawn in several places.

    Tag  Name       Father  Mother  Drawn at
    F1   Bor        ?       M2      arrows.txt:1, arrows.txt:6
    A1              F1      M1      arrows.txt:2
    M1   Saran-     ?       ?       arrows.txt:3, arrows.txt:10
    M2   Grade A+-  ?       ?       arrows.txt:7, arrows.txt:13

    Check these tags:
    arrows.txt:10: M1 is Saran here and Saran- at arrows.txt:3, but they count as one goat

    """
  in_empty_folder(() => {
    write_file("arrows.txt", arrows)
    expect run_command("check arrows.txt") == CommandResult { stdout }
  })
}

test "other tags may have zeros, and other words may be or contain chart" with scenarios {
  good = """
    # see chart 2 for his father
      /-- MN-000 Charter -> chart old chart
    100

    Chart old chart
      /-- 007
    MN-000
    """
  stdout = """
    Read 2 charts with no conflicts: 3 goats, 1 drawn in several places.

    Tag     Name     Father  Mother  Drawn at
    MN-000  Charter  007     ?       good.txt:2, good.txt:7
    100              MN-000  ?       good.txt:3
    007              ?       ?       good.txt:6

    """
  in_empty_folder(() => {
    write_file("good.txt", good)
    expect run_command("check good.txt") == CommandResult { stdout }
  })
}
