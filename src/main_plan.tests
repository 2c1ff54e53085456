// Runs `plan`. The tests of its `with` lines are in main_kept.tests.
import random
import server/scenarios { CommandResult, run_command, write_file }
import ./commands { expect_plan, in_empty_folder, write_charts }
import ./drawing { Style, draw }
import ./families { Recipe, family_from }
import ./plain_reports { Listed, denominator, plan_report }

test "plan gives a doe a more related buck, if that places another" with scenarios {
  listed = "# Bat's flock\nlimit 6.25%\nbuck B1 1\nbuck B2 1\n\ndoe D1\ndoe D2\n"
  bucks = "  /-- A1 Khar\nB1 Altai\n  \\-- A2\n\n  /-- A3\nB2 Bor\n  \\-- A4\n"
  does = "  /-- A5\nD1 Saran\n  \\-- A6\n\n  /-- A3\nA5\n\n" + "  /-- A3\nD2 Цэцэг\n  \\-- A7\n"
  stdout = """
    Does placed: 2 of 2
    Average coefficient: 1/32 (about 3.13%)

    Doe       Buck      Coefficient   Her ancestors  His ancestors
    D1 Saran  B2 Bor    1/16 (6.25%)  3 of 6 known   2 of 6 known
    D2 Цэцэг  B1 Altai  0 (0%)        2 of 6 known   2 of 6 known

    Buck      Does
    B1 Altai  1 of 1
    B2 Bor    1 of 1

    These goats' unknown parents were treated as unrelated, so the true coefficient may be higher:
    Tag  Name  Unknown       Drawn at
    A1   Khar  both parents  bat.txt:1
    A2         both parents  bat.txt:3
    A3         both parents  bat.txt:5
    A4         both parents  bat.txt:7
    A5         mother        oyun.txt:1
    A6         both parents  oyun.txt:3
    A7         both parents  oyun.txt:10

    """
  expect_plan(listed, [("bat.txt", bucks), ("oyun.txt", does)], CommandResult { stdout })
}

test "plan finds the lowest sum, and its exact average" with scenarios {
  listed = "doe D1\ndoe D2\ndoe D3\nbuck B1 1\nbuck B2 1\nbuck B3 5\nlimit 1/8\n"
  charts = "  /-- A1\nB1\n\n  /-- A2\nB2\n\n  /-- A3\nB3\n\n  /-- A2\nM1\n\n"
    + "  /-- A3\nM2\n\n  /-- A1\nM3\n\n  /-- A3\nD1\n  \\-- M1\n\n"
    + "  /-- A1\nD2\n  \\-- M2\n\n  /-- A2\nD3\n  \\-- M2\n"
  stdout = """
    Does placed: 3 of 3
    Average coefficient: 1/48 (about 2.08%)

    Doe  Buck  Coefficient   Her ancestors  His ancestors
    D1   B1    0 (0%)        3 of 6 known   1 of 6 known
    D2   B2    0 (0%)        3 of 6 known   1 of 6 known
    D3   B3    1/16 (6.25%)  3 of 6 known   1 of 6 known

    Buck  Does
    B1    1 of 1
    B2    1 of 1
    B3    1 of 5

    These goats' unknown parents were treated as unrelated, so the true coefficient may be higher:
    Tag  Name  Unknown       Drawn at
    B1         mother        herd.txt:2
    B2         mother        herd.txt:5
    B3         mother        herd.txt:8
    A1         both parents  herd.txt:1
    A2         both parents  herd.txt:4
    A3         both parents  herd.txt:7
    M1         mother        herd.txt:11
    M2         mother        herd.txt:14

    """
  expect_plan(listed, [("herd.txt", charts)], CommandResult { stdout })
}

test "plan breaks ties by the season's order" with scenarios {
  listed = "limit 0%\r\nbuck\tB2  2\r\nbuck B1 1\r\ndoe D4\r\ndoe D2\r\ndoe D3\r\ndoe D1"
  charts = "B1\n\nB2\n\nD1\n\nD2\n\nD3\n\nD4\n\n  /-- X2\nX1\n"
  stdout = """
    Does placed: 3 of 4
    Average coefficient: 0 (0%)

    Doe  Buck  Coefficient  Her ancestors  His ancestors
    D4   B2    0 (0%)       0 of 6 known   0 of 6 known
    D2   B2    0 (0%)       0 of 6 known   0 of 6 known
    D3   B1    0 (0%)       0 of 6 known   0 of 6 known

    Not placed  Why      Least related buck  Coefficient
    D1          no room  B2                  0 (0%)

    Buck  Does
    B2    2 of 2
    B1    1 of 1

    These goats' unknown parents were treated as unrelated, so the true coefficient may be higher:
    Tag  Name  Unknown       Drawn at
    B1         both parents  herd.txt:1
    B2         both parents  herd.txt:3
    D1         both parents  herd.txt:5
    D2         both parents  herd.txt:7
    D3         both parents  herd.txt:9
    D4         both parents  herd.txt:11

    """
  expect_plan(listed, [("herd.txt", charts)], CommandResult { stdout })
}

test "plan says why each other doe isn't placed" with scenarios {
  listed = "limit 12.5%\nbuck B1 1\ndoe D1\ndoe D2\ndoe D3\n"
  charts = "  /-- A1\nB1\n  \\-- A2\n\n  /-- A1\nD1\n\n  /-- B1\nD2\n\n"
    + "  /-- C1\nD3\n  \\-- C2\n\n  /-- C3\nC1\n\n  /-- C3\nC2\n"
  stdout = """
    Does placed: 1 of 3
    Average coefficient: 0 (0%)

    Doe  Buck  Coefficient  Her ancestors  His ancestors
    D3   B1    0 (0%)       4 of 6 known   2 of 6 known

    Not placed  Why             Least related buck  Coefficient
    D1          no room         B1                  1/8 (12.5%)
    D2          over the limit  B1                  1/4 (25%)

    Buck  Does
    B1    1 of 1

    These goats' unknown parents were treated as unrelated, so the true coefficient may be higher:
    Tag  Name  Unknown       Drawn at
    D1         mother        herd.txt:6
    D2         mother        herd.txt:9
    A1         both parents  herd.txt:1
    A2         both parents  herd.txt:3
    C1         mother        herd.txt:11
    C2         mother        herd.txt:13
    C3         both parents  herd.txt:15

    """
  expect_plan(listed, [("herd.txt", charts)], CommandResult { stdout })
}

test "plan names unknown parents however many generations back they are" with scenarios {
  listed =
    "limit 1/16\nbuck B1 1\nbuck B2 1\nbuck B3 1\nbuck B4 1\nbuck B5 1\ndoe D2 with B5\ndoe D3\n"
  charts = "          /-- A5\n        /-- A4\n      /-- A3\n    /-- A2\n  /-- A1\nB5\n\n"
    + "B1\n\nB2\n\nB3\n\nB4\n\nD2\n\nD3\n"
  stdout = """
    Does placed: 2 of 2
    Average coefficient: 0 (0%)

    Doe  Buck       Coefficient  Her ancestors  His ancestors
    D2   B5 (kept)  0 (0%)       0 of 6 known   2 of 6 known
    D3   B1         0 (0%)       0 of 6 known   0 of 6 known

    Buck  Does
    B1    1 of 1
    B2    0 of 1
    B3    0 of 1
    B4    0 of 1
    B5    1 of 1

    These goats' unknown parents were treated as unrelated, so the true coefficient may be higher:
    Tag  Name  Unknown       Drawn at
    B5         mother        herd.txt:6
    B1         both parents  herd.txt:8
    B2         both parents  herd.txt:10
    B3         both parents  herd.txt:12
    B4         both parents  herd.txt:14
    D2         both parents  herd.txt:16
    D3         both parents  herd.txt:18
    A1         mother        herd.txt:5
    A2         mother        herd.txt:4
    A3         mother        herd.txt:3
    A4         mother        herd.txt:2
    A5         both parents  herd.txt:1

    """
  expect_plan(listed, [("herd.txt", charts)], CommandResult { stdout })
}

test "a bad season is refused with 2, and each bad line is given" with scenarios {
  (listed, stderr) = each(
    (
      "limit 5%\nbuck B1 0\ndoe D1\ndoe A1\n",
      "season.txt:2: a buck's number has to be a whole one from 1 up, and not 0\n"
        + "season.txt:4: A1 is a father at herd.txt:1, so it can't be a doe\n",
    ),
    ("limit 5%\nbuck B1 2\ndoe D1\n\ndoe D1\n", "season.txt:5: D1 is already listed, on line 3\n"),
    ("buck B1 2\n", "season.txt: there's no limit\nseason.txt: there's no doe\n"),
  )
  charts = "  /-- A1\nB1\n  \\-- A2\n\nD1\n"
  expect_plan(listed, [("herd.txt", charts)], CommandResult { exit_code: 2, stderr })
}

test "refused charts exit with 1, before the season's lines are judged" with scenarios {
  charts = "  /-- A1\nB1\n\n  /-- A3\nB1\n\nD1\n"
  stderr = "herd.txt:4: the father of B1 is A3 here, but A1 at herd.txt:1\n"
  expect_plan("buck B1 2\ndoe D9\n", [("herd.txt", charts)], CommandResult { exit_code: 1, stderr })
}

test "plan prints the best plan for a generated family" (recipe: Recipe, style: Style)
    with scenarios {
  family = family_from(recipe)
  drawn = draw(family, style)
  var rng = random.new(style.seed), goats = List.filled_by(family.size, goat => Int(goat))
  rng.shuffle(edit goats)
  bucks = goats
    .filter(goat => goat % 2 == 0)
    .first_items(1 + rng.below(3))
    .map(buck => (buck, 1 + rng.below(2)))
  does = copy goats.filter(goat => goat % 2 == 1).first_items(1 + rng.below(6))
  may_keep = each(false, true)
  listed = Listed {
    bucks,
    does,
    limit: rng.below(7) * denominator / 16,
    kept: does.map(_ => if may_keep and rng.below(2) == 0 { rng.below(bucks.size) } else { none }),
  }

  var lines = List<Text>()
  for at, doe in does {
    kept = listed.kept[at].map(buck => " with G{bucks[buck].0}")
    lines.push("doe G{doe}{kept else ""}")
  }

  lines.push("limit {listed.limit}/{denominator}")
  lines.append(bucks.map(((buck, number)) => "buck G{buck} {number}"))
  in_empty_folder(() => {
    write_file("season", lines.join("\n"))
    run = run_command("plan season {write_charts(drawn)}")
    if plan_report(family, drawn, listed) is some(stdout) {
      expect run == CommandResult { stdout }
    } else {
      expect run.exit_code == 2 and run.stdout.is_empty()
      expect run.stderr.contains(" can't be kept with ")
    }
  })
}
