// Runs each command on charts whose tags get a warning.
import server/scenarios { CommandResult, run_command, write_file }
import ./commands { expect_plan, in_empty_folder, with_examples }

test "every command warns of a tag that may be mistyped" with scenarios {
  warning = "f:1: MN101 looks like MN-101 at bat.txt:3, but they count as two goats"
  with_examples(() => {
    write_file("f", "/-- MN101\nMN-400\n")
    write_file("season", "limit 0%\nbuck MN-301 1\ndoe MN-400\n")
    run = run_command("{each("check", "pair MN-301 MN-400", "plan season")} bat.txt f")
    expect run.exit_code == 0 and run.stdout.contains("\n\nCheck these tags:\n{warning}\n")
  })
}

test "tags look alike with І, Һ, Ѕ or Ј, and with L in either case" with scenarios {
  stdout = """
    Read 6 charts with no conflicts: 6 goats, 0 drawn in several places.

    Tag     Name  Father  Mother  Drawn at
    BI-7          ?       ?       alike.txt:1
    ВІ-7          ?       ?       alike.txt:3
    AL-101        ?       ?       alike.txt:5
    al-1O1        ?       ?       alike.txt:7
    HSJ-4         ?       ?       alike.txt:9
    һѕј-4         ?       ?       alike.txt:11

    Check these tags:
    alike.txt:3: ВІ-7 looks like BI-7 at alike.txt:1 (they differ in Cyrillic and Latin letters), but they count as two goats
    alike.txt:7: al-1O1 looks like AL-101 at alike.txt:5 (one has a letter for a digit), but they count as two goats
    alike.txt:11: һѕј-4 looks like HSJ-4 at alike.txt:9 (they differ in Cyrillic and Latin letters), but they count as two goats

    """
  in_empty_folder(() => {
    write_file("alike.txt", "BI-7\n\nВІ-7\n\nAL-101\n\nal-1O1\n\nHSJ-4\n\nһѕј-4\n")
    expect run_command("check alike.txt") == CommandResult { stdout }
  })
}

test "a tag that's only in a name gets a warning, and isn't read as that goat" with scenarios {
  stdout = """
    Buck: A1
    Doe:  B1
    Inbreeding coefficient of their kids: 0 (0%)

    Check these tags:
    doubt.txt:1: S1 is only in a name or remark here, so it isn't read as that goat

    The charts record no shared ancestors.

    These goats' unknown parents were treated as unrelated, so the true coefficient may be higher:
    Tag  Name   Unknown       Side    Drawn at
    A1          mother        buck's  doubt.txt:2
    B1          mother        doe's   doubt.txt:5
    S2   or S1  both parents  buck's  doubt.txt:1
    S1   Bor    both parents  doe's   doubt.txt:4

    """
  in_empty_folder(() => {
    write_file("doubt.txt", "  /-- S2 or S1\nA1\n\n  /-- S1 Bor\nB1\n")
    expect run_command("pair A1 B1 doubt.txt") == CommandResult { stdout }
  })
}

test "every command warns of a tag that isn't first on its line" with scenarios {
  warning = "f:1: S1 is only in a name or remark here, so it isn't read as that goat"
  in_empty_folder(() => {
    write_file("f", "/-- {each("S2 or S1", "? S1 Bor", "1. S1 Bor")}\nA1\n\n/-- S1\nB1\n")
    write_file("season", "limit 0%\nbuck A1 1\ndoe B1\n")
    run = run_command("{each("check", "pair A1 B1", "plan season")} f")
    expect run.exit_code == 0 and run.stdout.contains("\n\nCheck these tags:\n{warning}\n")
  })
}

test "tags that look alike are warned of before tags in names, which may end in a mark"
    with scenarios {
  stdout = """
    Read 3 charts with no conflicts: 3 goats, 0 drawn in several places.

    Tag     Name              Father  Mother  Drawn at
    MN-010                    ?       ?       tags.txt:2
    17.                       ?       ?       tags.txt:4
    mn10    twin of (MN-010)  ?       ?       tags.txt:6

    Check these tags:
    tags.txt:6: mn10 looks like MN-010 at tags.txt:2, but they count as two goats
    tags.txt:1: 17. is only in a name or remark here, so it isn't read as that goat
    tags.txt:6: MN-010 is only in a name or remark here, so it isn't read as that goat

    """
  in_empty_folder(() => {
    write_file("tags.txt", "  /-- ? maybe 17.\nMN-010\n\n17.\n\nmn10 twin of (MN-010)\n")
    expect run_command("check tags.txt") == CommandResult { stdout }
  })
}

test "plan succeeds with no doe placed, and warns about tags" with scenarios {
  listed = "limit 3.1249%\nbuck B1 30\ndoe D1\n"
  charts = "  /-- A2\nB1\n\n  /-- A1\nA2\n\n  /-- A3\nD1\n  \\-- a2\n\n  /-- A1\nA3\n"
  stdout = """
    Does placed: 0 of 1

    Check these tags:
    herd.txt:9: a2 looks like A2 at herd.txt:1, but they count as two goats

    Not placed  Why             Least related buck  Coefficient
    D1          over the limit  B1                  1/32 (about 3.13%)

    Buck  Does
    B1    0 of 30

    These goats' unknown parents were treated as unrelated, so the true coefficient may be higher:
    Tag  Name  Unknown       Drawn at
    B1         mother        herd.txt:2
    A2         mother        herd.txt:1
    A3         mother        herd.txt:7
    a2         both parents  herd.txt:9
    A1         both parents  herd.txt:4

    """
  expect_plan(listed, [("herd.txt", charts)], CommandResult { stdout })
}

test "plan warns of the tags in a remark, after its other warnings" with scenarios {
  charts = [
    ("bat.txt", "  /-- ? (S2?) or S1, likely S2, not S9\nA1\n"),
    ("oyun.txt", "  /-- S1 Bor\nB1\n\nS2\n\nS1 Khar\n"),
  ]
  stdout = """
    Does placed: 1 of 1
    Average coefficient: 0 (0%)

    Check these tags:
    oyun.txt:6: S1 is Khar here and Bor at oyun.txt:1, but they count as one goat
    bat.txt:1: S2 is only in a name or remark here, so it isn't read as that goat
    bat.txt:1: S1 is only in a name or remark here, so it isn't read as that goat

    Doe  Buck  Coefficient  Her ancestors  His ancestors
    B1   A1    0 (0%)       1 of 6 known   0 of 6 known

    Buck  Does
    A1    1 of 1

    These goats' unknown parents were treated as unrelated, so the true coefficient may be higher:
    Tag  Name  Unknown       Drawn at
    A1         both parents  bat.txt:2
    B1         mother        oyun.txt:2
    S1   Bor   both parents  oyun.txt:1

    """
  expect_plan("limit 0%\nbuck A1 1\ndoe B1\n", charts, CommandResult { stdout })
}
