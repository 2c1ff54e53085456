// Runs `plan` on seasons that keep a doe with a buck.
import server/scenarios { CommandResult }
import ./commands { expect_plan }

const small_herd = "  /-- A1 Khar\nB1 Altai\n\n  /-- A2\nB2 Bor\n\n  /-- A1\nM1\n\n  /-- A2\nM2\n\n"
  + "D1 Saran\n  \\-- M1\n\n  /-- A2\nD2 Цэцэг\n\nD3\n  \\-- M2\n\nD4\n"

test "plan keeps a doe with her buck, though another is less related" with scenarios {
  listed = "limit 10%\nbuck B1 2\nbuck B2 2\ndoe D1 with B1\ndoe D2\n"
  stdout = """
    Does placed: 2 of 2
    Average coefficient: 1/32 (about 3.13%)

    Doe       Buck             Coefficient   Her ancestors  His ancestors
    D1 Saran  B1 Altai (kept)  1/16 (6.25%)  2 of 6 known   1 of 6 known
    D2 Цэцэг  B1 Altai         0 (0%)        1 of 6 known   1 of 6 known

    Buck      Does
    B1 Altai  2 of 2
    B2 Bor    0 of 2

    These goats' unknown parents were treated as unrelated, so the true coefficient may be higher:
    Tag  Name   Unknown       Drawn at
    B1   Altai  mother        herd.txt:2
    B2   Bor    mother        herd.txt:5
    D1   Saran  father        herd.txt:13
    D2   Цэцэг  mother        herd.txt:17
    A1   Khar   both parents  herd.txt:1
    A2          both parents  herd.txt:4
    M1          mother        herd.txt:8

    """
  expect_plan(listed, [("herd.txt", small_herd)], CommandResult { stdout })
}

test "plan keeps a doe with her buck, though moving her would place another" with scenarios {
  listed = "limit 10%\nbuck B1 1\nbuck B2 2\ndoe D2\ndoe D4 with B1\ndoe D3\n"
  stdout = """
    Does placed: 2 of 3
    Average coefficient: 1/32 (about 3.13%)

    Doe  Buck             Coefficient   Her ancestors  His ancestors
    D4   B1 Altai (kept)  0 (0%)        0 of 6 known   1 of 6 known
    D3   B2 Bor           1/16 (6.25%)  2 of 6 known   1 of 6 known

    Not placed  Why      Least related buck  Coefficient
    D2 Цэцэг    no room  B1 Altai            0 (0%)

    Buck      Does
    B1 Altai  1 of 1
    B2 Bor    1 of 2

    These goats' unknown parents were treated as unrelated, so the true coefficient may be higher:
    Tag  Name   Unknown       Drawn at
    B1   Altai  mother        herd.txt:2
    B2   Bor    mother        herd.txt:5
    D2   Цэцэг  mother        herd.txt:17
    D3          father        herd.txt:19
    D4          both parents  herd.txt:22
    A1   Khar   both parents  herd.txt:1
    A2          both parents  herd.txt:4
    M2          mother        herd.txt:11

    """
  expect_plan(listed, [("herd.txt", small_herd)], CommandResult { stdout })
}

test "a kept doe uses up one of her buck's places, and his line may come after hers"
    with scenarios {
  listed = "doe D4\ndoe D3\twith  B2\ndoe D1\nlimit 1/4\nbuck B2 2\nbuck B1 1\n"
  stdout = """
    Does placed: 3 of 3
    Average coefficient: 1/48 (about 2.08%)

    Doe       Buck           Coefficient   Her ancestors  His ancestors
    D4        B1 Altai       0 (0%)        0 of 6 known   1 of 6 known
    D3        B2 Bor (kept)  1/16 (6.25%)  2 of 6 known   1 of 6 known
    D1 Saran  B2 Bor         0 (0%)        2 of 6 known   1 of 6 known

    Buck      Does
    B2 Bor    2 of 2
    B1 Altai  1 of 1

    These goats' unknown parents were treated as unrelated, so the true coefficient may be higher:
    Tag  Name   Unknown       Drawn at
    B1   Altai  mother        herd.txt:2
    B2   Bor    mother        herd.txt:5
    D1   Saran  father        herd.txt:13
    D3          father        herd.txt:19
    D4          both parents  herd.txt:22
    A1   Khar   both parents  herd.txt:1
    A2          both parents  herd.txt:4
    M1          mother        herd.txt:8
    M2          mother        herd.txt:11

    """
  expect_plan(listed, [("herd.txt", small_herd)], CommandResult { stdout })
}

test "every doe may be kept, and several with one buck" with scenarios {
  listed = "# Already in their pens\nlimit 25%\ndoe D2 with B2\nbuck B1 3\nbuck B2 4\ndoe D3 with B2\ndoe D4 with B1\n"
  stdout = """
    Does placed: 3 of 3
    Average coefficient: 1/16 (6.25%)

    Doe       Buck             Coefficient   Her ancestors  His ancestors
    D2 Цэцэг  B2 Bor (kept)    1/8 (12.5%)   1 of 6 known   1 of 6 known
    D3        B2 Bor (kept)    1/16 (6.25%)  2 of 6 known   1 of 6 known
    D4        B1 Altai (kept)  0 (0%)        0 of 6 known   1 of 6 known

    Buck      Does
    B1 Altai  1 of 3
    B2 Bor    2 of 4

    These goats' unknown parents were treated as unrelated, so the true coefficient may be higher:
    Tag  Name   Unknown       Drawn at
    B1   Altai  mother        herd.txt:2
    B2   Bor    mother        herd.txt:5
    D2   Цэцэг  mother        herd.txt:17
    D3          father        herd.txt:19
    D4          both parents  herd.txt:22
    A1   Khar   both parents  herd.txt:1
    A2          both parents  herd.txt:4
    M2          mother        herd.txt:11

    """
  expect_plan(listed, [("herd.txt", small_herd)], CommandResult { stdout })
}

test "a bad line that names a buck is refused with 2" with scenarios {
  forms = "expected `limit AMOUNT`, `buck TAG NUMBER`, `doe TAG` or `doe TAG with BUCK`"
  (listed, stderr) = each(
    (
      "limit 10%\nbuck B1 2\ndoe D1\ndoe D4 with B2\n",
      "season.txt:4: B2 needs his own line, `buck B2 NUMBER`\n",
    ),
    (
      "limit 10%\nbuck B1 2\nbuck B2 2\ndoe D4 with B1\ndoe D4 with B2\n",
      "season.txt:5: D4 is already listed, on line 4\n",
    ),
    (
      "limit 10%\nbuck B1 2\nbuck B2 2\ndoe D4 with B1 B2\ndoe D3 with\n",
      "season.txt:4: {forms}\nseason.txt:5: {forms}\n",
    ),
  )
  expect_plan(listed, [("herd.txt", small_herd)], CommandResult { exit_code: 2, stderr })
}

test "a kept pair can't override the limit or a buck's number" with scenarios {
  listed = "limit 10%\nbuck B1 1\nbuck B2 2\ndoe D1 with B1\ndoe D2 with B2\ndoe D4 with B1\n"
  stderr = """
    season.txt:5: D2 can't be kept with B2, since their coefficient of 1/8 (12.5%) is over the limit
    season.txt:6: D4 can't be kept with B1, since earlier lines have used up his number, 1

    """
  expect_plan(listed, [("herd.txt", small_herd)], CommandResult { exit_code: 2, stderr })
}

test "a kept pair is refused just over the limit, or just past a number that comes later"
    with scenarios {
  (listed, problem) = each(
    (
      "limit 12.49%\nbuck A1 2\ndoe B2\ndoe B1 with A1\n",
      "B1 can't be kept with A1, since their coefficient of 1/8 (12.5%) is over the limit",
    ),
    (
      "limit 12.5%\ndoe B1 with A1\ndoe B2\ndoe B3 with A1\nbuck A1 1\n",
      "B3 can't be kept with A1, since earlier lines have used up his number, 1",
    ),
  )
  charts = "  /-- S1\nA1\n\n  /-- S1\nB1\n\nB2\n\nB3\n"
  stderr = "season.txt:4: {problem}\n"
  expect_plan(listed, [("herd.txt", charts)], CommandResult { exit_code: 2, stderr })
}
