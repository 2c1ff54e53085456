# pedigree
Merges goats' sideways ancestry charts by ear tag, and catches charts that disagree. For a proposed
pair, it lists the shared ancestors and gives their kids' inbreeding coefficient as an exact fraction.
It also plans a breeding season, by sharing out the does among the bucks.

Build it with `stet release -o out/pedigree`, and then run:

    out/pedigree check FILE...            # checks that the charts agree, and lists the merged goats
    out/pedigree pair BUCK DOE FILE...    # assesses a pair, given by their tags
    out/pedigree plan SEASON FILE...      # shares out a season's does among its bucks

For example, `out/pedigree pair MN-301 MN-302 examples/bat.txt examples/oyun.txt` prints:

```
Buck: MN-301 Altai
Doe:  MN-302 Tsetseg
Inbreeding coefficient of their kids: 5/32 (about 15.63%)

Shared ancestors, nearest first:
Tag     Name   To the buck  To the doe
MN-202  Saran  parent       parent
MN-101  Khar   grandparent  grandparent
MN-103  Khukh  grandparent  grandparent

These goats' unknown parents were treated as unrelated, so the true coefficient may be higher:
Tag     Name     Unknown       Side    Drawn at
MN-202  Saran    mother        both    examples/bat.txt:7
MN-101  Khar     both parents  both    examples/bat.txt:3
MN-102  Tsagaan  both parents  buck's  examples/bat.txt:5
MN-103  Khukh    both parents  both    examples/bat.txt:10
MN-104  Shar     both parents  doe's   examples/oyun.txt:3
```

It exits with 1 if the charts are refused, and says why with a file and line for each problem. It
exits with 2 for a wrong command line, a pair that can't breed, a bad season or a file that can't be
read, and with 3 if the output couldn't be written. If a pipe's reader goes away, as with `| head`,
it's 141.

## Planning a season
A season's file has exactly one limit, and at least one buck and one doe. This is
examples/season.txt:

```
# Bat's flock
limit 6.25%
buck MN-301 2
buck MN-201 1
doe MN-302
doe MN-104
doe MN-202
doe MN-102
```

The limit is the highest coefficient that a pair may have. It's a percentage with any number of
decimals or a fraction such as `1/16`, from 0 to 100%. A buck's number is the most does that he can
serve, from 1 up. Lines come in any order, with spaces or tabs between words, and blank lines and
`#` lines are skipped. A goat has to be in a chart and listed just once, and a buck can't be
recorded as a mother, or a doe as a father. Every bad line is reported.

Each doe gets one buck or none. The plan places as many does as possible, and then has the lowest
sum of coefficients. If that leaves a tie, the first doe gets the earliest buck that she can, then
the second doe, and so on, so list your favourites first.

`out/pedigree plan examples/season.txt examples/bat.txt examples/oyun.txt` prints:

```
Does placed: 2 of 4
Average coefficient: 0 (0%)

Doe           Buck          Coefficient  Her ancestors  His ancestors
MN-104 Shar   MN-301 Altai  0 (0%)       0 of 6 known   5 of 6 known
MN-202 Saran  MN-201 Bor    0 (0%)       1 of 6 known   2 of 6 known

Not placed      Why             Least related buck  Coefficient
MN-302 Tsetseg  no room         MN-201 Bor          1/16 (6.25%)
MN-102 Tsagaan  over the limit  MN-301 Altai        1/8 (12.5%)

Buck          Does
MN-301 Altai  1 of 2
MN-201 Bor    1 of 1

These goats' unknown parents were treated as unrelated, so the true coefficient may be higher:
Tag     Name     Unknown       Drawn at
MN-102  Tsagaan  both parents  examples/bat.txt:5
MN-202  Saran    mother        examples/bat.txt:7
MN-104  Shar     both parents  examples/oyun.txt:3
MN-101  Khar     both parents  examples/bat.txt:3
MN-103  Khukh    both parents  examples/bat.txt:10
```

"5 of 6 known" counts the filled places for a goat's parents and grandparents, since a 0 from empty
records means little. A doe is "over the limit" if she's over it with every buck, and "no room" means
that the bucks she could have are full. It exits with 0 even if some does aren't placed.

### Keeping a doe with a buck
A doe's line may name her buck, who needs his own `buck` line, before or after hers:

    doe MN-302 with MN-201

The plan keeps her with him, even if another buck is less related to her, or moving her would make
room for another doe. The other does are shared out around the kept ones, by the same rules. Several
does may name one buck, and each counts in his number, in the does placed and in the average. With
that line in the season above, the report starts:

```
Does placed: 2 of 4
Average coefficient: 1/32 (about 3.13%)

Doe             Buck               Coefficient   Her ancestors  His ancestors
MN-302 Tsetseg  MN-201 Bor (kept)  1/16 (6.25%)  5 of 6 known   2 of 6 known
MN-104 Shar     MN-301 Altai       0 (0%)        0 of 6 known   5 of 6 known
```

`with` doesn't override the limit or a buck's number. If the pair is over the limit, or earlier
`with` lines have used up his number, her line is a bad one, and the season is refused.

## Typing a chart
Files are UTF-8 text. This is examples/bat.txt:

```
# Bat's buck. His mother's line didn't fit, so it goes on in chart 2.
Chart 1
          /-- MN-101 Khar
    /-- MN-201 Bor
    |     \-- MN-102 Tsagaan
MN-301 Altai
    \-- MN-202 Saran -> chart 2

Chart 2
    /-- MN-103 Khukh
MN-202 Saran
    \-- ? bought at the market
```

- **Goats.** Each goat has its own line, with its tag and then its name, if it has one. A tag has a
  digit and no spaces, and may have letters of any alphabet and `- / . _`. It can't have `/-` or
  `--`, or end in `-`, since those are parts of a drawing. Tags have to match exactly to merge. You
  get a warning if two look alike, or if one is drawn with two names. Only a line's first word is
  read as a tag, so you also get one if a name or a remark has another goat's, as in `S2 or S1` or
  `? S1 Bor`.
- **Branches.** A father's starts with `/--` above his kid, and a mother's with `\--` below. Where
  other lines come between, put a `|` on each, in the column of the `/` or `\`. Indent with spaces.
- **Unknown parents.** Write `?`, with a remark if you like, or leave the branch out. Another chart
  may fill it in. If you know an untagged goat's parents, make up a tag for it. Some herd books
  write 0 for an unknown parent, so a tag with no letter and no digit but zero, such as `0` or
  `00-0`, is refused. If a real goat has one, give it a prefix, as in `MN-000`.
- **Charts.** A blank line or a heading `Chart NAME` starts a new chart. Lines that start with `#`
  are comments.
- **Continuations.** `-> chart NAME` says that this goat is the one that chart starts from. If that
  chart is in the same file and has a branch, even a `?`, you can leave out the tag. A name or a
  remark with the word "chart" in it, such as `see chart 2` or `(Chart2)`, is refused, so use an
  arrow, or move the remark to a comment. `Charter` is fine. Other wordings, such as `see page 2`,
  are still read as names, so they aren't followed.

Box-drawing characters work too, and a fork may be at a goat's right, as in examples/oyun.txt:

```
                               ┌─ MN-101 Khar
              ┌─ MN-203 Baatar ┤
              │                └─ MN-104 Shar
MN-302 Tsetseg┤
              └─ MN-202 Saran
```

Forks, such as `┤` or `--+`, show when a line has been lost. A branch is refused if its corner is
more than two columns to the right of the last character of its kid's fork. Each character is one
column, and a tab before a fork is refused. A branch may also be under the fork or to its left, and
a goat needn't have a fork, but a lost line can still go unnoticed there, and make a grandparent a
parent. So it's safest to put each corner in the column of a fork's last character.

A fork like ` --+` has a space before it, and ends its line, apart from a continuation. So a name or
a remark in which `+` touches `-`, `–` or `—` is refused, as in `Altai-+` or `Altai -+- S1 Bor`.
`Grade A+` and `Khar-Alag` are fine.

Other slips are read as they're typed. A line's first word is a tag if it has the form of one, so
`9999` for an unknown father, `S1Bor` with its space lost and a page number are all taken for tags.
A tag that's typed as `#17` makes a comment, and a file that's cut short may still be a good chart.
Run `check` to see what was read.

## What's proved, and what's tested
The proofs are about the charts and the season as the program has read them. Reading the lines is
only tested, and so is printing the report. So a goat that's misread as a part of a name isn't
covered, and `check` is the way to see what was read. These are proved:
- **Branches.** Each goat with a corner goes to the kid that its bars lead to, down from a father
  and up from a mother. No goat or bar is left over, no kid gets a second father or mother, and a
  `?` gets neither. No corner is more than two columns to the right of the end of its kid's fork. A
  drawing's branches are only refused if they can't be read in that way.
- **Continuations.** One is only accepted if it leads to a chart of that name that starts from that
  goat. That chart is in the same file if there's one there, and otherwise the tag is written out.
  An arrow with no tag never takes its goat from a chart with no branch.
- **Merging.** There's exactly one goat for each tag that's drawn. Every drawn parent is kept, apart
  from a `?`, and none is added.
- **Conflicts.** Accepted charts never give a goat two fathers or two mothers, or make it both a
  father and a mother, and no goat is its own ancestor. Once their branches and continuations have
  been followed, charts are only refused for a real conflict or a real loop, and each problem is
  reported at a line that's part of it.
- **The pair.** It's refused just when it's one goat twice, a tag isn't drawn, the buck is recorded as
  a mother or the doe as a father. Otherwise the result is for the two tags that were given.
- **The coefficient** is in lowest terms, and equals the textbook recursive definition of the pair's
  kinship, with unknown parents unrelated. It's below 1, and is 0 just when no ancestor is shared.
- **The shared ancestors** are exactly the goats that both of the pair descend from, and one of the
  pair itself if the other descends from it. Each comes once, with its shortest distance from the
  buck and from the doe, and they're in order of the sum of those two.
- **The unknown parents** are exactly those of the pair and of their ancestors, and there's always at
  least one. Each goat that lacks a parent comes once, with its side, and the nearest come first.
- **A season's goats.** No goat is in a plan twice, and `pair` would accept any of its bucks with
  any of its does.
- **A plan's coefficients** equal the same textbook definition as those of `pair`.
- **A plan's table of unknown parents** has exactly the season's goats and ancestors that lack a
  parent. Each comes once, and those nearest to a goat of the season come first.

The search for a plan isn't proved, but its answer is checked on every call, and the program stops
if the check fails. These are proved of a plan that passes:
- Each doe gets one buck or none, no pair is over the limit, and no buck is over his number.
- Each kept doe gets her buck.
- No other plan that follows those rules places more does, or as many with a lower sum.
- If plans tie on both, the first doe gets the earliest buck that she can, then the second, and so on.

These are only tested, with examples:
- That a season is read as it's typed: that its limit, its numbers and all its goats reach the plan,
  in order, and that each `with` line marks its doe as kept with the buck that it names.
- That a season is refused just when it's bad.
- Reading the command line and the files, the exit codes, the warning of two names for one tag, and
  the wording of problems.
- That a chart that can't be read refuses the run and isn't skipped, that a chart starts from a
  tagged goat, and that a file has no two charts of one name.

These are only tested, with examples and against slow models on generated families:
- Splitting a file into charts, reading each line and each chart's name, and handing them all on to
  the proved steps.
- Finding where a fork ends, and refusing a tag that's all zeros, or a name with a fork or the word
  "chart" in it.
- That tags which look alike get a warning. So does another goat's tag in a name or a remark, and it
  changes no parent.
- That good charts get through those steps and their continuations. The generated charts span
  several files, in both styles of drawing.
- That a chart with a typing slip is either refused or read just as it's typed, and that one wrong
  space, bar, corner or dash in a branch never drops a goat or gives it to another kid.
- That losing any one line of accepted charts never gives a goat a wrong parent, if each corner is
  in the column of a fork's last character.
- That the textbook definition matches a count of all the ways that genes can be inherited.
- That the search finds a plan that passes the check, and that it's the one that trying them all finds.
- That a season is refused for its kept pairs just when no allowed plan could keep them.
- The printed reports, word for word, with their names, places, percentages and order of ties. For a
  plan, that includes the average, the counts, the `(kept)` marks, which of a goat's parents is
  unknown, and each unplaced doe's reason and least related buck.

It isn't proved that every run finishes, or that none stops at one of the program's own run-time
checks, such as that a branch never leads to an unknown goat. No tested chart makes one fail. And a
slip that leaves a good chart, as a lost line may, can only be caught if another chart disagrees.

It's meant for pedigrees of some thousands of goats at most, but there's no limit on size. A
pedigree of 260,000 goats takes about a second if the pair share hardly any of them. If their shared
ancestors are spread through both ancestries, time and memory grow with the square of the size, even
if there are few of those. With five bucks as the fathers of 2% of the oldest kids, 8,000 goats take
0.1 seconds, and 130,000 take 14 seconds and 3 GB. In a closed herd, 20 generations of 500 goats
take a second and 150 MB, and of 2,000 goats, 14 seconds and 2 GB.

Planning 500 does and 20 bucks in a closed herd of 6,000 goats takes under a second and about
100 MB. The worst such charts that were tried, with 3,000 tangled generations, took 5 seconds and
2.4 GB. These were measured with 5,000 does, 100 bucks of 50 does each and `limit 6.25%`:

| Herd | Seconds | With the does reversed | Memory |
|-|-|-|-|
| No goats are related | 0.2 | 0.2 | 85 MB |
| The last 50 bucks and last 2,500 does share a father | 0.7 | 0.1 | 95 MB |
| A closed herd from ten years of random matings, oldest first | 0.7 | 0.4 | 100 MB |
| The same, with all parents from the year before | 1.3 | 1.5 | 150 MB |

With four generations of 10,000 goats, such a season takes 5 seconds and 800 MB. The slowest that
was tried, with two lines of 100 generations from one buck, took 6 seconds and 700 MB.

A large season needs memory even when no goats are related: about 170 bytes for each pair of a doe
and a buck, so 20,000 does and 100 bucks take 330 MB. A season with kept does can take about twice
as long, since their coefficients are also worked out when its lines are checked.
