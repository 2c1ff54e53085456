# pedigree
This command helps a herder choose goats to breed that aren't closely related. It reads ancestry
charts that are typed as text, merges the goats in them by ear tag, and refuses charts that
disagree. Then it can assess one buck and one doe, or plan a whole breeding season.

It measures how related a pair is by their kids' **inbreeding coefficient**. A kid gets one copy of
each gene from each parent, and the coefficient is the chance that both came down from the same copy
in a shared ancestor. It's 0 for an unrelated pair, 1/16 for first cousins, 1/8 for half siblings,
and 1/4 for a father and his daughter. Lower is better.

## Assessing a pair
A chart is a family tree on its side, with each goat's father above it and its mother below. This
is examples/bat.txt, in which Altai's father is Bor and his mother is Saran:

```
# Bat's buck. His mother's line didn't fit, so it goes on in chart 2.
Chart 1
          /-- MN-101 Khar
    /-- MN-201 Bor
    |     \-- MN-102 Tsagaan
MN-301 Altai
    \-- MN-202 Saran -> chart 2

Chart 2
    /-- MN-103 Khukh
MN-202 Saran
    \-- ? bought at the market
```

Box-drawing characters work too. This is examples/oyun.txt, another herder's chart of a doe:

```
                               ┌─ MN-101 Khar
              ┌─ MN-203 Baatar ┤
              │                └─ MN-104 Shar
MN-302 Tsetseg┤
              └─ MN-202 Saran
```

To see how related Altai and Tsetseg are, build the program, and give it the buck's tag, the doe's
tag and the files:

    stet release -o out/pedigree
    out/pedigree pair MN-301 MN-302 examples/bat.txt examples/oyun.txt

It prints this report:

```
Buck: MN-301 Altai
Doe:  MN-302 Tsetseg
Inbreeding coefficient of their kids: 5/32 (about 15.63%)

Shared ancestors, nearest first:
Tag     Name   To the buck  To the doe
MN-202  Saran  parent       parent
MN-101  Khar   grandparent  grandparent
MN-103  Khukh  grandparent  grandparent

These goats' unknown parents were treated as unrelated, so the true coefficient may be higher:
Tag     Name     Unknown       Side    Drawn at
MN-202  Saran    mother        both    examples/bat.txt:7
MN-101  Khar     both parents  both    examples/bat.txt:3
MN-102  Tsagaan  both parents  buck's  examples/bat.txt:5
MN-103  Khukh    both parents  both    examples/bat.txt:10
MN-104  Shar     both parents  doe's   examples/oyun.txt:3
```

The coefficient is exact for the ancestry that's recorded. An unknown parent is treated as related
to nobody, and the last table says where that was assumed. The shared ancestors are all the goats
that both of the pair descend from, even those that add nothing to the coefficient, and one of the
pair itself if the other descends from it. A pair is refused if it's one goat twice, if a tag is in
no chart, or if the buck is recorded as a mother or the doe as a father.

## Commands and exit codes
    out/pedigree check FILE...            # checks that the charts agree, and lists the merged goats
    out/pedigree pair BUCK DOE FILE...    # assesses a pair, given by their tags
    out/pedigree plan SEASON FILE...      # shares out a season's does among its bucks

A command exits with 1 if the charts are refused, and says why with a file and line for each
problem. It exits with 2 for a wrong command line, a pair that can't breed, a bad season or a file
that can't be read, and with 3 if the output couldn't be written. If a pipe's reader goes away, as
with `| head`, it exits with 141.

## Typing a chart
Files are UTF-8 text, and each may hold several charts.

- **Goats.** Each goat has its own line, with its tag and then its name, if it has one. A tag has a
  digit and no spaces, and may have letters of any alphabet and `- / . _`. It can't have `/-` or
  `--`, or end in `-`, since those are parts of a drawing. Tags have to match exactly to merge. You
  get a warning if two look alike, or if one is drawn with two names. Only a line's first word is
  read as a tag, so you also get one if a name or a remark has another goat's, as in `S2 or S1` or
  `? S1 Bor`.
- **Branches.** A father's starts with `/--` above his kid, and a mother's with `\--` below. Where
  other lines come between, put a `|` on each, in the column of the `/` or `\`. Indent with spaces.
- **Unknown parents.** Write `?`, with a remark if you like, or leave the branch out. Another chart
  may fill it in. A `?` can't have parents, so if you know an untagged goat's, make up a tag for it.
  Some herd books write 0 for an unknown parent, so a tag with no letter and no digit but zero, such
  as `0` or `00-0`, is refused. If a real goat has one, give it a prefix, as in `MN-000`.
- **Charts.** A blank line or a heading `Chart NAME` starts a new chart. Lines that start with `#`
  are comments.
- **Continuations.** `-> chart NAME` says that this goat is the one that chart starts from. The
  chart is looked for in the same file first, and then in the others, by its name and the goat's
  tag. If it's in the same file and has a branch, even a `?`, you can leave out the tag. A name or a
  remark with the word "chart" in it, such as `see chart 2` or `(Chart2)`, is refused, so use an
  arrow, or move the remark to a comment. `Charter` is fine. Other wordings, such as `see page 2`,
  are still read as names, so they aren't followed.

### Forks
A goat may have a fork at its right, such as `┤` or `--+`, as in examples/oyun.txt. Forks show when
a line has been lost. A branch is refused if its corner is more than two columns to the right of the
last character of its kid's fork. Each character is one column, and a tab before a fork is refused.
A branch may also be under the fork or to its left, and a goat needn't have a fork, but a lost line
can still go unnoticed there, and make a grandparent a parent. So it's safest to put each corner in
the column of a fork's last character.

A fork like ` --+` has a space before it, and ends its line, apart from a continuation. So a name or
a remark in which `+` touches `-`, `–` or `—` is refused, as in `Altai-+` or `Altai -+- S1 Bor`.
`Grade A+` and `Khar-Alag` are fine.

### Slips that aren't caught
Other slips are read as they're typed. A line's first word is a tag if it has the form of one, so
`9999` for an unknown father, `S1Bor` with its space lost and a page number are all taken for tags.
A tag that's typed as `#17` makes a comment, and a file that's cut short may still be a good chart.
A slip that leaves a good chart can only be caught if another chart disagrees, so run `check` to see
what was read.

## Planning a season
`plan` shares out a season's does among its bucks. You list them in a file, which has exactly one
limit, and at least one buck and one doe. This is examples/season.txt:

```
# Bat's flock
limit 6.25%
buck MN-301 2
buck MN-201 1
doe MN-302
doe MN-104
doe MN-202
doe MN-102
```

The limit is the highest coefficient that a pair may have. It's a percentage with any number of
decimals or a fraction such as `1/16`, from 0 to 100%. A buck's number is the most does that he can
serve, from 1 up. Lines come in any order, with spaces or tabs between words, and blank lines and
`#` lines are skipped. A goat has to be in a chart and listed just once, and a buck can't be
recorded as a mother, or a doe as a father. Every bad line is reported.

Each doe gets one buck or none. The plan places as many does as possible, and then has the lowest
sum of coefficients. If that leaves a tie, the first doe gets the earliest buck that she can, then
the second doe, and so on, and any buck comes before none. So list your favourites first.

`out/pedigree plan examples/season.txt examples/bat.txt examples/oyun.txt` prints:

```
Does placed: 2 of 4
Average coefficient: 0 (0%)

Doe           Buck          Coefficient  Her ancestors  His ancestors
MN-104 Shar   MN-301 Altai  0 (0%)       0 of 6 known   5 of 6 known
MN-202 Saran  MN-201 Bor    0 (0%)       1 of 6 known   2 of 6 known

Not placed      Why             Least related buck  Coefficient
MN-302 Tsetseg  no room         MN-201 Bor          1/16 (6.25%)
MN-102 Tsagaan  over the limit  MN-301 Altai        1/8 (12.5%)

Buck          Does
MN-301 Altai  1 of 2
MN-201 Bor    1 of 1

These goats' unknown parents were treated as unrelated, so the true coefficient may be higher:
Tag     Name     Unknown       Drawn at
MN-102  Tsagaan  both parents  examples/bat.txt:5
MN-202  Saran    mother        examples/bat.txt:7
MN-104  Shar     both parents  examples/oyun.txt:3
MN-101  Khar     both parents  examples/bat.txt:3
MN-103  Khukh    both parents  examples/bat.txt:10
```

"5 of 6 known" counts the filled places for a goat's parents and grandparents, since a 0 from empty
records means little. A doe is "over the limit" if she's over it with every buck, and "no room" means
that the bucks she could have are full. It exits with 0 even if some does aren't placed.

### Keeping a doe with a buck
A doe's line may name her buck, who needs his own `buck` line, before or after hers:

    doe MN-302 with MN-201

The plan keeps her with him, even if another buck is less related to her, or moving her would make
room for another doe. The other does are shared out around the kept ones, by the same rules. Several
does may name one buck, and each counts in his number, in the does placed and in the average. With
that line in the season above, the report starts:

```
Does placed: 2 of 4
Average coefficient: 1/32 (about 3.13%)

Doe             Buck               Coefficient   Her ancestors  His ancestors
MN-302 Tsetseg  MN-201 Bor (kept)  1/16 (6.25%)  5 of 6 known   2 of 6 known
MN-104 Shar     MN-301 Altai       0 (0%)        0 of 6 known   5 of 6 known
```

`with` doesn't override the limit or a buck's number. If the pair is over the limit, or earlier
`with` lines have used up his number, her line is a bad one, and the season is refused.

## What's proved, and what's tested
The proofs are about the charts and the season as the program has read them. **These are proved:**
- Each goat on a branch goes to the kid that its bars lead to, and no corner is more than two
  columns to the right of the end of its kid's fork.
- A continuation is only accepted if it leads to a chart of that name that starts from that goat. An
  arrow with no tag never takes its goat from a chart with no branch.
- There's exactly one goat for each tag, with every known parent that's drawn for it and no other.
- Accepted charts never give a goat two fathers or two mothers, make it both a father and a mother,
  or make it its own ancestor. A conflict or a loop is only reported if it's real.
- A pair is refused just for the reasons above, and its shared ancestors are exactly those
  described, with their shortest distances.
- Every coefficient, in `pair` or in a plan, equals the textbook recursive definition, and the goats
  that are listed for unknown parents are exactly those in the ancestry that lack one.
- No goat is in a plan twice, and `pair` would accept each of its pairs.

**A plan is checked on every call,** since the search for it isn't proved, and the program stops if
the check fails. It's proved that a plan which passes keeps to the limit, the bucks' numbers and the
kept pairs, and is the best by the rules above, including the one for ties.

**Reading and printing are only tested.** That covers the command line, the charts' lines, the
season, the warnings, the exit codes, and the printed reports, with their percentages, averages,
counts and reasons. So a goat that's misread as a part of a name isn't covered by any proof. It's
also only tested that good charts are accepted, that a season is refused just when it's bad, that
forks show a lost line, that the search finds a plan, and that the textbook definition matches a
count of all the ways that genes can be inherited. The tests use examples, and compare the program
with slow models on generated families, some with typing slips in their charts.

It isn't proved that every run finishes, or that none stops at one of the program's own run-time
checks. No tested chart makes one fail.

## Size and speed
The program is meant for pedigrees of some thousands of goats at most, but has no limit on size. A
pedigree of 260,000 goats takes about a second if the pair share hardly any of them. If their shared
ancestors are spread through both ancestries, time and memory grow with the square of the size, even
if there are few of those. With five bucks as the fathers of 2% of the oldest kids, 8,000 goats take
0.1 seconds, and 130,000 take 14 seconds and 3 GB. In a closed herd, 20 generations of 500 goats
take a second and 150 MB, and of 2,000 goats, 14 seconds and 2 GB.

Planning 500 does and 20 bucks in a closed herd of 6,000 goats takes under a second and about
100 MB. The worst such charts that were tried, with 3,000 tangled generations, took 5 seconds and
2.4 GB. These were measured with 5,000 does, 100 bucks of 50 does each and `limit 6.25%`:

| Herd | Seconds | With the does reversed | Memory |
|-|-|-|-|
| No goats are related | 0.2 | 0.2 | 85 MB |
| The last 50 bucks and last 2,500 does share a father | 0.7 | 0.1 | 95 MB |
| A closed herd from ten years of random matings, oldest first | 0.7 | 0.4 | 100 MB |
| The same, with all parents from the year before | 1.3 | 1.5 | 150 MB |

With four generations of 10,000 goats, such a season takes 5 seconds and 800 MB. The slowest that
was tried, with two lines of 100 generations from one buck, took 6 seconds and 700 MB.

A large season needs memory even when no goats are related: about 170 bytes for each pair of a doe
and a buck, so 20,000 does and 100 bucks take 330 MB. A season with kept does can take about twice
as long, since their coefficients are also worked out when its lines are checked.
