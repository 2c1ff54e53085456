# Reviews

## 2027-01-07, of 9cdd1da

### What was tried
- About 96,000 random herds, drawn with box characters, with and without forks, each with a season,
  against a separate model that tries every plan. The pairs, kept does, refusals, coefficients,
  averages, reasons, counts and unknown parents all agreed, as did `pair`'s coefficient.
- Limits at and just under a coefficient, odd numbers, bad `with` lines among good ones, a
  byte-order mark, CR LF, Mongolian script, and names, remarks and dates that resemble a drawing.
- A file that's named twice, linked, copied or cut short at each byte, file names that aren't UTF-8,
  and the program's own report as a chart.
- Seasons of 500 to 5,000 does, in several kinds of herd and orders of listing.

### Bugs, worst first
**1. A parent that's drawn on its kid's line after `-+-` is lost, and half siblings get 0.**

```
A1 Altai -+- S1 Bor
          \- M1 Saran

  /-- S1 Bor
B1 Tsetseg
```

`pair A1 B1 FILE` should refuse this with 1, since each goat needs its own line. It does so if the
fork is typed as `--+--` or `─┬─`. If it were read as it's drawn, the answer would be 1/8.

It exits with 0 and no warning, and prints `0 (0%)` and "The charts record no shared ancestors".
A1 gets his mother from that fork, but his father is called unknown. The only trace is in his name,
which becomes `Altai -+- S1 Bor`. A mother on the kid's line is lost in the same way.

**2. `plan` takes minutes if does that are related to the later bucks come late in the season.**
Here 50 bought-in bucks are listed before 50 home-bred ones, and 2,500 bought-in does before 2,500
home-bred ones. The home-bred goats share a father, and there are 5,101 goats in all.

```sh
awk 'BEGIN { for (i = 1; i <= 100; i++) print (i > 50 ? "/-- S1\n" : "") "B" i "\n"
  for (i = 1; i <= 5000; i++) print (i > 2500 ? "/-- S1\n" : "") "D" i "\n" }' > charts
{ echo 'limit 6.25%'; seq -f 'buck B%g 50' 100; seq -f 'doe D%g' 5000; } > season
tmp/main plan season charts
```

It should take seconds. README.md gives 9 seconds for 5,000 does and 100 bucks, and this very season
takes 6 if the does are listed in reverse. It took 224 seconds, and placed all the does at 0.

The same shape took 64 seconds with 3,000 does and 100 bucks, and 16 with 2,000 and 80. A closed herd
with ten years of random matings, listed oldest first, is slow too: 148, 48 and 15 seconds at those
three sizes. At the size that the owner asked for, 500 does and 20 bucks, it took 0.1 seconds.

### Gaps, for the owner to decide
The rules allow each of these, but each gives a wrong number with exit 0 and no warning. In the first
five, A1's father is F1, who is a son of B1's father S1, so the right answer is 1/16.

- **A date under a heading becomes a parent.** A1's father is `/-- -> chart 2`, and `Chart 2` is
  followed by `2024-05-03`, a blank line and F1's drawing. The date is read as a chart of one goat,
  and becomes A1's father. The answer is 0. Writing the tag before the arrow guards against it.
- **A lost or commented-out line, where the kid has no fork,** still makes a grandfather a father.
  With a `#` before F1's line, which NOTES.md offers for a doubtful parent, the answer is 1/8.
- **A continuation with no arrow.** `/-- ? see page 2` is an unknown father, and `/-- Chart-2` is a
  goat with that tag. Both give 0.
- **A lost space after a tag.** `/-- S1Bor` is another goat than `S1`, and they don't count as
  looking alike, so S1 is no longer shared.
- **A second tag in a name.** `/-- S2 or S1` is taken as S2 for certain, so S1 is no longer shared.
- **A file that's cut short** may still be a good chart. Without the last line of examples/oyun.txt,
  README.md's pair gets 1/32 and not 5/32. The doe's mother is then listed as unknown.

Also, `MN-202 Saran--> chart 2` is followed, but names her `Saran-`, and warns that she has two
names. NOTES.md gives that dash both to the name and to the arrow.

## 2027-01-07, a second review, of 680fa34
The code is the same as in the review above, so its two bugs are still open.

### What was tried
- About 118,000 random sets of charts, in up to three files, with ASCII and box characters mixed,
  uneven indents, and continuations with and without tags. A separate model agreed on `check`'s
  table, on the lines of 12,000 sets with conflicts and 6,000 with loops, and on 78,000 pairs'
  coefficients, shared ancestors and unknown parents, with their distances, sides and order.
- 149,000 lost lines, in charts whose corners line up with their forks, leaving out rule 8's
  exception. None gave a wrong parent. And 200,000 files with random slips gave no panic.
- Tags that look alike, other ways to type a fork, remarks that resemble tags, and page breaks.
- Files that are joined, quoted as in a mail, in UTF-16 or Windows-1251, or read from a pipe, wrong
  command lines, and a closed or full output.
- `pair` and `plan` in herds of 6,000 goats whose generations overlap, 500 does with 500 bucks, 100
  with 2,000, too few bucks, 6,000 files, and a line of 2 MB. Each took about a second or less.

### Bugs, worst first
Both are small.

**1. Some tags that NOTES.md says look alike get no warning, so half siblings get 0 without a word.**
Here the second father's tag is typed in Cyrillic, with the Kazakh letter І (U+0406):

```
/-- BI-7 Bor
A1

/-- ВІ-7 Bor
B1
```

`pair A1 B1 FILE` should keep them as two goats and warn of it, since they differ only in "Cyrillic
letters for Latin ones of the same shape". It does warn of `BO-7` and the Cyrillic `ВО-7`.

It exits with 0, and prints `0 (0%)` with no warning, where the herder meant 1/8. `check` doesn't warn
either, nor does `plan`, which pairs them under `limit 0%`. The Cyrillic һ, Ѕ and Ј are missed too.
So is `al-1O1` beside `AL-101`, though `al-101` and `AL-1O1` each get a warning, and so does `mn-1O1`
beside `MN-101`.

**2. A control character on a line that's otherwise blank isn't refused.**
NOTES.md says that any other line break than LF or CR LF is refused, so `check` should exit with 1
for the file from `printf 'A1\n\f\nB1\n'`. It takes the form feed for a blank line, and exits with 0.
A vertical tab, a lone CR, U+0085 and U+2028 do the same, as does a form feed in a season. No wrong
number came of it, so the owner may prefer it to the rule as it's written.

### Gaps, for the owner to decide
The rules allow each of these. All but the last mislead with exit 0 and no warning.

- **A fork may be read as a part of the name, and then it doesn't guard against a lost line.** Here
  each corner is under its fork's end, as README.md advises, and A1 and B1 get 1/16. Without F1's
  line they get 1/8. The same goes for the forks in `Altai-+`, `Altai —+` and `Altai <`. With a plain
  `Altai -+` the loss is refused, and `--+ (sold)` is always refused. This is close to the first
  review's bug 1, so try it when that's mended.

  ```
                    /-- S1
            /-- F1 -+
  A1 Altai -+ (sold)

      /-- S1
  B1 -+
  ```
- **A description with a digit is a tag.** If A1 and B1 each have `/-- 3-year-old buck`, with no `?`,
  they become half siblings, at 1/8. So they do if a herd book writes `9999` for an unknown father.
- **A tag that isn't the first word is ignored.** If A1's father is `S1`, and B1's is `? S1 Bor`, for
  a doubtful one, or `1. S1 Bor`, on a form with numbered places, they get 0. With `S1 ?` it's 1/8.
- **A page number inside a chart can take a goat's parent.** The lines `/-- S1`, `2`, a blank one and
  `A1` make S1 the father of a goat 2, and leave A1 with no father.
- **A tag that's written `#17` is a comment.** If `Chart 2` has only `#17 Khar`, its heading passes to
  an unnamed chart below, and `/-- -> chart 2` makes that chart's goat the father. This is rule 8's
  exception, but no line has to be lost for it.
- **A buck named `Bor (kept)`** makes his does' rows in a plan look as if they had `with` lines.
- **A large plan needs much memory, even if no goats are related.** 2,500 does and 100 bucks took
  3.5 seconds and 330 MB, and 5,000 and 200 took 30 seconds and 2.6 GB.
