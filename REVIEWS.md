# Reviews

## 2027-01-07, of 9cdd1da

### What was tried
- About 96,000 random herds, drawn with box characters, with and without forks, each with a season,
  against a separate model that tries every plan. The pairs, kept does, refusals, coefficients,
  averages, reasons, counts and unknown parents all agreed, as did `pair`'s coefficient.
- Limits at and just under a coefficient, odd numbers, bad `with` lines among good ones, a
  byte-order mark, CR LF, Mongolian script, and names, remarks and dates that resemble a drawing.
- A file that's named twice, linked, copied or cut short at each byte, file names that aren't UTF-8,
  and the program's own report as a chart.
- Seasons of 500 to 5,000 does, in several kinds of herd and orders of listing.

### Bugs, worst first
**1. A parent that's drawn on its kid's line after `-+-` is lost, and half siblings get 0.**

```
A1 Altai -+- S1 Bor
          \- M1 Saran

  /-- S1 Bor
B1 Tsetseg
```

`pair A1 B1 FILE` should refuse this with 1, since each goat needs its own line. It does so if the
fork is typed as `--+--` or `─┬─`. If it were read as it's drawn, the answer would be 1/8.

It exits with 0 and no warning, and prints `0 (0%)` and "The charts record no shared ancestors".
A1 gets his mother from that fork, but his father is called unknown. The only trace is in his name,
which becomes `Altai -+- S1 Bor`. A mother on the kid's line is lost in the same way.

**2. `plan` takes minutes if does that are related to the later bucks come late in the season.**
Here 50 bought-in bucks are listed before 50 home-bred ones, and 2,500 bought-in does before 2,500
home-bred ones. The home-bred goats share a father, and there are 5,101 goats in all.

```sh
awk 'BEGIN { for (i = 1; i <= 100; i++) print (i > 50 ? "/-- S1\n" : "") "B" i "\n"
  for (i = 1; i <= 5000; i++) print (i > 2500 ? "/-- S1\n" : "") "D" i "\n" }' > charts
{ echo 'limit 6.25%'; seq -f 'buck B%g 50' 100; seq -f 'doe D%g' 5000; } > season
tmp/main plan season charts
```

It should take seconds. README.md gives 9 seconds for 5,000 does and 100 bucks, and this very season
takes 6 if the does are listed in reverse. It took 224 seconds, and placed all the does at 0.

The same shape took 64 seconds with 3,000 does and 100 bucks, and 16 with 2,000 and 80. A closed herd
with ten years of random matings, listed oldest first, is slow too: 148, 48 and 15 seconds at those
three sizes. At the size that the owner asked for, 500 does and 20 bucks, it took 0.1 seconds.

### Gaps, for the owner to decide
The rules allow each of these, but each gives a wrong number with exit 0 and no warning. In the first
five, A1's father is F1, who is a son of B1's father S1, so the right answer is 1/16.

- **A date under a heading becomes a parent.** A1's father is `/-- -> chart 2`, and `Chart 2` is
  followed by `2024-05-03`, a blank line and F1's drawing. The date is read as a chart of one goat,
  and becomes A1's father. The answer is 0. Writing the tag before the arrow guards against it.
- **A lost or commented-out line, where the kid has no fork,** still makes a grandfather a father.
  With a `#` before F1's line, which NOTES.md offers for a doubtful parent, the answer is 1/8.
- **A continuation with no arrow.** `/-- ? see page 2` is an unknown father, and `/-- Chart-2` is a
  goat with that tag. Both give 0.
- **A lost space after a tag.** `/-- S1Bor` is another goat than `S1`, and they don't count as
  looking alike, so S1 is no longer shared.
- **A second tag in a name.** `/-- S2 or S1` is taken as S2 for certain, so S1 is no longer shared.
- **A file that's cut short** may still be a good chart. Without the last line of examples/oyun.txt,
  README.md's pair gets 1/32 and not 5/32. The doe's mother is then listed as unknown.

Also, `MN-202 Saran--> chart 2` is followed, but names her `Saran-`, and warns that she has two
names. NOTES.md gives that dash both to the name and to the arrow.
