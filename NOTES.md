# Notes

## Open questions about the spec
None.

## Rules that must always hold
1. A goat gets the father drawn above it and the mother drawn below it. A branch or a continuation that leads nowhere is refused, and never guessed at. So is an arrow with no tag whose chart has no branch, not even a `?` one.
2. Two goats are merged when their tags match, and never otherwise. Merging loses no recorded parent and invents none, so charts that disagree about parentage are refused.
3. No goat is its own ancestor.
4. Every coefficient, in `pair` or in a plan, is the exact fraction that the recorded ancestry gives, and its report names every unknown parent that it treated as unrelated.
5. A pair's shared ancestors are all listed, and nobody else is.
6. If each goat with a parent has a fork and its branches line up with the fork's last character, losing any one line of accepted charts never gives a goat a wrong parent.
7. No plan has a pair over the limit, a buck over his number, a doe twice, or a pair that `pair` refuses. A doe whose line names a buck is never given a different one, or left out.
8. No other plan that rule 7 allows places more does, or as many with a lower sum of coefficients.
9. Another goat's tag, as a word of a name or remark, always gets a warning, which changes no parent or coefficient.

## Other rules
### Files and problems
- A file that's named twice, by any path, counts once. A copy of it is another file.
- Lines end with LF or CR LF, in a chart or a season, and a line of only white space, such as a form feed, is blank. In any other line, even a comment, another line break or a control character is refused, apart from a tab that's neither in a drawing's indent nor before the end of a goat's fork.
- A problem anywhere in the given files refuses them all, even if it's outside the pair's ancestry. Problems come in rounds: drawings, then continuations, then conflicts, then loops. A run reports only the first broken branch of each chart, and only one loop.

### Charts
- A bar that belongs to no branch is refused, since a parent's line may have been lost. So is a file with no charts.
- A branch's corner needs at least one dash after it. Such a corner, as in `/-`, is refused in a heading, a tag, a name or a remark, since it's probably a goat whose line break was lost. A comment may have one, so that a doubtful parent can be commented out.
- A fork is made of `- + | ─ ┤ ┐ ┘`, after a goat. It may be before or after a continuation, and if there are both, the second counts. Dashes that touch an arrow aren't a fork.
- A `+` or `-` that touches a name is a part of the name, even before an arrow, so `Saran--> chart 2` names her `Saran-`. That dash isn't refused for touching a `+`, so `Grade A+--> chart 2` is followed, and names her `Grade A+-`.
- A tag is unique across herds. If two herders both have a goat 17, they need prefixes.
- In a tag that's all zeros, any script's zero counts, such as the Mongolian ᠐.
- The goat that a chart starts from needs a tag, and can't have a continuation.
- A heading may have blank lines below it. So one whose only goat is missing passes to the chart below, and can mislead an arrow that has no tag.
- Chart names are matched exactly, apart from their spacing, a final colon or fork, and `→` for `->`. They can't repeat within a file.

### Reports
- A goat is shown with the first name that it's drawn with.
- Shared ancestors are in order of the sum of their distances from the pair, and unknown parents of their distance from the nearest goat of the pair or the season. Ties are in the order in which the goats are first drawn.
- The percentage is rounded half up to two places, and says "about" if it was rounded. Only an exact 0 is shown as 0%.
- A plan's counts have no commas, and a buck's number has no leading zeros.

### Warnings
- Warnings are about all the tags in the charts, whatever the command. They're a part of the report on standard output, and don't change the exit code. Those of tags that look alike come first, then those of two names, and then rule 9's, in the order of files, lines and words.
- Two tags look alike if they have the same runs of letters and of digits, whatever punctuation is between those, apart from case, leading zeros, the script of their digits, and the Cyrillic АВЕКМНОРСТУХҮІҺЅЈ for the Latin ABEKMHOPCTYXYIHSJ. They also do if one has O, I, L or З, in either case, where the other has 0, 1, 1 or 3, and their punctuation and leading zeros are the same. Other slips, such as swapped digits, 112 for 1-12 or Н for N, get no warning.
- For rule 9, words are split at white space, and one counts if it's exactly the tag of another goat in any given file, either whole or less anything but letters and digits at its ends. A tag gets one such warning on a line. Comments and chart names get none.

### Seasons
- A season's numbers are in the digits 0 to 9, with no sign or commas, and may be of any length. A percentage's point needs a digit on each side. A bare number, even 0, isn't a limit.
- The words `limit`, `buck`, `doe` and `with` are in lower case. A `#` only starts a comment if nothing but spaces or tabs comes before it.
- Each bad line gets one problem. A line with a bad number still counts as the first limit, or as listing its tag, but a line of another form doesn't. The limit, bucks or does are only called missing if no line starts with their word.
- A `with` line's problem is the first of these: the doe herself, a buck that no line lists, a pair over the limit, and a buck whose number is used up by earlier kept does. A doe whose line is bad uses none of his number, but still counts as listed.
- If a buck's line has a bad tag or number, the lines that name him aren't blamed for it. Their pairs are checked once it's mended, as are all the pairs' coefficients if the limit is bad.
- A season that can't be read exits 2 even if the charts would be refused, as any file that can't be read does.
