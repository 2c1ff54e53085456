# Notes

## Open questions about the spec
- **How are the charts typed?** The spec has no sample, so the notation in README.md is ours. It should be tried on a herder's real charts.
- **Can a goat with no tag have known parents?** Only tags may merge goats, so an untagged goat that's drawn twice would count as two, and hide a relationship. For now its parents are refused, and the message says to make up a tag.
- **Is a tag unique across herds?** We take it to be. If two herders both have a goat 17, they need prefixes. A tag that's drawn with two names gets a warning.

## Rules that must always hold
1. A goat gets the father drawn above it and the mother drawn below it. A branch or a continuation that leads nowhere is refused, and never guessed at.
2. Two goats are merged when their tags match, and never otherwise.
3. Merging loses no recorded parent and invents none, so charts that disagree about parentage are refused.
4. No goat is its own ancestor.
5. The coefficient is the exact fraction that the recorded ancestry gives.
6. A pair's shared ancestors are all listed, and nobody else is.
7. A result names every unknown parent that it treated as unrelated.
