#!/bin/sh
# Runs `check` and `pair` with the built program, $PROGRAM, on pedigrees that are far larger than
# anyone would type.
set -eu
. "$(dirname "$0")/charts.sh"

# Assesses B1 and D1 in the file charts, and checks that the output has this text.
expect_pair() {
  "$PROGRAM" pair B1 D1 charts > out
  grep -qF -- "$1" out || { echo "expected '$1', but got: $(head -c 500 out)"; exit 1; }
}

# Two complete ancestries of 15 generations, with 131,069 goats, and only S1 in both.
write_charts 'for (i = 1; i < 32768; i++) {
  chart("B" i, i == 32767 ? "S1" : "B" 2 * i, "B" 2 * i + 1)
  chart("D" i, i == 32767 ? "S1" : "D" 2 * i, "D" 2 * i + 1)
}'
expect_pair 'kids: 1/2147483648 (less than 0.01%)'
"$PROGRAM" check charts > out
grep -q '131,069 goats' out

# A closed herd of 200 goats in each of 20 generations. The fraction was worked out separately.
write_charts 'for (i = 1; i <= 2000; i++) {
  older = int((i - 1) / 100) * 100 + 101
  chart("B" i, "B" older + (i * 7) % 100, "D" older + (i * 13 + 5) % 100)
  chart("D" i, "B" older + (i * 11 + 3) % 100, "D" older + (i * 17 + 1) % 100)
}'
expect_pair 'kids: 163173215785/1099511627776 '

# 10,000 generations of siblings, where the lines of descent double with each one.
write_charts 'for (i = 1; i <= 10000; i++) {
  chart("B" i, "B" i + 1, "D" i + 1)
  chart("D" i, "B" i + 1, "D" i + 1)
}'
expect_pair '(more than 99.99%)'

# A loop through all of those generations.
printf '/-- B1\nB10001\n' >> charts
code=0
"$PROGRAM" check charts 2> err || code=$?
[ "$code" = 1 ]
grep -q 'is its own ancestor' err
