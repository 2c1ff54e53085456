#!/bin/sh
# Runs the built program, $PROGRAM, on pedigrees that are far larger than anyone would type.
set -eu

# Assesses B1 and D1 in the file charts, and checks that the output has this text.
expect_pair() {
  "$PROGRAM" pair B1 D1 charts > out
  grep -qF -- "$1" out || { echo "expected '$1', but got: $(head -c 500 out)"; exit 1; }
}

# Writes the file charts by an awk program, which calls chart(kid, father, mother) for each one.
write_charts() {
  awk 'function chart(kid, father, mother) { print "/-- " father "\n" kid "\n\\-- " mother "\n" }
    BEGIN { '"$1"' }' > charts
}

# Two complete ancestries of 15 generations, with 131,069 goats, and only S1 in both.
write_charts 'for (i = 1; i < 32768; i++) {
  chart("B" i, i == 32767 ? "S1" : "B" 2 * i, "B" 2 * i + 1)
  chart("D" i, i == 32767 ? "S1" : "D" 2 * i, "D" 2 * i + 1)
}'
expect_pair 'kids: 1/2147483648 (less than 0.01%)'
"$PROGRAM" check charts > out
grep -q '131,069 goats' out

# A closed herd of 200 goats in each of 20 generations. The fraction was worked out separately.
write_charts 'for (i = 1; i <= 2000; i++) {
  older = int((i - 1) / 100) * 100 + 101
  chart("B" i, "B" older + (i * 7) % 100, "D" older + (i * 13 + 5) % 100)
  chart("D" i, "B" older + (i * 11 + 3) % 100, "D" older + (i * 17 + 1) % 100)
}'
expect_pair 'kids: 163173215785/1099511627776 '

# A season of 500 does and 20 bucks, in a closed herd of 6,000 goats, has to take under ten seconds.
# The average was worked out separately, by the Hungarian method.
write_charts 'for (i = 1; i <= 2750; i++) {
  older = int((i - 1) / 250) * 250 + 251
  chart("B" i, "B" older + (i * i + 7 * i) % 251 % 250, "D" older + (i * 13 + 5) % 250)
  chart("D" i, "B" older + (i * 11 + 3) % 250, "D" older + (i * i * 17 + i) % 257 % 250)
}'
{ echo 'limit 0.7%'; seq -f 'buck B%g 24' 20; seq -f 'doe D%g' 500; } > season
timeout 10 "$PROGRAM" plan season charts > plan
grep -qx 'Does placed: 480 of 500' plan
grep -qF 'Average coefficient: 16652957/4026531840 (about 0.41%)' plan
grep -q '^D1  *B19  *35007/8388608 ' plan
"$PROGRAM" pair B19 D1 charts > out
grep -qF 'kids: 35007/8388608 ' out

# With the last 100 does kept, five to a buck, the others get just what they would without those
# does, if each buck's number were five lower.
pairs_in() { awk '/ of 6 known$/ { print "doe", $1, ($3 == "(kept)" ? "with" : "gets"), $2 }' "$1"; }
seq 401 500 | awk '{ print "doe D" $1, "with B" $1 % 20 + 1 }' > kept
{ echo 'limit 25%'; seq -f 'buck B%g 24' 20; seq -f 'doe D%g' 400; cat kept; } > season
timeout 10 "$PROGRAM" plan season charts > plan
grep -qx 'Does placed: 480 of 500' plan
{ echo 'limit 25%'; seq -f 'buck B%g 19' 20; seq -f 'doe D%g' 400; } > season
"$PROGRAM" plan season charts > others
{ pairs_in others; cat kept; } > expected
pairs_in plan | cmp - expected

# 10,000 generations of siblings, where the lines of descent double with each one.
write_charts 'for (i = 1; i <= 10000; i++) {
  chart("B" i, "B" i + 1, "D" i + 1)
  chart("D" i, "B" i + 1, "D" i + 1)
}'
expect_pair '(more than 99.99%)'

# A loop through all of those generations.
printf '/-- B1\nB10001\n' >> charts
code=0
"$PROGRAM" check charts 2> err || code=$?
[ "$code" = 1 ]
grep -q 'is its own ancestor' err
