#!/bin/sh
# Plans large seasons with the built program, $PROGRAM. Each has to take seconds, whatever the herd
# and the order of its goats.
set -eu
. "$(dirname "$0")/charts.sh"

# These take the arguments of seq, which for bucks follow their number.
does() { seq -f 'doe D%g' "$@"; }
bucks() { number=$1; shift; seq -f "buck B%g $number" "$@"; }

# Takes a season's name, the checksum of its report, and its lines. The reports were worked out by
# another search, which folded all three rules into one cost.
expect_plan() {
  name=$1 expected=$2
  shift 2
  printf '%s\n' 'limit 6.25%' "$@" > season
  timeout 30 "$PROGRAM" plan season charts > plan || { echo "$name: no plan in 30 s"; exit 1; }
  [ "$(cksum < plan | cut -d ' ' -f 1)" = "$expected" ] || { echo "$name: wrong report"; exit 1; }
}

# A season of 500 does and 20 bucks, in a closed herd of 6,000 goats, has to take under ten seconds.
# The average was worked out separately, by the Hungarian method.
write_charts 'for (i = 1; i <= 2750; i++) {
  older = int((i - 1) / 250) * 250 + 251
  chart("B" i, "B" older + (i * i + 7 * i) % 251 % 250, "D" older + (i * 13 + 5) % 250)
  chart("D" i, "B" older + (i * 11 + 3) % 250, "D" older + (i * i * 17 + i) % 257 % 250)
}'
{ echo 'limit 0.7%'; bucks 24 20; does 500; } > season
timeout 10 "$PROGRAM" plan season charts > plan
grep -qx 'Does placed: 480 of 500' plan
grep -qF 'Average coefficient: 16652957/4026531840 (about 0.41%)' plan
grep -q '^D1  *B19  *35007/8388608 ' plan
"$PROGRAM" pair B19 D1 charts > out
grep -qF 'kids: 35007/8388608 ' out

# With the last 100 does kept, five to a buck, the others get just what they would without those
# does, if each buck's number were five lower.
pairs_in() { awk '/ of 6 known$/ { print "doe", $1, ($3 == "(kept)" ? "with" : "gets"), $2 }' "$1"; }
seq 401 500 | awk '{ print "doe D" $1, "with B" $1 % 20 + 1 }' > kept
{ echo 'limit 25%'; bucks 24 20; does 400; cat kept; } > season
timeout 10 "$PROGRAM" plan season charts > plan
grep -qx 'Does placed: 480 of 500' plan
{ echo 'limit 25%'; bucks 19 20; does 400; } > season
"$PROGRAM" plan season charts > others
{ pairs_in others; cat kept; } > expected
pairs_in plan | cmp - expected

# The rest have 5,000 does and 100 bucks. Here the last half of the bucks and of the does share a
# father, so nearly all plans tie.
write_charts 'for (i = 1; i <= 100; i++) chart("B" i, i > 50 ? "S1" : "")
  for (i = 1; i <= 5000; i++) chart("D" i, i > 2500 ? "S1" : "")'
expect_plan 'related does last' 977455701 "$(bucks 50 100)" "$(does 5000)"
expect_plan 'related does first' 1068357469 "$(bucks 50 100)" "$(does 5000 -1 1)"
expect_plan 'related does last, with too few places' 1328270314 "$(bucks 40 100)" "$(does 5000)"

# A closed herd, with 10 bucks and 500 does from each of ten years of random matings.
write_charts 'for (year = 0; year < 10; year++) for (i = 1; i <= 510; i++) {
  kid = i <= 10 ? "B" year * 10 + i : "D" year * 500 + i - 10
  father = year ? "B" 1 + below(year * 10) : ""
  chart(kid, father, year ? "D" 1 + below(year * 500) : "")
}'
expect_plan 'oldest first' 4260003745 "$(bucks 50 100)" "$(does 5000)"
expect_plan 'youngest does first' 3356484004 "$(bucks 50 100)" "$(does 5000 -1 1)"
expect_plan 'youngest bucks first' 1883370207 "$(bucks 50 100 -1 1)" "$(does 5000)"
expect_plan 'too few places' 2744689365 "$(bucks 30 100)" "$(does 5000 -1 1)"
expect_plan 'one buck for half' 513422871 "$(bucks 2500 1; bucks 25 2 100)" "$(does 5000)"

# No goats are related.
write_charts 'for (i = 1; i <= 100; i++) chart("B" i); for (i = 1; i <= 5000; i++) chart("D" i)'
kept=$(seq 2501 5000 | awk '{ print "doe D" $1, "with B" $1 % 50 + 1 }')
expect_plan 'unrelated' 2553083444 "$(bucks 50 100)" "$(does 5000)"
expect_plan 'kept does last' 1140989898 "$(bucks 50 100)" "$(does 2500)" "$kept"
