#!/bin/sh
# Tests the output and exit codes of the built program, $PROGRAM. It runs in an empty folder.
set -eu

# Runs a command, saves what it prints in the files out and err, and checks its exit code.
expect_exit() {
  expected_code=$1
  shift
  code=0
  "$@" > out 2> err || code=$?
  if [ "$code" != "$expected_code" ]; then
    echo "$*: expected exit code $expected_code, but got $code: $(cat err)"
    exit 1
  fi
}

expect_text() {
  grep -qF -- "$2" "$1" || { echo "expected '$2' in $1, but got: $(cat "$1")"; exit 1; }
}

printf '%s\n' '  /-- УБ-2 Хар' 'УБ-1 Бор' > first
printf '%s\n' '  /-- УБ-3' 'УБ-1' > second
expect_exit 0 "$PROGRAM" check first
expect_text out 'УБ-1  Бор   УБ-2    ?       first:2'

expect_exit 1 "$PROGRAM" check first second
expect_text err 'second:1: the father of УБ-1 is УБ-3 here, but УБ-2 at first:1'

expect_exit 2 "$PROGRAM" check missing
expect_text err 'no such file or folder'

# Every write to /dev/full fails, as on a full disk. The unknown parents come last in a report, so
# one that's cut short mustn't look like a success.
printf '%s\n' 'УБ-4' > third
expect_exit 3 sh -c '"$PROGRAM" check first > /dev/full'
expect_text err 'pedigree: the output is incomplete'
expect_exit 3 sh -c '"$PROGRAM" pair УБ-1 УБ-4 first third > /dev/full'
expect_text err 'pedigree: the output is incomplete'
printf '%s\n' 'limit 0%' 'buck УБ-1 1' 'doe УБ-4' > season
expect_exit 3 sh -c '"$PROGRAM" plan season first third > /dev/full'
expect_text err 'pedigree: the output is incomplete'

expect_exit 0 "$PROGRAM" --help
expect_text out usage
