#!/bin/sh
# Tests the output and exit codes of the built program, $PROGRAM. It runs in an empty folder.
set -eu

sample=$(dirname "$0")/../sample

# Runs the sample with more options, saves what it prints in out and err, and checks its exit code.
expect_exit() {
  expected_code=$1
  shift
  code=0
  "$PROGRAM" "$sample/floods.csv" "$sample/layers.csv" "$sample/combinations.csv" "$@" \
    > out 2> err || code=$?
  if [ "$code" != "$expected_code" ]; then
    echo "$*: expected exit code $expected_code, but got $code: $(cat err)"
    exit 1
  fi
}

expect_text() {
  grep -qF -- "$2" "$1" || { echo "expected '$2' in $1, but got: $(cat "$1")"; exit 1; }
}

expect_exit 0 --years 100 --floods 108 --reserves 8000 --target-percent 99
expect_text out 'Recommended: Upper two (Middle + High), for a premium of 640.00'

expect_exit 0 --years 100 --reserves 8000 --target-percent 99 --current 'One policy'
expect_text out 'Change in premium from One policy: -60.00'

expect_exit 1 --years 100 --reserves 1000 --target-percent 99
expect_text out 'No proposed combination meets the target.'

expect_exit 2 --years 50 --reserves 8000 --target-percent 99
expect_text err 'from 1 to 50'

"$PROGRAM" "$sample/floods.csv" "$sample/share-layers.csv" "$sample/share-combinations.csv" \
  --years 100 --floods 108 --reserves 8000 --target-percent 99 > out
expect_text out 'Recommended: Full panel (40% of North + 35% of South + 25% of Bond + 75% of High)'
expect_text out 'South     35%    1,050.00   133.00            49.44'

# Output that can't be written isn't passed off as a report or a ledger.
if [ -w /dev/full ]; then
  ln -sf /dev/full out
  expect_exit 3 --years 100 --reserves 8000 --target-percent 99
  expect_text err 'the output is incomplete'
  expect_exit 3 --years 100 --reserves 8000 --target-percent 99 --ledger 'Upper two'
  expect_text err 'the output is incomplete'
fi

# A named pipe's time moves as it's written, which isn't a change to the catalog.
mkfifo pipe
{ head -n 50 "$sample/floods.csv"; sleep 0.2; tail -n +51 "$sample/floods.csv"; } > pipe &
"$PROGRAM" pipe "$sample/layers.csv" "$sample/combinations.csv" \
  --years 100 --reserves 8000 --target-percent 99 > piped
expect_text piped 'Catalog: 108 floods in 100 years'

# A pipe's header is checked as a file's is.
code=0
printf 'year,loss,weight\n1,15000,0.2\n' |
  "$PROGRAM" /dev/stdin "$sample/layers.csv" "$sample/combinations.csv" \
    --years 100 --reserves 8000 --target-percent 99 > piped 2> err || code=$?
[ "$code" = 2 ] && [ ! -s piped ] || { echo "weighted years weren't refused"; exit 1; }
expect_text err 'equally likely'
