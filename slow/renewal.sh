#!/bin/sh
# Times a built program on a national pool's renewal study, with its catalog in both orders, and
# checks that the two give the same report and the same ledger. It does that for whole layers, and
# then for overlapping shares of them.
#
#     slow/renewal.sh tmp/flood-cover tmp/study
#
# The first run makes the study in that folder, which takes 6 GB.
set -eu

program=$1
study=$2

if [ ! -e "$study/share-combinations.csv" ]; then
  mkdir -p "$study"
  stet build "$(dirname "$0")/make_study.stet" -o "$study/make_study"
  for file in by-year by-event layers combinations share-layers share-combinations; do
    "$study/make_study" $file > "$study/$file.csv"
  done
fi

# Without cover, 10% of the years exceed these reserves.
run() {
  output=$1
  catalog=$2
  shift 2
  rm -f "$study/$output"
  /usr/bin/time -f "$output: %e s, %M KB" "$program" \
    "$study/$catalog.csv" "$study/${prefix}layers.csv" "$study/${prefix}combinations.csv" \
    --years 10000000 --reserves 2.83e9 --target-percent "$target" "$@" > "$study/$output"
}

for prefix in "" share-; do
  if [ -z "$prefix" ]; then target=95; else target=94; fi
  for order in by-year by-event; do
    run $prefix$order.report $order
    recommended=$(sed -n 's/^Recommended: \([^ ]*\) .*/\1/p' "$study/$prefix$order.report")
    run $prefix$order.ledger $order --ledger "$recommended"
  done

  cmp "$study/${prefix}by-year.report" "$study/${prefix}by-event.report"
  cmp "$study/${prefix}by-year.ledger" "$study/${prefix}by-event.ledger"
done
