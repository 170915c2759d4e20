#!/bin/sh
# Mixes the files of two states that differ by like edits, at nearly the same place in two pages.
set -eu
. "$(dirname "$0")/helpers.sh"

awk 'BEGIN { print "0,0 2000000,0"; for (i = 200000; i >= 0; i--) print 10 * i ",1000" }' |
  "$PROGRAM" ridge create > out
cp ridge/pages earlier
printf 'move 10 1999930,1500\nmove 349 1996540,1500\nmove 200000 30,1500\n' |
  "$PROGRAM" ridge batch > out
cp ridge/pages later

# The index follows the tables, from page 3072 on. This finds the last page that the moves changed.
index_end=$(cmp -l earlier later | awk 'END { print int(($1 - 1) / 4096) }')
[ "$index_end" -ge 3076 ]

# The first two moves are in pages 1 and 4. They're put back with each run of those index pages.
for first in $(seq 3072 "$index_end"); do
  for last in $(seq "$first" "$index_end"); do
    cp later ridge/pages
    for page in 1 4 $(seq "$first" "$last"); do
      dd if=earlier of=ridge/pages bs=4096 skip="$page" seek="$page" count=1 conv=notrunc 2> out
    done

    expect_exit 3 ridge check
    expect_exit 3 ridge areas
  done
done
