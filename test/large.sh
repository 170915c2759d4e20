#!/bin/sh
# Runs every command on an area with a million corners, and on a map of 90,000 areas.
set -eu
. "$(dirname "$0")/helpers.sh"

# One area shaped like a comb, whose teeth all lie across the sweep at once.
awk 'BEGIN {
  print "-5,1000000 -5,0"
  for (i = 0; i < 500000; i++) print (i * 7919) % 1000000 "," 2 * i, 2000000 + i "," 2 * i + 1
  print "0,1000000"
}' > corners
expect_last 'created area 1 with markers 1 to 1000003' comb create < corners
expect_last 'inserted marker 1000004' comb insert 1 2 -5,500000
expect_last 'moved marker 1000004 from -5,500000 to -9,500000' comb move 1000004 -9,500000
"$PROGRAM" comb areas > before
"$PROGRAM" comb divide 1 1000004 500003 > out
expect_last 'area 1 along markers 500003 1000004' comb neighbors 2
"$PROGRAM" comb join 1 2 > out
"$PROGRAM" comb areas | diff before -
expect_last 'marker 1000003 at 0,1000000' comb outline 1
expect_last 'sound: 1000004 markers, 1000004 stretches, 1 area' comb check
expect_last 'inserted marker 1000005' comb insert 1 1000004 -20,750000
expect_last 'removed marker 1000005 at -20,750000' comb remove 1000005
"$PROGRAM" comb areas | diff before -

# A square of 300 by 300, which one batch cuts into strips and then into cells.
awk -v n=300 '
  function add(x, y) { marker[x, y] = ++markers; return " " x "," y }
  BEGIN {
    for (i = 0; i < n; i++) print add(i, 0) > "corners"
    for (i = 0; i < n; i++) print add(n, i) > "corners"
    for (i = n; i > 0; i--) print add(i, n) > "corners"
    for (i = n; i > 0; i--) print add(0, i) > "corners"
    for (x = 1; x < n; x++) {
      line = "divide 1 " marker[x, n] " " marker[x, 0]
      for (y = n - 1; y > 0; y--) line = line add(x, y)
      print line
    }
    for (x = 1; x <= n; x++)
      for (y = 1; y < n; y++) print "divide", (x < n ? x + 1 : 1), marker[x - 1, y], marker[x, y]
  }' > survey
expect_last 'created area 1 with markers 1 to 1200' grid create < corners
expect_last 'divided area 1 (size 2) into area 1 (size 1) and area 90000 (size 1)' grid batch < survey
expect_last 'total size 90000' grid areas
[ "$(grep -c ' size 1$' out)" = 90000 ]
expect_last 'sound: 90601 markers, 180600 stretches, 90000 areas' grid check
expect_last 'removed marker 1 at 0,0' grid remove 1
expect_last 'total size 89999.5' grid areas

# One page is put back as it was, far enough into the file to be in a later branch of the index.
cp comb/pages earlier
"$PROGRAM" comb move 1000004 -8,500000 > out
page=$(cmp -i 8192000 earlier comb/pages | awk '{ print 2000 + int(($5 - 1) / 4096) }')
dd if=earlier of=comb/pages bs=4096 skip="$page" seek="$page" count=1 conv=notrunc 2> out
expect_exit 3 comb areas
expect_text err "page $page and the header weren't saved together"
