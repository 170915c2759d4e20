#!/bin/sh
# Runs every command on an area with thousands of holes. Each gets a second of processor time.
set -eu
. "$(dirname "$0")/helpers.sh"
cpu_seconds=1

# A column of 3,000 towns of size 100. Town i has the number i + 2, and markers from 4 * i + 5.
"$PROGRAM" valley create 0,0 100000,0 100000,100000 0,100000 > out
awk 'BEGIN {
  for (y = 10; y < 60000; y += 20) print "enclose 1 50," y, "60," y, "60," y + 10, "50," y + 10
}' | "$PROGRAM" valley batch > out

# The south border becomes a zigzag of 100,000 sides, each of which passes below every town.
awk 'BEGIN {
  printf "insert 1 2"
  for (i = 1; i <= 50000; i++) printf " 0,%d 1000,%d", -2 * i, -2 * i - 1
  print " 100000,-100001"
}' > long_line
expect_last 'inserted markers 12005 to 112005' valley batch < long_line
"$PROGRAM" valley areas > before

expect_last 'moved marker 3 from 100000,100000 to 100000,100000' valley move 3 100000,100000
expect_last 'moved marker 5 from 50,10 to 50,10' valley move 5 50,10
expect_last 'inserted marker 112006' valley insert 5 6 55,10

expect_last '* and area 3002 (size 2945000), adding markers 112007 to 112010' \
  valley enclose 1 10,5 110,5 110,31005 10,31005
expect_last 'area 1551 along markers 6201 6204 6203 6202 6201' valley neighbors 3002
expect_last 'joined *' valley join 1 3002

expect_last 'divided *' valley divide 1 2 4 70,30005 10,30005
expect_last 'area 3003 along markers 6005 6006 6007 6008 6005' valley neighbors 1502
expect_last 'area 1 along markers 6001 6002 6003 6004 6001' valley neighbors 1501
expect_last 'joined *' valley join 1 3003

expect_last 'divided *' valley divide 1 1 5 and 8 4 10,20
expect_last 'joined *' valley join 1 3004
"$PROGRAM" valley areas | diff before -
expect_last 'marker 12002 at 60,59990' valley outline 1
[ "$(grep -c '^hole$' out)" = 3000 ]
expect_last 'sound: 112006 markers, 112006 stretches, 3001 areas' valley check

expect_last 'removed marker 112006 at 55,10' valley remove 112006
expect_last 'removed marker 12001 at 50,59990' valley remove 12001
expect_last 'removed marker 12006 at 1000,-3' valley remove 12006
expect_last 'area 1 along markers 12002 12003 12004 12002' valley neighbors 3001
expect_last 'sound: 112003 markers, 112003 stretches, 3001 areas' valley check

# Two districts have 3,000 towns of size 2 along their line, so joining them removes 3,001 lines.
"$PROGRAM" pair create 0,0 100,-100 20000,0 100,100 > out
awk 'BEGIN {
  printf "divide 1 1 3"
  for (x = 4; x <= 12000; x += 4) printf " %d,0 %d,0", x, x + 2
  print ""
  for (i = 0; i < 3000; i++) print "divide 1", 5 + 2 * i, 6 + 2 * i, 4 * i + 5 ",2"
}' | "$PROGRAM" pair batch > out
expect_last 'joined area 2 (size 1000000) and area 1 (size 994000) into area 2 (size 1994000)' \
  pair join 2 1
expect_last 'sound: 9004 markers, 9004 stretches, 3001 areas' pair check

# Each of 3,000 enclaves lies in the one before.
"$PROGRAM" nest create -9000,-9000 9000,-9000 0,9000 > out
awk 'BEGIN {
  for (i = 1; i <= 3000; i++) { r = 9000 - 2 * i; print "enclose", i, -r "," (-r), r "," (-r), "0," r }
}' | "$PROGRAM" nest batch > out
expect_last 'sound: 9003 markers, 9003 stretches, 3001 areas' nest check
