#!/bin/sh
# Kills the built program at many moments of a large edit. The map has to be as it was before the
# edit, or as it should be after it.
set -eu

awk 'BEGIN { print "0,0 50000,0"; for (i = 50000; i >= 0; i--) print i "," 1000 + i % 2 }' |
  "$PROGRAM" start create > out
printf 'insert 1 2 25000,0\ndivide 1 50004 25003 24000,500\nmove 50005 26000,500\n' > survey
printf 'check\nareas\noutline 1\nneighbors 1\n' > reads

"$PROGRAM" start batch < reads > before
cp -R start finished
"$PROGRAM" finished batch < survey > out
"$PROGRAM" finished batch < reads > after

for milliseconds in $(seq 2 2 100); do
  rm -rf map
  cp -R start map
  code=0
  timeout --foreground -s KILL "${milliseconds}e-3" "$PROGRAM" map batch < survey > out || code=$?
  "$PROGRAM" map batch < reads > found
  if [ "$code" != 0 ] && cmp -s before found; then
    "$PROGRAM" map batch < survey > out
  else
    cmp after found
    "$PROGRAM" map move 1 0,0 > out  # Any edit applies a journal that was left behind.
  fi

  [ ! -e map/journal ]
  "$PROGRAM" map batch < reads | cmp after -
done
