#!/bin/sh
# Kills the built program at many moments of a large edit. The map has to be as it was before the
# edit, or as it should be after it. A commit is too brief for timed kills to be sure of hitting it,
# so other kills wait for each of its stages, and the test fails unless they land there.
set -eu

awk 'BEGIN { print "0,0 50000,0"; for (i = 50000; i >= 0; i--) print i "," 1000 + i % 2 }' |
  "$PROGRAM" start create > out
printf 'insert 1 2 25000,0\ndivide 1 50004 25003 24000,500\nmove 50005 26000,500\n' > survey
printf 'enclose 1 100,100 200,100 100,200\nenclose 1 50,50 900,50 50,900\nremove 40000\n' >> survey
printf 'check\nareas\noutline 1\nneighbors 1\n' > reads

"$PROGRAM" start batch < reads > before
cp -R start finished
"$PROGRAM" finished batch < survey > out
"$PROGRAM" finished batch < reads > after

# Checks the map after an edit that exited with the code $1, and then finishes that edit.
check_and_finish() {
  [ "$1" = 0 ] || [ "$1" = 137 ] || { echo "the edit exited with $1"; exit 1; }
  "$PROGRAM" map batch < reads > found
  if [ "$1" != 0 ] && [ ! -e map/journal ] && cmp -s before found; then
    "$PROGRAM" map batch < survey > out
  else
    cmp after found
    "$PROGRAM" map move 1 0,0 > out  # Any edit applies a journal that was left behind.
  fi

  [ ! -e map/journal ]
  "$PROGRAM" map batch < reads | cmp after -
}

for milliseconds in $(seq 2 2 100); do
  rm -rf map
  cp -R start map
  code=0
  timeout --preserve-status --foreground -s KILL "${milliseconds}e-3" "$PROGRAM" map batch \
    < survey > out || code=$?
  check_and_finish "$code"
done

# The stages of a commit, as the folder shows them. These start no process, so they're quick to poll.
# A file that's being saved has a hidden name.
saving() { set -- map/."$1".*; [ -e "$1" ]; }
saving_journal() { saving journal; }
journal_saved() { [ -e map/journal ]; }
overwriting_pages() { [ -e map/journal ] && [ map/pages -nt long_ago ]; }
recovering() { saving pages; }
touch -t 200001010000 long_ago

# Usage: kill_while STAGE FOLDER INPUT
# Runs the batch INPUT on copies of FOLDER, until three kills have left the map at that stage.
kill_while() {
  landed=0
  for _ in $(seq 200); do
    rm -rf map
    cp -R "$2" map
    touch -r long_ago map/pages
    : > out
    "$PROGRAM" map batch < "$3" > out 2>&1 &
    until "$1" || [ -s out ] || ! kill -0 $! 2> /dev/null; do :; done
    kill -KILL $! 2> /dev/null || true
    code=0
    wait $! 2> /dev/null || code=$?
    if [ "$code" = 137 ] && "$1"; then
      landed=$((landed + 1))
      rm -rf "killed_$1"
      cp -R map "killed_$1"
    fi

    check_and_finish "$code"
    if [ "$landed" = 3 ]; then return; fi
  done

  echo "only $landed of 200 kills landed in the stage $1"
  exit 1
}

kill_while saving_journal start survey
kill_while journal_saved start survey
kill_while overwriting_pages start survey

# The journal that a kill left is an edit that's saved, so killing the next edit mustn't lose it.
echo 'move 1 0,0' > any_edit
kill_while recovering killed_overwriting_pages any_edit
"$PROGRAM" killed_recovering batch < reads | cmp after -
