# Reviews

## 2027-01-07, of 261463a

This looked where the review below didn't. **It found one bug.** It takes a misplaced or stale file
as well as particular edits, and none of the runs with just edits and kills went wrong.

### The bug: some files from another state of the map pass as sound, and a saved edit is lost
Two copies of a map that have had different edits can have the same header, byte for byte. README.md
puts a bad page's chance of passing at one in four billion. But on an irregular map of 1,000 corners,
4,000 different moves by one unit were each made in a copy. 2,425 of them gave the same header as
another, which is one pair in 4,500. Of 1,001 removals, none did.

**A journal from a copy replaces a saved edit.**

```sh
awk 'BEGIN { print "0,0 10000,0"; for (i = 1000; i >= 0; i--) print 10 * i ",1000" }' |
  boundary a create
cp -r a b
boundary a move 10 9930,1500
boundary b move 349 6540,1500
printf 'move 11 9920,1001\nmove 351 6520,1001\n' |
  strace -f -o /dev/null -e inject=unlinkat:signal=KILL boundary a batch  # Leaves a journal.
cp a/journal b
boundary b check
boundary b outline 1
```

- Right answer: exit code 3. NOTES.md says "A page or a journal from another state of the map is
  damage", and rules 5 and 6 apply. Unlike point 3 below, the header isn't damaged.
- What it did: `check` said sound. Marker 349 was back at 6540,1000, and marker 10 was at 9930,1500,
  where only `a` had put it. The next edit made that permanent, with no warning.
- With `move 350 6530,1500` in `b`, the journal is reported as it should be.

**Old pages leave part of a batch, with no second copy in use.** Create the same shape with `2000000`
for `10000` and `i = 200000`, and keep a copy of `pages`. Run the batch `move 10 1999930,1500`,
`move 349 1996540,1500`, `move 200000 30,1500`. Then put back the 4 KB pages 1, 4 and 3074, counting
from 0, as a disk that lost those writes would.

- Right answer: exit code 3, since README.md says that "a page from before an edit is reported as
  damage".
- What it did: `check` said sound, and only the third move was there. `areas` printed 2000005000,
  where the map had 2000000000 before the batch and 2000015000 after it.
- With `move 350 1996530,1500` as the second line, the damage is reported.

**A restore during an edit goes unnoticed.** Make `a` and `b` as above, up to their first moves. Start
`boundary a move 900 1030,1001`, hold it at its fifth `pread64`, and rename `b/pages` to `a/pages`.

- Right answer: exit code 4, with the pages left alone (NOTES.md), as it is after `move 350` in `b`.
- What it did: it wrote into the restored pages and exited with 0. `check` then reported damage.

### What else was tried
All of it ran on the built program, and gave the right answers.
- Maps of 17 and 50 million corners, with up to 3.2 GB of pages, read and recovered from a left
  journal of up to 2.2 GB. The slowest command was `check`, at 47 seconds.
- 60,000 areas at one marker, 100,000 enclaves one inside another, and an area with 204,800 holes.
  Single edits took 0.62 seconds at most. Batches of a million small edits took about 5.
- Waits of 400 seconds for input, for the lock and for a reader of the output, and of 130 seconds for
  each sync.
- Real limits on file size and open files, signals while a batch is being read, and 40 creates of one
  map at once. The hidden files that killed saves left were gone after the next edit.
- Input from a terminal, a socket that's reset and a pipe that doesn't block. Maps named `help` or
  `check`, names that aren't UTF-8, and `--` or `--help` among the operands.
- Four earlier versions on this one's maps. The three without enclaves reported damage and changed
  nothing, and the one from before `remove` read and edited them.

### For the owner to decide
The six points below still stand. These two are new:
1. **Another map's journal is trusted if an early version left it** (NOTES.md). With one from
   698de1b, a square of size 100 printed the other map's 600, and `check` said sound. This matters
   only while such versions or their journals are still around.
2. **`create` refuses input that starts with a byte-order mark,** as some editors save it, though
   `batch` accepts one. The mark can't be seen in the message, which reads `"0,0" isn't a point`.

## 2027-01-07, of 045e673

**No bug was found in the program.** One sentence of README.md promised too much, which is the first
point for the owner below.

### What was tried
All of it ran on the built program.
- 605,000 random edits of 1,210 maps, against a new model that finds the areas from the drawing
  alone. They used crowded grids and the largest coordinates. Every exit code agreed, and after each
  of the 100,000 that were accepted, so did every size, outline and list of neighbors. So did 2,750
  more edits that began with 110 holes, most with lines of over 100 stretches.
- 1,620 kills and file errors, one system call at a time, in a create, a batch, a recovery and the
  first edit of a map from before the index. Each edit was whole or absent, and the next one worked.
  Maps and journals that three earlier versions left took removals and enclaves.
- 900 files with a changed bit, a misplaced page or the end cut off. Each read reported damage or
  gave the right answer.
- 200 edits and 200 checks at once, ten removals of one marker at once, and a folder replaced during
  an edit. Links, pipes, a map inside a map, odd names and numbers, closed or full streams, and the
  program piped into itself.
- Lines of a million bends, which took about 2 seconds at most, and single edits among 3,000 holes
  of 40 corners each, which took 0.14 seconds at most. The slowest single edit took 4.8 seconds,
  where README.md says "a second or so". It put 99 long, slanting bends beside a million such sides.

### For the owner to decide
1. **Restoring only `pages` can bring back the edit that it was meant to undo.** Create
   `0,0 10,0 10,10 0,10`, copy the folder, and kill `remove 3` once its journal is saved. Put the
   copy's `pages` back, or copy the whole backup over the folder, and leave the journal there. `areas`
   prints 50 where the backup has 100, and `check` says sound. README.md said that this would be
   reported as damage. The files are just what a crash leaves, so the program can't tell. Is a warning
   in README.md enough, or should there be a command to restore a map?
2. **A batch that's cut short is saved as far as it goes.** On that square, the first 24 bytes of
   `move 2 20,0`, `move 3 20,250`, `move 4 0,30` put marker 3 at 20,25 and exit with 0. A writer that
   dies in a pipe can do this. Should a batch need a last line end, or a closing word?
3. **A journal is trusted if the header is damaged** (NOTES.md). Another map's journal is refused,
   until one byte of the header is changed. Then a square of size 100 printed the other map's 600,
   `check` said sound, and the next edit made that permanent. The map's own old journal undid a later
   move in the same way. It takes both a misplaced journal and damage.
4. **A restore while an edit is writing pages** (README.md) was overwritten, or left a damaged map,
   or undid the edit, depending on the moment. The edit exited with 0 each time.
5. **A backup made of hard links changes with the map** (README.md), with no warning.
6. **The journal doesn't take the permissions of `pages`.** With `pages` at 600, a killed edit left a
   journal at 644, which holds part of the map. Closing the folder to others avoids this.

Three limits that the owner has already settled were tried too:
- A batch that encloses 3,000 towns of 40 corners each in one area took 57 seconds, where README.md's
  square towns take 6. One that removes 2,000 markers of 100,000 took 37, on a busy machine.
- Two readers that kept overlapping held an edit off for 17 seconds. The notice that it prints while
  it waits says to "end the run that has it", though waiting is all that's needed.
- An old page in a map from before the index printed size 100 for 200, and passed `check`.

### What's called proved
Four slips were made together in a copy, and `stet prove` still passed:
- `enclose` doesn't check its ring against itself.
- `divide` doesn't check its line against the area's other loops.
- `insert`, `move` and `remove` don't check against the area's other loops.
- The test of whether a ray meets a side is wrong for every side that runs east.

So the claims cover those checks, but not that the edits make them, nor the ray test, which the claims
share with the code. By reading, no claim says that a new area's number is unused either.
