# Reviews

## 2027-01-07, of 045e673

**No bug was found in the program.** One sentence of README.md promised too much, which is the first
point for the owner below.

### What was tried
All of it ran on the built program.
- 605,000 random edits of 1,210 maps, against a new model that finds the areas from the drawing
  alone. They used crowded grids and the largest coordinates. Every exit code agreed, and after each
  of the 100,000 that were accepted, so did every size, outline and list of neighbors. So did 2,750
  more edits that began with 110 holes, most with lines of over 100 stretches.
- 1,620 kills and file errors, one system call at a time, in a create, a batch, a recovery and the
  first edit of a map from before the index. Each edit was whole or absent, and the next one worked.
  Maps and journals that three earlier versions left took removals and enclaves.
- 900 files with a changed bit, a misplaced page or the end cut off. Each read reported damage or
  gave the right answer.
- 200 edits and 200 checks at once, ten removals of one marker at once, and a folder replaced during
  an edit. Links, pipes, a map inside a map, odd names and numbers, closed or full streams, and the
  program piped into itself.
- Lines of a million bends, which took about 2 seconds at most, and single edits among 3,000 holes
  of 40 corners each, which took 0.14 seconds at most. The slowest single edit took 4.8 seconds,
  where README.md says "a second or so". It put 99 long, slanting bends beside a million such sides.

### For the owner to decide
1. **Restoring only `pages` can bring back the edit that it was meant to undo.** Create
   `0,0 10,0 10,10 0,10`, copy the folder, and kill `remove 3` once its journal is saved. Put the
   copy's `pages` back, or copy the whole backup over the folder, and leave the journal there. `areas`
   prints 50 where the backup has 100, and `check` says sound. README.md said that this would be
   reported as damage. The files are just what a crash leaves, so the program can't tell. Is a warning
   in README.md enough, or should there be a command to restore a map?
2. **A batch that's cut short is saved as far as it goes.** On that square, the first 24 bytes of
   `move 2 20,0`, `move 3 20,250`, `move 4 0,30` put marker 3 at 20,25 and exit with 0. A writer that
   dies in a pipe can do this. Should a batch need a last line end, or a closing word?
3. **A journal is trusted if the header is damaged** (NOTES.md). Another map's journal is refused,
   until one byte of the header is changed. Then a square of size 100 printed the other map's 600,
   `check` said sound, and the next edit made that permanent. The map's own old journal undid a later
   move in the same way. It takes both a misplaced journal and damage.
4. **A restore while an edit is writing pages** (README.md) was overwritten, or left a damaged map,
   or undid the edit, depending on the moment. The edit exited with 0 each time.
5. **A backup made of hard links changes with the map** (README.md), with no warning.
6. **The journal doesn't take the permissions of `pages`.** With `pages` at 600, a killed edit left a
   journal at 644, which holds part of the map. Closing the folder to others avoids this.

Three limits that the owner has already settled were tried too:
- A batch that encloses 3,000 towns of 40 corners each in one area took 57 seconds, where README.md's
  square towns take 6. One that removes 2,000 markers of 100,000 took 37, on a busy machine.
- Two readers that kept overlapping held an edit off for 17 seconds. The notice that it prints while
  it waits says to "end the run that has it", though waiting is all that's needed.
- An old page in a map from before the index printed size 100 for 200, and passed `check`.

### What's called proved
Four slips were made together in a copy, and `stet prove` still passed:
- `enclose` doesn't check its ring against itself.
- `divide` doesn't check its line against the area's other loops.
- `insert`, `move` and `remove` don't check against the area's other loops.
- The test of whether a ray meets a side is wrong for every side that runs east.

So the claims cover those checks, but not that the edits make them, nor the ray test, which the claims
share with the code. By reading, no claim says that a new area's number is unused either.
