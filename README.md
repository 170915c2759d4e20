# Shared Boundary Records

`boundary` is a command for surveyors, such as a joint boundary commission, who keep a map of
neighboring areas. It stores each stretch of border once, so the areas on its two sides can never
disagree about it. You can move a border, divide an area or join two, and print outlines, neighbors
and exact sizes. It refuses an edit that would make borders cross, and saves every other edit whole
or not at all.

A *marker* is a numbered corner, and a *stretch* is the straight piece of border between two
markers. An area's border is a closed *loop* of stretches. If an area surrounds others, it has a
*hole* there, with a loop of its own, and its size leaves the hole out.

## Using it

Build the program in this folder, and put it on your PATH:

```sh
stet build -o tmp/boundary
export PATH="$PWD/tmp:$PATH"
```

A map is a folder. Run these commands in an empty folder to make a square map called `valley`,
divide it, and go on to edit it. The first `move` is refused, since it would make two borders cross.

```console
$ boundary valley create 0,0 10,0 10,10 0,10
created area 1 with markers 1 to 4
$ boundary valley insert 1 2 5,0
inserted marker 5
$ boundary valley divide 1 5 3 4,6
divided area 1 (size 100) into area 1 (size 55) and area 2 (size 45), adding marker 6
$ boundary valley move 6 12,6
boundary: refused: the border from 12,6 to 5,0 would meet the one from 10,0 to 10,10
$ boundary valley outline 2
marker 2 at 10,0
marker 3 at 10,10
marker 6 at 4,6
marker 5 at 5,0
$ boundary valley neighbors 2
outside along markers 5 2 3
area 1 along markers 3 6 5
$ printf 'move 6 5,7\nareas\njoin 1 2\n' | boundary valley batch
moved marker 6 from 4,6 to 5,7
area 1 size 57.5
area 2 size 42.5
total size 100
joined area 1 (size 57.5) and area 2 (size 42.5) into area 1 (size 100)
$ boundary valley enclose 1 4,4 6,4 5,6
divided area 1 (size 100) into area 1 (size 98) and area 3 (size 2), adding markers 7 to 9
$ boundary valley neighbors 1
outside along markers 1 5 2 3 4 1
area 3 along markers 7 9 8 7
$ boundary valley divide 1 1 7 and 4 9
divided area 1 (size 98) into area 1 (size 27) and area 4 (size 71)
$ boundary valley check
sound: 8 markers, 10 stretches, 3 areas
$ boundary valley remove 5
removed marker 5 at 5,0
```

| After `boundary MAP` | What it does |
|-|-|
| `create [X,Y ...]` | Starts a map with one area. With no corners, it reads them from standard input |
| `insert FROM TO X,Y ...` | Reroutes the stretch between two adjacent markers through new ones |
| `move MARKER X,Y` | Moves a marker, and every stretch that ends there |
| `remove MARKER` | Takes out a marker where just two stretches meet, and runs one straight stretch between the markers on either side. Any corner that's cut off passes to the area beyond it |
| `divide AREA FROM TO [X,Y ...]` | Draws a line between two markers on the same loop, through any bends. The part on its left keeps the area's number |
| `divide AREA FROM TO [X,Y ...] and FROM TO [X,Y ...]` | Draws two lines between the same two loops, so that both parts reach a hole. The part on the first line's left keeps the number |
| `enclose AREA X,Y ...` | Draws a ring through three or more new markers, and makes a new area of the land inside it |
| `join KEPT ABSORBED` | Removes every line between two areas. Whatever they surround becomes holes |
| `batch` | Runs standard input's commands, one to a line, and saves all of them or none. `#` starts a comment, and `create` isn't allowed |
| `outline AREA` | Lists an area's markers counterclockwise, and then each hole's, clockwise, after the line `hole`. Area 0 is the outside |
| `neighbors AREA` | Lists each line of an area's border and its holes, and who is beyond it |
| `areas` | Lists every area and its exact size |
| `check` | Follows every link in the map, and looks for a crossing anywhere and for a hole that's out of place |

Coordinates are signed 32-bit whole numbers, with x to the east and y to the north. The exit code is
0 when it's done, 1 for a refusal or an unknown number, 2 for bad usage or a missing map, 3 for a
damaged map, 4 for a file error, and 5 if the command was done but its output was lost. After a 4 or
a kill, an edit was saved whole or not at all, so look before you repeat it.

## The files

The file `pages` holds the map in pages of 4 KB. The first is a header, and an index says what each
of the others should hold now, so a page from before an edit is reported as damage. An edit first
saves the pages that it changes in the file `journal`, then overwrites them in `pages`, and then
removes the journal. A journal that's left by a crash is part of the map. The next edit then writes
a new copy of `pages`, and needs room for that. Both files are written with the permissions of
`pages`.

To back a map up, copy the whole folder while no edit is running. Don't use hard links, since
`pages` is changed in place. To restore it, replace the whole folder. If you put back only `pages`,
remove any `journal` that's there. Otherwise the map is reported as damaged or, if the backup is
from just before the journal's edit, that edit comes back with no warning.

### Maps from an earlier version

An *earlier version* is a program that was built from this repository before commit 2fbc674, "List
64-bit digests in the index and the journal", of 7 January 2027. Its maps and journals still open,
but they're less well guarded. No command says which version saved a map, so if you aren't sure,
upgrade it:

1. Back it up, and stop using the earlier program. That reports an upgraded map or journal as
   damaged, so there's no going back.
2. Make any edit with today's program. Moving a marker to where it already is will do. This reads
   the whole map once, and from then on takes as good any out-of-date page that had gone unnoticed.
3. See that the folder has no `journal`. Delete any stray copies of journals from before the
   upgrade.

Until then, a page or a journal from another state of the map can pass as sound, a restore during an
edit can go unnoticed, and a damaged header can let a wrong journal in. Even afterward, a journal
that an earlier version started can pass if it's put beside a damaged header. One from before commit
667b92b can pass in another map with no damage at all.

## Limits

- **An edit takes time in proportion to the areas that it changes,** holes included. That's a few
  milliseconds for small areas in a map of 90,000, about 10 for one with 5,000 square holes, and
  usually a second or less for one with a million corners, where the worst found took 5. A command
  keeps the pages that it has read in memory, and used 100 to 220 MB at that size.
- **A long batch on a long border is slow,** since each line takes that time again. Moving 2,000
  markers of a border that has 100,000 took 26 seconds, and enclosing 5,000 square towns in one area
  took 6.
- **Readers can keep an edit waiting.** Readers that keep overlapping hold it off until they stop.
- **A batch's last line needs no line end,** so input that's cut short is saved as far as it goes.
- **A journal is trusted if too little is left to tell.** If the header is damaged, the journal is
  compared with the other pages that it would replace. If those are all damaged or missing too, it's
  taken as the map's own.
- **A whole folder that's put back isn't noticed.** It's taken as that earlier map, so numbers that
  were given out since will be given out again.
- **A restore that comes once an edit is being saved can be spoiled or overwritten.**
- **Damage can pass by chance.** About one damaged header in four billion would, and any other bad
  page or a file from another state far less often. Nothing stops someone who forges a file on
  purpose.
- **The territory is one piece.** Its border can be moved and bent, but nothing adds land beside it.

## How sure it is

The proofs are about edits that are accepted, and none says that a good edit will be. Those about
the saved map suppose that each record reads back as it was written and that a new one starts empty,
which is only tested. Those about the areas that `move` and `remove` change also suppose that the
program finds each area at a marker exactly once, which is only tested too.

**These are proved.**
- The two sizes that `enclose` or `divide` works out add up exactly to the whole, and the size that
  `join` works out is the sum of its two parts. Sizes follow the surveyor's formula, less the holes.
- After every command, the two sides of each stretch run between the same two markers, and a walk
  along any loop stays with one area and returns to its start.
- `move` puts the marker where you asked, and changes nothing else. `remove` takes out just its
  marker, and what the loop on one side loses, the other gains. `remove`, `enclose` and `divide`
  change only the two areas concerned.
- `insert`, `move` and `remove` check a changed loop against itself, in every area that they change.
- The check for crossings catches a new marker that's on another of the same area. For a new line of
  at most 100 stretches, it also catches any place where the line touches that area's border, other
  than at its ends. When `divide` draws two lines, the 100 counts both, and a piece of the loop
  between them.
- A division loses no hole, and gives none to both parts. In an area with fewer than 100 holes, each
  goes to the part that it lies in, and the check for holes catches a border that's carried past
  one.
- A run saves at most once, after all of its commands have succeeded. An edit only succeeds once its
  journal is synced to the disk. No page is overwritten before then, and the journal isn't removed
  until the pages are synced.

**These are checked each time the program runs.** The proofs above rely on the first two.
- Before any edit but `move` or `remove` is saved, the areas that it changed are read back and
  compared with what it worked out. That's why the outlines and sizes on the map are the ones that
  were checked, and why each part of a division has some land.
- `join` checks that both areas agree about the lines between them.
- Each page is compared with its checksum and the index as it's read, and each link as it's
  followed.

**These are only tested.**
- That a whole map has no crossing, and one owner for all of its land, is tested by comparing random
  surveys with a simple model. This covers which edits are accepted, what's printed, and that each
  edit runs the other checks above on the right lines.
- Longer lines and more holes go through a faster search, which is compared with a slow one. Telling
  whether a point is inside a loop is tested too, since the proofs about holes take it as given.
- No number is given out twice, no loop is lost, `insert` keeps the other corners, `join` leaves
  other areas alone, and a changed loop in an area with holes keeps its direction.
- An edit is whole or absent after a kill, a power cut or a disk failure, and prints nothing until
  it's saved. Each is simulated at every file operation, and the built program is also killed for
  real.
- Changed bytes, wrong links, misplaced holes, and pages or journals from another state are reported
  as damage. A journal makes up for torn pages, and maps from earlier versions open.
- Commands that run at once take turns. An edit doesn't write into another map if its folder is
  renamed or its pages are restored, and writes no file that's open to anyone whom `pages` keeps
  out.
- Each command on an area with 3,000 holes takes under a second of processor time.

## Finding your way in the code

| In `src/` | What's there |
|-|-|
| `main`, `commands`, `batch`, `reports`, `audit` | Reading the commands, printing the answers, and `check` |
| `creating`, `redrawing`, `dividing`, `joining`, `edits` | The edits, and what they share |
| `geometry`, `sweep`, `outlines`, `shapes`, `merging` | Working out new borders, or why they're refused |
| `records`, `rings`, `wiring`, `store`, `chart` | The linked records, and how the claims see them |
| `layout`, `pages`, `pager`, `index`, `journals`, `map_files`, `belonging` | Today's files |
| `older_formats` | The files of earlier versions |

The tests in `src/scenes/` run the whole program on a simulated machine, and the scripts in `test/`
run the built one. To check everything, run `stet prove --thorough` and `stet test --thorough
--scripts`. NOTES.md has the rules that this page leaves out.
