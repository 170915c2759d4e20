# Shared Boundary Records

A store for a map of areas that share their borders. Markers, directed edges and areas are linked
records in pages. Each stretch of border is stored once, as a pair of edges with an area on each
side, and every edit rewires the records in one journaled step. An area has one outer loop, and an
inner loop for each hole. Other areas fill its holes, and its size leaves them out.

## Using it

Build it with `stet build -o tmp/boundary`, and put that program on your PATH. A map is a folder.

```console
$ boundary valley create 0,0 10,0 10,10 0,10
created area 1 with markers 1 to 4
$ boundary valley insert 1 2 5,0
inserted marker 5
$ boundary valley divide 1 5 3 4,6
divided area 1 (size 100) into area 1 (size 55) and area 2 (size 45), adding marker 6
$ boundary valley move 6 12,6
boundary: refused: the border from 12,6 to 5,0 would meet the one from 10,0 to 10,10
$ boundary valley outline 2
marker 2 at 10,0
marker 3 at 10,10
marker 6 at 4,6
marker 5 at 5,0
$ boundary valley neighbors 2
outside along markers 5 2 3
area 1 along markers 3 6 5
$ printf 'move 6 5,7\nareas\njoin 1 2\n' | boundary valley batch
moved marker 6 from 4,6 to 5,7
area 1 size 57.5
area 2 size 42.5
total size 100
joined area 1 (size 57.5) and area 2 (size 42.5) into area 1 (size 100)
$ boundary valley enclose 1 4,4 6,4 5,6
divided area 1 (size 100) into area 1 (size 98) and area 3 (size 2), adding markers 7 to 9
$ boundary valley neighbors 1
outside along markers 1 5 2 3 4 1
area 3 along markers 7 9 8 7
$ boundary valley divide 1 1 7 and 4 9
divided area 1 (size 98) into area 1 (size 27) and area 4 (size 71)
$ boundary valley check
sound: 8 markers, 10 stretches, 3 areas
$ boundary valley remove 5
removed marker 5 at 5,0
```

| After `boundary MAP` | What it does |
|-|-|
| `create [X,Y ...]` | Starts a map with one area. With no corners, it reads them from standard input |
| `insert FROM TO X,Y ...` | Reroutes the stretch between two adjacent markers through new ones |
| `move MARKER X,Y` | Moves a marker, and every stretch that ends there |
| `remove MARKER` | Takes out a marker where just two stretches meet, and runs one straight stretch between the markers on either side. Any corner that's cut off passes to the area beyond it |
| `divide AREA FROM TO [X,Y ...]` | Draws a line between two markers on the same loop, through any bends. The part on its left keeps the area's number |
| `divide AREA FROM TO [X,Y ...] and FROM TO [X,Y ...]` | Draws two lines between the same two loops, so that both parts reach a hole. The part on the first line's left keeps the number |
| `enclose AREA X,Y ...` | Draws a ring through three or more new markers, and makes a new area of the land inside it |
| `join KEPT ABSORBED` | Removes every line between two areas. Whatever they surround becomes holes |
| `batch` | Runs standard input's commands, one to a line, and saves all of them or none. `#` starts a comment, and `create` isn't allowed |
| `outline AREA` | Lists an area's markers counterclockwise, and then each hole's, clockwise, after the line `hole`. Area 0 is the outside |
| `neighbors AREA` | Lists each line of an area's border and its holes, and who is beyond it |
| `areas` | Lists every area and its exact size |
| `check` | Follows every link in the map, and looks for a crossing anywhere and for a hole that's out of place |

Coordinates are signed 32-bit whole numbers, with x to the east and y to the north. The exit code is
0 when it's done, 1 for a refusal or an unknown number, 2 for bad usage or a missing map, 3 for a
damaged map, 4 for a file error, and 5 if the command was done but its output was lost. After a 4 or
a kill, an edit was saved whole or not at all, so look before you repeat it.

## The files

`pages` holds a header, five tables of records and an index, in 4 KB pages with checksums. The index
has a digest of what each page should hold now, so a page from before an edit is reported as damage.
An edit first saves the pages that it changes in `journal`, then overwrites them in `pages`, and then
removes the journal. One that's left by a crash is part of the map. The next edit then writes a new
copy of `pages`, and needs room for that. Both files are written with the permissions of `pages`.

To back a map up, copy the whole folder while no edit is running. Don't use hard links, since `pages`
is changed in place. To restore it, replace the whole folder. If you put back only `pages`, remove any
`journal` that's there. Otherwise the map is reported as damaged or, if the backup is from just before
the journal's edit, that edit comes back with no warning.

An edit reads only the areas that it changes, and takes time in proportion to their outlines, holes
included. That's a few milliseconds for small areas in a map of 90,000, about 10 for one with 5,000
square holes, and up to a second or so for one with a million corners. A command keeps the pages that
it has read in memory, and used 100 to 220 MB at that size.

## Limits

- **A long batch on a long border is slow.** Each line walks the whole areas that it changes. Moving
  2,000 markers of a border that has 100,000 took 26 seconds, and enclosing 5,000 square towns in
  one area took 6.
- **Readers can keep an edit waiting.** Readers that keep overlapping hold it off until they stop.
- **A batch's last line needs no line end,** so input that's cut short is saved as far as it goes.
- **A journal is trusted if too little is left to tell.** If the header is damaged, the journal is
  compared with the other pages that it would replace. If those are all damaged or missing too, it's
  taken as the map's own.
- **A map that an earlier version saved is only fully guarded after its next edit.** Until then, a page
  or a journal from another state can pass as sound, a restore during an edit can go unnoticed, and a
  damaged header can let a wrong journal in. Those are ruled out from when this version has made one
  edit and left no journal. Any edit will do, even a move of a marker to where it is. It reads the
  whole map once, and indexes as good any old page that passes until then.
- **A journal that an earlier version started can still pass under a damaged header,** even on a map
  that's guarded. One from the earliest versions can pass in another map with no damage at all.
- **There's no going back.** Earlier versions report a map or a journal that this one has saved as
  damaged.
- **A whole folder that's put back isn't noticed.** It's taken as that earlier map, so numbers that
  were given out since will be given out again.
- **The territory is one piece.** Its border can be moved and bent, but nothing adds land beside it.

## How sure it is

An edit first *plans* each outline that it would leave, which means working it out and checking it.
The proofs are about edits that are accepted. None says that a good edit will be.

**Proved of the sizes**
- The two sizes that `enclose` or `divide` works out add up exactly to the whole, with one line or
  two. The size that `join` works out is the sum of its two parts, however many lines they share.
- Sizes follow the surveyor's formula, whichever corner it starts from, and leave out the holes.

**Proved of the checks on a new line**

These say what each check catches when it's run. `insert`, `move` and `remove` are proved to check a
changed loop against itself. That the edits run the other checks, on the right line and loops, is
only tested. So is the step from there to a whole map with no crossing and one owner for all land.
- Two stretches count as crossing if they share any point, unless it ends both.
- No new marker is put on another marker of the same area.
- A new line of at most 100 stretches crosses neither its own loop nor the area's other loops. When
  `divide` draws two lines, the 100 counts both, and a piece of the loop between them.
- A line of that length that's clear of the other loops is never refused for touching them.
- Dividing an outer loop leaves two loops whose sizes are both positive.
- A ring starts inside the area's outer loop, and in none of its holes.
- When an area is divided, no hole is lost or goes to both parts. If it has fewer than 100 holes, each
  goes to the part that it lies in.
- After an insert, a move or a removal in an area with fewer than 100 holes, a changed outer loop
  still surrounds every hole, and a changed hole surrounds no other loop.

Longer lines and more holes go through a faster search, which is only tested. A loop counts as inside
another if a ray from its first corner meets an odd number of the other's sides. The counting is
proved, but telling whether a ray meets a side is only tested.

**Proved of the records**

These suppose that a record reads back as it was last written, and that a new slot is empty. One
record's bytes are proved to read back, but finding them again in the pages is only tested.
- Every command keeps the edges linked, from `create` on: each has another side, an edge that follows
  it and one that it follows. So the two sides of a stretch run between the same two markers, and a
  walk from any edge stays with one area and returns to its start. That holds for a hole's loop too.
- `insert`, `move` and `remove` plan an outline for every area that they change, and that outline is
  the one that results.
- `move` puts the marker where it was asked to and changes nothing else.
- `remove` takes out its marker, and every other keeps its number and its place. Only the two areas
  beside it change. Each has a loop that loses just that corner, and what one of those loops loses in
  size the other gains.
- `enclose` and `divide` change only their two parts.

What's proved of the areas that `move` and `remove` change also supposes that turning around a marker
passes each of its areas exactly once. That's only tested, and so are these:
- An area's records list every loop that it has, and a marker's record leads to the right edge.
- No number of a marker or an area is given out twice.
- `insert` keeps the other corners, and `join` leaves other areas alone.
- In an area with holes, a changed loop keeps its direction.

**Proved of saving**
- A run saves at most once, and only after all of its commands have succeeded. An edit only
  succeeds once its journal is saved and synced, and a command that isn't saved writes no record.
  That the journal has the right pages, and that nothing is printed before then, is only tested.
- Only a commit writes a map's files. It overwrites no page until the journal is saved, and doesn't
  remove the journal until the pages are synced.

**Checked as it runs**
- Before any edit but `move` or `remove` is saved, every loop of each area that it rewired is walked
  back to its start and compared with the plan. The claims that `insert` saves its planned outlines,
  and that the new sizes which `enclose`, `divide` and `join` work out are those on the map, rest on
  this check. So does the claim that each part has some land left beside its holes.
- `join` checks that both areas have the same lines, and the proof of its size rests on that. The
  proof of its links rests on a check that each line has one area on both sides before it's removed.
- Every page is compared with its own checksum and with the index as it's read, and every link is
  checked as it's walked. A checksum has 32 bits, so about one damaged header in four billion would
  pass. The index and the journal know a page by a 64-bit xxHash, so any other bad page, or a file from
  another state, passes far less often. Neither stops someone who forges a file on purpose.

**Only tested**
- How commands are read, which edits are accepted, and what's printed. Random surveys are compared
  with a plain model that looks for crossings in the whole map. Some make, divide and join enclaves or
  remove markers among them, and look for land with no owner or two. Some draw lines of over 100
  stretches, among over 100 holes and out to the largest coordinates.
- That each command on an area with 3,000 holes takes under a second of processor time.
- The faster search, against comparing every pair, with exact touches and near misses across the
  whole plane.
- That damage is reported: changed bytes, wrong links, a hole that's lost or out of place, an old
  page, a journal from another state or another map, with or without a damaged header, and files that
  mix the pages of two states. No two of 6,000 nearly equal states have the same header.
- That maps and journals from earlier versions open, and that a journal makes up for torn pages.
- That no file which an edit writes is open to anyone whom `pages` keeps out, at any file operation.
- That an edit is whole or absent after a kill, a power cut or a disk failure. Each is simulated at
  every file operation. The built program is also killed for real, at each stage of a commit and of
  a recovery, and that test fails unless the kills land there.
- That commands which run at once act as if they took turns, and that one which waits says so once.
- That an edit doesn't write into another map, if its folder is renamed or its pages are restored
  while it runs. Each is simulated at every file operation. A restore that comes once the edit is
  writing pages can still be spoiled or overwritten.
