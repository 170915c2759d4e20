# Notes

## Open questions about the spec
None.

## Rules that must always hold
Comments in the code cite these by number.

1. No two stretches of border cross, overlap or touch, except at a marker that ends both.
2. Each stretch of border is stored once, so the areas on its two sides agree about it.
3. Walking any loop of an area returns to its start, even after a kill or a power cut, and no hole is
   lost or left half made.
4. The two parts of any `enclose` or `divide` add up exactly to the original, and a joined area is
   exactly as large as its two parts. An area's size leaves out its holes.
5. An edit happens completely or not at all. One that's refused changes nothing, and one that's
   reported as done is never lost.
6. Damaged files are reported as damaged, and never printed as if they were a map. A page or a journal
   from another state of the map is damage too, within the limits that README.md gives.
7. The territory is one piece, and all of its land belongs to exactly one area. An area has one outer
   loop, and an inner loop for each hole. Its loops never touch, and each hole lies inside the outer
   loop and in no other hole.
8. Removing a marker changes only the two areas beside it, and what one loses the other gains. Every
   other marker keeps its number and its place.

## Other rules

### Edits
- An insert, a move or a removal is judged by where the border ends up, and not by the way there. It
  may shift land between areas, but can't turn a loop inside out, leave one with only two corners, or
  carry a border past a hole. So a corner that has an enclave in it can't be cut off.
- The border that `enclose` draws lies wholly on the area's own land.
- The ends of dividing lines are all different markers that the area already has, and two lines don't
  meet. The first line's left keeps the number even if the other part gets the outer loop.
- After an `enclose` or a `divide`, each hole that no line reaches goes to the part that it lies in.
- A join removes the markers along each shared line, but keeps the two at its ends. A whole loop loses
  them all. It's refused if the two areas touch at a marker that's on none of their shared lines.
- The number of a removed marker or area is never given out again.

### Input and output
- A `divide` with a third line, or with no two markers after `and`, is bad usage.
- A batch's lines may end in LF, CR LF or CR.
- `create` and `batch` skip one byte-order mark at the very start of standard input. Anywhere else but
  in a comment, one is bad usage.
- Areas that only touch at a marker aren't neighbors.
- An outline starts at its lowest marker number, and area 0's runs clockwise. Holes are listed in order
  of their lowest markers.

### Files
- A command waits for as long as another has the map, and says so once, after ten seconds, on standard
  error. Only readers run together.
- A command stays with the folder that it opened, even if that's renamed, or a link to it is pointed
  elsewhere. MAP may be a link, but the files in it may not.
- If the journal is saved but the pages can't be written, the edit counts as done: it exits with 0
  and prints a warning, every command sees it, and the next edit writes it to the pages.
- If something else replaces `pages` or `journal` during an edit, the edit stops with exit code 4 and
  leaves the pages alone, unless it's already being saved. It may leave its journal, which is then
  damage until it's removed.
- The journal, and a recovery's new copy of `pages`, take the mode, group and access list that `pages`
  has at the time, and its owner too if the user may give it away.
- Damage is reported when a command reads the damaged page, and nothing repairs it. `check` reads every
  page in use, and is the only command that looks for a hole that breaks rule 7.
- In a map that an earlier version saved, pages past the map's end are damage too, and damage anywhere
  stops the next edit. A journal from such a version is only compared with the header, and one from
  the earliest is only checked for being older than the pages.
