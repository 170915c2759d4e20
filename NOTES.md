# Notes

## Open questions about the spec
None.

## Rules that must always hold
1. No two stretches of border cross, overlap or touch, except at a marker that ends both.
2. Each stretch of border is stored once, so the areas on its two sides agree about it.
3. Walking any loop of an area returns to its start, even after a kill or a power cut, and no hole is
   lost or left half made.
4. The two parts of any `enclose` or `divide` add up exactly to the original, and a joined area is
   exactly as large as its two parts. An area's size leaves out its holes.
5. An edit happens completely or not at all. One that's refused changes nothing, and one that's
   reported as done is never lost.
6. Damaged files are reported as damaged, and never printed as if they were a map.
7. Every piece of land belongs to exactly one area. An area has one outer loop, and an inner loop for
   each hole. Its loops never touch, and each hole lies inside the outer loop and in no other hole.
8. The territory is one piece, and nothing adds land beside it.
9. Removing a marker changes only the two areas beside it, and what one loses the other gains. Every
   other marker keeps its number and its place.

## Other rules
- An insert, a move or a removal is judged by where the border ends up, and not by the way there. It
  may shift land between areas, but can't turn a loop inside out, or carry a border past a hole. So a
  corner that has an enclave in it can't be cut off.
- A marker can't be removed if that would leave either side's loop with only two corners.
- A ring that `enclose` draws lies wholly on the area's own land. Holes inside it go to the new area.
- A dividing line starts and ends at two different markers that the area already has. To start in
  the middle of a stretch, insert a marker there first.
- One dividing line has both ends on the same loop. Two run between the same two loops, have four
  different ends and don't meet. The part on the first line's left keeps the number, even if the
  other part gets the outer loop. Every other hole goes to the part that it lies in.
- A `divide` with a third line, or with no two markers after `and`, is bad usage and exits with 2.
- A join removes every line that the two areas share, and whatever they surround becomes holes. It
  removes the markers along each line, but keeps the two at its ends. A whole loop loses them all.
- A join is refused if the two areas touch at a marker that's on none of their shared lines.
- A batch's lines may end in LF, CR LF or CR.
- `create` and `batch` skip one byte-order mark at the very start of standard input. Anywhere else but
  in a comment, one is bad usage.
- Areas that only touch at a marker aren't neighbors.
- The number of a removed marker or area is never given out again.
- An outline starts at its lowest marker number. Area 0's runs clockwise, and so does each hole's.
  Holes are listed in order of their lowest markers.
- If the journal is saved but the pages can't be written, the edit counts as done: it exits with 0
  and prints a warning, every command sees it, and the next edit writes it to the pages.
- A command waits for as long as another has the map, and says so once, after ten seconds, on standard
  error. Only readers run together.
- A command stays with the folder that it opened, even if that's renamed, or a link to it is pointed
  elsewhere. MAP may be a link, but the files in it may not.
- If something else replaces `pages` or `journal` during an edit, the edit stops with exit code 4 and
  leaves the pages alone. It may leave its journal, which is then damage until it's removed. A restore
  that comes once the edit is being saved may be too late to be seen.
- The journal takes the mode, group and access list that `pages` has when it's saved, and its owner
  too if the user may give it away. So does a recovery's new copy of `pages`.
- Damage is reported with exit code 3 when a command reads the damaged page. Nothing repairs it.
- A page or a journal from another state of the map is damage. `check` reads every page in use.
- A hole that breaks rule 7 is damage. Only `check` looks for one.
- A journal is tied to the pages by their header or, if that's damaged, by every other page that the
  journal would replace and that's still whole. If none is, it's taken on trust.
- A journal that an earlier version started is only tied to the header, and one from the earliest is
  only checked for being older than the pages.
- A map that an earlier version saved gets a new index at its next edit. That edit reads every page in
  use, so damage anywhere in the map stops it. Until then, pages past the map's end are damage too.
- Earlier versions report a map or a journal that this one has saved as damaged.
