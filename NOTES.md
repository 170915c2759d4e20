# Notes

## Open questions about the spec
- **May an area have an enclave?** The spec walks "an area's edges" back to the start, which is read
  here as one loop for each area. So a join is refused if the joined area would surround another.
- **May the territory change?** A map starts as one area, and the spec has no edit that adds land
  beside it. So its outer border can be moved and bent, but never removed.
- **Must a long batch on a long border be quick?** Each line walks the whole outlines that it changes,
  so moving 2,000 markers of a border that has 100,000 took 26 seconds. The alternative is to store
  an index of the stretches by place.
- **Should an edit go ahead of readers that came later?** Readers that keep overlapping hold an edit
  off until they stop. The alternative is a second lock, which needs a file in the folder.
- **Should a map from before the index be refused?** It's read as it is. An old page in it can print
  wrong sizes and pass `check`, and its next edit then indexes that page as good. Nothing in such a
  file can show this, so the alternative is to have someone confirm each one.
- **Must a whole folder that's put back be noticed?** It's taken as that earlier map, so numbers that
  were given out since will be given out again. Noticing would need a record outside the folder.

## Rules that must always hold
1. No two stretches of border cross, overlap or touch, except at a marker that ends both.
2. Each stretch of border is stored once, so the areas on its two sides agree about it.
3. Walking an area's edges returns to the start, even after a kill or a power cut.
4. The two parts of a divided area add up exactly to the original, and a joined area is exactly as
   large as its two parts.
5. An edit happens completely or not at all. One that's refused changes nothing, and one that's
   reported as done is never lost.
6. Damaged files are reported as damaged, and never printed as if they were a map.

## Other rules
- An insert or a move is judged by where the border ends up, and not by the way there. It may
  shift land between areas, but can't turn an area inside out.
- A dividing line starts and ends at two different markers that the area already has. To start in
  the middle of a stretch, insert a marker there first.
- A join removes the markers along the line, but keeps the two at its ends.
- A join is also refused if the two areas touch at a marker away from their line, since the joined
  area would close around another there.
- A batch's lines may end in LF, CR LF or CR.
- Areas that only touch at a marker aren't neighbors.
- The number of a removed marker or area is never given out again.
- An outline starts at its lowest marker number. Area 0's runs clockwise.
- If the journal is saved but the pages can't be written, the edit counts as done: it exits with 0
  and prints a warning, every command sees it, and the next edit writes it to the pages.
- A command waits for as long as another has the map. Only readers run together.
- A command stays with the folder that it opened, even if that's renamed, or a link to it is pointed
  elsewhere. MAP may be a link, but the files in it may not.
- If something else replaces `pages` or `journal` during an edit, the edit stops with exit code 4 and
  leaves the pages alone. It may leave its journal, which is then damage until it's removed. A restore
  that comes once the edit is being saved may be too late to be seen.
- Damage is reported with exit code 3 when a command reads the damaged page. Nothing repairs it.
- A page or a journal from another state of the map is damage. `check` reads every page in use.
- A journal is tied to the pages by their header. So it's taken on trust if that header is torn or
  missing, and one that an earlier version left is only checked for being older than the pages. Those
  versions report a journal that this one leaves as damaged.
- A map that was saved before there was an index gets one at its next edit. The versions without an
  index report a newer map as damaged.
