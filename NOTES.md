# Notes

## Open questions about the spec
- **May an area have an enclave?** The spec walks "an area's edges" back to the start, which is read
  here as one loop for each area. So a join is refused if the joined area would surround another.
- **May the territory change?** A map starts as one area, and the spec has no edit that adds land
  beside it. So its outer border can be moved and bent, but never removed.

## Rules that must always hold
1. No two stretches of border cross, overlap or touch, except at a marker that ends both.
2. Each stretch of border is stored once, so the areas on its two sides agree about it.
3. Walking an area's edges returns to the start, even after a kill or a power cut.
4. The two parts of a divided area add up exactly to the original, and a joined area is exactly as
   large as its two parts.
5. An edit happens completely or not at all. One that's refused changes nothing, and one that's
   reported as done is never lost.
6. Damaged files are reported as damaged, and never printed as if they were a map.
