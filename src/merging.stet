// Plans the loops that are left when two areas lose the lines between them. Like `outlines` and
// `shapes`, it reads and writes no records.
import ./outlines { shoelace, swept }
import ./pages { Damaged }
import ./records { AreaId }
import ./rings { Ring }
import ./shapes { Loop }

// Plans the loops that are left of two rings without the lines that they share. Both start at the
// same marker, and it follows the first forward and the second backward, to meet the same lines in
// turn.
pub fn merge(first: Ring, second: Ring) -> List<Loop> {
  require first.steps.size == first.outline.size, second.steps.size == second.outline.size
  claim if succeeds {
    shapes.net_size(result) == shoelace(first.outline) + shoelace(second.outline)
  }

  ahead = first.outline + first.outline[..1]
  behind = second.outline + second.outline[..1]
  var loops = List<Loop>(), i = 0, j = second.steps.size
  while i < first.steps.size and j > 0 and ahead[i] == behind[j] {
    // The loops so far are as large as the paths so far, since the two sides of a line cancel.
    invariant ahead[i] != behind[j]
      or shapes.net_size(loops) == swept(ahead[..i + 1]) + swept(behind[j..])

    if first.steps[i].neighbor == second.area {
      if second.steps[j - 1].edge != first.steps[i].edge.twin() { break }
      proof outlines.swept_splits(behind[j - 1..], 1)
      (i, j) = (i + 1, j - 1)
      continue
    }

    end = i
      + (first.steps[i..].find_where(step => step.neighbor == second.area)
        else first.steps.size - i)
    start = 1 + (second.steps[..j].find_last_where(step => step.neighbor == first.area) else -1)
    if start == j or ahead[end] != behind[start] { break }
    outline = outlines.join(ahead[i..end + 1], behind[start..j + 1])
    loops.push(Loop { start: first.steps[i].edge, outline })
    proof outlines.swept_splits(ahead[..end + 1], i)
    (i, j) = (end, start)
  }

  if i < first.steps.size or j > 0 or ahead[i] != behind[j] {
    fail disagreement(first.area, second.area)
  }

  loops
}

pub fn disagreement(first: AreaId, second: AreaId) -> Damaged {
  Damaged { detail: "areas {first} and {second} disagree about the line between them" }
}
