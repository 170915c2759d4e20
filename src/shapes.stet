// Plans what an edit does to all of an area's loops, where `outlines` plans one at a time. A list
// of them has the outer loop first, and then the holes, which run clockwise so that the area's land
// is on the left of every side.
import ./geometry { Point, Segment }
import ./outlines { Flaw, is_few, is_inside, shoelace, side }
import ./pages { Damaged }
import ./records { EdgeId }
import ./sweep

// `start` is the edge that leaves the outline's first corner.
pub data Loop { start: EdgeId, outline: List<Point> }

// Twice an area's size. The sizes of its holes are negative.
pub spec fn net_size(loops: [Loop]) -> Int { loops.sum(each => shoelace(each.outline)) }

// No side of the line that runs through `stops` crosses a side of the outline.
spec fn passes_by(stops: [Point], outline: [Point]) -> Bool {
  every j in 1..stops.size {
    every i in 0..outline.size {
      not side(outline, i).crosses(Segment { from: stops[j - 1], to: stops[j] })
    }
  }
}

// No stop is on a corner of the loops, and if the line's sides are few, it passes them all by.
pub spec fn is_clear_of(stops: [Point], loops: [Loop]) -> Bool {
  every other in loops {
    (every corner in other.outline { not stops.has(corner) })
      and (not is_few(stops.size - 1) or passes_by(stops, other.outline))
  }
}

fn check_passing(stops: [Point], outline: [Point]) {
  claim succeeds == passes_by(stops, outline)

  for j in 1..stops.size {
    added = Segment { from: stops[j - 1], to: stops[j] }
    if outlines.first_crossing(added, outline, outline.size) is some(crossing) {
      fail Flaw.crossing(crossing)
    }
  }
}

// Fails if a new line through `stops` would touch any of the loops.
pub fn keep_clear(stops: [Point], loops: [Loop]) {
  require stops.size >= 2
  claim if succeeds { is_clear_of(stops, loops) }
  claim if is_few(stops.size - 1) and is_clear_of(stops, loops) { succeeds }

  if loops.is_empty() { return }
  taken = Set.of(stops)
  for other in loops {
    if other.outline.first_where(corner => taken.has(corner)) is some(point) {
      fail Flaw.point_taken(point)
    }
  }

  if stops.size - 1 > outlines.max_compared_sides {
    line = List.filled_by(stops.size - 1, i => Segment { from: stops[i], to: stops[i + 1] })
    sides = loops.flat_map(other => outlines.sides(other.outline))
    if sweep.find_crossing(line + sides) is some(crossing) { fail Flaw.crossing(crossing) }
    return
  }

  for other in loops { check_passing(stops, other.outline) }
}

// Fails unless a new loop through the corners would lie on the land of the area that has `loops`.
// Once it's known to touch nothing, one corner says where it is.
pub fn check_enclave(loops: [Loop], corners: [Point]) {
  claim if succeeds { is_clear_of(corners + corners[..1], loops) }
  claim if succeeds {
    every i in 0..loops.size { is_inside(loops[i].outline, corners[0]) == (i == 0) }
  }

  outlines.check_new_loop(corners)
  keep_clear(corners + corners[..1], loops)
  for index, other in loops {
    if outlines.surrounds(other.outline, corners[0]) != (index == 0) { fail Flaw.leaves_area }
  }
}

// Checks the loop that an insert, a move or a removal would leave, whose new line is `stops`,
// against the area's others. An outer loop has to surround them all, and a hole none of them.
pub fn check_redrawn(outline: [Point], stops: [Point], is_outer: Bool, others: [Loop]) {
  require stops.size >= 2
  claim if succeeds { is_clear_of(stops, others) }
  claim if succeeds and is_few(min(outline.size, others.size)) {
    every other in others { is_inside(outline, other.outline[0]) == is_outer }
  }

  keep_clear(stops, others)
  corners = others.map(other => other.outline[0])
  if outlines.surrounds_each(outline, corners).find(not is_outer) is some(index) {
    fail Flaw.strands_hole(corners[index])
  }
}

// Moves the one loop that runs counterclockwise to the front.
pub fn outer_first(take loops: List<Loop>) -> List<Loop> {
  claim if succeeds {
    is_permutation(result, loops) and net_size(result) == net_size(loops)
  }

  claim if succeeds { result.size > 0 and shoelace(result[0].outline) > 0 }

  outer = loops.find_where(each => outlines.doubled_size(each.outline) > 0)
    else fail Damaged { detail: "an area has no outer loop" }
  loops.swap(0, outer)
  loops
}

// The loops of the two parts of an area.
pub data Parts { left: List<Loop>, right: List<Loop> }

spec fn lies_on_right(other: Loop, left: Loop, right: Loop) -> Bool {
  corner = other.outline.first() else return false
  if shoelace(right.outline) > 0 {
    is_inside(right.outline, corner)
  } else {
    not is_inside(left.outline, corner)
  }
}

// Shares out the loops that a division doesn't touch. Of the two that it makes, at least one is the
// outer loop of its part. That takes the loops inside it, and the other part has the rest.
pub fn share(take left: Loop, take right: Loop, take others: List<Loop>) -> Parts {
  claim if succeeds {
    net_size(result.left) + net_size(result.right)
      == shoelace(left.outline) + shoelace(right.outline) + net_size(others)
  }

  // No hole is lost, and none goes to both parts.
  claim if succeeds {
    result.left.size + result.right.size == others.size + 2
      and result.left.has(left)
      and result.right.has(right)
      and every other in others { result.left.has(other) or result.right.has(other) }
  }

  claim if succeeds and is_few(others.size) {
    every other in others {
      if lies_on_right(other, left, right) {
        result.right.has(other)
      } else {
        result.left.has(other)
      }
    }
  }

  is_right_outer = outlines.doubled_size(right.outline) > 0
  is_surrounded = outlines.surrounds_each(
    if is_right_outer { right.outline } else { left.outline },
    others.map(other => other.outline[0]),
  )

  var parts = Parts { left: [left], right: [right] }
  for index, other in take others {
    invariant parts.left.size + parts.right.size == index + 2
      and parts.left.has(old left)
      and parts.right.has(old right)
    invariant net_size(parts.left) + net_size(parts.right)
      == shoelace(old left.outline) + shoelace(old right.outline) + net_size((old others)[..index])
    invariant every i in 0..index {
      if is_surrounded[i] == is_right_outer {
        parts.right.has((old others)[i])
      } else {
        parts.left.has((old others)[i])
      }
    }

    if is_surrounded[index] == is_right_outer {
      parts.right.push(other)
    } else {
      parts.left.push(other)
    }
  }

  Parts { left: outer_first(parts.left), right: outer_first(parts.right) }
}
