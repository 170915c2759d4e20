// Works out the outlines that an edit would leave, or why it can't be made. An outline lists the
// corners of one loop, each once, counterclockwise. A hole's and the outside's run clockwise.
//
// Areas that share their borders can't overlap as long as each outline stays a simple loop and
// keeps its direction, and `shapes` keeps each hole in its area's land. So an edit only has to be
// checked against the areas that it changes.
part proofs/outlines

import ./geometry { Point, Segment }
import ./pages { Damaged }
import ./sweep { Crossing }

pub type Flaw =
  | too_few_corners
  | point_taken(Point)
  | crossing(Crossing)
  | inside_out
  | leaves_area
  | pinched(Point)
  | strands_hole(Point)

pub Flaw is Shown {
  fn text(self) -> Text {
    match self {
      :too_few_corners => "an area needs at least three corners"
      :point_taken(point) => "two markers would be at {point}"
      :crossing(pair) => "the border from {pair.first} would meet the one from {pair.second}"
      :inside_out => "an area would be turned inside out"
      :leaves_area => "the line doesn't run inside the area"
      :pinched(point) => "the joined area would surround another, and touch itself at {point}"
      :strands_hole(corner) => "the hole at {corner} would no longer be in its area's land"
    }
  }
}

// With more new sides than this, a sweep is quicker than comparing each with every other side. The
// same goes for finding which of many points are inside a loop of many sides.
pub const max_compared_sides = 100

// The one bound in the claims, which count a line's sides or an area's holes. Beyond it is the
// sweep, which isn't proved. README.md promises this number, so it's written out here: if the
// constant above is lowered, a proof fails, where the claims would otherwise just say less.
pub spec fn is_few(count: Int) -> Bool { count <= 100 }

// Twice the signed size of the triangle that a and b make with the origin.
spec fn wedge(a: Point, b: Point) -> Int { a.x * b.y - a.y * b.x }

pub spec fn swept(path: [Point]) -> Int {
  if path.size < 2 { return 0 }
  swept(path[..path.size - 1]) + wedge(path[path.size - 2], path[path.size - 1])
}

// The surveyor's formula for twice the size of a loop, which is negative if it runs clockwise.
pub spec fn shoelace(outline: [Point]) -> Int {
  if outline.size == 0 {
    0
  } else {
    swept(outline) + wedge(outline[outline.size - 1], outline[0])
  }
}

// Sizes are doubled because a size may end in a half, and twice it is always whole.
pub fn doubled_size(outline: [Point]) -> i128 {
  claim result == shoelace(outline)

  var previous = outline.last() else return 0, total = i128(0)
  for done, corner in outline {
    invariant previous == outline[if done == 0 { outline.size - 1 } else { done - 1 }]
    invariant total
      == if done == 0 {
        0
      } else {
        swept(outline[..done]) + wedge(outline[outline.size - 1], outline[0])
      }

    total += i128(Int(previous.x) * corner.y) - Int(previous.y) * corner.x
    previous = corner
  }

  total
}

// The side that leaves the corner with this index.
pub fn side(outline: [Point], index: Int) -> Segment {
  require 0 <= index < outline.size

  Segment {
    from: outline[index],
    to: outline[if index + 1 == outline.size { 0 } else { index + 1 }],
  }
}

pub fn sides(outline: [Point]) -> List<Segment> {
  List.filled_by(outline.size, index => side(outline, index))
}

// A ray from a point that's inside a loop, and not on it, meets an odd number of its sides.
pub spec fn is_inside(outline: [Point], point: Point) -> Bool {
  range_list(0, outline.size).count(index => side(outline, index).passes_below(point)) % 2 == 1
}

pub fn surrounds(outline: [Point], point: Point) -> Bool {
  claim result == is_inside(outline, point)

  var below = 0
  for index in 0..outline.size {
    invariant below == range_list(0, index).count(i => side(outline, i).passes_below(point))

    if side(outline, index).passes_below(point) { below += 1 }
  }

  below % 2 == 1
}

// Whether a loop surrounds each of the points.
pub fn surrounds_each(outline: [Point], points: [Point]) -> List<Bool> {
  claim if succeeds { result.size == points.size }
  claim if succeeds and is_few(min(outline.size, points.size)) {
    every i in 0..points.size { result[i] == is_inside(outline, points[i]) }
  }

  if min(outline.size, points.size) <= max_compared_sides {
    return points.map(point => surrounds(outline, point))
  }

  counts = sweep.count_below(sides(outline), points)
    else fail Damaged { detail: "the loop through {outline[0]} crosses itself" }
  counts.map(count => count % 2 == 1)
}

// No corner from index `first` on is where an earlier one is.
spec fn corners_differ(outline: [Point], first: Int) -> Bool {
  every j in max(first, 0)..outline.size {
    every i in 0..j { outline[i] != outline[j] }
  }
}

// No side from index `first` on crosses an earlier one.
spec fn sides_are_clear(outline: [Point], first: Int) -> Bool {
  every j in max(first, 0)..outline.size {
    every i in 0..j { not side(outline, i).crosses(side(outline, j)) }
  }
}

// Rule 1, for a new line that ends the outline, from the corner at `start` back to the first. None
// of its bends is on another corner, and if its sides are few, none of them crosses another side.
spec fn line_is_clear(outline: [Point], start: Int) -> Bool {
  corners_differ(outline, start + 1)
    and (not is_few(outline.size - start) or sides_are_clear(outline, start))
}

pub fn repeated_corner(outline: [Point], first: Size) -> Point? {
  require first <= outline.size
  claim (result is none) == corners_differ(outline, first)

  var added = Set<Point>()
  for j in first..outline.size {
    invariant every point: Point { added.has(point) == outline[first..j].has(point) }
    invariant every b in first..j {
      every a in first..b { outline[a] != outline[b] }
    }

    if added.has(outline[j]) { return outline[j] }
    added.add(outline[j])
  }

  for i in 0..first {
    if added.has(outline[i]) { return outline[i] }
  }

  none
}

// Compares a new side with the first `count` sides of an outline.
pub fn first_crossing(added: Segment, outline: [Point], count: Size) -> Crossing? {
  require count <= outline.size
  claim (result is none) == every i in 0..count { not side(outline, i).crosses(added) }

  for i in 0..count {
    if side(outline, i).crosses(added) {
      return Crossing { first: added, second: side(outline, i) }
    }
  }

  none
}

// Fails if the new line that ends the outline would touch the rest of it, or itself. That line runs
// from the corner at `start` back to the first.
fn check_line(outline: [Point], start: Size) {
  require start < outline.size, outline.size >= 2
  claim if succeeds { line_is_clear(outline, start) }
  claim if fails and is_few(outline.size - start) { not line_is_clear(outline, start) }

  if repeated_corner(outline, start + 1) is some(point) { fail Flaw.point_taken(point) }
  if outline.size - start > max_compared_sides {
    if sweep.find_crossing(sides(outline)) is some(crossing) { fail Flaw.crossing(crossing) }
    return
  }

  for j in start..outline.size {
    if first_crossing(side(outline, j), outline, j) is some(crossing) {
      fail Flaw.crossing(crossing)
    }
  }
}

// Closes a path that's already on the map, with a new line from its end through `bends` to its
// start. Fails as `check_line` does.
fn close(kept: [Point], bends: [Point]) -> List<Point> {
  require kept.size > 0, kept.size + bends.size >= 2
  claim if succeeds {
    result == kept + bends and line_is_clear(result, kept.size - 1)
  }

  claim if fails and is_few(bends.size + 1) { not line_is_clear(kept + bends, kept.size - 1) }

  var outline = copy kept
  outline.extend(bends)
  check_line(outline, kept.size - 1)
  outline
}

// Fails unless the corners make a loop that doesn't touch itself. It may run either way.
pub fn check_new_loop(corners: [Point]) {
  claim if succeeds { line_is_clear(corners, 0) }

  if corners.size < 3 { fail Flaw.too_few_corners }
  check_line(corners, 0)
}

// A new map's border, which has been checked.
pub type Border { pub readonly corners: List<Point> }

pub fn Border.new(take corners: List<Point>) -> Border {
  claim if succeeds { result.corners == corners and line_is_clear(corners, 0) }

  check_new_loop(corners)
  Border { corners }
}

// The outline ends with a clear line through `bends`, and runs in the given direction.
pub spec fn is_redrawn(outline: [Point], bends: [Point], is_clockwise: Bool) -> Bool {
  kept = outline.size - bends.size
  kept >= 2
    and outline[kept..] == bends
    and line_is_clear(outline, kept - 1)
    and if is_clockwise { shoelace(outline) < 0 } else { shoelace(outline) > 0 }
}

// Plans a loop's outline after an insert, a move or a removal. `kept` is the part that stays.
pub fn redraw(kept: [Point], bends: [Point], is_clockwise: Bool) -> List<Point> {
  require kept.size >= 2
  claim if succeeds {
    result == kept + bends and is_redrawn(result, bends, is_clockwise)
  }

  outline = close(kept, bends)
  if doubled_size(outline).sign() != if is_clockwise { -1 } else { 1 } { fail Flaw.inside_out }
  outline
}

// The outlines on each side of a dividing line. `left` starts at the line's end, and `right` at its
// start.
pub data Split { left: List<Point>, right: List<Point> }

// Dividing an outer loop leaves two, neither of which is empty. Dividing from a hole cuts off one
// part with an outer loop of its own, and leaves the other with a larger hole.
spec fn is_on_land(split: Split, is_outer: Bool) -> Bool {
  (left, right) = (shoelace(split.left), shoelace(split.right))
  if is_outer { left > 0 and right > 0 } else { left < 0 < right or right < 0 < left }
}

// A line that touches nothing is either all on the area's land or all off it. If it's off, it
// encloses land that isn't the area's, and that loop runs clockwise.
fn Split.keep_on_land(self, is_outer: Bool) {
  claim succeeds == is_on_land(self, is_outer)

  (left, right) = (doubled_size(@left).sign(), doubled_size(@right).sign())
  if max(left, right) != 1 or min(left, right) != (if is_outer { 1 } else { -1 }) {
    fail Flaw.leaves_area
  }
}

// Divides an outline along a line from its first corner, through `bends`, to the corner at `end`.
pub fn divide(outline: [Point], bends: [Point], end: Int, is_outer: Bool) -> Split {
  require 0 < end < outline.size
  claim if succeeds {
    shoelace(result.left) + shoelace(result.right) == shoelace(outline)
  }

  claim if succeeds { is_on_land(result, is_outer) }
  claim if succeeds {
    result.left == outline[end..] + outline[..1] + bends
      and result.right == outline[..end + 1] + bends.reversed()
  }

  claim if succeeds {
    line_is_clear(result.left, outline.size - end) and line_is_clear(result.right, end)
  }

  left_path = outline[end..] + outline[..1]
  right_path = outline[..end + 1]
  split = Split { left: close(left_path, bends), right: close(right_path, bends.reversed()) }
  split.keep_on_land(is_outer)
  proof parts_add_up(outline, bends, end)
  split
}

// One of two loops that are divided together. It starts where the first line meets it, and the
// second meets it at the corner `end`.
pub data Cut { outline: List<Point>, end: Int } where 0 < end < outline.size

// Divides along a line from `near` to `far` through the bends `out`, and another through `back`.
// `is_outer` says whether one of those two is the outer loop.
pub fn divide_between(near: Cut, far: Cut, out: [Point], back: [Point], is_outer: Bool) -> Split {
  claim if succeeds {
    shoelace(result.left) + shoelace(result.right) == shoelace(near.outline) + shoelace(far.outline)
  }

  claim if succeeds { is_on_land(result, is_outer) }

  // Each part's new sides are both lines and the piece of the other loop that lies between them.
  claim if succeeds {
    line_is_clear(result.left, far.end) and line_is_clear(result.right, near.end)
  }

  split = Split {
    left: close(far.first_path(), back + near.second_path() + out),
    right: close(near.first_path(), back.reversed() + far.second_path() + out.reversed()),
  }

  split.keep_on_land(is_outer)
  proof both_parts_add_up(near, far, out, back)
  split
}

fn Cut.first_path(self) -> List<Point> { @outline[..@end + 1] }

fn Cut.second_path(self) -> List<Point> { @outline[@end..] + @outline[..1] }

// Makes a loop of what two joined areas keep between one of their lines and the next. Each path
// starts where the other ends.
pub fn join(first: [Point], second: [Point]) -> List<Point> {
  require first.size >= 2, second.size >= 2
  require first[0] == second[second.size - 1], second[0] == first[first.size - 1]
  claim if succeeds { shoelace(result) == swept(first) + swept(second) }
  claim fails == not corners_differ(first[..first.size - 1] + second[..second.size - 1], 0)

  joined = first[..first.size - 1] + second[..second.size - 1]
  if repeated_corner(joined, 0) is some(point) { fail Flaw.pinched(point) }
  proof paths_close(first, second)
  joined
}
