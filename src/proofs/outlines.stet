// Why sizes add up: the two sides of a line cancel each other in the surveyor's formula.
part of outlines

proof fn swept_joins(first: [Point], second: [Point]) {
  require first.size > 0, second.size > 0
  claim swept(first + second)
    == swept(first) + wedge(first[first.size - 1], second[0]) + swept(second)

  if second.size > 1 { swept_joins(first, second[..second.size - 1]) }
}

proof fn swept_backward(path: [Point]) {
  claim swept(path.reversed()) == -swept(path)

  if path.size > 1 {
    rest = path[..path.size - 1]
    swept_backward(rest)
    swept_joins([path[path.size - 1]], rest.reversed())
  }
}

proof fn parts_add_up(outline: [Point], bends: [Point], end: Int) {
  require 0 < end < outline.size
  claim shoelace(outline[end..] + outline[..1] + bends)
      + shoelace(outline[..end + 1] + bends.reversed())
    == shoelace(outline)

  swept_joins(outline[..end], outline[end..])

  // Each part is its share of the old outline and the line, which the two walk in opposite ways.
  if bends.size > 0 {
    swept_joins(outline[end..] + outline[..1], bends)
    swept_joins(outline[..end + 1], bends.reversed())
    swept_backward(bends)
  }
}

// An area's size is the same from whichever corner it's walked.
pub proof fn size_ignores_start(outline: [Point], start: Int) {
  require 0 <= start < outline.size
  claim shoelace(outline[start..] + outline[..start]) == shoelace(outline)

  if start > 0 { swept_joins(outline[..start], outline[start..]) }
}

// The same loop is as large the other way around, but has the other sign.
pub proof fn reversing_negates(outline: [Point]) {
  require outline.size > 0
  claim shoelace(outline[..1] + outline[1..].reversed()) == -shoelace(outline)

  swept_backward(outline)
  size_ignores_start(outline.reversed(), outline.size - 1)
}

pub proof fn swept_splits(path: [Point], at: Int) {
  require 0 <= at < path.size
  claim swept(path) == swept(path[..at + 1]) + swept(path[at..])
}

// A loop is as large as two paths that each start where the other ends.
proof fn paths_close(first: [Point], second: [Point]) {
  require first.size >= 2, second.size >= 2
  require first[0] == second[second.size - 1], second[0] == first[first.size - 1]
  claim shoelace(first[..first.size - 1] + second[..second.size - 1])
    == swept(first) + swept(second)

  swept_joins(first[..first.size - 1], second[..second.size - 1])
}

proof fn cut_adds_up(cut: Cut) {
  claim swept(cut.outline[..cut.end + 1]) + swept(cut.outline[cut.end..] + cut.outline[..1])
    == shoelace(cut.outline)

  swept_splits(cut.outline, cut.end)
}

// What a line adds to the formula, with its two ends.
spec fn along(from: Point, bends: [Point], to: Point) -> Int {
  if bends.size == 0 { return wedge(from, to) }
  wedge(from, bends[0]) + swept(bends) + wedge(bends[bends.size - 1], to)
}

proof fn along_backward(from: Point, bends: [Point], to: Point) {
  claim along(to, bends.reversed(), from) == -along(from, bends, to)

  swept_backward(bends)
}

proof fn two_lines_close(first: [Point], out: [Point], second: [Point], back: [Point]) {
  require first.size > 0, second.size > 0
  claim shoelace(first + (out + second + back))
    == swept(first)
      + along(first[first.size - 1], out, second[0])
      + swept(second)
      + along(second[second.size - 1], back, first[0])

  if out.size > 0 { swept_joins(out, second) }
}

proof fn both_parts_add_up(near: Cut, far: Cut, out: [Point], back: [Point]) {
  spec near_rest = near.outline[near.end..] + near.outline[..1]
  spec far_rest = far.outline[far.end..] + far.outline[..1]
  claim shoelace(far.outline[..far.end + 1] + (back + near_rest + out))
      + shoelace(near.outline[..near.end + 1] + (back.reversed() + far_rest + out.reversed()))
    == shoelace(near.outline) + shoelace(far.outline)

  // The parts have each piece of the two loops once, and walk each line in opposite ways.
  cut_adds_up(near)
  cut_adds_up(far)
  two_lines_close(far.outline[..far.end + 1], back, near_rest, out)
  two_lines_close(near.outline[..near.end + 1], back.reversed(), far_rest, out.reversed())
  along_backward(near.outline[0], out, far.outline[0])

  // The second line cancels too.
  along_backward(far.outline[far.end], back, near.outline[near.end])
}

// Without its first corner, a loop loses the triangle that it made with the two beside it.
pub proof fn cutting_a_corner(outline: [Point]) {
  require outline.size >= 2
  claim shoelace(outline) - shoelace(outline[1..])
    == geometry.turn(outline[outline.size - 1], outline[0], outline[1])
}
