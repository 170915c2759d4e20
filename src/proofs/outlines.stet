// Why sizes add up: the two sides of a line cancel each other in the surveyor's formula.
part of outlines

proof fn swept_joins(first: [Point], second: [Point]) {
  require first.size > 0, second.size > 0
  claim swept(first + second)
    == swept(first) + wedge(first[first.size - 1], second[0]) + swept(second)

  if second.size > 1 { swept_joins(first, second[..second.size - 1]) }
}

proof fn swept_backward(path: [Point]) {
  claim swept(path.reversed()) == -swept(path)

  if path.size > 1 {
    rest = path[..path.size - 1]
    swept_backward(rest)
    swept_joins([path[path.size - 1]], rest.reversed())
  }
}

proof fn parts_add_up(outline: [Point], bends: [Point], end: Int) {
  require 0 < end < outline.size
  claim shoelace(outline[end..] + outline[..1] + bends)
      + shoelace(outline[..end + 1] + bends.reversed())
    == shoelace(outline)

  prove outline == outline[..end] + outline[end..]

  swept_joins(outline[..end], outline[end..])
  swept_joins(outline[end..], outline[..1])
  prove swept(outline[..end + 1]) == swept(outline[..end]) + wedge(outline[end - 1], outline[end])

  // Each part is its share of the old outline and the line, which the two walk in opposite ways.
  if bends.size > 0 {
    swept_joins(outline[end..] + outline[..1], bends)
    swept_joins(outline[..end + 1], bends.reversed())
    swept_backward(bends)
  }
}

// An area's size is the same from whichever corner it's walked.
pub proof fn size_ignores_start(outline: [Point], start: Int) {
  require 0 <= start < outline.size
  claim shoelace(outline[start..] + outline[..start]) == shoelace(outline)

  if start > 0 { swept_joins(outline[..start], outline[start..]) }
}

proof fn swept_splits(path: [Point], at: Int) {
  require 0 < at < path.size
  claim swept(path) == swept(path[..at + 1]) + swept(path[at..])
}
