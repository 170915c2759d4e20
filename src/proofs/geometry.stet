// The steps of `a_common_point_is_a_crossing`.
part of geometry

// Its sign says which way the second segment heads from the first. It's 0 if they're parallel.
spec fn slant(first: Segment, second: Segment) -> Int {
  (first.to.x - first.from.x) * (second.to.y - second.from.y)
    - (first.to.y - first.from.y) * (second.to.x - second.from.x)
}

proof fn blend_is_between(a: Int, b: Int, part: Int, whole: Int) {
  require 0 <= part <= whole, whole > 0
  claim min(a, b) * whole <= blend(a, b, part, whole) <= max(a, b) * whole
  claim if part == 0 { blend(a, b, part, whole) == a * whole }
  claim if part == whole { blend(a, b, part, whole) == b * whole }
  claim if 0 < part < whole and a < b { a * whole < blend(a, b, part, whole) < b * whole }
  claim if 0 < part < whole and b < a { b * whole < blend(a, b, part, whole) < a * whole }
}

proof fn boxes_meet(first: Segment, second: Segment, along: Int, across: Int, whole: Int) {
  require 0 <= along <= whole, 0 <= across <= whole, whole > 0
  require coincide(first, second, along, across, whole)
  claim first.is_near(second)

  blend_is_between(first.from.x, first.to.x, along, whole)
  blend_is_between(first.from.y, first.to.y, along, whole)
  blend_is_between(second.from.x, second.to.x, across, whole)
  blend_is_between(second.from.y, second.to.y, across, whole)
}

proof fn turns_in_proportion(first: Segment, second: Segment, along: Int, across: Int, whole: Int) {
  require coincide(first, second, along, across, whole)
  claim turn(first.from, first.to, second.from) * whole == -across * slant(first, second)
  claim turn(first.from, first.to, second.to) * whole == (whole - across) * slant(first, second)
}

// Where the second segment's ends lie, as seen from the first one's line.
proof fn ends_straddle(first: Segment, second: Segment, along: Int, across: Int, whole: Int) {
  require 0 <= across <= whole, whole > 0
  require coincide(first, second, along, across, whole)
  claim if across == 0 or slant(first, second) == 0 { turn(first.from, first.to, second.from) == 0 }
  claim if across == whole or slant(first, second) == 0 {
    turn(first.from, first.to, second.to) == 0
  }

  claim if 0 < across < whole and slant(first, second) != 0 {
    first.separates(second.from, second.to)
  }

  turns_in_proportion(first, second, along, across, whole)
}

spec fn is_between(a: Int, middle: Int, b: Int) -> Bool { a < middle < b or b < middle < a }

// The same question in one dimension, for the ranges from a to b and from c to d.
proof fn ranges_overlap(a: Int, b: Int, c: Int, d: Int, along: Int, across: Int, whole: Int) {
  require a != b, c != d, 0 <= along <= whole, 0 <= across <= whole
  require 0 < along < whole or 0 < across < whole
  require blend(a, b, along, whole) == blend(c, d, across, whole)
  claim if across == 0 { is_between(a, c, b) }
  claim if across == whole { is_between(a, d, b) }
  claim if along == 0 { is_between(c, a, d) }
  claim if along == whole { is_between(c, b, d) }
  claim min(a, b) < max(c, d) and min(c, d) < max(a, b)

  blend_is_between(a, b, along, whole)
  blend_is_between(c, d, across, whole)
}
