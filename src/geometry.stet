// Exact geometry on whole numbers. Products are worked out in 128 bits, so nothing is rounded.
part proofs/geometry

// x grows to the east, and y to the north.
pub data Point { x: i32, y: i32 }

pub Point is Shown {
  fn text(self) -> Text { "{@x},{@y}" }
}

pub Point is FromText {
  misfit = "must be X,Y, with whole numbers from -2147483648 to 2147483647"

  fn read(text: Str) -> Point? {
    (x, some(y)) = text.cut(',') else return none
    Point { x: try i32.of(try x.to_int()), y: try i32.of(try y.to_int()) }
  }
}

// A number that's different for each point, and orders them by x and then by y. Along any straight
// line, that's the order in which the points lie.
pub fn Point.rank(self) -> Int { Int(@x) * (1 << 32) + (Int(@y) + (1 << 31)) }

// Positive if c is to the left of the line from a to b, negative if it's to the right, and 0 if
// it's on that line.
pub fn turn(a: Point, b: Point, c: Point) -> i128 {
  i128(Int(b.x) - a.x) * (Int(c.y) - a.y) - i128(Int(b.y) - a.y) * (Int(c.x) - a.x)
}

pub data Segment { from: Point, to: Point }

pub Segment is Shown {
  fn text(self) -> Text { "{@from} to {@to}" }
}

pub fn Segment.reversed(self) -> Segment { Segment { from: @to, to: @from } }

// Whether the segments have any point in common, other than one that ends both of them.
pub fn Segment.crosses(self, other: Segment) -> Bool {
  if not @is_near(other) { return false }
  (@separates(other.from, other.to) and other.separates(@from, @to))
    or @passes_through(other.from)
    or @passes_through(other.to)
    or other.passes_through(@from)
    or other.passes_through(@to)
    or self == other
    or self == other.reversed()
}

// Whether the boxes around the segments meet. This settles most pairs with no multiplication.
fn Segment.is_near(self, other: Segment) -> Bool {
  ranges_meet(@from.x, @to.x, other.from.x, other.to.x)
    and ranges_meet(@from.y, @to.y, other.from.y, other.to.y)
}

fn ranges_meet(a: i32, b: i32, c: i32, d: i32) -> Bool {
  min(a, b) <= max(c, d) and min(c, d) <= max(a, b)
}

// Whether a and b are strictly on opposite sides of the segment's line.
fn Segment.separates(self, a: Point, b: Point) -> Bool {
  first = turn(@from, @to, a)
  second = turn(@from, @to, b)
  first < 0 < second or second < 0 < first
}

// Whether the point is on the segment, and isn't one of its ends.
fn Segment.passes_through(self, point: Point) -> Bool {
  turn(@from, @to, point) == 0
    and (@from.rank() < point.rank() < @to.rank() or @to.rank() < point.rank() < @from.rank())
}

// Whether a ray that runs south from the point meets the segment. Going by rank tilts the ray a
// little, so that it never meets a corner.
pub fn Segment.passes_below(self, point: Point) -> Bool {
  if @from.rank() < point.rank() < @to.rank() { return turn(@from, @to, point) > 0 }
  @to.rank() < point.rank() < @from.rank() and turn(@from, @to, point) < 0
}

// No crossing is missed. Suppose that the point `along / whole` of the way along one segment is
// also `across / whole` of the way along the other. Unless it's an end of both, they cross.
pub proof fn a_common_point_is_a_crossing(
  first: Segment,
  second: Segment,
  along: Int,
  across: Int,
  whole: Int,
) {
  require first.from != first.to, second.from != second.to
  require 0 <= along <= whole, 0 <= across <= whole
  require 0 < along < whole or 0 < across < whole
  require coincide(first, second, along, across, whole)
  claim first.crosses(second)

  boxes_meet(first, second, along, across, whole)
  ends_straddle(first, second, along, across, whole)
  ends_straddle(second, first, across, along, whole)
  ranges_overlap(
    first.from.rank(),
    first.to.rank(),
    second.from.rank(),
    second.to.rank(),
    along,
    across,
    whole,
  )
}

spec fn coincide(first: Segment, second: Segment, along: Int, across: Int, whole: Int) -> Bool {
  blend(first.from.x, first.to.x, along, whole) == blend(second.from.x, second.to.x, across, whole)
    and blend(first.from.y, first.to.y, along, whole)
      == blend(second.from.y, second.to.y, across, whole)
}

// The number that's `part / whole` of the way from a to b, multiplied by `whole`.
spec fn blend(a: Int, b: Int, part: Int, whole: Int) -> Int { a * (whole - part) + b * part }
