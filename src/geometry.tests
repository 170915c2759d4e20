import ./helpers { Near, at }

fn segment(text: Str) -> Segment {
  (from, some(to)) = text.cut(' ') else panic("a test's segment has two points")
  Segment { from: at(from), to: at(to) }
}

fn cross(first: Str, second: Str) -> Bool { segment(first).crosses(segment(second)) }

test "segments cross if they cut, touch or overlap each other" {
  expect cross("0,0 4,4", "0,4 4,0")
  expect cross("0,0 4,0", "2,0 2,3")
  expect cross("0,0 4,0", "3,0 9,0") and cross("0,0 0,4", "0,0 0,2")
  expect cross("0,0 4,1", "4,1 0,0")
}

test "segments that are apart, or only share an end, don't cross" {
  expect not cross("0,0 4,0", "4,0 9,0") and not cross("0,0 4,0", "0,0 4,1")
  expect not cross("0,0 4,4", "1,0 5,4") and not cross("0,0 4,0", "5,0 9,0")
}

test "the narrowest miss is seen across the whole plane" {
  diagonal = "-2147483648,-2147483648 2147483647,2147483646"
  expect not cross(diagonal, "2147483646,2147483645 2147483646,0")
  expect cross(diagonal, "2147483646,2147483646 2147483646,0")
}

test "crossing doesn't depend on order or direction" (a: Near, b: Near, c: Near, d: Near) {
  first = Segment { from: a.point(), to: b.point() }
  second = Segment { from: c.point(), to: d.point() }
  expect first.crosses(second) == second.crosses(first)
  expect first.crosses(second) == first.reversed().crosses(second)
}

test "a point reads back as it's printed" (point: Point) { expect Point.read("{point}") == point }

test "a point needs two whole numbers that fit" {
  expect Point.read(each("", "1", "1,", "1,2,3", "1.5,2", "1, 2", "2147483648,0")) is none
}
