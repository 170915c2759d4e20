import ./helpers { at, points }

test "sizes are exact, to the half and across the whole plane" {
  expect doubled_size(points("0,0 3,0 0,1")) == 3 and doubled_size(points("0,1 3,0 0,0")) == -3
  plane = points(
    "-2147483648,-2147483648 2147483647,-2147483648 2147483647,2147483647 -2147483648,2147483647"
  )
  expect doubled_size(plane) == i128(2) * 4294967295 * 4294967295
}

test "a border has to be a simple loop" {
  expect Border.new(points("0,0 2,0 4,0 0,4")).corners.size == 4
  expect Border.new(points(each("", "0,0", "0,0 1,1"))) fails :too_few_corners
  expect Border.new(points("0,0 4,0 0,4 0,0")) fails :point_taken(at("0,0"))
  expect Border.new(
    points(each("0,0 4,4 4,0 0,4", "0,0 1,1 2,2", "0,0 4,0 4,4 2,0 0,4"))
  ) fails :crossing(_)
}

test "a long line is refused if any one of its bends strays" {
  var bends = List.filled_by(each(99, 100, 150), i => Point { x: i32(200 - i), y: i32(5 + i % 2) })
  kept = points("0,0 300,0")
  expect redraw(kept, bends, is_clockwise: false).size == bends.size + 2
  bends[each(0, 50, 98)].y = each(0, -1)
  expect redraw(kept, bends, is_clockwise: false) fails :crossing(_)
}

test "an outline keeps its direction" {
  expect redraw(points("0,0 4,0"), points("2,-2"), is_clockwise: false) fails :inside_out
  expect redraw(points("0,0 4,0"), points("2,2"), is_clockwise: true) fails :inside_out
  expect redraw(points("0,0 4,0"), points("2,-2"), is_clockwise: true) == points("0,0 4,0 2,-2")
}

test "a loop surrounds the points inside it, even in line with its corners and sides" {
  notched = points("0,0 4,-4 8,0 8,8 6,8 6,2 2,2 2,8 0,8")
  outline = if each(false, true) { notched.reversed() } else { notched }
  expect points("4,0 2,1 6,1 1,2 7,2 1,7").all(point => surrounds(outline, point))
  expect not points("4,3 4,-5 0,9 2,9 6,9 8,9 0,-1 8,-1 -1,0 9,8 4,8")
    .any(point => { surrounds(outline, point) })
}

test "a long loop surrounds the points in its teeth, and not those between them" {
  var comb = points("-2,400 -2,0")
  for y in i32(0)..400 by 4 {
    comb.extend(points("100,{y} 100,{y + 2} 0,{y + 2} 0,{y + 4}"))
  }

  probes = List.filled_by(each(100, 200), i => Point { x: i32(1 + i % 99), y: i32(2 * i + 1) })
  expect surrounds_each(comb, probes) == List.filled_by(probes.size, i => i % 2 == 0)

  comb[200].x = -5
  if probes.size > 100 { expect surrounds_each(comb, probes) fails Damaged { .. } }
}
