import ./helpers { at, points }

test "sizes are exact, to the half and across the whole plane" {
  expect doubled_size(points("0,0 3,0 0,1")) == 3 and doubled_size(points("0,1 3,0 0,0")) == -3
  plane = points(
    "-2147483648,-2147483648 2147483647,-2147483648 2147483647,2147483647 -2147483648,2147483647"
  )
  expect doubled_size(plane) == i128(2) * 4294967295 * 4294967295
}

test "a border has to be a simple loop" {
  expect enclose(points("0,0 2,0 4,0 0,4")).corners.size == 4
  expect enclose(points(each("", "0,0", "0,0 1,1"))) fails :too_few_corners
  expect enclose(points("0,0 4,0 0,4 0,0")) fails :point_taken(at("0,0"))
  expect enclose(
    points(each("0,0 4,4 4,0 0,4", "0,0 1,1 2,2", "0,0 4,0 4,4 2,0 0,4"))
  ) fails :crossing(_)
}

test "a long line is refused if any one of its bends strays" {
  var bends = List.filled_by(each(99, 100, 150), i => Point { x: i32(200 - i), y: i32(5 + i % 2) })
  kept = points("0,0 300,0")
  expect redraw(kept, bends, is_outside: false).size == bends.size + 2
  bends[each(0, 50, 98)].y = each(0, -1)
  expect redraw(kept, bends, is_outside: false) fails :crossing(_)
}

test "an outline keeps its direction" {
  expect redraw(points("0,0 4,0"), points("2,-2"), is_outside: false) fails :inside_out
  expect redraw(points("0,0 4,0"), points("2,2"), is_outside: true) fails :inside_out
  expect redraw(points("0,0 4,0"), points("2,-2"), is_outside: true) == points("0,0 4,0 2,-2")
}
