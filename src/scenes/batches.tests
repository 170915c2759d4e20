// `batch`.
import server/scenarios { check_all_or_nothing }
import ./helpers {
  expect_failure, expect_refusal, output, with_half_plane, with_ridge, with_square,
}

const survey = "insert 1 2 5,0\ninsert 3 4 5,10\ndivide 1 5 6\n"

test "a batch's lines build on each other" with scenarios {
  with_square(() => {
    expect output("batch", input: survey + "neighbors 2\n") == """
      inserted marker 5
      inserted marker 6
      divided area 1 (size 100) into area 1 (size 50) and area 2 (size 50)
      outside along markers 5 2 3 6
      area 1 along markers 6 5

      """
    expect output("areas") == "area 1 size 50\narea 2 size 50\ntotal size 100\n"
    expect output("batch", input: "") == ""
  })
}

test "two like moves in one batch are both kept" with scenarios {
  with_ridge(() => {
    expect output("batch", input: "move 10 9930,1500\nmove 349 6540,1500\nareas\ncheck\n") == """
      moved marker 10 from 9930,1000 to 9930,1500
      moved marker 349 from 6540,1000 to 6540,1500
      area 1 size 10010000
      total size 10010000
      sound: 1003 markers, 1003 stretches, 1 area

      """
    expect output("areas") == "area 1 size 10010000\ntotal size 10010000\n"
  })
}

test "one bad line undoes the whole batch" with scenarios {
  with_square(() => {
    expect_failure(
      "batch",
      1,
      "line 4: refused: two markers would be at 0,0",
      input: survey + "move 5 0,0",
    )
    expect_failure("batch", 2, "line 4: create can't be part of a batch", input: survey + "create")
  })
}

test "whatever fails, a batch is whole or absent" with scenarios {
  with_square(() => check_all_or_nothing("map batch", input: survey, reads: [
    "map areas", "map check",
  ]))
}

test "a batch reads a clockwise map of half the plane, with any line ends" with scenarios {
  with_half_plane(() => {
    input =
      "# given clockwise\routline 1\r\n\r\noutline 0  # the outside\nneighbors 0\rareas\ncheck\n"
    expect output("batch", input) == """
      marker 1 at -2147483648,-2147483648
      marker 3 at 2147483647,-2147483648
      marker 2 at -2147483648,2147483647
      marker 1 at -2147483648,-2147483648
      marker 2 at -2147483648,2147483647
      marker 3 at 2147483647,-2147483648
      area 1 along markers 1 2 3 1
      area 1 size 9223372032559808512.5
      total size 9223372032559808512.5
      sound: 3 markers, 3 stretches, 1 area

      """
    expect_refusal("create 0,0 4,0 0,4", "map already has a map")
  })
}
