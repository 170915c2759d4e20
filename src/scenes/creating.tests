// `create`.
import server/scenarios { check_all_or_nothing }
import ../main { with_tool }
import ./helpers { expect_failure, expect_refusal, output }

test "a new map has one area, whichever way its corners run" with scenarios {
  with_tool(() => {
    expect output("create -1,0 -1,3 2,0") == "created area 1 with markers 1 to 3\n"
    expect output("outline 1") == "marker 1 at -1,0\nmarker 3 at 2,0\nmarker 2 at -1,3\n"
    expect output("outline 0") == "marker 1 at -1,0\nmarker 2 at -1,3\nmarker 3 at 2,0\n"
    expect output("areas") == "area 1 size 4.5\ntotal size 4.5\n"
    expect_failure("outline 2", 1, "there's no area 2")
    expect_refusal("create 0,0 1,0 0,1", "map already has a map")
  })
}

test "corners can come from standard input" with scenarios {
  with_tool(() => {
    expect_failure("create", 2, "\"4;0\" isn't a point", input: "0,0 4;0 0,4")
    expect output("create", input: "0,0 4,0\n0,4\n") == "created area 1 with markers 1 to 3\n"
  })
}

test "a border that crosses itself makes no map" with scenarios {
  with_tool(() => {
    expect_refusal(
      "create 0,0 4,4 4,0 0,4",
      "the border from 4,0 to 0,4 would meet the one from 0,0 to 4,4",
    )
    expect_failure("areas", 2, "there's no map in map")
  })
}

test "whatever fails, there's a whole new map or none" with scenarios {
  with_tool(() => check_all_or_nothing("map create 0,0 4,0 0,4", reads: ["map areas"]))
}
