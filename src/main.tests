// These tests run the real main on a simulated machine.
import server/scenarios { check_all_or_nothing, run_command }
import ./scenes/helpers {
  expect_failure, expect_refusal, output, with_lens, with_ridge, with_square,
}

pub fn with_tool(scene: fn()) { scenarios.run(main, autostart: false, scene) }

test "a new map has one area, whichever way its corners run" with scenarios {
  with_tool(() => {
    expect output("create -1,0 -1,3 2,0") == "created area 1 with markers 1 to 3\n"
    expect output("outline 1") == "marker 1 at -1,0\nmarker 3 at 2,0\nmarker 2 at -1,3\n"
    expect output("outline 0") == "marker 1 at -1,0\nmarker 2 at -1,3\nmarker 3 at 2,0\n"
    expect output("areas") == "area 1 size 4.5\ntotal size 4.5\n"
    expect_failure("outline 2", 1, "there's no area 2")
    expect_refusal("create 0,0 1,0 0,1", "map already has a map")
  })
}

test "corners can come from standard input" with scenarios {
  with_tool(() => {
    expect_failure("create", 2, "\"4;0\" isn't a point", input: "0,0 4;0 0,4")
    expect output("create", input: "0,0 4,0\n0,4\n") == "created area 1 with markers 1 to 3\n"
  })
}

test "one byte-order mark is skipped at the very start of the input, and nowhere else"
    with scenarios {
  with_tool(() => {
    mark = "\u{feff}"
    for (input, word) in [
      ("0,0 {mark}40,0 40,30 0,30\n", "40,0"),
      ("0,0\n{mark}40,0 40,30 0,30\n", "40,0"),
      (" {mark}0,0 40,0 40,30\n", "0,0"),
      ("{mark}{mark}0,0 40,0 40,30\n", "0,0"),
    ] {
      expect_failure("create", 2, "\"{mark}{word}\" isn't a point", input)
    }

    expect run_command("map create {mark}0,0 40,0 40,30").exit_code == 2
    expect_failure("create", 1, "refused: an area needs at least three corners", input: mark)
    expect_failure(
      "create",
      1,
      "refused: the border from 40,0 to 0,30 would meet the one from 0,0 to 40,30",
      input: "{mark}0,0 40,30 40,0 0,30\n",
    )

    expect output("create", input: "{mark}{each("", "\n")}0,0 40,0\r\n40,30 0,30\r\n")
      == "created area 1 with markers 1 to 4\n"
    expect output("batch", input: "{mark}outline 1\nareas\nmove 3 40,35") == """
      marker 1 at 0,0
      marker 2 at 40,0
      marker 3 at 40,30
      marker 4 at 0,30
      area 1 size 1200
      total size 1200
      moved marker 3 from 40,30 to 40,35

      """
    expect output("batch", input: "areas\ncheck\n")
      == "area 1 size 1300\ntotal size 1300\nsound: 4 markers, 4 stretches, 1 area\n"
    for input in ["{mark}{mark}areas", "areas\n{mark}areas"] {
      expect run_command("map batch", input).exit_code == 2
    }
  })
}

test "a border that crosses itself makes no map" with scenarios {
  with_tool(() => {
    expect_refusal(
      "create 0,0 4,4 4,0 0,4",
      "the border from 4,0 to 0,4 would meet the one from 0,0 to 4,4",
    )
    expect_failure("areas", 2, "there's no map in map")
  })
}

test "a coordinate that doesn't fit is a usage error" with scenarios {
  with_tool(() => expect run_command("map create 0,0 1,0 0,2147483648").exit_code == 2)
}

test "two like moves in one batch are both kept" with scenarios {
  with_ridge(() => {
    expect output("batch", input: "move 10 9930,1500\nmove 349 6540,1500\nareas\ncheck\n") == """
      moved marker 10 from 9930,1000 to 9930,1500
      moved marker 349 from 6540,1000 to 6540,1500
      area 1 size 10010000
      total size 10010000
      sound: 1003 markers, 1003 stretches, 1 area

      """
    expect output("areas") == "area 1 size 10010000\ntotal size 10010000\n"
  })
}

test "whatever fails, there's a whole new map or none" with scenarios {
  with_tool(() => check_all_or_nothing("map create 0,0 4,0 0,4", reads: ["map areas"]))
}

test "neighbors are listed with each line that they share" with scenarios {
  with_square(() => expect output("neighbors 1") == "outside along markers 1 2 3 4 1\n")
  with_lens(() => {
    expect output("neighbors 2") == "area 1 along markers 7 6 5\narea 3 along markers 5 8 7\n"
    expect output("neighbors 1") == """
      outside along markers 3 4 1
      area 2 along markers 5 6 7
      area 3 along markers 1 5
      area 3 along markers 7 3

      """
  })
}

test "check counts a sound map" with scenarios {
  with_lens(() => expect output("check") == "sound: 8 markers, 10 stretches, 3 areas\n")
}

const survey = "insert 1 2 5,0\ninsert 3 4 5,10\ndivide 1 5 6\n"

test "a batch's lines build on each other" with scenarios {
  with_square(() => {
    expect output("batch", input: survey + "neighbors 2\n") == """
      inserted marker 5
      inserted marker 6
      divided area 1 (size 100) into area 1 (size 50) and area 2 (size 50)
      outside along markers 5 2 3 6
      area 1 along markers 6 5

      """
    expect output("areas") == "area 1 size 50\narea 2 size 50\ntotal size 100\n"
    expect output("batch", input: "") == ""
  })
}

test "one bad line undoes the whole batch" with scenarios {
  with_square(() => {
    expect_failure(
      "batch",
      1,
      "line 4: refused: two markers would be at 0,0",
      input: survey + "move 5 0,0",
    )
    expect_failure("batch", 2, "line 4: create can't be part of a batch", input: survey + "create")
  })
}

test "whatever fails, a batch is whole or absent" with scenarios {
  with_square(() => check_all_or_nothing("map batch", input: survey, reads: [
    "map areas", "map check",
  ]))
}
