// These tests run the real main on a simulated machine.
import server/scenarios { check_all_or_nothing, run_command }
import ./scenes/helpers {
  expect_failure, expect_refusal, output, with_lens, with_ridge, with_square, with_valley,
}

pub fn with_tool(scene: fn()) { scenarios.run(main, autostart: false, scene) }

test "a new map has one area, whichever way its corners run" with scenarios {
  with_tool(() => {
    expect output("create -1,0 -1,3 2,0") == "created area 1 with markers 1 to 3\n"
    expect output("outline 1") == "marker 1 at -1,0\nmarker 3 at 2,0\nmarker 2 at -1,3\n"
    expect output("outline 0") == "marker 1 at -1,0\nmarker 2 at -1,3\nmarker 3 at 2,0\n"
    expect output("areas") == "area 1 size 4.5\ntotal size 4.5\n"
    expect_failure("outline 2", 1, "there's no area 2")
    expect_refusal("create 0,0 1,0 0,1", "map already has a map")
  })
}

test "corners can come from standard input" with scenarios {
  with_tool(() => {
    expect_failure("create", 2, "\"4;0\" isn't a point", input: "0,0 4;0 0,4")
    expect output("create", input: "0,0 4,0\n0,4\n") == "created area 1 with markers 1 to 3\n"
  })
}

test "one byte-order mark is skipped at the very start of the input, and nowhere else"
    with scenarios {
  with_tool(() => {
    mark = "\u{feff}"
    for (input, word) in [
      ("0,0 {mark}40,0 40,30 0,30\n", "40,0"),
      ("0,0\n{mark}40,0 40,30 0,30\n", "40,0"),
      (" {mark}0,0 40,0 40,30\n", "0,0"),
      ("{mark}{mark}0,0 40,0 40,30\n", "0,0"),
    ] {
      expect_failure("create", 2, "\"{mark}{word}\" isn't a point", input)
    }

    expect run_command("map create {mark}0,0 40,0 40,30").exit_code == 2
    expect_failure("create", 1, "refused: an area needs at least three corners", input: mark)
    expect_failure(
      "create",
      1,
      "refused: the border from 40,0 to 0,30 would meet the one from 0,0 to 40,30",
      input: "{mark}0,0 40,30 40,0 0,30\n",
    )

    expect output("create", input: "{mark}{each("", "\n")}0,0 40,0\r\n40,30 0,30\r\n")
      == "created area 1 with markers 1 to 4\n"
    expect output("batch", input: "{mark}outline 1\nareas\nmove 3 40,35") == """
      marker 1 at 0,0
      marker 2 at 40,0
      marker 3 at 40,30
      marker 4 at 0,30
      area 1 size 1200
      total size 1200
      moved marker 3 from 40,30 to 40,35

      """
    expect output("batch", input: "areas\ncheck\n")
      == "area 1 size 1300\ntotal size 1300\nsound: 4 markers, 4 stretches, 1 area\n"
    for input in ["{mark}{mark}areas", "areas\n{mark}areas"] {
      expect run_command("map batch", input).exit_code == 2
    }
  })
}

test "a border that crosses itself makes no map" with scenarios {
  with_tool(() => {
    expect_refusal(
      "create 0,0 4,4 4,0 0,4",
      "the border from 4,0 to 0,4 would meet the one from 0,0 to 4,4",
    )
    expect_failure("areas", 2, "there's no map in map")
  })
}

test "a coordinate that doesn't fit is a usage error" with scenarios {
  with_tool(() => expect run_command("map create 0,0 1,0 0,2147483648").exit_code == 2)
}

test "two like moves in one batch are both kept" with scenarios {
  with_ridge(() => {
    expect output("batch", input: "move 10 9930,1500\nmove 349 6540,1500\nareas\ncheck\n") == """
      moved marker 10 from 9930,1000 to 9930,1500
      moved marker 349 from 6540,1000 to 6540,1500
      area 1 size 10010000
      total size 10010000
      sound: 1003 markers, 1003 stretches, 1 area

      """
    expect output("areas") == "area 1 size 10010000\ntotal size 10010000\n"
  })
}

test "whatever fails, there's a whole new map or none" with scenarios {
  with_tool(() => check_all_or_nothing("map create 0,0 4,0 0,4", reads: ["map areas"]))
}

test "a divided area's parts add up to it" with scenarios {
  with_square(() => {
    expect output("divide 1 1 3 3,6 4,6")
      == "divided area 1 (size 100) into area 1 (size 37) and area 2 (size 63), adding markers 5 to 6\n"
    expect output("outline 1")
      == "marker 1 at 0,0\nmarker 5 at 3,6\nmarker 6 at 4,6\nmarker 3 at 10,10\nmarker 4 at 0,10\n"
    expect output("divide 1 5 4")
      == "divided area 1 (size 37) into area 1 (size 15) and area 3 (size 22)\n"

    // Both sides of a border see the same change.
    _ = output("move 5 3,5")
    _ = output("insert 5 6 4,5")
    _ = output("move 6 5,6")
    expect output("areas") == "area 1 size 15\narea 2 size 58\narea 3 size 27\ntotal size 100\n"
  })
}

test "a dividing line has to run inside the area and touch nothing" with scenarios {
  with_square(() => {
    _ = output("insert 3 4 5,5")
    expect_refusal("divide 1 3 4", "the line doesn't run inside the area")
    expect_refusal("divide 1 1 2 5,-5", "the line doesn't run inside the area")
    expect_refusal(
      "divide 1 1 3",
      "the border from 0,0 to 10,10 would meet the one from 10,10 to 5,5",
    )
    expect_refusal(
      "divide 1 1 2",
      "the border from 10,0 to 0,0 would meet the one from 0,0 to 10,0",
    )
    expect_refusal(
      "divide 1 1 2 7,3 3,3",
      "the border from 3,3 to 10,0 would meet the one from 0,0 to 7,3",
    )
    expect_refusal("divide 1 1 2 5,5", "two markers would be at 5,5")
    expect_refusal("divide 1 1 1 3,1 1,3", "a line needs two different markers for its ends")
    expect_refusal("divide 1 1 9", "marker 9 isn't on the border of area 1")
    expect_refusal("divide 0 3 4", "area 0 is the outside, which can't be divided or joined")
  })
}

test "whatever fails, an area is divided or left whole" with scenarios {
  with_square(() => check_all_or_nothing("map divide 1 1 3 3,6", reads: [
    "map areas", "map outline 1",
  ]))
}

test "joining undoes dividing, and retires the numbers" with scenarios {
  with_square(() => {
    square = output("outline 1")
    _ = output("divide 1 1 3 3,6 4,6")
    expect output("join 2 1")
      == "joined area 2 (size 63) and area 1 (size 37) into area 2 (size 100)\n"
    expect output("outline 2") == square
    expect_failure("outline 1", 1, "there's no area 1")
    expect_failure("move 5 1,1", 1, "there's no marker 5")
    expect output("divide 2 2 4 5,5").ends_with("and area 3 (size 50), adding marker 7\n")
  })
}

test "neighbors are listed with each line that they share" with scenarios {
  with_square(() => expect output("neighbors 1") == "outside along markers 1 2 3 4 1\n")
  with_lens(() => {
    expect output("neighbors 2") == "area 1 along markers 7 6 5\narea 3 along markers 5 8 7\n"
    expect output("neighbors 1") == """
      outside along markers 3 4 1
      area 2 along markers 5 6 7
      area 3 along markers 1 5
      area 3 along markers 7 3

      """
  })
}

test "only neighbors join, and never if they also touch at a marker" with scenarios {
  with_lens(() => {
    expect_refusal("join 1 1", "areas 1 and 1 have no line between them")
    expect_refusal("join 1 0", "area 0 is the outside, which can't be divided or joined")
    expect_failure("join 1 4", 1, "there's no area 4")

    // Area 1 now only touches the lens at marker 5.
    _ = output("divide 1 5 4")
    expect_refusal("join 1 2", "areas 1 and 2 have no line between them")

    // Areas 3 and 4 have one line between them, but would close around the lens at marker 5.
    expect_refusal("join 3 4", "the joined area would surround another, and touch itself at 3,3")
  })
}

test "what two joined areas surround becomes a hole" with scenarios {
  with_lens(() => {
    (kept, absorbed) = each((1, 3), (3, 1))
    expect output("join {kept} {absorbed}").ends_with("into area {kept} (size 88)\n")
    expect output("neighbors {kept}")
      == "outside along markers 1 2 3 4 1\narea 2 along markers 5 6 7 8 5\n"
    expect output("check") == "sound: 8 markers, 8 stretches, 2 areas\n"
  })
}

test "whatever fails, two areas are joined or left apart" with scenarios {
  (command, reader) = each(("join 1 2", 3), ("join 1 3", 2))
  with_lens(() => check_all_or_nothing("map {command}", reads: [
    "map areas",
    "map neighbors {reader}",
  ]))
}

test "check counts a sound map" with scenarios {
  with_lens(() => expect output("check") == "sound: 8 markers, 10 stretches, 3 areas\n")
}

test "an enclave is a hole in the area around it, whichever way its ring runs" with scenarios {
  with_valley(() => {
    expect output("batch", input: "outline 1\nneighbors 1\noutline 3\nneighbors 2\nareas\n") == """
      marker 1 at 0,0
      marker 2 at 100,0
      marker 3 at 100,100
      marker 4 at 0,100
      hole
      marker 5 at 20,40
      marker 8 at 20,60
      marker 7 at 40,60
      marker 6 at 40,40
      hole
      marker 9 at 70,70
      marker 10 at 70,80
      marker 11 at 81,70
      outside along markers 1 2 3 4 1
      area 2 along markers 5 8 7 6 5
      area 3 along markers 9 10 11 9
      marker 9 at 70,70
      marker 11 at 81,70
      marker 10 at 70,80
      area 1 along markers 5 6 7 8 5
      area 1 size 9545
      area 2 size 400
      area 3 size 55
      total size 10000

      """
  })
}

test "the holes inside a ring go to the new area" with scenarios {
  with_valley(() => {
    expect output("enclose 1 60,60 90,60 90,90 60,90")
      == "divided area 1 (size 9545) into area 1 (size 8700) and area 4 (size 845), adding markers 12 to 15\n"
    expect output("neighbors 3") == "area 4 along markers 9 11 10 9\n"
    expect output("neighbors 2") == "area 1 along markers 5 6 7 8 5\n"
    expect output("check") == "sound: 15 markers, 15 stretches, 4 areas\n"
  })
}

test "a ring has to lie on the area's own land, and touch nothing" with scenarios {
  with_valley(() => {
    expect_refusal(
      "enclose 0 1,1 2,1 1,2",
      "area 0 is the outside, which can't be divided or joined",
    )
    expect_failure("enclose 4 1,1 2,1 1,2", 1, "there's no area 4")
    for corners in ["", "1,1", "1,1 2,1"] {
      expect_refusal("enclose 1 {corners}", "an area needs at least three corners")
    }

    // These are in a town, beside the map and around it.
    for corners in ["25,45 30,45 25,50", "-9,0 -1,0 -1,9", "-1,-1 300,-1 -1,300"] {
      expect_refusal("enclose 1 {corners}", "the line doesn't run inside the area")
    }

    expect_refusal("enclose 1 40,40 50,40 50,30", "two markers would be at 40,40")
    expect_refusal("enclose 1 1,1 5,1 1,5 1,1", "two markers would be at 1,1")
    expect_refusal(
      "enclose 1 40,50 50,45 50,55",
      "the border from 40,50 to 50,45 would meet the one from 40,60 to 40,40",
    )
    expect_refusal(
      "enclose 1 1,1 5,5 5,1 1,5",
      "the border from 5,1 to 1,5 would meet the one from 1,1 to 5,5",
    )
  })
}

test "each hole goes to the part that it lies in" with scenarios {
  with_valley(() => {
    expect output("divide 1 2 4 55,55")
      == "divided area 1 (size 9545) into area 1 (size 5100) and area 4 (size 4445), adding marker 12\n"
    expect output("neighbors 2") == "area 1 along markers 5 6 7 8 5\n"
    expect output("neighbors 3") == "area 4 along markers 9 11 10 9\n"
  })
}

test "a line from a hole back to it cuts off a part, on either side" with scenarios {
  with_valley(() => {
    (route, sizes, pocket, rest) = each(
      ("6 7 95,60 70,95", "1 (size 1457.5) and area 4 (size 8087.5)", 1, 4),
      ("7 6 70,95 95,60", "1 (size 8087.5) and area 4 (size 1457.5)", 4, 1),
    )

    expect output("divide 1 {route}")
      == "divided area 1 (size 9545) into area {sizes}, adding markers 12 to 13\n"
    expect output("neighbors 0") == "area {rest} along markers 1 4 3 2 1\n"
    expect output("neighbors 3") == "area {pocket} along markers 9 11 10 9\n"
    expect output("check") == "sound: 13 markers, 14 stretches, 4 areas\n"
  })
}

test "one line stays on one loop, and on the area's land" with scenarios {
  with_valley(() => {
    expect_refusal(
      "divide 1 1 5",
      "markers 1 and 5 are on different loops, so one line between them divides nothing",
    )
    expect_refusal("divide 1 5 7", "the line doesn't run inside the area")
    expect_refusal("divide 1 2 4 70,70", "two markers would be at 70,70")
    expect_refusal(
      "divide 1 5 6 30,0",
      "the border from 20,40 to 30,0 would meet the one from 0,0 to 100,0",
    )
    expect_refusal("divide 2 5 9", "marker 9 isn't on the border of area 2")
  })
}

test "two lines give both parts a way to a town, and a join takes both away" with scenarios {
  with_valley(() => {
    lines = "divide 1 1 5 and {each("4 8", "8 4")} 10,70\nneighbors 4\nneighbors 2\njoin 4 1\nneighbors 4\ncheck\n"
    expect output("batch", input: lines) == """
      divided area 1 (size 9545) into area 1 (size 1100) and area 4 (size 8445), adding marker 12
      outside along markers 1 2 3 4
      area 1 along markers 4 12 8
      area 1 along markers 5 1
      area 2 along markers 8 7 6 5
      area 3 along markers 9 10 11 9
      area 1 along markers 8 5
      area 4 along markers 5 6 7 8
      joined area 4 (size 8445) and area 1 (size 1100) into area 4 (size 9545)
      outside along markers 1 2 3 4 1
      area 2 along markers 5 8 7 6 5
      area 3 along markers 9 10 11 9
      sound: 11 markers, 11 stretches, 3 areas

      """

    lines_after = """
      enclose 4 60,60 90,60 90,90 60,90
      divide 4 2 4 55,55
      divide 4 6 7 45,50
      outline 4
      neighbors 6
      join 3 5
      neighbors 3
      areas
      check
      """
    expect output("batch", input: lines_after) == """
      divided area 4 (size 9545) into area 4 (size 8700) and area 5 (size 845), adding markers 13 to 16
      divided area 4 (size 8700) into area 4 (size 5100) and area 6 (size 3600), adding marker 17
      divided area 4 (size 5100) into area 4 (size 50) and area 7 (size 5050), adding marker 18
      marker 6 at 40,40
      marker 18 at 45,50
      marker 7 at 40,60
      outside along markers 2 3 4
      area 5 along markers 13 16 15 14 13
      area 7 along markers 4 17 2
      joined area 3 (size 55) and area 5 (size 845) into area 3 (size 900)
      area 6 along markers 13 14 15 16 13
      area 2 size 400
      area 3 size 900
      area 4 size 50
      area 6 size 3600
      area 7 size 5050
      total size 10000
      sound: 14 markers, 16 stretches, 5 areas

      """

    expect_failure(
      "batch",
      1,
      "line 3: refused: the joined area would surround another, and touch itself at 0,0",
      input: "divide 7 1 5 and 8 4\ndivide 7 1 8\njoin 7 8\n",
    )
  })
}

test "two lines may run between two holes, and their bends are numbered as given" with scenarios {
  with_valley(() => {
    expect output("divide 1 7 10 50,70 and 6 9 50,40 70,60")
      == "divided area 1 (size 9545) into area 1 (size 8795) and area 4 (size 750), adding markers 12 to 14\n"
    expect output("neighbors 4") == """
      area 1 along markers 6 13 14 9
      area 1 along markers 10 12 7
      area 2 along markers 7 6
      area 3 along markers 9 10

      """
    expect output("outline 1").count("hole") == 1
  })
}

test "two lines need the same two loops, four ends and a clear way" with scenarios {
  with_valley(() => {
    for lines in ["1 3 and 2 4", "1 5 and 3 10", "1 5 and 6 7", "1 2 50,5 and 6 7 45,50"] {
      expect_refusal(
        "divide 1 {lines}",
        "two lines both have to run between the same two loops of the area",
      )
    }

    expect_refusal("divide 1 1 5 and 1 6", "two lines need four different markers for their ends")
    expect_refusal("divide 1 1 5 and 4 12", "marker 12 isn't on the border of area 1")
    expect_refusal("divide 1 1 5 9,50 and 4 8 9,50", "two markers would be at 9,50")
    expect_refusal("divide 1 1 5 and 3 7 70,80", "two markers would be at 70,80")
    expect_refusal(
      "divide 1 1 8 and 4 5",
      "the border from 0,0 to 20,60 would meet the one from 20,40 to 0,100",
    )
    for rest in ["and", "and 4", "and 4 1,1", "4 8", "and 4 8 9", "and 4 8 and 2 6", "or 4 8"] {
      expect run_command("map divide 1 1 5 {rest}").exit_code == 2
    }
  })
}

test "whatever fails, both of two lines are drawn or neither" with scenarios {
  with_valley(() => check_all_or_nothing("map divide 1 1 5 and 4 8 10,70", reads: [
    "map neighbors 1", "map check",
  ]))
}

test "an enclave that's joined loses its whole ring, and its holes stay" with scenarios {
  with_valley(() => {
    valley = output("outline 1")
    _ = output("enclose 1 60,60 90,60 90,90 60,90")
    (kept, absorbed) = each((1, 4), (4, 1))
    expect output("join {kept} {absorbed}").ends_with("into area {kept} (size 9545)\n")
    expect output("outline {kept}") == valley
    expect output("check") == "sound: 11 markers, 11 stretches, 3 areas\n"
  })
}

test "joining the middle of an enclave leaves two holes" with scenarios {
  with_valley(() => {
    _ = output(
      "batch",
      input: "insert 5 6 25,40 35,40\ninsert 7 8 35,60 25,60\ndivide 2 15 12\ndivide 2 14 13",
    )
    expect output("join 1 5")
      == "joined area 1 (size 9545) and area 5 (size 200) into area 1 (size 9745)\n"
    expect output("neighbors 1") == """
      outside along markers 1 2 3 4 1
      area 2 along markers 6 13 14 7 6
      area 3 along markers 9 10 11 9
      area 4 along markers 5 8 15 12 5

      """
  })
}

test "whatever fails, an enclave is made whole or not at all" with scenarios {
  with_valley(() => check_all_or_nothing("map enclose 1 60,60 90,60 90,90 60,90", reads: [
    "map outline 1", "map neighbors 3", "map check",
  ]))
}

const survey = "insert 1 2 5,0\ninsert 3 4 5,10\ndivide 1 5 6\n"

test "a batch's lines build on each other" with scenarios {
  with_square(() => {
    expect output("batch", input: survey + "neighbors 2\n") == """
      inserted marker 5
      inserted marker 6
      divided area 1 (size 100) into area 1 (size 50) and area 2 (size 50)
      outside along markers 5 2 3 6
      area 1 along markers 6 5

      """
    expect output("areas") == "area 1 size 50\narea 2 size 50\ntotal size 100\n"
    expect output("batch", input: "") == ""
  })
}

test "one bad line undoes the whole batch" with scenarios {
  with_square(() => {
    expect_failure(
      "batch",
      1,
      "line 4: refused: two markers would be at 0,0",
      input: survey + "move 5 0,0",
    )
    expect_failure("batch", 2, "line 4: create can't be part of a batch", input: survey + "create")
  })
}

test "whatever fails, a batch is whole or absent" with scenarios {
  with_square(() => check_all_or_nothing("map batch", input: survey, reads: [
    "map areas", "map check",
  ]))
}
