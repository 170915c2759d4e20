// These tests run the real main on a simulated machine.
import server/scenarios { check_all_or_nothing, run_command }
import ./scenes/helpers {
  expect_failure, expect_refusal, output, state_of, with_lens, with_ridge, with_square, with_valley,
}

pub fn with_tool(scene: fn()) { scenarios.run(main, autostart: false, scene) }

test "a new map has one area, whichever way its corners run" with scenarios {
  with_tool(() => {
    expect output("create -1,0 -1,3 2,0") == "created area 1 with markers 1 to 3\n"
    expect output("outline 1") == "marker 1 at -1,0\nmarker 3 at 2,0\nmarker 2 at -1,3\n"
    expect output("outline 0") == "marker 1 at -1,0\nmarker 2 at -1,3\nmarker 3 at 2,0\n"
    expect output("areas") == "area 1 size 4.5\ntotal size 4.5\n"
    expect_failure("outline 2", 1, "there's no area 2")
    expect_refusal("create 0,0 1,0 0,1", "map already has a map")
  })
}

test "corners can come from standard input" with scenarios {
  with_tool(() => {
    expect_failure("create", 2, "\"4;0\" isn't a point", input: "0,0 4;0 0,4")
    expect output("create", input: "0,0 4,0\n0,4\n") == "created area 1 with markers 1 to 3\n"
  })
}

test "one byte-order mark is skipped at the very start of the input, and nowhere else"
    with scenarios {
  with_tool(() => {
    mark = "\u{feff}"
    for (input, word) in [
      ("0,0 {mark}40,0 40,30 0,30\n", "40,0"),
      ("0,0\n{mark}40,0 40,30 0,30\n", "40,0"),
      (" {mark}0,0 40,0 40,30\n", "0,0"),
      ("{mark}{mark}0,0 40,0 40,30\n", "0,0"),
    ] {
      expect_failure("create", 2, "\"{mark}{word}\" isn't a point", input)
    }

    expect run_command("map create {mark}0,0 40,0 40,30").exit_code == 2
    expect_failure("create", 1, "refused: an area needs at least three corners", input: mark)
    expect_failure(
      "create",
      1,
      "refused: the border from 40,0 to 0,30 would meet the one from 0,0 to 40,30",
      input: "{mark}0,0 40,30 40,0 0,30\n",
    )

    expect output("create", input: "{mark}{each("", "\n")}0,0 40,0\r\n40,30 0,30\r\n")
      == "created area 1 with markers 1 to 4\n"
    expect output("batch", input: "{mark}outline 1\nareas\nmove 3 40,35") == """
      marker 1 at 0,0
      marker 2 at 40,0
      marker 3 at 40,30
      marker 4 at 0,30
      area 1 size 1200
      total size 1200
      moved marker 3 from 40,30 to 40,35

      """
    expect output("batch", input: "areas\ncheck\n")
      == "area 1 size 1300\ntotal size 1300\nsound: 4 markers, 4 stretches, 1 area\n"
    for input in ["{mark}{mark}areas", "areas\n{mark}areas"] {
      expect run_command("map batch", input).exit_code == 2
    }
  })
}

test "a border that crosses itself makes no map" with scenarios {
  with_tool(() => {
    expect_refusal(
      "create 0,0 4,4 4,0 0,4",
      "the border from 4,0 to 0,4 would meet the one from 0,0 to 4,4",
    )
    expect_failure("areas", 2, "there's no map in map")
  })
}

test "a coordinate that doesn't fit is a usage error" with scenarios {
  with_tool(() => expect run_command("map create 0,0 1,0 0,2147483648").exit_code == 2)
}

test "two like moves in one batch are both kept" with scenarios {
  with_ridge(() => {
    expect output("batch", input: "move 10 9930,1500\nmove 349 6540,1500\nareas\ncheck\n") == """
      moved marker 10 from 9930,1000 to 9930,1500
      moved marker 349 from 6540,1000 to 6540,1500
      area 1 size 10010000
      total size 10010000
      sound: 1003 markers, 1003 stretches, 1 area

      """
    expect output("areas") == "area 1 size 10010000\ntotal size 10010000\n"
  })
}

test "whatever fails, there's a whole new map or none" with scenarios {
  with_tool(() => check_all_or_nothing("map create 0,0 4,0 0,4", reads: ["map areas"]))
}

test "markers go on a stretch of border, or bend it" with scenarios {
  with_square(() => {
    expect output("insert 1 2 5,0") == "inserted marker 5\n"
    expect output("areas") == "area 1 size 100\ntotal size 100\n"
    expect output("insert 1 4 -2,3 -2,7") == "inserted markers 6 to 7\n"
    expect output("areas") == "area 1 size 114\ntotal size 114\n"
    expect output("outline 1") == """
      marker 1 at 0,0
      marker 5 at 5,0
      marker 2 at 10,0
      marker 3 at 10,10
      marker 4 at 0,10
      marker 7 at -2,7
      marker 6 at -2,3

      """
  })
}

test "an insert needs a stretch, and a clear path" with scenarios {
  with_square(() => {
    expect_refusal("insert 1 3 5,5", "no stretch of border runs straight from marker 1 to marker 3")
    expect_refusal("insert 1 1 5,5", "no stretch of border runs straight from marker 1 to marker 1")
    expect_failure("insert 1 9 5,5", 1, "there's no marker 9")
    expect_refusal("insert 1 2 10,0", "two markers would be at 10,0")
    expect_refusal(
      "insert 1 2 5,10",
      "the border from 0,0 to 5,10 would meet the one from 10,10 to 0,10",
    )
    expect_refusal("insert 1 2 -5,15 15,15", "an area would be turned inside out")
    expect run_command("map insert 1 2").exit_code == 2
  })
}

test "a marker moves unless its borders would cross" with scenarios {
  with_square(() => {
    expect output("move 3 5,6") == "moved marker 3 from 10,10 to 5,6\n"
    expect output("move 3 5,6") == "moved marker 3 from 5,6 to 5,6\n"
    expect output("areas") == "area 1 size 55\ntotal size 55\n"
    expect_refusal(
      "move 3 5,-1",
      "the border from 5,-1 to 0,10 would meet the one from 0,0 to 10,0",
    )
    expect_refusal("move 3 0,0", "two markers would be at 0,0")
    expect_refusal("move 3 -1,-1", "an area would be turned inside out")
    expect_failure("move 0 1,1", 1, "there's no marker 0")
  })
}

test "whatever fails, an insert or a move is whole or absent" with scenarios {
  command = each("insert 1 2 3,-1 6,-1", "move 3 12,12")
  with_square(() => check_all_or_nothing("map {command}", reads: [
    "map outline 1", "map outline 0",
  ]))
}

// 400 bends leave a table with a page that it hasn't reached yet, in the middle of the file.
test "whatever fails, an edit that needs new pages is whole or absent" with scenarios {
  with_square(() => {
    if each(false, true) { _ = output("insert 3 4 {zigzag(400, 20)}") }
    check_all_or_nothing("map insert 2 1 {zigzag(200, -2000)}", reads: ["map areas", "map check"])
  })
}

// Corners that run west from x = `count`, at about this height.
fn zigzag(count: Int, height: Int) -> Text {
  List.filled_by(count, i => "{count - i},{height + i % 2}").join(" ")
}

test "a divided area's parts add up to it" with scenarios {
  with_square(() => {
    expect output("divide 1 1 3 3,6 4,6")
      == "divided area 1 (size 100) into area 1 (size 37) and area 2 (size 63), adding markers 5 to 6\n"
    expect output("outline 1")
      == "marker 1 at 0,0\nmarker 5 at 3,6\nmarker 6 at 4,6\nmarker 3 at 10,10\nmarker 4 at 0,10\n"
    expect output("divide 1 5 4")
      == "divided area 1 (size 37) into area 1 (size 15) and area 3 (size 22)\n"

    // Both sides of a border see the same change.
    _ = output("move 5 3,5")
    _ = output("insert 5 6 4,5")
    _ = output("move 6 5,6")
    expect output("areas") == "area 1 size 15\narea 2 size 58\narea 3 size 27\ntotal size 100\n"
  })
}

test "a dividing line has to run inside the area and touch nothing" with scenarios {
  with_square(() => {
    _ = output("insert 3 4 5,5")
    expect_refusal("divide 1 3 4", "the line doesn't run inside the area")
    expect_refusal("divide 1 1 2 5,-5", "the line doesn't run inside the area")
    expect_refusal(
      "divide 1 1 3",
      "the border from 0,0 to 10,10 would meet the one from 10,10 to 5,5",
    )
    expect_refusal(
      "divide 1 1 2",
      "the border from 10,0 to 0,0 would meet the one from 0,0 to 10,0",
    )
    expect_refusal(
      "divide 1 1 2 7,3 3,3",
      "the border from 3,3 to 10,0 would meet the one from 0,0 to 7,3",
    )
    expect_refusal("divide 1 1 2 5,5", "two markers would be at 5,5")
    expect_refusal("divide 1 1 1 3,1 1,3", "a line needs two different markers for its ends")
    expect_refusal("divide 1 1 9", "marker 9 isn't on the border of area 1")
    expect_refusal("divide 0 3 4", "area 0 is the outside, which can't be divided or joined")
  })
}

test "whatever fails, an area is divided or left whole" with scenarios {
  with_square(() => check_all_or_nothing("map divide 1 1 3 3,6", reads: [
    "map areas", "map outline 1",
  ]))
}

test "joining undoes dividing, and retires the numbers" with scenarios {
  with_square(() => {
    square = output("outline 1")
    _ = output("divide 1 1 3 3,6 4,6")
    expect output("join 2 1")
      == "joined area 2 (size 63) and area 1 (size 37) into area 2 (size 100)\n"
    expect output("outline 2") == square
    expect_failure("outline 1", 1, "there's no area 1")
    expect_failure("move 5 1,1", 1, "there's no marker 5")
    expect output("divide 2 2 4 5,5").ends_with("and area 3 (size 50), adding marker 7\n")
  })
}

test "neighbors are listed with each line that they share" with scenarios {
  with_square(() => expect output("neighbors 1") == "outside along markers 1 2 3 4 1\n")
  with_lens(() => {
    expect output("neighbors 2") == "area 1 along markers 7 6 5\narea 3 along markers 5 8 7\n"
    expect output("neighbors 1") == """
      outside along markers 3 4 1
      area 2 along markers 5 6 7
      area 3 along markers 1 5
      area 3 along markers 7 3

      """
  })
}

test "only neighbors join, and never if they also touch at a marker" with scenarios {
  with_lens(() => {
    expect_refusal("join 1 1", "areas 1 and 1 have no line between them")
    expect_refusal("join 1 0", "area 0 is the outside, which can't be divided or joined")
    expect_failure("join 1 4", 1, "there's no area 4")

    // Area 1 now only touches the lens at marker 5.
    _ = output("divide 1 5 4")
    expect_refusal("join 1 2", "areas 1 and 2 have no line between them")

    // Areas 3 and 4 have one line between them, but would close around the lens at marker 5.
    expect_refusal("join 3 4", "the joined area would surround another, and touch itself at 3,3")
  })
}

test "what two joined areas surround becomes a hole" with scenarios {
  with_lens(() => {
    (kept, absorbed) = each((1, 3), (3, 1))
    expect output("join {kept} {absorbed}").ends_with("into area {kept} (size 88)\n")
    expect output("neighbors {kept}")
      == "outside along markers 1 2 3 4 1\narea 2 along markers 5 6 7 8 5\n"
    expect output("check") == "sound: 8 markers, 8 stretches, 2 areas\n"
  })
}

test "whatever fails, two areas are joined or left apart" with scenarios {
  (command, reader) = each(("join 1 2", 3), ("join 1 3", 2))
  with_lens(() => check_all_or_nothing("map {command}", reads: [
    "map areas",
    "map neighbors {reader}",
  ]))
}

test "check counts a sound map" with scenarios {
  with_lens(() => expect output("check") == "sound: 8 markers, 10 stretches, 3 areas\n")
}

test "an enclave is a hole in the area around it, whichever way its ring runs" with scenarios {
  with_valley(() => {
    expect output("batch", input: "outline 1\nneighbors 1\noutline 3\nneighbors 2\nareas\n") == """
      marker 1 at 0,0
      marker 2 at 100,0
      marker 3 at 100,100
      marker 4 at 0,100
      hole
      marker 5 at 20,40
      marker 8 at 20,60
      marker 7 at 40,60
      marker 6 at 40,40
      hole
      marker 9 at 70,70
      marker 10 at 70,80
      marker 11 at 81,70
      outside along markers 1 2 3 4 1
      area 2 along markers 5 8 7 6 5
      area 3 along markers 9 10 11 9
      marker 9 at 70,70
      marker 11 at 81,70
      marker 10 at 70,80
      area 1 along markers 5 6 7 8 5
      area 1 size 9545
      area 2 size 400
      area 3 size 55
      total size 10000

      """
  })
}

test "the holes inside a ring go to the new area" with scenarios {
  with_valley(() => {
    expect output("enclose 1 60,60 90,60 90,90 60,90")
      == "divided area 1 (size 9545) into area 1 (size 8700) and area 4 (size 845), adding markers 12 to 15\n"
    expect output("neighbors 3") == "area 4 along markers 9 11 10 9\n"
    expect output("neighbors 2") == "area 1 along markers 5 6 7 8 5\n"
    expect output("check") == "sound: 15 markers, 15 stretches, 4 areas\n"
  })
}

test "a ring has to lie on the area's own land, and touch nothing" with scenarios {
  with_valley(() => {
    expect_refusal(
      "enclose 0 1,1 2,1 1,2",
      "area 0 is the outside, which can't be divided or joined",
    )
    expect_failure("enclose 4 1,1 2,1 1,2", 1, "there's no area 4")
    for corners in ["", "1,1", "1,1 2,1"] {
      expect_refusal("enclose 1 {corners}", "an area needs at least three corners")
    }

    // These are in a town, beside the map and around it.
    for corners in ["25,45 30,45 25,50", "-9,0 -1,0 -1,9", "-1,-1 300,-1 -1,300"] {
      expect_refusal("enclose 1 {corners}", "the line doesn't run inside the area")
    }

    expect_refusal("enclose 1 40,40 50,40 50,30", "two markers would be at 40,40")
    expect_refusal("enclose 1 1,1 5,1 1,5 1,1", "two markers would be at 1,1")
    expect_refusal(
      "enclose 1 40,50 50,45 50,55",
      "the border from 40,50 to 50,45 would meet the one from 40,60 to 40,40",
    )
    expect_refusal(
      "enclose 1 1,1 5,5 5,1 1,5",
      "the border from 5,1 to 1,5 would meet the one from 1,1 to 5,5",
    )
  })
}

test "a hole's border is bent and moved from either side" with scenarios {
  with_valley(() => {
    for index, route in ["5 6 30,30", "7 6 50,50", "7 8 30,55", "5 8 20,50"] {
      expect output("insert {route}") == "inserted marker {12 + index}\n"
    }

    _ = output("batch", input: "move 10 70,90\ninsert 1 2 50,-10\nmove 3 120,100")
    expect output("areas")
      == "area 1 size 10840\narea 2 size 550\narea 3 size 110\ntotal size 11500\n"
    expect output("neighbors 1") == """
      outside along markers 1 16 2 3 4 1
      area 2 along markers 5 15 8 14 7 13 6 12 5
      area 3 along markers 9 10 11 9

      """
    expect output("check") == "sound: 16 markers, 16 stretches, 3 areas\n"
  })
}

test "a border can't touch a hole or pass over one, even if nothing would cross" with scenarios {
  with_valley(() => {
    stranded = "would no longer be in its area's land"
    expect_refusal("move 3 10,10", "the hole at 70,70 {stranded}")
    expect_refusal("insert 2 3 60,60 60,90", "the hole at 70,70 {stranded}")
    expect_refusal("insert 6 7 95,60 70,95", "the hole at 70,70 {stranded}")
    expect_refusal("move 7 70,70", "two markers would be at 70,70")
    expect_refusal("move 9 90,90", "an area would be turned inside out")
    expect_refusal(
      "move 11 100,70",
      "the border from 70,80 to 100,70 would meet the one from 100,0 to 100,100",
    )

    // A town can't leave its own park behind, either.
    _ = output("enclose 2 37,57 39,57 39,59")
    expect_refusal("move 7 25,45", "the hole at 37,57 {stranded}")
  })
}

test "whatever fails, a hole is bent or left as it was" with scenarios {
  with_valley(() => check_all_or_nothing("map insert 9 10 65,75", reads: [
    "map outline 1", "map check",
  ]))
}

test "each hole goes to the part that it lies in" with scenarios {
  with_valley(() => {
    expect output("divide 1 2 4 55,55")
      == "divided area 1 (size 9545) into area 1 (size 5100) and area 4 (size 4445), adding marker 12\n"
    expect output("neighbors 2") == "area 1 along markers 5 6 7 8 5\n"
    expect output("neighbors 3") == "area 4 along markers 9 11 10 9\n"
  })
}

test "a line from a hole back to it cuts off a part, on either side" with scenarios {
  with_valley(() => {
    (route, sizes, pocket, rest) = each(
      ("6 7 95,60 70,95", "1 (size 1457.5) and area 4 (size 8087.5)", 1, 4),
      ("7 6 70,95 95,60", "1 (size 8087.5) and area 4 (size 1457.5)", 4, 1),
    )

    expect output("divide 1 {route}")
      == "divided area 1 (size 9545) into area {sizes}, adding markers 12 to 13\n"
    expect output("neighbors 0") == "area {rest} along markers 1 4 3 2 1\n"
    expect output("neighbors 3") == "area {pocket} along markers 9 11 10 9\n"
    expect output("check") == "sound: 13 markers, 14 stretches, 4 areas\n"
  })
}

test "one line stays on one loop, and on the area's land" with scenarios {
  with_valley(() => {
    expect_refusal(
      "divide 1 1 5",
      "markers 1 and 5 are on different loops, so one line between them divides nothing",
    )
    expect_refusal("divide 1 5 7", "the line doesn't run inside the area")
    expect_refusal("divide 1 2 4 70,70", "two markers would be at 70,70")
    expect_refusal(
      "divide 1 5 6 30,0",
      "the border from 20,40 to 30,0 would meet the one from 0,0 to 100,0",
    )
    expect_refusal("divide 2 5 9", "marker 9 isn't on the border of area 2")
  })
}

test "two lines give both parts a way to a town, and a join takes both away" with scenarios {
  with_valley(() => {
    lines = "divide 1 1 5 and {each("4 8", "8 4")} 10,70\nneighbors 4\nneighbors 2\njoin 4 1\nneighbors 4\ncheck\n"
    expect output("batch", input: lines) == """
      divided area 1 (size 9545) into area 1 (size 1100) and area 4 (size 8445), adding marker 12
      outside along markers 1 2 3 4
      area 1 along markers 4 12 8
      area 1 along markers 5 1
      area 2 along markers 8 7 6 5
      area 3 along markers 9 10 11 9
      area 1 along markers 8 5
      area 4 along markers 5 6 7 8
      joined area 4 (size 8445) and area 1 (size 1100) into area 4 (size 9545)
      outside along markers 1 2 3 4 1
      area 2 along markers 5 8 7 6 5
      area 3 along markers 9 10 11 9
      sound: 11 markers, 11 stretches, 3 areas

      """

    lines_after = """
      enclose 4 60,60 90,60 90,90 60,90
      divide 4 2 4 55,55
      divide 4 6 7 45,50
      outline 4
      neighbors 6
      join 3 5
      neighbors 3
      areas
      check
      """
    expect output("batch", input: lines_after) == """
      divided area 4 (size 9545) into area 4 (size 8700) and area 5 (size 845), adding markers 13 to 16
      divided area 4 (size 8700) into area 4 (size 5100) and area 6 (size 3600), adding marker 17
      divided area 4 (size 5100) into area 4 (size 50) and area 7 (size 5050), adding marker 18
      marker 6 at 40,40
      marker 18 at 45,50
      marker 7 at 40,60
      outside along markers 2 3 4
      area 5 along markers 13 16 15 14 13
      area 7 along markers 4 17 2
      joined area 3 (size 55) and area 5 (size 845) into area 3 (size 900)
      area 6 along markers 13 14 15 16 13
      area 2 size 400
      area 3 size 900
      area 4 size 50
      area 6 size 3600
      area 7 size 5050
      total size 10000
      sound: 14 markers, 16 stretches, 5 areas

      """

    expect_failure(
      "batch",
      1,
      "line 3: refused: the joined area would surround another, and touch itself at 0,0",
      input: "divide 7 1 5 and 8 4\ndivide 7 1 8\njoin 7 8\n",
    )
  })
}

test "two lines may run between two holes, and their bends are numbered as given" with scenarios {
  with_valley(() => {
    expect output("divide 1 7 10 50,70 and 6 9 50,40 70,60")
      == "divided area 1 (size 9545) into area 1 (size 8795) and area 4 (size 750), adding markers 12 to 14\n"
    expect output("neighbors 4") == """
      area 1 along markers 6 13 14 9
      area 1 along markers 10 12 7
      area 2 along markers 7 6
      area 3 along markers 9 10

      """
    expect output("outline 1").count("hole") == 1
  })
}

test "two lines need the same two loops, four ends and a clear way" with scenarios {
  with_valley(() => {
    for lines in ["1 3 and 2 4", "1 5 and 3 10", "1 5 and 6 7", "1 2 50,5 and 6 7 45,50"] {
      expect_refusal(
        "divide 1 {lines}",
        "two lines both have to run between the same two loops of the area",
      )
    }

    expect_refusal("divide 1 1 5 and 1 6", "two lines need four different markers for their ends")
    expect_refusal("divide 1 1 5 and 4 12", "marker 12 isn't on the border of area 1")
    expect_refusal("divide 1 1 5 9,50 and 4 8 9,50", "two markers would be at 9,50")
    expect_refusal("divide 1 1 5 and 3 7 70,80", "two markers would be at 70,80")
    expect_refusal(
      "divide 1 1 8 and 4 5",
      "the border from 0,0 to 20,60 would meet the one from 20,40 to 0,100",
    )
    for rest in ["and", "and 4", "and 4 1,1", "4 8", "and 4 8 9", "and 4 8 and 2 6", "or 4 8"] {
      expect run_command("map divide 1 1 5 {rest}").exit_code == 2
    }
  })
}

test "whatever fails, both of two lines are drawn or neither" with scenarios {
  with_valley(() => check_all_or_nothing("map divide 1 1 5 and 4 8 10,70", reads: [
    "map neighbors 1", "map check",
  ]))
}

test "an enclave that's joined loses its whole ring, and its holes stay" with scenarios {
  with_valley(() => {
    valley = output("outline 1")
    _ = output("enclose 1 60,60 90,60 90,90 60,90")
    (kept, absorbed) = each((1, 4), (4, 1))
    expect output("join {kept} {absorbed}").ends_with("into area {kept} (size 9545)\n")
    expect output("outline {kept}") == valley
    expect output("check") == "sound: 11 markers, 11 stretches, 3 areas\n"
  })
}

test "joining the middle of an enclave leaves two holes" with scenarios {
  with_valley(() => {
    _ = output(
      "batch",
      input: "insert 5 6 25,40 35,40\ninsert 7 8 35,60 25,60\ndivide 2 15 12\ndivide 2 14 13",
    )
    expect output("join 1 5")
      == "joined area 1 (size 9545) and area 5 (size 200) into area 1 (size 9745)\n"
    expect output("neighbors 1") == """
      outside along markers 1 2 3 4 1
      area 2 along markers 6 13 14 7 6
      area 3 along markers 9 10 11 9
      area 4 along markers 5 8 15 12 5

      """
  })
}

test "whatever fails, an enclave is made whole or not at all" with scenarios {
  with_valley(() => check_all_or_nothing("map enclose 1 60,60 90,60 90,90 60,90", reads: [
    "map outline 1", "map neighbors 3", "map check",
  ]))
}

test "removing a marker straightens a border between areas, along the outside or around a hole"
    with scenarios {
  with_tool(() => {
    expect output("create 0,0 100,0 100,100 0,100") == "created area 1 with markers 1 to 4\n"
    between_areas = """
      insert 1 2 50,0
      divide 1 5 3 60,30 45,60
      remove 7
      outline 2
      neighbors 1
      areas
      """
    expect output("batch", input: between_areas) == """
      inserted marker 5
      divided area 1 (size 10000) into area 1 (size 6125) and area 2 (size 3875), adding markers 6 to 7
      removed marker 7 at 45,60
      marker 2 at 100,0
      marker 3 at 100,100
      marker 6 at 60,30
      marker 5 at 50,0
      outside along markers 3 4 1 5
      area 2 along markers 5 6 3
      area 1 size 7250
      area 2 size 2750
      total size 10000

      """

    expect_refusal(
      "remove 5",
      "3 stretches meet at marker 5, and it can only be removed where two do",
    )
    expect_failure("remove 7", 1, "there's no marker 7")
    expect_failure(
      "batch",
      1,
      "line 2: refused: 3 stretches meet at marker 3, and it can only be removed where two do",
      input: "remove 6\nremove 3\n",
    )

    expect output("remove 1") == "removed marker 1 at 0,0\n"
    after_a_join = """
      outline 1
      neighbors 0
      areas
      insert 2 3 100,50
      remove 8
      join 2 1
      insert 5 2 75,-10
      remove 5
      outline 2
      areas
      check
      """
    expect output("batch", input: after_a_join) == """
      marker 3 at 100,100
      marker 4 at 0,100
      marker 5 at 50,0
      marker 6 at 60,30
      area 1 along markers 5 4 3
      area 2 along markers 3 2 5
      area 1 size 4750
      area 2 size 2750
      total size 7500
      inserted marker 8
      removed marker 8 at 100,50
      joined area 2 (size 2750) and area 1 (size 4750) into area 2 (size 7500)
      inserted marker 9
      removed marker 5 at 50,0
      marker 2 at 100,0
      marker 3 at 100,100
      marker 4 at 0,100
      marker 9 at 75,-10
      area 2 size 6750
      total size 6750
      sound: 4 markers, 4 stretches, 1 area

      """

    around_a_hole = """
      enclose 2 70,20 90,20 90,40 80,35 70,40
      enclose 2 70,70 80,70 80,81
      remove 13
      areas
      remove 10
      outline 2
      neighbors 3
      areas
      check
      """
    expect output("batch", input: around_a_hole) == """
      divided area 2 (size 6750) into area 2 (size 6400) and area 3 (size 350), adding markers 10 to 14
      divided area 2 (size 6400) into area 2 (size 6345) and area 4 (size 55), adding markers 15 to 17
      removed marker 13 at 80,35
      area 2 size 6295
      area 3 size 400
      area 4 size 55
      total size 6750
      removed marker 10 at 70,20
      marker 2 at 100,0
      marker 3 at 100,100
      marker 4 at 0,100
      marker 9 at 75,-10
      hole
      marker 11 at 90,20
      marker 14 at 70,40
      marker 12 at 90,40
      hole
      marker 15 at 70,70
      marker 17 at 80,81
      marker 16 at 80,70
      area 2 along markers 11 12 14 11
      area 2 size 6495
      area 3 size 200
      area 4 size 55
      total size 6750
      sound: 10 markers, 10 stretches, 3 areas

      """
  })
}

test "removing undoes inserting, and retires the number" with scenarios {
  with_valley(() => {
    valley = state_of("map")
    for index, route in ["1 2 50,0", "1 4 -5,50", "5 6 30,30", "10 9 72,75"] {
      expect output("insert {route}") == "inserted marker {12 + index}\n"
      _ = output("remove {12 + index}")
      expect state_of("map") == valley
    }
  })
}

test "remove takes the number of one marker" with scenarios {
  with_square(() => {
    for id in [0, 5, 4294967295] { expect_failure("remove {id}", 1, "there's no marker {id}") }
    for rest in ["", "1 2", "1 0,0", "0,0", "one", "-1", "4294967296"] {
      expect run_command("map remove {rest}").exit_code == 2
      expect run_command("map batch", "remove {rest}").exit_code == 2
    }

    expect run_command("--help").stdout.contains("remove MARKER")
  })
}

test "a removal leaves three corners on both sides" with scenarios {
  with_valley(() => {
    expect_refusal("remove 9", "an area needs at least three corners")
    _ = output("divide 2 5 7")
    expect_refusal("remove 6", "an area needs at least three corners")
  })
}

test "a removal can't make a border cross, touch or turn inside out" with scenarios {
  (notch, reason) = each(
    ("7,5", "the border from 0,0 to 10,10 would meet the one from 0,10 to 7,5"),
    ("5,5", "the border from 0,0 to 10,10 would meet the one from 0,10 to 5,5"),
  )

  with_square(() => {
    _ = output("insert 4 1 {notch} 0,2")
    expect_refusal("remove 2", reason)
  })

  with_square(() => {
    _ = output("move 4 7,3")
    expect_refusal("remove 2", "an area would be turned inside out")
  })

  // The new stretch would lie along one that's there, though neither side has it.
  with_square(() => {
    _ = output("divide 1 1 3")
    _ = output("divide 2 1 3 7,3")
    expect_refusal("remove 2", "an area would be turned inside out")
  })
}

test "a removal can't touch a hole or pass over one" with scenarios {
  with_valley(() => {
    stranded = "would no longer be in its area's land"
    expect_refusal(
      "remove 1",
      "the border from 0,100 to 100,0 would meet the one from 20,60 to 40,60",
    )
    _ = output("move 7 35,55")
    expect_refusal("remove 3", "the hole at 70,70 {stranded}")

    // A town can't leave its own park behind, or take in a village that lies in its bay.
    _ = output("enclose 2 36,41 38,41 38,43")
    expect_refusal("remove 6", "the hole at 36,41 {stranded}")
    _ = output("batch", input: "insert 5 8 30,50\nenclose 1 22,49 24,49 22,51")
    expect_refusal("remove 15", "the hole at 22,49 {stranded}")
  })
}

test "whatever fails, a marker is removed or left in place" with scenarios {
  with_valley(() => check_all_or_nothing("map remove 5", reads: ["map outline 1", "map check"]))
}

const survey = "insert 1 2 5,0\ninsert 3 4 5,10\ndivide 1 5 6\n"

test "a batch's lines build on each other" with scenarios {
  with_square(() => {
    expect output("batch", input: survey + "neighbors 2\n") == """
      inserted marker 5
      inserted marker 6
      divided area 1 (size 100) into area 1 (size 50) and area 2 (size 50)
      outside along markers 5 2 3 6
      area 1 along markers 6 5

      """
    expect output("areas") == "area 1 size 50\narea 2 size 50\ntotal size 100\n"
    expect output("batch", input: "") == ""
  })
}

test "one bad line undoes the whole batch" with scenarios {
  with_square(() => {
    expect_failure(
      "batch",
      1,
      "line 4: refused: two markers would be at 0,0",
      input: survey + "move 5 0,0",
    )
    expect_failure("batch", 2, "line 4: create can't be part of a batch", input: survey + "create")
  })
}

test "whatever fails, a batch is whole or absent" with scenarios {
  with_square(() => check_all_or_nothing("map batch", input: survey, reads: [
    "map areas", "map check",
  ]))
}
