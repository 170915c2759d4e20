// `divide`, with one line or two, and `enclose`.
import server/scenarios { check_all_or_nothing, run_command }
import ./helpers {
  expect_failure, expect_refusal, output, with_half_plane, with_square, with_valley,
}

test "a divided area's parts add up to it" with scenarios {
  with_square(() => {
    expect output("divide 1 1 3 3,6 4,6")
      == "divided area 1 (size 100) into area 1 (size 37) and area 2 (size 63), adding markers 5 to 6\n"
    expect output("outline 1")
      == "marker 1 at 0,0\nmarker 5 at 3,6\nmarker 6 at 4,6\nmarker 3 at 10,10\nmarker 4 at 0,10\n"
    expect output("divide 1 5 4")
      == "divided area 1 (size 37) into area 1 (size 15) and area 3 (size 22)\n"

    // Both sides of a border see the same change.
    _ = output("move 5 3,5")
    _ = output("insert 5 6 4,5")
    _ = output("move 6 5,6")
    expect output("areas") == "area 1 size 15\narea 2 size 58\narea 3 size 27\ntotal size 100\n"
  })
}

test "a dividing line has to run inside the area and touch nothing" with scenarios {
  with_square(() => {
    _ = output("insert 3 4 5,5")
    expect_refusal("divide 1 3 4", "the line doesn't run inside the area")
    expect_refusal("divide 1 1 2 5,-5", "the line doesn't run inside the area")
    expect_refusal(
      "divide 1 1 3",
      "the border from 0,0 to 10,10 would meet the one from 10,10 to 5,5",
    )
    expect_refusal(
      "divide 1 1 2",
      "the border from 10,0 to 0,0 would meet the one from 0,0 to 10,0",
    )
    expect_refusal(
      "divide 1 1 2 7,3 3,3",
      "the border from 3,3 to 10,0 would meet the one from 0,0 to 7,3",
    )
    expect_refusal("divide 1 1 2 5,5", "two markers would be at 5,5")
    expect_refusal("divide 1 1 1 3,1 1,3", "a line needs two different markers for its ends")
    expect_refusal("divide 1 1 9", "marker 9 isn't on the border of area 1")
    expect_refusal("divide 0 3 4", "area 0 is the outside, which can't be divided or joined")
  })
}

test "each hole goes to the part that it lies in" with scenarios {
  with_valley(() => {
    expect output("divide 1 2 4 55,55")
      == "divided area 1 (size 9545) into area 1 (size 5100) and area 4 (size 4445), adding marker 12\n"
    expect output("neighbors 2") == "area 1 along markers 5 6 7 8 5\n"
    expect output("neighbors 3") == "area 4 along markers 9 11 10 9\n"
  })
}

test "a line from a hole back to it cuts off a part, on either side" with scenarios {
  with_valley(() => {
    (route, sizes, pocket, rest) = each(
      ("6 7 95,60 70,95", "1 (size 1457.5) and area 4 (size 8087.5)", 1, 4),
      ("7 6 70,95 95,60", "1 (size 8087.5) and area 4 (size 1457.5)", 4, 1),
    )

    expect output("divide 1 {route}")
      == "divided area 1 (size 9545) into area {sizes}, adding markers 12 to 13\n"
    expect output("neighbors 0") == "area {rest} along markers 1 4 3 2 1\n"
    expect output("neighbors 3") == "area {pocket} along markers 9 11 10 9\n"
    expect output("check") == "sound: 13 markers, 14 stretches, 4 areas\n"
  })
}

test "one line stays on one loop, and on the area's land" with scenarios {
  with_valley(() => {
    expect_refusal(
      "divide 1 1 5",
      "markers 1 and 5 are on different loops, so one line between them divides nothing",
    )
    expect_refusal("divide 1 5 7", "the line doesn't run inside the area")
    expect_refusal("divide 1 2 4 70,70", "two markers would be at 70,70")
    expect_refusal(
      "divide 1 5 6 30,0",
      "the border from 20,40 to 30,0 would meet the one from 0,0 to 100,0",
    )
    expect_refusal("divide 2 5 9", "marker 9 isn't on the border of area 2")
  })
}

test "two lines give both parts a way to a town, and a join takes both away" with scenarios {
  with_valley(() => {
    lines = "divide 1 1 5 and {each("4 8", "8 4")} 10,70\nneighbors 4\nneighbors 2\njoin 4 1\nneighbors 4\ncheck\n"
    expect output("batch", input: lines) == """
      divided area 1 (size 9545) into area 1 (size 1100) and area 4 (size 8445), adding marker 12
      outside along markers 1 2 3 4
      area 1 along markers 4 12 8
      area 1 along markers 5 1
      area 2 along markers 8 7 6 5
      area 3 along markers 9 10 11 9
      area 1 along markers 8 5
      area 4 along markers 5 6 7 8
      joined area 4 (size 8445) and area 1 (size 1100) into area 4 (size 9545)
      outside along markers 1 2 3 4 1
      area 2 along markers 5 8 7 6 5
      area 3 along markers 9 10 11 9
      sound: 11 markers, 11 stretches, 3 areas

      """

    lines_after = """
      enclose 4 60,60 90,60 90,90 60,90
      divide 4 2 4 55,55
      divide 4 6 7 45,50
      outline 4
      neighbors 6
      join 3 5
      neighbors 3
      areas
      check
      """
    expect output("batch", input: lines_after) == """
      divided area 4 (size 9545) into area 4 (size 8700) and area 5 (size 845), adding markers 13 to 16
      divided area 4 (size 8700) into area 4 (size 5100) and area 6 (size 3600), adding marker 17
      divided area 4 (size 5100) into area 4 (size 50) and area 7 (size 5050), adding marker 18
      marker 6 at 40,40
      marker 18 at 45,50
      marker 7 at 40,60
      outside along markers 2 3 4
      area 5 along markers 13 16 15 14 13
      area 7 along markers 4 17 2
      joined area 3 (size 55) and area 5 (size 845) into area 3 (size 900)
      area 6 along markers 13 14 15 16 13
      area 2 size 400
      area 3 size 900
      area 4 size 50
      area 6 size 3600
      area 7 size 5050
      total size 10000
      sound: 14 markers, 16 stretches, 5 areas

      """

    expect_failure(
      "batch",
      1,
      "line 3: refused: the joined area would surround another, and touch itself at 0,0",
      input: "divide 7 1 5 and 8 4\ndivide 7 1 8\njoin 7 8\n",
    )
  })
}

test "two lines may run between two holes, and their bends are numbered as given" with scenarios {
  with_valley(() => {
    expect output("divide 1 7 10 50,70 and 6 9 50,40 70,60")
      == "divided area 1 (size 9545) into area 1 (size 8795) and area 4 (size 750), adding markers 12 to 14\n"
    expect output("neighbors 4") == """
      area 1 along markers 6 13 14 9
      area 1 along markers 10 12 7
      area 2 along markers 7 6
      area 3 along markers 9 10

      """
    expect output("outline 1").count("hole") == 1
  })
}

test "two lines need the same two loops, four ends and a clear way" with scenarios {
  with_valley(() => {
    for lines in ["1 3 and 2 4", "1 5 and 3 10", "1 5 and 6 7", "1 2 50,5 and 6 7 45,50"] {
      expect_refusal(
        "divide 1 {lines}",
        "two lines both have to run between the same two loops of the area",
      )
    }

    expect_refusal("divide 1 1 5 and 1 6", "two lines need four different markers for their ends")
    expect_refusal("divide 1 1 5 and 4 12", "marker 12 isn't on the border of area 1")
    expect_refusal("divide 1 1 5 9,50 and 4 8 9,50", "two markers would be at 9,50")
    expect_refusal("divide 1 1 5 and 3 7 70,80", "two markers would be at 70,80")
    expect_refusal(
      "divide 1 1 8 and 4 5",
      "the border from 0,0 to 20,60 would meet the one from 20,40 to 0,100",
    )
    for rest in ["and", "and 4", "and 4 1,1", "4 8", "and 4 8 9", "and 4 8 and 2 6", "or 4 8"] {
      expect run_command("map divide 1 1 5 {rest}").exit_code == 2
    }
  })
}

test "an enclave is a hole in the area around it, whichever way its ring runs" with scenarios {
  with_valley(() => {
    expect output("batch", input: "outline 1\nneighbors 1\noutline 3\nneighbors 2\nareas\n") == """
      marker 1 at 0,0
      marker 2 at 100,0
      marker 3 at 100,100
      marker 4 at 0,100
      hole
      marker 5 at 20,40
      marker 8 at 20,60
      marker 7 at 40,60
      marker 6 at 40,40
      hole
      marker 9 at 70,70
      marker 10 at 70,80
      marker 11 at 81,70
      outside along markers 1 2 3 4 1
      area 2 along markers 5 8 7 6 5
      area 3 along markers 9 10 11 9
      marker 9 at 70,70
      marker 11 at 81,70
      marker 10 at 70,80
      area 1 along markers 5 6 7 8 5
      area 1 size 9545
      area 2 size 400
      area 3 size 55
      total size 10000

      """
  })
}

test "the holes inside a ring go to the new area" with scenarios {
  with_valley(() => {
    expect output("enclose 1 60,60 90,60 90,90 60,90")
      == "divided area 1 (size 9545) into area 1 (size 8700) and area 4 (size 845), adding markers 12 to 15\n"
    expect output("neighbors 3") == "area 4 along markers 9 11 10 9\n"
    expect output("neighbors 2") == "area 1 along markers 5 6 7 8 5\n"
    expect output("check") == "sound: 15 markers, 15 stretches, 4 areas\n"
  })
}

test "a ring has to lie on the area's own land, and touch nothing" with scenarios {
  with_valley(() => {
    expect_refusal(
      "enclose 0 1,1 2,1 1,2",
      "area 0 is the outside, which can't be divided or joined",
    )
    expect_failure("enclose 4 1,1 2,1 1,2", 1, "there's no area 4")
    for corners in ["", "1,1", "1,1 2,1"] {
      expect_refusal("enclose 1 {corners}", "an area needs at least three corners")
    }

    // These are in a town, beside the map and around it.
    for corners in ["25,45 30,45 25,50", "-9,0 -1,0 -1,9", "-1,-1 300,-1 -1,300"] {
      expect_refusal("enclose 1 {corners}", "the line doesn't run inside the area")
    }

    expect_refusal("enclose 1 40,40 50,40 50,30", "two markers would be at 40,40")
    expect_refusal("enclose 1 1,1 5,1 1,5 1,1", "two markers would be at 1,1")
    expect_refusal(
      "enclose 1 40,50 50,45 50,55",
      "the border from 40,50 to 50,45 would meet the one from 40,60 to 40,40",
    )
    expect_refusal(
      "enclose 1 1,1 5,5 5,1 1,5",
      "the border from 5,1 to 1,5 would meet the one from 1,1 to 5,5",
    )
  })
}

// Bends that run east from x,y.
fn ripple(count: Int, x: Int, y: Int) -> Text {
  List.filled_by(count, i => "{x + 1000 * i},{y + 7 * (i % 2)}").join(" ")
}

test "a line is judged alike on both sides of where the sweep takes over" with scenarios {
  with_half_plane(() => {
    lines = [99, 100, 101].map(count => "divide 1 1 3 {ripple(count, -2000000000, -2000000000)}")
    input = "{lines[0]}\njoin 1 2\n{lines[1]}\njoin 1 3\n{lines[2]}\nareas\ncheck\n"
    expect output("batch", input) == """
      divided area 1 (size 9223372032559808512.5) into area 1 (size 8906646083507067432.5) and area 2 (size 316725949052741080), adding markers 4 to 102
      joined area 1 (size 8906646083507067432.5) and area 2 (size 316725949052741080) into area 1 (size 9223372032559808512.5)
      divided area 1 (size 9223372032559808512.5) into area 1 (size 8906645995249393668) and area 3 (size 316726037310414844.5), adding markers 103 to 202
      joined area 1 (size 8906645995249393668) and area 3 (size 316726037310414844.5) into area 1 (size 9223372032559808512.5)
      divided area 1 (size 9223372032559808512.5) into area 1 (size 8906645936023412432.5) and area 4 (size 316726096536396080), adding markers 203 to 303
      area 1 size 8906645936023412432.5
      area 4 size 316726096536396080
      total size 9223372032559808512.5
      sound: 104 markers, 105 stretches, 2 areas

      """

    spiked = ripple(100, -2100000000, -1000000000)
      .replace("-2099950000,-1000000000", "-2099950000,2147483647")
    expect_failure(
      "batch",
      1,
      "line 2: refused: the border from -2099951000,-999999993 to -2099950000,2147483647 would meet the one from -2147483648,2147483647 to -2099901000,-999999993",
      input: "areas\ndivide 1 1 2 {spiked}\n",
    )
    expect run_command("map divide 1 1 2 and 3 204 and 205 206").exit_code == 2
  })
}

test "whatever fails, an area is divided or left whole" with scenarios {
  with_square(() => check_all_or_nothing("map divide 1 1 3 3,6", reads: [
    "map areas", "map outline 1",
  ]))
}

test "whatever fails, both of two lines are drawn or neither" with scenarios {
  with_valley(() => check_all_or_nothing("map divide 1 1 5 and 4 8 10,70", reads: [
    "map neighbors 1", "map check",
  ]))
}

test "whatever fails, an enclave is made whole or not at all" with scenarios {
  with_valley(() => check_all_or_nothing("map enclose 1 60,60 90,60 90,90 60,90", reads: [
    "map outline 1", "map neighbors 3", "map check",
  ]))
}
