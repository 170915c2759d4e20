// `insert`, `move` and `remove`.
import server/scenarios { check_all_or_nothing, run_command }
import ../main { with_tool }
import ./helpers { expect_failure, expect_refusal, output, state_of, with_square, with_valley }

test "markers go on a stretch of border, or bend it" with scenarios {
  with_square(() => {
    expect output("insert 1 2 5,0") == "inserted marker 5\n"
    expect output("areas") == "area 1 size 100\ntotal size 100\n"
    expect output("insert 1 4 -2,3 -2,7") == "inserted markers 6 to 7\n"
    expect output("areas") == "area 1 size 114\ntotal size 114\n"
    expect output("outline 1") == """
      marker 1 at 0,0
      marker 5 at 5,0
      marker 2 at 10,0
      marker 3 at 10,10
      marker 4 at 0,10
      marker 7 at -2,7
      marker 6 at -2,3

      """
  })
}

test "an insert needs a stretch, and a clear path" with scenarios {
  with_square(() => {
    expect_refusal("insert 1 3 5,5", "no stretch of border runs straight from marker 1 to marker 3")
    expect_refusal("insert 1 1 5,5", "no stretch of border runs straight from marker 1 to marker 1")
    expect_failure("insert 1 9 5,5", 1, "there's no marker 9")
    expect_refusal("insert 1 2 10,0", "two markers would be at 10,0")
    expect_refusal(
      "insert 1 2 5,10",
      "the border from 0,0 to 5,10 would meet the one from 10,10 to 0,10",
    )
    expect_refusal("insert 1 2 -5,15 15,15", "an area would be turned inside out")
    expect run_command("map insert 1 2").exit_code == 2
  })
}

test "a marker moves unless its borders would cross" with scenarios {
  with_square(() => {
    expect output("move 3 5,6") == "moved marker 3 from 10,10 to 5,6\n"
    expect output("move 3 5,6") == "moved marker 3 from 5,6 to 5,6\n"
    expect output("areas") == "area 1 size 55\ntotal size 55\n"
    expect_refusal(
      "move 3 5,-1",
      "the border from 5,-1 to 0,10 would meet the one from 0,0 to 10,0",
    )
    expect_refusal("move 3 0,0", "two markers would be at 0,0")
    expect_refusal("move 3 -1,-1", "an area would be turned inside out")
    expect_failure("move 0 1,1", 1, "there's no marker 0")
  })
}

test "a hole's border is bent and moved from either side" with scenarios {
  with_valley(() => {
    for index, route in ["5 6 30,30", "7 6 50,50", "7 8 30,55", "5 8 20,50"] {
      expect output("insert {route}") == "inserted marker {12 + index}\n"
    }

    _ = output("batch", input: "move 10 70,90\ninsert 1 2 50,-10\nmove 3 120,100")
    expect output("areas")
      == "area 1 size 10840\narea 2 size 550\narea 3 size 110\ntotal size 11500\n"
    expect output("neighbors 1") == """
      outside along markers 1 16 2 3 4 1
      area 2 along markers 5 15 8 14 7 13 6 12 5
      area 3 along markers 9 10 11 9

      """
    expect output("check") == "sound: 16 markers, 16 stretches, 3 areas\n"
  })
}

test "a border can't touch a hole or pass over one, even if nothing would cross" with scenarios {
  with_valley(() => {
    stranded = "would no longer be in its area's land"
    expect_refusal("move 3 10,10", "the hole at 70,70 {stranded}")
    expect_refusal("insert 2 3 60,60 60,90", "the hole at 70,70 {stranded}")
    expect_refusal("insert 6 7 95,60 70,95", "the hole at 70,70 {stranded}")
    expect_refusal("move 7 70,70", "two markers would be at 70,70")
    expect_refusal("move 9 90,90", "an area would be turned inside out")
    expect_refusal(
      "move 11 100,70",
      "the border from 70,80 to 100,70 would meet the one from 100,0 to 100,100",
    )

    // A town can't leave its own park behind, either.
    _ = output("enclose 2 37,57 39,57 39,59")
    expect_refusal("move 7 25,45", "the hole at 37,57 {stranded}")
  })
}

test "removing a marker straightens a border between areas, along the outside or around a hole"
    with scenarios {
  with_tool(() => {
    expect output("create 0,0 100,0 100,100 0,100") == "created area 1 with markers 1 to 4\n"
    between_areas = """
      insert 1 2 50,0
      divide 1 5 3 60,30 45,60
      remove 7
      outline 2
      neighbors 1
      areas
      """
    expect output("batch", input: between_areas) == """
      inserted marker 5
      divided area 1 (size 10000) into area 1 (size 6125) and area 2 (size 3875), adding markers 6 to 7
      removed marker 7 at 45,60
      marker 2 at 100,0
      marker 3 at 100,100
      marker 6 at 60,30
      marker 5 at 50,0
      outside along markers 3 4 1 5
      area 2 along markers 5 6 3
      area 1 size 7250
      area 2 size 2750
      total size 10000

      """

    expect_refusal(
      "remove 5",
      "3 stretches meet at marker 5, and it can only be removed where two do",
    )
    expect_failure("remove 7", 1, "there's no marker 7")
    expect_failure(
      "batch",
      1,
      "line 2: refused: 3 stretches meet at marker 3, and it can only be removed where two do",
      input: "remove 6\nremove 3\n",
    )

    expect output("remove 1") == "removed marker 1 at 0,0\n"
    after_a_join = """
      outline 1
      neighbors 0
      areas
      insert 2 3 100,50
      remove 8
      join 2 1
      insert 5 2 75,-10
      remove 5
      outline 2
      areas
      check
      """
    expect output("batch", input: after_a_join) == """
      marker 3 at 100,100
      marker 4 at 0,100
      marker 5 at 50,0
      marker 6 at 60,30
      area 1 along markers 5 4 3
      area 2 along markers 3 2 5
      area 1 size 4750
      area 2 size 2750
      total size 7500
      inserted marker 8
      removed marker 8 at 100,50
      joined area 2 (size 2750) and area 1 (size 4750) into area 2 (size 7500)
      inserted marker 9
      removed marker 5 at 50,0
      marker 2 at 100,0
      marker 3 at 100,100
      marker 4 at 0,100
      marker 9 at 75,-10
      area 2 size 6750
      total size 6750
      sound: 4 markers, 4 stretches, 1 area

      """

    around_a_hole = """
      enclose 2 70,20 90,20 90,40 80,35 70,40
      enclose 2 70,70 80,70 80,81
      remove 13
      areas
      remove 10
      outline 2
      neighbors 3
      areas
      check
      """
    expect output("batch", input: around_a_hole) == """
      divided area 2 (size 6750) into area 2 (size 6400) and area 3 (size 350), adding markers 10 to 14
      divided area 2 (size 6400) into area 2 (size 6345) and area 4 (size 55), adding markers 15 to 17
      removed marker 13 at 80,35
      area 2 size 6295
      area 3 size 400
      area 4 size 55
      total size 6750
      removed marker 10 at 70,20
      marker 2 at 100,0
      marker 3 at 100,100
      marker 4 at 0,100
      marker 9 at 75,-10
      hole
      marker 11 at 90,20
      marker 14 at 70,40
      marker 12 at 90,40
      hole
      marker 15 at 70,70
      marker 17 at 80,81
      marker 16 at 80,70
      area 2 along markers 11 12 14 11
      area 2 size 6495
      area 3 size 200
      area 4 size 55
      total size 6750
      sound: 10 markers, 10 stretches, 3 areas

      """
  })
}

test "removing undoes inserting, and retires the number" with scenarios {
  with_valley(() => {
    valley = state_of("map")
    for index, route in ["1 2 50,0", "1 4 -5,50", "5 6 30,30", "10 9 72,75"] {
      expect output("insert {route}") == "inserted marker {12 + index}\n"
      _ = output("remove {12 + index}")
      expect state_of("map") == valley
    }
  })
}

test "remove takes the number of one marker" with scenarios {
  with_square(() => {
    for id in [0, 5, 4294967295] { expect_failure("remove {id}", 1, "there's no marker {id}") }
    for rest in ["", "1 2", "1 0,0", "0,0", "one", "-1", "4294967296"] {
      expect run_command("map remove {rest}").exit_code == 2
      expect run_command("map batch", "remove {rest}").exit_code == 2
    }

    expect run_command("--help").stdout.contains("remove MARKER")
  })
}

test "a removal leaves three corners on both sides" with scenarios {
  with_valley(() => {
    expect_refusal("remove 9", "an area needs at least three corners")
    _ = output("divide 2 5 7")
    expect_refusal("remove 6", "an area needs at least three corners")
  })
}

test "a removal can't make a border cross, touch or turn inside out" with scenarios {
  (notch, reason) = each(
    ("7,5", "the border from 0,0 to 10,10 would meet the one from 0,10 to 7,5"),
    ("5,5", "the border from 0,0 to 10,10 would meet the one from 0,10 to 5,5"),
  )

  with_square(() => {
    _ = output("insert 4 1 {notch} 0,2")
    expect_refusal("remove 2", reason)
  })

  with_square(() => {
    _ = output("move 4 7,3")
    expect_refusal("remove 2", "an area would be turned inside out")
  })

  // The new stretch would lie along one that's there, though neither side has it.
  with_square(() => {
    _ = output("divide 1 1 3")
    _ = output("divide 2 1 3 7,3")
    expect_refusal("remove 2", "an area would be turned inside out")
  })
}

test "a removal can't touch a hole or pass over one" with scenarios {
  with_valley(() => {
    stranded = "would no longer be in its area's land"
    expect_refusal(
      "remove 1",
      "the border from 0,100 to 100,0 would meet the one from 20,60 to 40,60",
    )
    _ = output("move 7 35,55")
    expect_refusal("remove 3", "the hole at 70,70 {stranded}")

    // A town can't leave its own park behind, or take in a village that lies in its bay.
    _ = output("enclose 2 36,41 38,41 38,43")
    expect_refusal("remove 6", "the hole at 36,41 {stranded}")
    _ = output("batch", input: "insert 5 8 30,50\nenclose 1 22,49 24,49 22,51")
    expect_refusal("remove 15", "the hole at 22,49 {stranded}")
  })
}

test "whatever fails, an insert or a move is whole or absent" with scenarios {
  command = each("insert 1 2 3,-1 6,-1", "move 3 12,12")
  with_square(() => check_all_or_nothing("map {command}", reads: [
    "map outline 1", "map outline 0",
  ]))
}

// Corners that run west from x = `count`, at about this height.
fn zigzag(count: Int, height: Int) -> Text {
  List.filled_by(count, i => "{count - i},{height + i % 2}").join(" ")
}

// 400 bends leave a table with a page that it hasn't reached yet, in the middle of the file.
test "whatever fails, an edit that needs new pages is whole or absent" with scenarios {
  with_square(() => {
    if each(false, true) { _ = output("insert 3 4 {zigzag(400, 20)}") }
    check_all_or_nothing("map insert 2 1 {zigzag(200, -2000)}", reads: ["map areas", "map check"])
  })
}

test "whatever fails, a hole is bent or left as it was" with scenarios {
  with_valley(() => check_all_or_nothing("map insert 9 10 65,75", reads: [
    "map outline 1", "map check",
  ]))
}

test "whatever fails, a marker is removed or left in place" with scenarios {
  with_valley(() => check_all_or_nothing("map remove 5", reads: ["map outline 1", "map check"]))
}
