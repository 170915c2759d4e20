// `join`.
import server/scenarios { check_all_or_nothing }
import ./helpers { expect_failure, expect_refusal, output, with_lens, with_square, with_valley }

test "joining undoes dividing, and retires the numbers" with scenarios {
  with_square(() => {
    square = output("outline 1")
    _ = output("divide 1 1 3 3,6 4,6")
    expect output("join 2 1")
      == "joined area 2 (size 63) and area 1 (size 37) into area 2 (size 100)\n"
    expect output("outline 2") == square
    expect_failure("outline 1", 1, "there's no area 1")
    expect_failure("move 5 1,1", 1, "there's no marker 5")
    expect output("divide 2 2 4 5,5").ends_with("and area 3 (size 50), adding marker 7\n")
  })
}

test "only neighbors join, and never if they also touch at a marker" with scenarios {
  with_lens(() => {
    expect_refusal("join 1 1", "areas 1 and 1 have no line between them")
    expect_refusal("join 1 0", "area 0 is the outside, which can't be divided or joined")
    expect_failure("join 1 4", 1, "there's no area 4")

    // Area 1 now only touches the lens at marker 5.
    _ = output("divide 1 5 4")
    expect_refusal("join 1 2", "areas 1 and 2 have no line between them")

    // Areas 3 and 4 have one line between them, but would close around the lens at marker 5.
    expect_refusal("join 3 4", "the joined area would surround another, and touch itself at 3,3")
  })
}

test "what two joined areas surround becomes a hole" with scenarios {
  with_lens(() => {
    (kept, absorbed) = each((1, 3), (3, 1))
    expect output("join {kept} {absorbed}").ends_with("into area {kept} (size 88)\n")
    expect output("neighbors {kept}")
      == "outside along markers 1 2 3 4 1\narea 2 along markers 5 6 7 8 5\n"
    expect output("check") == "sound: 8 markers, 8 stretches, 2 areas\n"
  })
}

test "an enclave that's joined loses its whole ring, and its holes stay" with scenarios {
  with_valley(() => {
    valley = output("outline 1")
    _ = output("enclose 1 60,60 90,60 90,90 60,90")
    (kept, absorbed) = each((1, 4), (4, 1))
    expect output("join {kept} {absorbed}").ends_with("into area {kept} (size 9545)\n")
    expect output("outline {kept}") == valley
    expect output("check") == "sound: 11 markers, 11 stretches, 3 areas\n"
  })
}

test "joining the middle of an enclave leaves two holes" with scenarios {
  with_valley(() => {
    _ = output(
      "batch",
      input: "insert 5 6 25,40 35,40\ninsert 7 8 35,60 25,60\ndivide 2 15 12\ndivide 2 14 13",
    )
    expect output("join 1 5")
      == "joined area 1 (size 9545) and area 5 (size 200) into area 1 (size 9745)\n"
    expect output("neighbors 1") == """
      outside along markers 1 2 3 4 1
      area 2 along markers 6 13 14 7 6
      area 3 along markers 9 10 11 9
      area 4 along markers 5 8 15 12 5

      """
  })
}

test "whatever fails, two areas are joined or left apart" with scenarios {
  (command, reader) = each(("join 1 2", 3), ("join 1 3", 2))
  with_lens(() => check_all_or_nothing("map {command}", reads: [
    "map areas",
    "map neighbors {reader}",
  ]))
}
