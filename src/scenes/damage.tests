// A page that has changed, or that an edit failed to reach, is reported.
import server/scenarios
import ../main { with_tool }
import ./helpers { expect_failure, output, put_back, saved_pages, with_square }

test "a damaged page is reported" with scenarios {
  with_square(() => {
    var saved = saved_pages()
    saved[4096 + 12] ^= 1
    scenarios.write_file("map/pages", saved)
    expect_failure("outline 1", 3, "the map is damaged: page 1 fails its checksum")
  })
}

test "a page that was left as it was before an edit is reported" with scenarios {
  with_square(() => {
    earlier = saved_pages()
    _ = output("batch", input: "move 3 20,20\ndivide 1 1 3\n")
    put_back(1, earlier)
    expect_failure(
      each("areas", "check", "outline 2", "move 3 15,15", "join 1 2"),
      3,
      "the map is damaged: page 1 and the header weren't saved together",
    )
  })
}

test "a file that isn't a map at all is damage" with scenarios {
  with_tool(() => {
    scenarios.write_file("map/pages", "not a map\n")
    expect_failure("areas", 3, "the map is damaged: page 0 is missing")
  })
}
