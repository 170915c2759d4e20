// How main reads its arguments and its input. The folder scenes/ has the other tests that run it.
import server/scenarios { run_command }
import ./scenes/helpers { expect_failure, output }

pub fn with_tool(scene: fn()) { scenarios.run(main, autostart: false, scene) }

test "one byte-order mark is skipped at the very start of the input, and nowhere else"
    with scenarios {
  with_tool(() => {
    mark = "\u{feff}"
    for (input, word) in [
      ("0,0 {mark}40,0 40,30 0,30\n", "40,0"),
      ("0,0\n{mark}40,0 40,30 0,30\n", "40,0"),
      (" {mark}0,0 40,0 40,30\n", "0,0"),
      ("{mark}{mark}0,0 40,0 40,30\n", "0,0"),
    ] {
      expect_failure("create", 2, "\"{mark}{word}\" isn't a point", input)
    }

    expect run_command("map create {mark}0,0 40,0 40,30").exit_code == 2
    expect_failure("create", 1, "refused: an area needs at least three corners", input: mark)
    expect_failure(
      "create",
      1,
      "refused: the border from 40,0 to 0,30 would meet the one from 0,0 to 40,30",
      input: "{mark}0,0 40,30 40,0 0,30\n",
    )

    expect output("create", input: "{mark}{each("", "\n")}0,0 40,0\r\n40,30 0,30\r\n")
      == "created area 1 with markers 1 to 4\n"
    expect output("batch", input: "{mark}outline 1\nareas\nmove 3 40,35") == """
      marker 1 at 0,0
      marker 2 at 40,0
      marker 3 at 40,30
      marker 4 at 0,30
      area 1 size 1200
      total size 1200
      moved marker 3 from 40,30 to 40,35

      """
    expect output("batch", input: "areas\ncheck\n")
      == "area 1 size 1300\ntotal size 1300\nsound: 4 markers, 4 stretches, 1 area\n"
    for input in ["{mark}{mark}areas", "areas\n{mark}areas"] {
      expect run_command("map batch", input).exit_code == 2
    }
  })
}

test "a coordinate that doesn't fit is a usage error" with scenarios {
  with_tool(() => expect run_command("map create 0,0 1,0 0,2147483648").exit_code == 2)
}
