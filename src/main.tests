// These tests run the real main on a simulated machine.
import server/scenarios { CommandResult, check_all_or_nothing, run_command }

fn with_tool(scene: fn()) { scenarios.run(main, autostart: false, scene) }

// Starts with a square of size 100, whose markers 1 to 4 run counterclockwise from 0,0.
fn with_square(scene: fn()) {
  with_tool(() => {
    expect output("create 0,0 10,0 10,10 0,10") == "created area 1 with markers 1 to 4\n"
    scene()
  })
}

fn output(command: Str, input: Str = "") -> Text {
  result = run_command("map {command}", input)
  expect result.exit_code == 0 and result.stderr == ""
  result.stdout
}

fn expect_failure(command: Str, exit_code: u8, message: Str, input: Str = "") {
  before = scenarios.read_file_bytes("map/pages")
  expect run_command("map {command}", input)
    == CommandResult { exit_code, stderr: "boundary: {message}\n" }
  expect scenarios.read_file_bytes("map/pages") == before
  expect scenarios.read_file_bytes("map/journal") is none
}

fn expect_refusal(command: Str, reason: Str) { expect_failure(command, 1, "refused: {reason}") }

test "a new map has one area, whichever way its corners run" with scenarios {
  with_tool(() => {
    expect output("create -1,0 -1,3 2,0") == "created area 1 with markers 1 to 3\n"
    expect output("outline 1") == "marker 1 at -1,0\nmarker 3 at 2,0\nmarker 2 at -1,3\n"
    expect output("outline 0") == "marker 1 at -1,0\nmarker 2 at -1,3\nmarker 3 at 2,0\n"
    expect output("areas") == "area 1 size 4.5\ntotal size 4.5\n"
    expect_failure("outline 2", 1, "there's no area 2")
    expect_refusal("create 0,0 1,0 0,1", "map already has a map")
  })
}

test "corners can come from standard input" with scenarios {
  with_tool(() => {
    expect_failure("create", 2, "\"4;0\" isn't a point", input: "0,0 4;0 0,4")
    expect output("create", input: "0,0 4,0\n0,4\n") == "created area 1 with markers 1 to 3\n"
  })
}

test "a border that crosses itself makes no map" with scenarios {
  with_tool(() => {
    expect_refusal(
      "create 0,0 4,4 4,0 0,4",
      "the border from 4,0 to 0,4 would meet the one from 0,0 to 4,4",
    )
    expect_failure("areas", 2, "there's no map in map")
  })
}

test "a coordinate that doesn't fit is a usage error" with scenarios {
  with_tool(() => expect run_command("map create 0,0 1,0 0,2147483648").exit_code == 2)
}

test "a damaged page is reported" with scenarios {
  with_square(() => {
    var saved = scenarios.read_file_bytes("map/pages") else panic("the map was saved")
    saved[4096 + 12] ^= 1
    scenarios.write_file("map/pages", saved)
    expect_failure("outline 1", 3, "the map is damaged: page 1 fails its checksum")
  })
}

test "whatever fails, there's a whole new map or none" with scenarios {
  with_tool(() => check_all_or_nothing("map create 0,0 4,0 0,4", reads: ["map areas"]))
}
