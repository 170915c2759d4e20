// What the scenes share. Each scene runs the real main on a simulated machine, with its map in the
// folder `map`.
import file_details
import sim
import server/scenarios { CommandResult, run_command }
import ../main { with_tool }

pub fn output(command: Str, input: Str = "") -> Text {
  result = run_command("map {command}", input)
  expect result.exit_code == 0 and result.stderr == ""
  result.stdout
}

pub fn expect_failure(command: Str, exit_code: u8, message: Str, input: Str = "") {
  before = scenarios.read_file_bytes("map/pages")
  expect run_command("map {command}", input)
    == CommandResult { exit_code, stderr: "boundary: {message}\n" }
  expect scenarios.read_file_bytes("map/pages") == before
  expect scenarios.read_file_bytes("map/journal") is none
}

pub fn expect_refusal(command: Str, reason: Str) { expect_failure(command, 1, "refused: {reason}") }

// What's printed about the map in this folder.
pub fn state_of(folder: Str) -> CommandResult {
  run_command("{folder} batch", "check\nareas\noutline 1\n")
}

// Starts with a square of size 100, whose markers 1 to 4 run counterclockwise from 0,0.
pub fn with_square(scene: fn()) {
  with_tool(() => {
    expect output("create 0,0 10,0 10,10 0,10") == "created area 1 with markers 1 to 4\n"
    scene()
  })
}

// Area 2 is a lens in the middle of the square, between area 3 to its south and area 1.
pub fn with_lens(scene: fn()) {
  with_square(() => {
    _ = output("divide 1 1 3 3,3 5,7 7,7")
    _ = output("divide 2 5 7 7,3")
    scene()
  })
}

// A square of size 10000, with a square town and a triangular one.
pub fn with_valley(scene: fn()) {
  with_tool(() => {
    expect output("create 0,0 100,0 100,100 0,100") == "created area 1 with markers 1 to 4\n"
    expect output("batch", input: "enclose 1 20,40 40,40 40,60 20,60\nenclose 1 70,70 70,80 81,70")
      == """
        divided area 1 (size 10000) into area 1 (size 9600) and area 2 (size 400), adding markers 5 to 8
        divided area 1 (size 9600) into area 1 (size 9545) and area 3 (size 55), adding markers 9 to 11

        """
    scene()
  })
}

// Starts with 1,003 markers, of which 10 and 349 are at nearly the same place in their pages.
pub fn with_ridge(scene: fn()) {
  with_tool(() => {
    north = List.filled_by(1001, i => "{10 * (1000 - i)},1000").join("\n")
    expect output("create", input: "0,0 10000,0\n{north}")
      == "created area 1 with markers 1 to 1003\n"
    scene()
  })
}

// A triangle that fills half of the plane, whose markers 1 to 3 run clockwise from the southwest.
pub fn with_half_plane(scene: fn()) {
  with_tool(() => {
    expect output("create -2147483648,-2147483648 -2147483648,2147483647 2147483647,-2147483648")
      == "created area 1 with markers 1 to 3\n"
    scene()
  })
}

pub fn saved_pages() -> List<u8> {
  scenarios.read_file_bytes("map/pages") else panic("the map was saved")
}

// Puts one page back as it was in an earlier copy of the file.
pub fn put_back(page: Int, earlier: [u8]) {
  var saved = saved_pages()
  saved[page * 4096..][..4096].copy_from(earlier[page * 4096..][..4096])
  scenarios.write_file("map/pages", saved)
}

pub fn change_byte(at: Int) {
  var saved = saved_pages()
  saved[at] ^= 1
  scenarios.write_file("map/pages", saved)
}

// Runs an edit that can't write the pages, and returns the journal that it leaves.
pub fn edit_only_journal(command: Str) -> List<u8> {
  file_details.chmod("map/pages", 0o444)
  result = run_command("map {command}")
  file_details.chmod("map/pages", 0o644)
  expect result.exit_code == 0 and result.stderr.contains("saved in the journal")
  scenarios.read_file_bytes("map/journal") else panic("it was left")
}

// Raises marker 10, and returns the pages of a copy in which marker 349 was raised instead.
pub fn part_from_copy() -> List<u8> {
  start = saved_pages()
  _ = output("move 349 6540,1500")
  of_copy = saved_pages()
  scenarios.write_file("map/pages", start)
  _ = output("move 10 9930,1500")
  of_copy
}

const most_operations = 90

// Pauses a command before each of its file operations in turn, and calls `meddle`. In the last
// turn the command ends first, so no operation is left out, and the second result is none.
pub fn run_with_meddling<T>(arguments: Str, meddle: concurrent fn() -> T) -> (CommandResult, T?) {
  operation = each(1..=most_operations)
  (result, meddled) =
    sim.pause_at_file_operation(operation, 1m, () => run_command(arguments), _ => meddle())
  if operation == most_operations { expect meddled is none }
  (result, meddled)
}
