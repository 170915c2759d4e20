// boundary MAP COMMAND
//
// Each run opens the map, does its work, commits if it edits, and only then prints.
import cli
import io
import system
import ./commands { Command }
import ./edits
import ./geometry { Point }
import ./layout
import ./outlines
import ./pager
import ./pages
import ./rings
import ./store { Store }

// Keeps a map of areas that share their borders, in the folder MAP. A point is written X,Y.
data Options { map: cli.File, command: Command }

Options is cli.Cli { map as "MAP", command as "COMMAND" }

// Its position is the exit code.
type Status = done | refused | bad_usage | damaged | file_error | output_lost

data BadInput { message: Text }

fn report(status: Status, message: Str) -> u8 {
  io.report(u8(Int(status)), "boundary: {system.unquoted_line(message)}")
}

fn read_corners() -> List<Point> {
  io.read_stdin().utf8_lossy().words().map(word => {
    Point.read(word) else fail BadInput { message: "\"{word}\" isn't a point" }
  })
}

fn commit(take store: Store) {
  if store.commit() is :only_in_journal(cause) {
    _ = report(:done, "saved in the journal, which the next edit will apply: {cause}")
  }
}

// The border is checked first, so that a bad one doesn't leave a folder behind.
fn create(folder: Path, corners: [Point]) -> Text {
  border = outlines.enclose(if corners.is_empty() { read_corners() } else { copy corners })
  var store = Store.create(folder)
  output = commands.create(edit store, border)
  commit(take store)
  output
}

fn run(folder: Path, command: Command) -> Text {
  if command is :create(corners) { return create(folder, corners) }

  access = commands.access(command)
  var store = Store.open(folder, access)
  output = commands.run(edit store, command)
  if access is :read_write { commit(take store) }
  output
}

fn main() -> u8 {
  options = cli.read<Options>("boundary") catch e { return cli.report(e) }
  output = run(options.map.path(), options.command) catch e {
    return match e {
      outlines.Flaw(flaw) => report(:refused, "refused: {flaw}")
      edits.Refusal(refusal) => report(:refused, "refused: {refusal}")
      rings.Unknown(unknown) => report(:refused, "{unknown}")
      layout.Full(full) =>
        report(:refused, "refused: the map has no room for more {full.table.name}")
      store.OpenError(:map_exists) =>
        report(:refused, "refused: {options.map.text()} already has a map")
      store.OpenError(:no_map) => report(:bad_usage, "there's no map in {options.map.text()}")
      BadInput(bad) => report(:bad_usage, bad.message)
      pages.Damaged(damage) => report(:damaged, "{damage}")
      pager.NotSaved(failure) =>
        report(:file_error, "the edit may not have been saved: {failure.cause}")
      io.Error(cause) => report(:file_error, "{cause}")
    }
  }

  io.with_stdout(add => add(output)) catch e {
    return report(:output_lost, "the command was done, but its output was lost: {e}")
  }

  0
}
