// boundary MAP COMMAND
//
// Each run opens the map, does its work, commits if it edits, and only then prints.
import cli
import io
import system
import ./batch
import ./commands { Command }
import ./edits
import ./geometry { Point }
import ./layout
import ./map_files { Access }
import ./outlines
import ./pager
import ./pages
import ./rings
import ./store { Store }

// Only a commit changes a map's files, so the journal covers every edit, even one that's added
// later.
claim never uses files except [
  files.read,
  io.make_folders,
  io.Folder.open_to_edit,
  io.Folder.lock,
  map_files.MapFiles.commit,
]

// Only the commands change records, so their claims cover every edit too.
claim never uses pager.Pager.write except [commands.create, commands.run, Store.commit]
claim never uses pager.Pager.update_index except [Store.commit]

// Keeps a map of areas that share their borders, in the folder MAP. A point is written X,Y.
data Options { map: cli.File, command: Command }

Options is cli.Cli { map as "MAP", command as "COMMAND" }

// Its position is the exit code.
type Status = done | refused | bad_usage | damaged | file_error | output_lost

data BadPoint { word: Text }

fn report(status: Status, message: Str) -> u8 {
  io.report(u8(Int(status)), "boundary: {system.unquoted_line(message)}")
}

// Some editors start a file with one. `create` and `batch` skip it there, and nowhere else.
fn skip_byte_order_mark(input: Str) -> Str { input.trim_prefix("\u{feff}") }

fn read_corners() -> List<Point> {
  input = io.read_stdin().utf8_lossy()
  skip_byte_order_mark(input).words().map(word => { Point.read(word) else fail BadPoint { word } })
}

fn commit(take store: Store) {
  if store.commit() is :only_in_journal(cause) {
    _ = report(:done, "saved in the journal, which the next edit will apply: {cause}")
  }
}

// The border is checked first, so that a bad one doesn't leave a folder behind.
fn create(folder: Path, corners: [Point]) -> Text {
  border = outlines.Border.new(if corners.is_empty() { read_corners() } else { copy corners })
  var store = Store.create(folder)
  output = commands.create(edit store, border)
  commit(take store)
  output
}

// Reads all of its input before it opens the map, so that a slow writer holds nobody up.
fn run_batch(folder: Path, edit line_number: Int?) -> Text {
  entries = batch.parse(skip_byte_order_mark(io.read_stdin().utf8_lossy()))
  is_edit = entries.any(entry => commands.access(entry.command) is :read_write)
  transact(folder, if is_edit { :read_write } else { :read_only }, (edit store) => {
    var output = ""
    for entry in entries {
      line_number = entry.line_number
      output.add(commands.run(edit store, entry.command))
    }

    line_number = none
    output
  })
}

// If `work` fails, nothing that it changed is saved.
fn transact<E>(folder: Path, access: Access, work: fn(edit Store) -> Text fails E) -> Text {
  var store = Store.open(folder, access)
  output = work(edit store)
  if access is :read_write { commit(take store) }
  output
}

// If it fails in a batch's line, it leaves that line's number in `line_number`.
fn run(folder: Path, command: Command, edit line_number: Int?) -> Text {
  // Rule 5: an edit is in the journal before it's reported.
  claim if succeeds {
    after commands.create(_, _) returned _ { io.Folder.rename returned _ }
  }

  claim if succeeds {
    after commands.run(_, done) returned _ {
      commands.access(done) is :read_only or io.Folder.rename returned _
    }
  }

  // It's saved in one step, once all of it has succeeded.
  claim before Store.commit(_) { commands.run never failed and commands.create never failed }
  claim Store.commit.calls.size <= 1
  claim before commands.run(_, _) { Store.commit never called }

  match command {
    :create(corners) => create(folder, corners)
    :batch => run_batch(folder, edit line_number)
    else =>
      transact(folder, commands.access(command), (edit store) => commands.run(edit store, command))
  }
}

fn main() -> u8 {
  options = cli.read<Options>("boundary") catch e { return cli.report(e) }
  var line_number: Int? = none
  output = run(options.map.path(), options.command, edit line_number) catch e {
    (status, message): (Status, Text) = match e {
      outlines.Flaw(flaw) => (:refused, "refused: {flaw}")
      edits.Refusal(refusal) => (:refused, "refused: {refusal}")
      rings.Unknown(unknown) => (:refused, "{unknown}")
      layout.Full(full) => (:refused, "refused: the map has no room for more {full.table.name}")
      store.OpenError(:map_exists) => (:refused, "refused: {options.map.text()} already has a map")
      store.OpenError(:no_map) => (:bad_usage, "there's no map in {options.map.text()}")
      BadPoint(bad) => (:bad_usage, "\"{bad.word}\" isn't a point")
      batch.BadLine(bad) => (:bad_usage, "line {bad.line_number}: {bad.reason}")
      pages.Damaged(damage) => (:damaged, "{damage}")
      map_files.NotSaved(failure) =>
        (:file_error, "the edit may not have been saved: {failure.cause}")
      io.Error(cause) => (:file_error, "{cause}")
    }

    return report(
      status,
      if line_number is some(number) { "line {number}: {message}" } else { message },
    )
  }

  io.with_stdout(add => add(output)) catch e {
    return report(:output_lost, "the command was done, but its output was lost: {e}")
  }

  0
}
