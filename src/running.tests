// Runs commands without main, on whichever fake disk the test has.
import cli
import ./commands { Command }
import ./edits
import ./helpers { points }
import ./outlines
import ./rings
import ./store { Store }

pub fn create_in(folder: Path, corners: Str) {
  var store = Store.create(folder)
  _ = commands.create(edit store, outlines.enclose(points(corners)))
  _ = store.commit()
}

pub fn run_line(edit store: Store, line: Str) -> Text {
  commands.run(edit store, cli.parse<Command>("test", line.words().list()))
}

pub fn is_accepted(line: Str) -> Bool {
  var store = Store.open("map", :read_write)
  _ = run_line(edit store, line) catch e {
    expect e is outlines.Flaw(_) | edits.Refusal(_) | rings.Unknown(_)
    return false
  }

  expect store.commit() is :in_pages
  true
}
