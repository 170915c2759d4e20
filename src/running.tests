// Runs commands without main, on whichever fake disk the test has.
import cli
import ./commands { Command }
import ./helpers { points }
import ./outlines
import ./store { Store }

pub fn create_in(folder: Path, corners: Str) {
  var store = Store.create(folder)
  _ = commands.create(edit store, outlines.Border.new(points(corners)))
  _ = store.commit()
}

pub fn run_line(edit store: Store, line: Str) -> Text {
  commands.run(edit store, cli.parse<Command>("test", line.words().list()))
}

// Makes an edit to the map in the folder `map`, or fails as the edit does.
pub fn save_edit(line: Str) {
  var store = Store.open("map", :read_write)
  _ = run_line(edit store, line)
  expect store.commit() is :in_pages
}
