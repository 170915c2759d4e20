// The commands, and what each does to an open map.
import cli
import ./audit
import ./creating
import ./dividing
import ./geometry { Point }
import ./joining
import ./map_files { Access }
import ./outlines
import ./pager
import ./records { AreaId, MarkerId }
import ./redrawing
import ./reports
import ./store { Store, keeps_links }

pub type Command =
  // start a map with one area, from these corners or standard input's
  | create(corners: List<Point>)
  | insert(from: MarkerId, to: MarkerId, points: Points)  // add markers between two adjacent ones
  | move(marker: MarkerId, point: Point)  // move a marker
  | remove(marker: MarkerId)  // take out a marker where two stretches meet
  // divide an area along a line, or two with `and FROM TO [BENDS...]`
  | divide(area: AreaId, from: MarkerId, to: MarkerId, bends: Words)
  | enclose(area: AreaId, corners: List<Point>)  // make an enclave of the land inside a ring
  | join(kept: AreaId, absorbed: AreaId)  // remove every line between two areas
  | batch  // run standard input's commands, one to a line, as a single step
  | outline(area: AreaId)  // list an area's markers, counterclockwise, and then its holes
  | neighbors(area: AreaId)  // list who shares each part of an area's border
  | areas  // list every area and its size
  | check  // check every record, link and hole, and that no borders cross

type Points = List<Point> where it.size > 0

// What follows the ends of the first dividing line.
type Words = List<Word>
  where split_lines(it) is not none, "must be points X,Y, and then perhaps `and FROM TO [X,Y ...]`"

type Word = bend(Point) | separator | end(MarkerId)

Word is Shown {
  fn text(self) -> Text {
    match self {
      :bend(point) => "{point}"
      :separator => "and"
      :end(marker) => "{marker}"
    }
  }
}

Word is FromText {
  misfit = "must be X,Y, with whole numbers from -2147483648 to 2147483647"

  fn read(text: Str) -> Word? {
    if text == "and" { return :separator }
    if Point.read(text) is some(point) { return :bend(point) }
    :end(MarkerId(try u32.of(try text.to_int())))
  }
}

// Returns the first line's bends and any second line, or none if the words aren't in that form.
fn split_lines(words: [Word]) -> (List<Point>, dividing.Route?)? {
  at = words.find(:separator) else return (try bends_of(words), none)
  [:end(from), :end(to), ..] = words[at + 1..] else return none
  (try bends_of(words[..at]), dividing.Route { from, to, bends: try bends_of(words[at + 3..]) })
}

fn bends_of(words: [Word]) -> List<Point>? {
  bends = words.filter_map(word => if word is :bend(point) { some(point) } else { none })
  if bends.size == words.size { bends } else { none }
}

pub Command is cli.Cli

pub table access(command: Command) -> Access {
  :create(_) or :insert(_, _, _) or :move(_, _) or :remove(_)    => :read_write
  :divide(_, _, _, _) or :enclose(_, _) or :join(_, _) or :batch => :read_write
  :outline(_) or :neighbors(_) or :areas or :check               => :read_only
}

// Returns the lines to print, as `run` does.
pub fn create(edit store: Store, border: outlines.Border) -> Text {
  claim if succeeds { keeps_links(old store, store) }

  created = creating.create(edit store, border)
  "created area {created.area} with {reports.markers_text(created.markers)}\n"
}

// Returns the lines to print.
pub fn run(edit store: Store, command: Command) -> Text {
  claim if succeeds { keeps_links(old store, store) }

  // A command that isn't committed has nothing to lose.
  claim if access(command) is :read_only { pager.Pager.write never called }

  match command {
    :create(_) | :batch => panic("main runs this command itself")
    :insert(from, to, points) => {
      "inserted {reports.markers_text(redrawing.insert(edit store, from, to, points))}\n"
    }
    :move(marker, point) => {
      "moved marker {marker} from {redrawing.move(edit store, marker, point)} to {point}\n"
    }
    :remove(marker) => "removed marker {marker} at {redrawing.remove(edit store, marker)}\n"
    :divide(area, from, to, words) => {
      (bends, second) = split_lines(words) else panic("Words are in that form")
      reports.division(match second {
        none => dividing.divide(edit store, area, from, to, bends)
        some(route) =>
          dividing.divide_twice(edit store, area, dividing.Route { from, to, bends }, route)
      })
    }
    :enclose(area, corners) => reports.division(dividing.enclose(edit store, area, corners))
    :join(kept, absorbed) => reports.union(joining.join(edit store, kept, absorbed))
    :neighbors(area) => reports.neighbors(edit store, area)
    :outline(area) => reports.outline(edit store, area)
    :areas => reports.areas(edit store)
    :check => reports.counts(audit.check(edit store))
  }
}
