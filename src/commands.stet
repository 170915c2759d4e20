// The commands, and what each does to an open map.
import cli
import ./audit
import ./edits
import ./geometry { Point }
import ./outlines
import ./pager { Access }
import ./records { AreaId, MarkerId }
import ./reports
import ./store { Store, keeps_links }

pub type Command =
  // start a map with one area, from these corners or standard input's
  | create(corners: List<Point>)
  | insert(from: MarkerId, to: MarkerId, points: Points)  // add markers between two adjacent ones
  | move(marker: MarkerId, point: Point)                  // move a marker
  // divide an area along a line between two of its markers
  | divide(area: AreaId, from: MarkerId, to: MarkerId, bends: List<Point>)
  | enclose(area: AreaId, corners: List<Point>)  // make an enclave of the land inside a ring
  | join(kept: AreaId, absorbed: AreaId)  // remove every line between two areas
  | batch  // run standard input's commands, one to a line, as a single step
  | outline(area: AreaId)  // list an area's markers, counterclockwise, and then its holes
  | neighbors(area: AreaId)  // list who shares each part of an area's border
  | areas  // list every area and its size
  | check  // check every record and link, that no borders cross, and where each hole lies

type Points = List<Point> where it.size > 0

pub Command is cli.Cli

pub table access(command: Command) -> Access {
  :create(_) or :insert(_, _, _) or :move(_, _) or :batch => :read_write
  :divide(_, _, _, _) or :enclose(_, _) or :join(_, _)    => :read_write
  :outline(_) or :neighbors(_) or :areas or :check        => :read_only
}

// Returns the lines to print, as `run` does.
pub fn create(edit store: Store, border: outlines.Border) -> Text {
  claim if succeeds { keeps_links(old store, store) }

  created = edits.create(edit store, border)
  "created area {created.area} with {reports.markers_text(created.markers)}\n"
}

// Returns the lines to print.
pub fn run(edit store: Store, command: Command) -> Text {
  claim if succeeds { keeps_links(old store, store) }

  // A command that isn't committed has nothing to lose.
  claim if access(command) is :read_only { pager.Pager.write never called }

  match command {
    :create(_) | :batch => panic("main runs this command itself")
    :insert(from, to, points) => {
      "inserted {reports.markers_text(edits.insert(edit store, from, to, points))}\n"
    }
    :move(marker, point) => {
      "moved marker {marker} from {edits.move(edit store, marker, point)} to {point}\n"
    }
    :divide(area, from, to, bends) =>
      reports.division(edits.divide(edit store, area, from, to, bends))
    :enclose(area, corners) => reports.division(edits.enclose(edit store, area, corners))
    :join(kept, absorbed) => reports.union(edits.join(edit store, kept, absorbed))
    :neighbors(area) => reports.neighbors(edit store, area)
    :outline(area) => reports.outline(edit store, area)
    :areas => reports.areas(edit store)
    :check => reports.counts(audit.check(edit store))
  }
}
