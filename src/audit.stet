// Checks a whole map. An edit only looks at the areas that it changes, and this takes nothing on
// trust from that: it follows every link, and looks for a crossing among all the stretches at once.
import ./geometry { Point, Segment }
import ./outlines
import ./pages { Damaged }
import ./records { AreaId, EdgeId, MarkerId, outside }
import ./rings { Ring }
import ./shapes { Loop }
import ./store { Store }
import ./sweep

pub data Counts { markers: Int, stretches: Int, areas: Int }

pub fn check(edit store: Store) -> Counts {
  store.check_pages()
  areas = rings.area_ids(edit store)
  var stretches = List<Segment>(), walked = 0, holed = Map<AreaId, List<Loop>>()
  for area in [outside] + areas {
    border = check_area(edit store, area, edit stretches)
    walked += border.sum(ring => ring.steps.size)
    if border.size > 1 { holed[area] = rings.loops(border) }
  }

  // Slots 0 and 1 are never used.
  if walked + 2 * store.count_free_stretches() + 2 != store.slot_count(:edges)
      or walked != 2 * stretches.size {
    fail Damaged { detail: "some edges belong to no area" }
  }

  markers = check_markers(edit store, walked)
  if sweep.find_crossing(stretches) is some(crossing) {
    fail Damaged { detail: "the border from {crossing.first} meets the one from {crossing.second}" }
  }

  store.check_holes(holed.values().sum(loops => loops.size - 1))
  for area, loops in holed { check_holes(area, loops) }
  Counts { markers, stretches: stretches.size, areas: areas.size }
}

// Returns the area's rings. Of a stretch's two edges, the lower adds it to the list.
fn check_area(edit store: Store, area: AreaId, edit stretches: List<Segment>) -> List<Ring> {
  border = rings.of_area(edit store, area) catch rings.Unknown(_) {
    fail Damaged { detail: "area {area} is missing" }
  }

  // The size isn't needed, but measuring fails if a loop is inside out or the area has no land.
  _ = rings.doubled_size(border)
  if outlines.repeated_corner(border.flat_map(ring => ring.outline), 0) is some(point) {
    fail Damaged { detail: "the border of area {area} passes {point} twice" }
  }

  for ring in border {
    for index, step in ring.steps {
      if step.edge < step.edge.twin() { stretches.push(outlines.side(ring.outline, index)) }
    }
  }

  border
}

// No side of a hole passes below its westmost corner, so the sides that do are those of the other
// loops. If that's an odd number for every hole, each is inside the outer loop and no other.
fn check_holes(area: AreaId, loops: [Loop]) {
  if area == outside { fail Damaged { detail: "the outside has a hole" } }
  corners = loops[1..].map(hole => {
    hole.outline.min_by(corner => corner.rank()) else panic("a loop has a corner")
  })

  counts = sweep.count_below(loops.flat_map(each => outlines.sides(each.outline)), corners)
    else panic("the whole map has no crossing")
  if counts.find_where(count => count % 2 == 0) is some(index) {
    fail Damaged { detail: "the hole at {corners[index]} isn't in the land of area {area}" }
  }
}

// Returns how many markers there are.
fn check_markers(edit store: Store, edge_count: Int) -> Int {
  var points = List<Point>(), leaving = 0
  for slot in 1..store.slot_count(:markers) {
    marker = store.find_marker(MarkerId(slot)) else continue
    points.push(marker.point)
    leaving += rings.edges_from(edit store, MarkerId(slot)).size
  }

  if leaving != edge_count {
    fail Damaged { detail: "some edges can't be reached from their marker" }
  }

  if outlines.repeated_corner(points, 0) is some(point) {
    fail Damaged { detail: "two markers are at {point}" }
  }

  points.size
}
