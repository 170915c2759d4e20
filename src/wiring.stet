// Changes the links between records. Nothing here looks at geometry: the edits have settled that.
import ./geometry { Point }
import ./records { Area, AreaId, Edge, EdgeId, Marker, MarkerId, no_edge }
import ./rings { Step }
import ./store { Store }

// Makes `after` follow `before` around their area.
pub fn link(edit store: Store, before: EdgeId, after: EdgeId) {
  store.put_edge(before, Edge { ..store.edge(before), next: after })
  store.put_edge(after, Edge { ..store.edge(after), previous: before })
}

// Points an edge's marker and area at it, in case the edges that they had are gone.
pub fn anchor(edit store: Store, id: EdgeId) {
  edge = store.edge(id)
  store.put_marker(edge.origin, Marker { ..store.marker(edge.origin), edge: id })
  store.put_area(edge.area, Area { edge: id })
}

// The first and last edges along a line's left side, and the markers at its bends.
pub data Line { first: EdgeId, last: EdgeId, markers: List<MarkerId> }

// Adds a line between two markers, with a new marker at each bend. Its ends aren't linked yet.
fn lay_line(
  edit store: Store,
  from: MarkerId,
  bends: [Point],
  to: MarkerId,
  left: AreaId,
  right: AreaId,
) -> Line {
  markers = bends.map(_ => store.new_marker())
  stops = [from] + markers + [to]
  edges = List.filled_by(bends.size + 1, _ => store.new_stretch())
  for index, id in edges {
    store.put_edge(id, Edge { origin: stops[index], area: left, next: no_edge, previous: no_edge })
    store.put_edge(id.twin(), Edge {
      origin: stops[index + 1],
      area: right,
      next: no_edge,
      previous: no_edge,
    })
  }

  for index, point in bends {
    store.put_marker(markers[index], Marker { point, edge: edges[index + 1] })
    link(edit store, edges[index], edges[index + 1])
    link(edit store, edges[index + 1].twin(), edges[index].twin())
  }

  Line { first: edges[0], last: edges[bends.size], markers }
}

// Adds a line that returns to its start. The result has all of its markers.
pub fn add_loop(edit store: Store, corners: [Point], left: AreaId, right: AreaId) -> Line {
  start = store.new_marker()
  line = lay_line(edit store, start, corners[1..], start, left, right)
  store.put_marker(start, Marker { point: corners[0], edge: line.first })
  link(edit store, line.last, line.first)
  link(edit store, line.first.twin(), line.last.twin())
  anchor(edit store, line.first)
  anchor(edit store, line.last.twin())
  Line { ..line, markers: [start] + line.markers }
}

// The place in an area's loop where a line will go.
pub data Gap { area: AreaId, before: EdgeId, after: EdgeId }

// Adds a line, and links its left side into one gap and its right side into the other.
pub fn add_line(edit store: Store, bends: [Point], left: Gap, right: Gap) -> Line {
  from = store.edge(right.after).origin
  to = store.edge(left.after).origin
  line = lay_line(edit store, from, bends, to, left.area, right.area)
  link(edit store, left.before, line.first)
  link(edit store, line.last, left.after)
  link(edit store, right.before, line.last.twin())
  link(edit store, line.first.twin(), right.after)
  anchor(edit store, line.first)
  anchor(edit store, line.last.twin())
  line
}

// The gap that an edge would leave.
pub fn gap_at(edit store: Store, id: EdgeId) -> Gap {
  edge = store.edge(id)
  Gap { area: edge.area, before: edge.previous, after: edge.next }
}

// Hands some edges to another area.
pub fn reassign(edit store: Store, steps: [Step], area: AreaId) {
  for step in steps {
    store.put_edge(step.edge, Edge { ..store.edge(step.edge), area })
  }
}

// Removes a line and the markers along it, and closes up the loops at both of its ends.
pub fn remove_line(edit store: Store, line: [Step]) {
  first = line[0].edge
  last = line[line.size - 1].edge
  for (arriving, leaving) in [(first.twin(), first), (last, last.twin())] {
    after = store.edge(arriving).next
    link(edit store, store.edge(leaving).previous, after)
    anchor(edit store, after)
  }

  for step in line { store.remove_stretch(step.edge) }
  for step in line[1..] { store.remove_marker(step.marker) }
}
