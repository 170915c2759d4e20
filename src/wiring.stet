// Changes the links between records. Nothing here looks at geometry: the edits have settled that.
part proofs/wiring

import ./chart { Chart, Edges, is_link, is_linked, keeps_areas, keeps_points, loses_marker }
import ./geometry { Point }
import ./pages { Damaged }
import ./records { Area, AreaId, Edge, EdgeId, Marker, MarkerId, no_edge, no_marker }
import ./shapes { Loop }
import ./store { Store, keeps_links, only_read }

// Makes `after` follow `before` around their area.
fn link(edit store: Store, before: EdgeId, after: EdgeId) {
  claim if succeeds and store.is_charted {
    old store.is_charted
      and identical(store.chart, Chart {
        ..old store.chart,
        edges: linked(old store.chart.edges, before, after),
      })
      and (old store.chart).edges.has(before)
      and (old store.chart).edges.has(after)
  }

  store.put_edge(before, Edge { ..store.edge(before), next: after })
  store.put_edge(after, Edge { ..store.edge(after), previous: before })
}

// Points an edge's marker at it, in case the edge that it had is gone.
fn anchor(edit store: Store, id: EdgeId) {
  require id != no_edge
  claim if succeeds and store.is_charted {
    old store.is_charted
      and identical(store.chart.edges, old store.chart.edges)
      and keeps_points(old store.chart, store.chart)
      and keeps_areas(old store.chart, store.chart)
  }

  edge = store.edge(id)
  store.put_marker(edge.origin, Marker { ..store.marker(edge.origin), edge: id })
}

// Adds both sides of a stretch, which aren't linked to anything yet. Returns the left one.
fn add_stretch(
  edit store: Store,
  from: MarkerId,
  to: MarkerId,
  left: AreaId,
  right: AreaId,
) -> EdgeId {
  require from != no_marker, to != no_marker
  claim if succeeds and store.is_charted {
    old store.is_charted
      and not (old store.chart).edges.has(result)
      and identical(store.chart, Chart {
        ..old store.chart,
        edges: with_stretch(old store.chart.edges, result, from, to, left, right),
      })
  }

  id = store.new_stretch()
  store.put_edge(id, Edge { origin: from, area: left, next: no_edge, previous: no_edge })
  store.put_edge(id.twin(), Edge { origin: to, area: right, next: no_edge, previous: no_edge })
  id
}

// The first and last edges along a line's left side, and the markers at its bends.
pub data Line { first: EdgeId, last: EdgeId, markers: List<MarkerId> }

// Adds a line between two markers, with a new marker at each bend. Its ends aren't linked yet.
fn lay_line(
  edit store: Store,
  from: MarkerId,
  bends: [Point],
  to: MarkerId,
  left: AreaId,
  right: AreaId,
) -> Line {
  claim if succeeds and store.is_charted {
    old store.is_charted
      and keeps_points(old store.chart, store.chart)
      and keeps_areas(old store.chart, store.chart)
  }

  claim if succeeds and store.is_charted and is_paired(old store.chart.edges) {
    has_new_line(old store.chart.edges, store.chart.edges, result.first, result.last)
      and starts(store.chart.edges, result.first, from, left, right)
      and starts(store.chart.edges, result.last.twin(), to, right, left)
  }

  claim if succeeds and store.is_charted and is_paired(old store.chart.edges) {
    changes_only(old store.chart.edges, store.chart.edges, left, right)
  }

  markers = new_markers(edit store, bends.size)
  stops = markers + [to]
  first = add_stretch(edit store, from, stops[0], left, right)
  var last = first
  for index, point in bends {
    invariant if store.is_charted {
      every id in markers { not (old store.chart).markers.has(id) }
    }

    invariant if store.is_charted and is_paired(old store.chart.edges) {
      has_new_line(old store.chart.edges, store.chart.edges, first, last)
        and starts(store.chart.edges, first, from, left, right)
        and starts(store.chart.edges, last.twin(), stops[index], right, left)
    }

    invariant if store.is_charted and is_paired(old store.chart.edges) {
      changes_only(old store.chart.edges, store.chart.edges, left, right)
    }

    spec shorter = store.chart.edges
    added = add_stretch(edit store, stops[index], stops[index + 1], left, right)
    proof if store.is_charted and is_paired(old store.chart.edges) {
      line_grows(
        old store.chart.edges,
        shorter,
        first,
        last,
        added,
        stops[index],
        stops[index + 1],
        left,
        right,
      )
    }

    store.put_marker(markers[index], Marker { point, edge: added })
    link(edit store, last, added)
    link(edit store, added.twin(), last.twin())
    last = added
  }

  Line { first, last, markers }
}

fn new_markers(edit store: Store, count: Size) -> List<MarkerId> {
  claim only_read(old store, store)
  claim if succeeds { result.size == count }
  claim if succeeds and store.is_charted {
    every id in result { not store.chart.markers.has(id) }
  }

  var markers = List<MarkerId>()
  for done in 0..count {
    invariant only_read(old store, store) and markers.size == done

    markers.push(store.new_marker())
  }

  markers
}

// Adds a line that returns to its start. The result has all of its markers.
pub fn add_loop(edit store: Store, corners: [Point], left: AreaId, right: AreaId) -> Line {
  claim if succeeds and store.is_charted {
    old store.is_charted
      and keeps_points(old store.chart, store.chart)
      and keeps_areas(old store.chart, store.chart)
  }

  claim if succeeds and store.is_charted and is_linked(old store.chart.edges) {
    is_linked(store.chart.edges)
      and changes_only(old store.chart.edges, store.chart.edges, left, right)
  }

  start = store.new_marker()
  line = lay_line(edit store, start, corners[1..], start, left, right)
  store.put_marker(start, Marker { point: corners[0], edge: line.first })
  link(edit store, line.last, line.first)
  link(edit store, line.first.twin(), line.last.twin())
  Line { ..line, markers: [start] + line.markers }
}

// The place in an area's loop where a line will go.
pub data Gap { area: AreaId, before: EdgeId, after: EdgeId }

// All is linked but for the two gaps, and a line between their markers would fit them both.
pub spec fn is_open_at(edges: Edges, left: Gap, right: Gap) -> Bool {
  left.before != right.before
    and left.after != right.after
    and fits(edges, left, right)
    and fits(edges, right, left)
    and is_paired(edges)
    and is_linked_but(edges, [left.before, right.before], [left.after, right.after])
}

// The gap's edges are its area's, and it opens at the marker where the other gap closes.
spec fn fits(edges: Edges, gap: Gap, other: Gap) -> Bool {
  edges.get(gap.before)?.area == gap.area
    and edges.get(gap.after)?.area == gap.area
    and edges.get(gap.before.twin())?.origin == edges.get(other.after)?.origin
}

// Any edge that was added, changed or removed is one of these two areas'.
pub spec fn changes_only(before: Edges, now: Edges, first: AreaId, second: AreaId) -> Bool {
  every id: EdgeId {
    now.get(id) == before.get(id)
      or (is_either(before.get(id), first, second) and is_either(now.get(id), first, second))
  }
}

spec fn is_either(edge: Edge?, first: AreaId, second: AreaId) -> Bool {
  edge is none or edge?.area == first or edge?.area == second
}

// Adds a line, and links its left side into one gap and its right side into the other.
pub fn add_line(edit store: Store, bends: [Point], left: Gap, right: Gap) -> Line {
  claim if succeeds and store.is_charted {
    old store.is_charted
      and keeps_points(old store.chart, store.chart)
      and keeps_areas(old store.chart, store.chart)
      and (old store.chart).edges.has(left.after)
      and (old store.chart).edges.has(right.after)
  }

  claim if succeeds and store.is_charted and is_open_at(old store.chart.edges, left, right) {
    is_linked(store.chart.edges)
  }

  claim if succeeds and store.is_charted and is_open_at(old store.chart.edges, left, right) {
    changes_only(old store.chart.edges, store.chart.edges, left.area, right.area)
  }

  from = store.edge(right.after).origin
  to = store.edge(left.after).origin
  line = lay_line(edit store, from, bends, to, left.area, right.area)
  proof if store.is_charted and is_open_at(old store.chart.edges, left, right) {
    line_fills_gaps(old store.chart.edges, store.chart.edges, line, from, to, left, right)
  }

  link(edit store, left.before, line.first)
  link(edit store, line.last, left.after)
  link(edit store, right.before, line.last.twin())
  link(edit store, line.first.twin(), right.after)
  anchor(edit store, line.first)
  anchor(edit store, line.last.twin())
  line
}

// Adds a line from where one of an area's edges starts to where another does. Both of its sides are
// that area's. Its left side leads on to the edge `to`, and its right side to `from`.
pub fn draw(edit store: Store, area: AreaId, from: EdgeId, bends: [Point], to: EdgeId) -> Line {
  require from != to
  claim if succeeds and store.is_charted {
    old store.is_charted
      and keeps_points(old store.chart, store.chart)
      and keeps_areas(old store.chart, store.chart)
      and (old store.chart).edges.has(from)
      and (old store.chart).edges.has(to)
  }

  claim if succeeds
      and store.is_charted
      and is_linked(old store.chart.edges)
      and (old store.chart).edges.get(from)?.area == area
      and (old store.chart).edges.get(to)?.area == area {
    is_linked(store.chart.edges)
      and changes_only(old store.chart.edges, store.chart.edges, area, area)
  }

  left = Gap { area, before: store.edge(from).previous, after: to }
  right = Gap { area, before: store.edge(to).previous, after: from }

  // Cutting the loops at both ends leaves just the two gaps that `add_line` fills.
  prove if store.is_charted
      and is_linked(store.chart.edges)
      and store.chart.edges.get(from)?.area == area
      and store.chart.edges.get(to)?.area == area {
    is_open_at(store.chart.edges, left, right)
  }

  add_line(edit store, bends, left, right)
}

pub spec fn is_gap_at(edges: Edges, id: EdgeId, gap: Gap) -> Bool {
  edges.get(id) is some(edge)
    and gap == Gap { area: edge.area, before: edge.previous, after: edge.next }
}

// The gap that an edge would leave.
pub fn gap_at(edit store: Store, id: EdgeId) -> Gap {
  claim only_read(old store, store)
  claim if succeeds and store.is_charted { is_gap_at(store.chart.edges, id, result) }

  edge = store.edge(id)
  Gap { area: edge.area, before: edge.previous, after: edge.next }
}

// All that has changed is that some of one area's edges are another's.
pub spec fn is_handed_over(before: Chart, now: Chart, from: AreaId, to: AreaId) -> Bool {
  identical(now, Chart { ..before, edges: now.edges }) and every id: EdgeId {
    now.edges.get(id) == before.edges.get(id)
      or (before.edges.get(id) is some(edge)
        and edge.area == from
        and now.edges.get(id) == Edge { ..edge, area: to })
  }
}

// Hands the whole loop that has this edge from one area to another.
pub fn hand_over(edit store: Store, start: EdgeId, from: AreaId, to: AreaId) {
  claim if succeeds { keeps_links(old store, store) }
  claim if succeeds and store.is_charted { is_handed_over(old store.chart, store.chart, from, to) }

  var id = start
  loop {
    invariant if store.is_charted {
      old store.is_charted and is_handed_over(old store.chart, store.chart, from, to)
    }

    invariant if store.is_charted and is_linked(old store.chart.edges) {
      is_handed_up_to(store.chart.edges, start, id, to)
    }

    edge = store.edge(id)
    if edge.area != from {
      fail Damaged { detail: "the border of area {from} is broken at marker {edge.origin}" }
    }

    store.put_edge(id, Edge { ..edge, area: to })
    if edge.next == start { return }
    id = edge.next
  }
}

pub fn hand_over_all(edit store: Store, loops: [Loop], from: AreaId, to: AreaId) {
  claim if succeeds { keeps_links(old store, store) }
  claim if succeeds and store.is_charted { is_handed_over(old store.chart, store.chart, from, to) }

  for moved in loops {
    invariant keeps_links(old store, store)
    invariant if store.is_charted { is_handed_over(old store.chart, store.chart, from, to) }

    hand_over(edit store, moved.start, from, to)
  }
}

// Points an area's records at its loops.
pub fn record(edit store: Store, area: AreaId, loops: [Loop]) {
  require loops.size > 0
  claim if succeeds {
    store.is_charted == old store.is_charted
      and identical(store.chart.edges, old store.chart.edges)
      and identical(store.chart.markers, old store.chart.markers)
      and every other: AreaId {
        other == area
          or (store.chart.areas.get(other) == (old store.chart).areas.get(other)
            and store.chart.holes_of(other) == (old store.chart).holes_of(other))
      }
  }

  store.put_area(area, Area { edge: loops[0].start })
  store.put_holes(area, loops[1..].map(hole => hole.start))
}

// Just one other stretch meets this edge's, at the marker that it leaves.
pub spec fn leaves_bend(edges: Edges, id: EdgeId) -> Bool {
  edges.get(id) is some(edge) and edges.get(id.twin())?.next == edge.previous.twin()
}

// The stretch is gone, and the edges on either side of it are linked to each other.
pub spec fn is_bypassed(before: Edges, now: Edges, id: EdgeId) -> Bool {
  before.get(id) is some(edge)
    and before.get(id.twin()) is some(twin)
    and [edge.previous, edge.next, twin.previous, twin.next].all(each => now.has(each))
    and every other: EdgeId {
      now.get(other)
        == if before.get(other) is some(was) and other != id and other != id.twin() {
          some(Edge {
            origin: if other == twin.next { twin.origin } else { was.origin },
            area: was.area,
            next: if other == twin.previous {
              twin.next
            } else if other == edge.previous {
              edge.next
            } else {
              was.next
            },
            previous: if other == twin.next {
              twin.previous
            } else if other == edge.next {
              edge.previous
            } else {
              was.previous
            },
          })
        } else {
          none
        }
    }
}

// Removes a stretch and the marker that it leaves. The only other stretch there runs on to its end.
pub fn bypass(edit store: Store, id: EdgeId) {
  claim if succeeds and store.is_charted {
    old store.is_charted
      and is_bypassed(old store.chart.edges, store.chart.edges, id)
      and keeps_areas(old store.chart, store.chart)
      and (old store.chart).edges.get(id) is some(edge)
      and loses_marker(old store.chart, store.chart, edge.origin)
  }

  (edge, twin) = (store.edge(id), store.edge(id.twin()))
  store.remove_stretch(id)
  store.put_edge(twin.next, Edge { ..store.edge(twin.next), origin: twin.origin })
  link(edit store, edge.previous, edge.next)
  link(edit store, twin.previous, twin.next)
  anchor(edit store, twin.next)
  store.remove_marker(edge.origin)
}

// Removes a line that has one area on both sides, from the edge `first` to the next junction, with
// the markers along it. A line that's a whole loop has no junction, and loses every marker.
pub fn remove_line(edit store: Store, first: EdgeId) {
  claim if succeeds { keeps_links(old store, store) }

  (start, other_side) = (store.edge(first), store.edge(first.twin()))
  if start.area != other_side.area { panic("the line still lies between two areas") }
  link(edit store, start.previous, other_side.next)
  anchor(edit store, other_side.next)

  var id = first
  loop {
    invariant if store.is_charted { old store.is_charted }
    invariant if store.is_charted and is_linked(old store.chart.edges) {
      is_loose_end(store.chart.edges, id)
    }

    (edge, twin) = (store.edge(id), store.edge(id.twin()))
    proof if store.is_charted and is_linked(old store.chart.edges) {
      a_loose_end_comes_away(store.chart.edges, id, edge, twin)
    }

    store.remove_stretch(id)
    if edge.next == id.twin() {
      store.remove_marker(twin.origin)
      return
    }

    if edge.next.twin() != twin.previous {
      link(edit store, twin.previous, edge.next)
      anchor(edit store, edge.next)
      return
    }

    store.remove_marker(twin.origin)
    id = edge.next
  }
}
