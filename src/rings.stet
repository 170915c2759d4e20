// Walks the loops of edges around an area and its holes.
import ./chart { Chart, is_fan, is_link, next_of, start_of }
import ./geometry { Point }
import ./outlines
import ./pages { Damaged }
import ./records { AreaId, EdgeId, MarkerId }
import ./shapes { Loop }
import ./store { Store, only_read }

// A number that the user gave doesn't name anything.
pub type Unknown = area(AreaId) | marker(MarkerId)

pub Unknown is Shown {
  fn text(self) -> Text {
    match self {
      :area(id) => "there's no area {id}"
      :marker(id) => "there's no marker {id}"
    }
  }
}

// An edge of a ring, with the marker that it leaves and the area on its other side.
pub data Step { edge: EdgeId, marker: MarkerId, neighbor: AreaId }

// The edges of one of an area's loops in order, and where each begins.
pub data Ring { area: AreaId, steps: List<Step>, outline: List<Point> }

// The step at `index` is what the chart has, and leads to the edge `next`.
spec fn is_step(chart: Chart, ring: Ring, index: Int, next: EdgeId) -> Bool {
  0 <= index < ring.steps.size
    and index < ring.outline.size
    and is_link(chart.edges, ring.steps[index].edge, next)
    and chart.edges.get(ring.steps[index].edge) is some(edge)
    and edge.area == ring.area
    and edge.origin == ring.steps[index].marker
    and chart.point(edge.origin) == ring.outline[index]
}

// The ring is one of the chart's loops, walked once around.
pub spec fn is_ring(chart: Chart, ring: Ring) -> Bool {
  ring.steps.size == ring.outline.size
    and ring.steps.size > 0
    and (every i in 0..ring.steps.size - 1 { is_step(chart, ring, i, ring.steps[i + 1].edge) })
    and is_step(chart, ring, ring.steps.size - 1, ring.steps[0].edge)
    and has_no_repeat(ring.steps)
}

spec fn has_no_repeat(steps: [Step]) -> Bool {
  every j in 0..steps.size {
    every i in 0..j { steps[i].edge != steps[j].edge }
  }
}

// Each edge has to link back to the one before it. So no edge is reached from two others, and even
// a walk through damaged records comes back to `start` or fails.
pub fn walk(edit store: Store, start: EdgeId) -> Ring {
  claim only_read(old store, store)
  claim if succeeds and store.is_charted {
    is_ring(store.chart, result) and result.steps[0].edge == start
  }

  var id = start, edge = store.edge(start)
  var ring = Ring { area: edge.area, steps: [], outline: [] }
  loop {
    invariant only_read(old store, store) and ring.steps.size == ring.outline.size
    invariant if ring.steps.is_empty() { id == start } else { ring.steps[0].edge == start }
    invariant if store.is_charted { store.chart.edges.get(id) == edge and edge.area == ring.area }

    invariant if store.is_charted {
      every i in 0..ring.steps.size - 1 { is_step(store.chart, ring, i, ring.steps[i + 1].edge) }
    }

    invariant if store.is_charted and ring.steps.size > 0 {
      is_step(store.chart, ring, ring.steps.size - 1, id)
    }

    invariant if store.is_charted {
      has_no_repeat(ring.steps) and every step in ring.steps { step.edge != id }
    }

    twin = store.edge(id.twin())
    next = store.edge(edge.next)
    if next.previous != id or next.area != ring.area or next.origin != twin.origin {
      fail Damaged { detail: "the border of area {ring.area} is broken after marker {edge.origin}" }
    }

    ring.steps.push(Step { edge: id, marker: edge.origin, neighbor: twin.area })
    ring.outline.push(store.marker(edge.origin).point)
    if edge.next == start { return ring }
    (id, edge) = (edge.next, next)
  }
}

pub spec fn are_rings(chart: Chart, area: AreaId, rings: [Ring]) -> Bool {
  every ring in rings { is_ring(chart, ring) and ring.area == area }
}

// These are all the loops that the area's records list, with the outer one first.
pub spec fn is_border(chart: Chart, area: AreaId, rings: [Ring]) -> Bool {
  rings.size == 1 + chart.holes_of(area).size
    and are_rings(chart, area, rings)
    and chart.areas.get(area)?.edge == rings[0].steps[0].edge
    and every i in 1..rings.size { rings[i].steps[0].edge == chart.holes_of(area)[i - 1] }
}

pub fn of_area(edit store: Store, id: AreaId) -> List<Ring> {
  claim only_read(old store, store)
  claim if succeeds and store.is_charted { is_border(store.chart, id, result) }
  claim if succeeds { result.size > 0 and result[0].area == id }

  area = store.find_area(id) else fail Unknown.area(id)
  starts = [area.edge] + store.holes(id)
  var rings = List<Ring>()
  for done, start in starts {
    invariant only_read(old store, store) and rings.size == done
    invariant every ring in rings { ring.area == id }
    invariant if store.is_charted {
      are_rings(store.chart, id, rings)
        and every i in 0..done { rings[i].steps[0].edge == starts[i] }
    }

    ring = walk(edit store, start)
    if ring.area != id {
      fail Damaged { detail: "area {id} links to another area's border" }
    }

    rings.push(ring)
  }

  rings
}

pub fn loops(take rings: List<Ring>) -> List<Loop> {
  claim result.size == rings.size and shapes.net_size(result) == net_size(rings)

  var found = List<Loop>()
  for ring in take rings {
    found.push(Loop { start: ring.steps[0].edge, outline: ring.outline })
  }

  found
}

// Returns where a ring is among its area's loops, of which the outer one is 0, and the other loops.
pub fn find_among_loops(edit store: Store, ring: Ring) -> (Int, List<Loop>) {
  claim only_read(old store, store)
  claim if succeeds { 0 <= result.0 <= result.1.size }
  claim if succeeds and store.is_charted { result.1.size == store.chart.holes_of(ring.area).size }

  if store.holes(ring.area).is_empty() { return (0, []) }
  var border = of_area(edit store, ring.area) catch Unknown(_) {
    fail Damaged { detail: "area {ring.area} is missing" }
  }

  index = border.find_where(each => each.steps.any(step => step.edge == ring.steps[0].edge))
    else fail Damaged { detail: "area {ring.area} has a loop that it doesn't list" }
  _ = border.remove(index)
  (index, loops(border))
}

// The areas on the map in order, without the outside.
pub fn area_ids(edit store: Store) -> List<AreaId> {
  var ids = List<AreaId>()
  for slot in 1..store.slot_count(:areas) {
    if store.find_area(AreaId(slot)) is not none { ids.push(AreaId(slot)) }
  }

  ids
}

pub spec fn net_size(rings: [Ring]) -> Int { rings.sum(ring => outlines.shoelace(ring.outline)) }

// Twice the size of the area that has these rings. It's negative for the outside. It also
// checks them, and reports damage if one runs the wrong way or the holes leave no land.
pub fn doubled_size(rings: [Ring]) -> i128 {
  require rings.size > 0
  claim if succeeds { result == net_size(rings) }
  claim if succeeds and rings[0].area != records.outside { result > 0 }

  area = rings[0].area
  sign = if area == records.outside { -1 } else { 1 }
  var total = i128(0)
  for index, ring in rings {
    invariant total == net_size(rings[..index])

    size = outlines.doubled_size(ring.outline)
    if size.sign() != if index == 0 { sign } else { -1 } {
      fail Damaged { detail: "area {area} is inside out" }
    }

    total += size
  }

  if total.sign() != sign {
    fail Damaged { detail: "the holes of area {area} leave it no land" }
  }

  total
}

// Makes the step with this index the first.
pub fn Ring.start_at(edit self, index: Int) {
  require 0 <= index < @outline.size
  claim @area == old @area and @steps.size == old @steps.size
  claim outlines.shoelace(@outline) == outlines.shoelace(old @outline)
  claim every chart: Chart {
    if is_ring(chart, old self) { is_ring(chart, self) }
  }

  proof outlines.size_ignores_start(@outline, index)
  @steps = @steps[index..] + @steps[..index]
  @outline = @outline[index..] + @outline[..index]
}

// What's printed starts here, so that it doesn't depend on which edge the area links to.
pub fn Ring.start_at_lowest_marker(edit self) {
  @start_at(@steps.find_min_by(step => step.marker) else panic("a ring has an edge"))
}

// The edges that leave a marker, one for each area that meets there. It ends as `walk` does.
pub fn edges_from(edit store: Store, id: MarkerId) -> List<EdgeId> {
  claim only_read(old store, store)
  claim if succeeds and store.is_charted { is_fan(store.chart.edges, id, result) }
  claim if succeeds and store.is_charted {
    every i in 0..result.size {
      next_of(store.chart.edges, result[i].twin()) == (result.get(i + 1) else result[0])
        and (i == 0 or result[i] != result[0])
    }
  }

  marker = store.find_marker(id) else fail Unknown.marker(id)
  var edges = List<EdgeId>(), current = marker.edge
  loop {
    invariant if edges.is_empty() { current == marker.edge } else { edges[0] == marker.edge }
    invariant if store.is_charted {
      every i in 0..edges.size {
        next_of(store.chart.edges, edges[i].twin()) == (edges.get(i + 1) else current)
          and start_of(store.chart.edges, edges.get(i + 1) else current) == id
      }
    }

    edges.push(current)
    next_id = store.edge(current.twin()).next
    next = store.edge(next_id)
    if next.previous != current.twin() or next.origin != id {
      fail Damaged { detail: "the edges around marker {id} don't link up" }
    }

    if next_id == marker.edge { return edges }
    current = next_id
  }
}

// Starts the ring where a line along `neighbor` begins, unless that line goes all the way around.
pub fn Ring.start_along(edit self, neighbor: AreaId) {
  claim @area == old @area
  claim outlines.shoelace(@outline) == outlines.shoelace(old @outline)
  claim every chart: Chart {
    if is_ring(chart, old self) { is_ring(chart, self) }
  }

  @start_at(@steps.find_where(step => step.neighbor != neighbor) else return)
  @start_at(@steps.find_where(step => step.neighbor == neighbor) else return)
}
