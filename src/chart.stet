// A map's records as the claims see them: all at once, with no pages. None of this is ever built.
import ./geometry { Point }
import ./records { Area, AreaId, Edge, EdgeId, Marker, MarkerId, no_edge }

// It has no free edges.
pub type Edges = SpecMap<EdgeId, Edge>

pub spec data Chart {
  edges: Edges,
  markers: SpecMap<MarkerId, Marker>,
  areas: SpecMap<AreaId, Area>,
  holes: SpecMap<AreaId, List<EdgeId>>,
}

pub spec fn Chart.empty() -> Chart {
  Chart {
    edges: SpecMap<EdgeId, Edge>(),
    markers: SpecMap<MarkerId, Marker>(),
    areas: SpecMap<AreaId, Area>(),
    holes: SpecMap<AreaId, List<EdgeId>>(),
  }
}

// Writing an empty record removes the one that was there.
pub spec fn Chart.with_edge(self, id: EdgeId, edge: Edge) -> Chart {
  Chart {
    ..self,
    edges: if edge.is_free() { @edges.without(id) } else { @edges.with_entry(id, edge) },
  }
}

pub spec fn Chart.with_marker(self, id: MarkerId, marker: Marker) -> Chart {
  Chart {
    ..self,
    markers: if marker.edge == no_edge {
      @markers.without(id)
    } else {
      @markers.with_entry(id, marker)
    },
  }
}

pub spec fn Chart.with_area(self, id: AreaId, area: Area) -> Chart {
  Chart {
    ..self,
    areas: if area.edge == no_edge { @areas.without(id) } else { @areas.with_entry(id, area) },
  }
}

pub spec fn Chart.with_holes(self, id: AreaId, edges: List<EdgeId>) -> Chart {
  Chart { ..self, holes: @holes.with_entry(id, edges) }
}

// An edge of each of the area's inner loops.
pub spec fn Chart.holes_of(self, id: AreaId) -> [EdgeId] { @holes.get(id) else [] }

pub spec fn Chart.with_point(self, id: MarkerId, point: Point) -> Chart {
  marker = @markers.get(id) else return self
  Chart { ..self, markers: @markers.with_entry(id, Marker { ..marker, point }) }
}

pub spec fn Chart.point(self, id: MarkerId) -> Point? { @markers.get(id)?.point }

// No marker was moved or removed.
pub spec fn keeps_points(before: Chart, now: Chart) -> Bool {
  every id: MarkerId {
    if before.markers.has(id) { now.point(id) == before.point(id) }
  }
}

// This marker was removed, and no other was added, moved or removed.
pub spec fn loses_marker(before: Chart, now: Chart, gone: MarkerId) -> Bool {
  every id: MarkerId {
    now.point(id) == if id == gone { none } else { before.point(id) }
  }
}

// Every area's records lead to the same edges as before.
pub spec fn keeps_areas(before: Chart, now: Chart) -> Bool {
  identical(now.areas, before.areas) and identical(now.holes, before.holes)
}

// The area has the same records and edges as before, with the same links, and none of its corners
// has moved.
pub spec fn keeps_border(before: Chart, now: Chart, area: AreaId) -> Bool {
  now.areas.get(area) == before.areas.get(area)
    and now.holes_of(area) == before.holes_of(area)
    and every id: EdgeId {
      if before.edges.get(id)?.area == area or now.edges.get(id)?.area == area {
        now.edges.get(id) == before.edges.get(id)
          and now.edges.get(id) is some(edge)
          and (not before.markers.has(edge.origin)
            or now.point(edge.origin) == before.point(edge.origin))
      }
    }
}

// `second` follows `first` around one area, and starts at the marker where the other side of
// `first` starts. So the two sides of that stretch agree about where it ends.
pub spec fn is_link(edges: Edges, first: EdgeId, second: EdgeId) -> Bool {
  edges.get(first) is some(before)
    and edges.get(second) is some(after)
    and edges.get(first.twin()) is some(other_side)
    and before.next == second
    and after.previous == first
    and after.area == before.area
    and after.origin == other_side.origin
}

// Rules 2 and 3: every edge has another side, an edge that follows it, and one that it follows.
pub spec fn is_linked(edges: Edges) -> Bool {
  every id: EdgeId {
    if edges.get(id) is some(edge) {
      is_link(edges, id, edge.next) and is_link(edges, edge.previous, id)
    }
  }
}

// These edges leave the marker, and turning around it from any of them leads to another.
pub spec fn is_fan(edges: Edges, marker: MarkerId, fan: [EdgeId]) -> Bool {
  fan.size > 0 and every id in fan {
    start_of(edges, id) == marker and fan.has(next_of(edges, id.twin()))
  }
}

// Turning around the marker passes every edge that leaves it, and no area has two of them. That no
// edit spoils this is only tested, by `audit`.
pub spec fn is_junction(edges: Edges, marker: MarkerId) -> Bool {
  (every fan: List<EdgeId> {
    every id: EdgeId {
      if is_fan(edges, marker, fan) and start_of(edges, id) == marker { fan.has(id) }
    }
  })
    and every a: EdgeId {
      every b: EdgeId {
        if a != b and start_of(edges, a) == marker and start_of(edges, b) == marker {
          edges.get(a)?.area != edges.get(b)?.area
        }
      }
    }
}

// Rule 2: if an edge runs from one marker to another, its twin runs back between the same two.
pub proof fn both_sides_agree(edges: Edges, id: EdgeId) {
  require is_linked(edges), edges.has(id)
  claim start_of(edges, id) is not none and end_of(edges, id) is not none
  claim start_of(edges, id.twin()) == end_of(edges, id)
  claim end_of(edges, id.twin()) == start_of(edges, id)
}

pub spec fn start_of(edges: Edges, id: EdgeId) -> MarkerId? { edges.get(id)?.origin }

spec fn end_of(edges: Edges, id: EdgeId) -> MarkerId? { start_of(edges, next_of(edges, id)) }

pub spec fn next_of(edges: Edges, id: EdgeId) -> EdgeId { edges.get(id)?.next else no_edge }

// Where a walk is after this many steps.
spec fn walked(edges: Edges, start: EdgeId, steps: Int) -> EdgeId {
  if steps <= 0 { start } else { next_of(edges, walked(edges, start, steps - 1)) }
}

// Rule 3: a walk from any edge stays with its area, and returns to the start.
pub proof fn every_walk_returns(edges: Edges, start: EdgeId) {
  require is_linked(edges), edges.has(start)
  claim any steps in 1..=1 << 32 { walked(edges, start, steps) == start }

  // No edge follows two others, so a walk that never returned would never repeat an edge, and there
  // aren't enough edges for that.
  if every steps in 1..=1 << 32 { walked(edges, start, steps) != start } {
    visited = range_list(0, (1 << 32) + 1)
    prove every j in 0..visited.size {
      every i in 0..j { walked(edges, start, i) != walked(edges, start, j) }
    }

    pigeonhole_in_range(visited, steps => Int(u32(walked(edges, start, steps))), 0, 1 << 32)
  }
}

pub proof fn a_walk_keeps_its_area(edges: Edges, start: EdgeId, steps: Int) {
  require is_linked(edges), edges.has(start)
  claim edges.get(walked(edges, start, steps))?.area == edges.get(start)?.area

  if steps > 0 { a_walk_keeps_its_area(edges, start, steps - 1) }
}
