// Why each edit leaves the gaps that a new line can fill.
part of edits

proof fn removing_a_stretch_opens_gaps(edges: Edges, stretch: EdgeId, left: Gap, right: Gap) {
  require is_linked(edges), is_gap_at(edges, stretch, left), is_gap_at(edges, stretch.twin(), right)

  spec rest = edges.without(stretch).without(stretch.twin())
  claim if rest.has(left.after) and rest.has(right.after) { is_open_at(rest, left, right) }

  prove every id: EdgeId { id.twin().twin() == id and id.twin() != id }
}

proof fn a_move_gives_its_plan(chart: Chart, ring: Ring, id: MarkerId, point: Point) {
  require is_ring(chart, ring),
    is_junction(chart.edges, id),
    start_of(chart.edges, ring.steps[0].edge) == id
  require outlines.is_redrawn(ring.outline[1..] + [point], [point], ring.area == outside)
  claim is_planned(chart.with_point(id, point), ring.area, [point])

  // The ring only passes the marker once, so none of the corners that the plan kept will move.
  prove every i in 1..ring.steps.size { ring.steps[i].marker != id }

  spec moved = Ring {
    area: ring.area,
    steps: ring.steps[1..] + ring.steps[..1],
    outline: ring.outline[1..] + [point],
  }

  prove is_ring(chart.with_point(id, point), moved)
}
