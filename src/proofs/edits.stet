// Why each edit leaves the gaps that a new line can fill.
part of edits

proof fn removing_a_stretch_opens_gaps(edges: Edges, stretch: EdgeId, left: Gap, right: Gap) {
  require is_linked(edges), is_gap_at(edges, stretch, left), is_gap_at(edges, stretch.twin(), right)

  spec rest = edges.without(stretch).without(stretch.twin())
  claim if rest.has(left.after) and rest.has(right.after) { is_open_at(rest, left, right) }

  prove every id: EdgeId { id.twin().twin() == id and id.twin() != id }
}

proof fn sizes_agree(border: [Ring], loops: [Loop]) {
  require border.size == loops.size,
    every i in 0..loops.size { border[i].outline == loops[i].outline }
  claim rings.net_size(border) == shapes.net_size(loops)

  if loops.size > 0 {
    sizes_agree(border[..loops.size - 1], loops[..loops.size - 1])
  }
}

proof fn a_move_gives_its_plan(chart: Chart, ring: Ring, id: MarkerId, point: Point) {
  require is_ring(chart, ring),
    is_junction(chart.edges, id),
    start_of(chart.edges, ring.steps[0].edge) == id
  require is_checked(chart, ring.area, ring.outline[1..] + [point], [point])
  claim is_planned(chart.with_point(id, point), ring.area, [point])

  // The ring only passes the marker once, so none of the corners that the plan kept will move.
  prove every i in 1..ring.steps.size { ring.steps[i].marker != id }

  spec moved = Ring {
    area: ring.area,
    steps: ring.steps[1..] + ring.steps[..1],
    outline: ring.outline[1..] + [point],
  }

  prove is_ring(chart.with_point(id, point), moved)
}

proof fn a_saved_plan_is_checked(chart: Chart, area: AreaId, loops: [Loop], bends: [Point]) {
  require has_loops(chart, area, loops), has_checked_loop(area, loops, bends)
  claim is_planned(chart, area, bends)
}

proof fn a_step_is_its_areas(chart: Chart, ring: Ring, index: Int) {
  require is_ring(chart, ring), 0 <= index < ring.steps.size
  claim chart.edges.get(ring.steps[index].edge)?.area == ring.area
}
