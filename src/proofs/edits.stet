// Why each edit leaves the gaps that a new line can fill.
part of edits

proof fn removing_a_stretch_opens_gaps(edges: Edges, stretch: EdgeId, left: Gap, right: Gap) {
  require is_linked(edges), is_gap_at(edges, stretch, left), is_gap_at(edges, stretch.twin(), right)

  spec rest = edges.without(stretch).without(stretch.twin())
  claim if rest.has(left.after) and rest.has(right.after) { is_open_at(rest, left, right) }

  prove every id: EdgeId { id.twin().twin() == id and id.twin() != id }
}

proof fn reassigning_opens_gaps(
  chart: Chart,
  now: Edges,
  ring: Ring,
  end: Int,
  left: Gap,
  right: Gap,
) {
  require is_linked(chart.edges), is_ring(chart, ring), 0 < end < ring.steps.size
  require is_reassigned(chart.edges, now, ring.steps[..end], right.area)
  require left == Gap {
    area: ring.area,
    before: ring.steps[ring.steps.size - 1].edge,
    after: ring.steps[end].edge,
  }

  require right.before == ring.steps[end - 1].edge, right.after == ring.steps[0].edge
  claim is_open_at(now, left, right)

  prove every i in 0..ring.steps.size {
    has_edge(ring.steps[..end], ring.steps[i].edge) == (i < end)
  }

  prove is_link(chart.edges, left.before, right.after)
    and is_link(chart.edges, right.before, left.after)
  prove every id: EdgeId {
    if chart.edges.get(id) is some(edge) and id != left.before and id != right.before {
      has_edge(ring.steps[..end], id) == has_edge(ring.steps[..end], edge.next)
    }
  } by {
    if chart.edges.get(id) is some(edge) { links_stay_in_run(chart, ring, 0, end, id, edge.next) }
  }
}

// A link only enters a run of a ring's steps at its first, and only leaves it at its last.
proof fn links_stay_in_run(
  chart: Chart,
  ring: Ring,
  start: Int,
  end: Int,
  id: EdgeId,
  next: EdgeId,
) {
  require is_ring(chart, ring), 0 <= start < end <= ring.steps.size, is_link(chart.edges, id, next)

  spec run = ring.steps[start..end]
  claim if has_edge(run, id) and id != ring.steps[end - 1].edge { has_edge(run, next) }
  claim if has_edge(run, next) and next != ring.steps[start].edge { has_edge(run, id) }

  if run.find_where(step => step.edge == id) is some(i) and i + 1 < run.size {
    prove is_link(chart.edges, ring.steps[start + i].edge, ring.steps[start + i + 1].edge)
    prove run[i + 1].edge == next
  }

  if run.find_where(step => step.edge == next) is some(i) and i > 0 {
    prove is_link(chart.edges, ring.steps[start + i - 1].edge, ring.steps[start + i].edge)
    prove run[i - 1].edge == id
  }
}
