// Why each edit leaves the gaps that a new line can fill.
part of edits

proof fn removing_a_stretch_opens_gaps(edges: Edges, stretch: EdgeId, left: Gap, right: Gap) {
  require is_linked(edges), is_gap_at(edges, stretch, left), is_gap_at(edges, stretch.twin(), right)

  spec rest = edges.without(stretch).without(stretch.twin())
  claim if rest.has(left.after) and rest.has(right.after) { is_open_at(rest, left, right) }

  prove every id: EdgeId { id.twin().twin() == id and id.twin() != id }
}

// A link only enters a run of a ring's steps at its first, and only leaves it at its last.
proof fn links_stay_in_run(
  chart: Chart,
  ring: Ring,
  start: Int,
  end: Int,
  id: EdgeId,
  next: EdgeId,
) {
  require is_ring(chart, ring), 0 <= start < end <= ring.steps.size, is_link(chart.edges, id, next)

  spec run = ring.steps[start..end]
  claim if has_edge(run, id) and id != ring.steps[end - 1].edge { has_edge(run, next) }
  claim if has_edge(run, next) and next != ring.steps[start].edge { has_edge(run, id) }
}

proof fn joining_keeps_links(
  chart: Chart,
  reassigned: Edges,
  now: Edges,
  first: Ring,
  second: Ring,
  shared: Int,
) {
  require is_linked(chart.edges),
    is_ring(chart, first),
    is_ring(chart, second),
    first.area != second.area
  require start_together(first, second, shared)
  require is_reassigned(chart.edges, reassigned, second.steps[shared..], first.area)
  require wiring.lacks_line(
    wiring.bypassed_line(reassigned, first.steps[..shared]),
    now,
    first.steps[..shared],
  )
  claim is_linked(now)

  spec line = first.steps[..shared]
  spec back = second.steps[..shared]
  spec moved = second.steps[shared..]

  // The edges that arrive at the line's two ends, and those that they now lead on to.
  spec tails = [first.steps[first.steps.size - 1].edge, second.steps[second.steps.size - 1].edge]
  spec heads = [second.steps[shared].edge, first.steps[shared].edge]
  prove every id: EdgeId { id.twin().twin() == id and id.twin() != id }
  prove every id: EdgeId { has_edge(line, id.twin()) == has_edge(back, id) } by {
    if line.find_where(step => step.edge == id.twin()) is some(i) {
      prove back[shared - 1 - i].edge == id
    }
  }

  runs_of_ring(chart, first, shared)
  runs_of_ring(chart, second, shared)
  prove back[shared - 1].edge == line[0].edge.twin()
    and back[0].edge == line[shared - 1].edge.twin()

  // What has become of each edge.
  prove every id: EdgeId {
    now.get(id)
      == if chart.edges.get(id) is some(edge)
          and not has_edge(line, id)
          and not has_edge(back, id) {
            some(Edge {
              origin: edge.origin,
              area: if has_edge(moved, id) { first.area } else { edge.area },
              next: if id == tails[0] {
                heads[0]
              } else if id == tails[1] {
                heads[1]
              } else {
                edge.next
              },
              previous: if id == heads[0] {
                tails[0]
              } else if id == heads[1] {
                tails[1]
              } else {
                edge.previous
              },
            })
          } else {
            none
          }
  }

  prove is_link(now, tails[0], heads[0])
  prove is_link(now, tails[1], heads[1])
  prove every id: EdgeId {
    if now.has(id) and chart.edges.get(id) is some(edge) and not tails.has(id) {
      is_link(now, id, edge.next)
    }
  } by {
    if chart.edges.get(id) is some(edge) {
      links_stay_in_run(chart, first, 0, shared, id, edge.next)
      links_stay_in_run(chart, second, 0, shared, id, edge.next)
      links_stay_in_run(chart, second, shared, second.steps.size, id, edge.next)
    }
  }

  prove every id: EdgeId {
    if now.has(id) and chart.edges.get(id) is some(edge) and not heads.has(id) {
      now.has(edge.previous) and not tails.has(edge.previous)
    }
  } by {
    if chart.edges.get(id) is some(edge) {
      links_stay_in_run(chart, first, 0, shared, edge.previous, id)
      links_stay_in_run(chart, second, 0, shared, edge.previous, id)
    }
  }
}

// Where the ends of a ring's two runs are, if it's cut before the step `cut`.
proof fn runs_of_ring(chart: Chart, ring: Ring, cut: Int) {
  require is_ring(chart, ring), 0 < cut < ring.steps.size

  spec last = ring.steps[ring.steps.size - 1].edge
  claim is_link(chart.edges, last, ring.steps[0].edge)
  claim is_link(chart.edges, ring.steps[cut - 1].edge, ring.steps[cut].edge)
  claim has_edge(ring.steps[..cut], ring.steps[0].edge)
    and has_edge(ring.steps[..cut], ring.steps[cut - 1].edge)
  claim has_edge(ring.steps[cut..], ring.steps[cut].edge) and has_edge(ring.steps[cut..], last)
  claim every id: EdgeId {
    not (has_edge(ring.steps[..cut], id) and has_edge(ring.steps[cut..], id))
  }

  claim every id: EdgeId {
    if has_edge(ring.steps[..cut], id) or has_edge(ring.steps[cut..], id) {
      chart.edges.get(id)?.area == ring.area
    }
  }
}

proof fn a_move_gives_its_plan(chart: Chart, ring: Ring, id: MarkerId, point: Point) {
  require is_ring(chart, ring),
    is_junction(chart.edges, id),
    start_of(chart.edges, ring.steps[0].edge) == id
  require outlines.is_redrawn(ring.outline[1..] + [point], [point], ring.area == outside)
  claim is_planned(chart.with_point(id, point), ring.area, [point])

  // The ring only passes the marker once, so none of the corners that the plan kept will move.
  prove every i in 1..ring.steps.size { ring.steps[i].marker != id }

  spec moved = Ring {
    area: ring.area,
    steps: ring.steps[1..] + ring.steps[..1],
    outline: ring.outline[1..] + [point],
  }

  prove is_ring(chart.with_point(id, point), moved)
}
