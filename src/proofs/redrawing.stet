// Why an insert, a move and a removal keep the links, and leave the outlines that they planned.
part of redrawing

proof fn removing_a_stretch_opens_gaps(edges: Edges, stretch: EdgeId, left: Gap, right: Gap) {
  require is_linked(edges), is_gap_at(edges, stretch, left), is_gap_at(edges, stretch.twin(), right)

  spec rest = edges.without(stretch).without(stretch.twin())
  claim if rest.has(left.after) and rest.has(right.after) { is_open_at(rest, left, right) }

  records.sides_come_in_pairs()
}

proof fn a_move_gives_its_plan(chart: Chart, ring: Ring, id: MarkerId, point: Point) {
  require is_ring(chart, ring),
    is_junction(chart.edges, id),
    start_of(chart.edges, ring.steps[0].edge) == id
  require is_checked(chart, ring.area, ring.outline[1..] + [point], [point])
  claim is_planned(chart.with_point(id, point), ring.area, [point])

  // The ring only passes the marker once, so none of the corners that the plan kept will move.
  prove every i in 1..ring.steps.size { ring.steps[i].marker != id }

  spec moved = Ring {
    area: ring.area,
    steps: ring.steps[1..] + ring.steps[..1],
    outline: ring.outline[1..] + [point],
  }

  prove is_ring(chart.with_point(id, point), moved)
}

proof fn a_saved_plan_is_checked(chart: Chart, area: AreaId, loops: [Loop], bends: [Point]) {
  require has_loops(chart, area, loops), has_checked_loop(area, loops, bends)
  claim is_planned(chart, area, bends)
}

// The two loops start with the only edges that leave the marker, and `now` bypasses the left one's.
spec fn is_removal(before: Chart, now: Chart, left: Ring, right: Ring, id: MarkerId) -> Bool {
  is_ring(before, left)
    and is_ring(before, right)
    and min(left.steps.size, right.steps.size) > 3
    and left.area != right.area
    and is_linked(before.edges)
    and left.steps[left.steps.size - 1].edge == right.steps[0].edge.twin()
    and right.steps[right.steps.size - 1].edge == left.steps[0].edge.twin()
    and (every edge: EdgeId {
      (start_of(before.edges, edge) == id)
        == (edge == left.steps[0].edge or edge == right.steps[0].edge)
    })
    and is_bypassed(before.edges, now.edges, left.steps[0].edge)
    and is_linked(now.edges)
    and loses_marker(before, now, id)
}

proof fn the_left_loop_is_cut(before: Chart, now: Chart, left: Ring, right: Ring, id: MarkerId) {
  require is_removal(before, now, left, right, id)
  claim any cut: Ring {
    is_ring(now, cut) and cut.area == left.area and cut.outline == left.outline[1..]
  }

  records.sides_come_in_pairs()

  spec cut = Ring { area: left.area, steps: left.steps[1..], outline: left.outline[1..] }
  prove is_ring(now, cut)
}

// Its last edge is gone, and its first takes that one's place.
proof fn the_right_loop_is_cut(before: Chart, now: Chart, left: Ring, right: Ring, id: MarkerId) {
  require is_removal(before, now, left, right, id)
  claim any cut: Ring {
    is_ring(now, cut) and cut.area == right.area and cut.outline == right.outline[1..]
  }

  records.sides_come_in_pairs()

  spec last = right.steps.size - 1
  spec cut = Ring {
    area: right.area,
    steps: right.steps[1..last] + [rings.Step { ..right.steps[last], edge: right.steps[0].edge }],
    outline: right.outline[1..],
  }

  prove every i in 1..last {
    right.steps[i].marker != id
      and is_link(before.edges, right.steps[i].edge, right.steps[i + 1].edge)
      and before.edges.get(right.steps[i].edge)?.area == right.area
  }

  prove every i in 1..last - 1 {
    is_link(now.edges, right.steps[i].edge, right.steps[i + 1].edge)
  }

  prove is_link(now.edges, right.steps[last - 1].edge, right.steps[0].edge)
  prove is_link(now.edges, right.steps[0].edge, right.steps[1].edge)
  prove every i in 0..last - 1 { is_link(now.edges, cut.steps[i].edge, cut.steps[i + 1].edge) }
  prove every i in 0..last {
    start_of(now.edges, cut.steps[i].edge) == cut.steps[i].marker
      and now.edges.get(cut.steps[i].edge)?.area == right.area
      and now.point(cut.steps[i].marker) == cut.outline[i]
  }

  prove is_ring(now, cut)
}

proof fn a_removal_gives_its_plan(
  before: Chart,
  now: Chart,
  left: Ring,
  right: Ring,
  id: MarkerId,
) {
  require is_ring(before, left), is_ring(before, right), min(left.steps.size, right.steps.size) > 3

  spec ahead = left.steps[0].edge
  spec back = right.steps[0].edge

  require is_linked(before.edges), is_linked(now.edges), is_junction(before.edges, id)
  require is_fan(before.edges, id, [ahead, back]), ahead != back
  require next_of(before.edges, ahead.twin()) == back, next_of(before.edges, back.twin()) == ahead
  require is_bypassed(before.edges, now.edges, ahead), loses_marker(before, now, id)
  require is_checked(before, left.area, left.outline[1..], [])
  require is_checked(before, right.area, right.outline[1..], [])
  require every other: AreaId {
    other == left.area
      or other == right.area
      or (now.areas.get(other) == before.areas.get(other)
        and now.holes_of(other) == before.holes_of(other))
  }

  claim trades_corner(before, now, left, right, id)

  records.sides_come_in_pairs()
  prove is_removal(before, now, left, right, id)
  the_left_loop_is_cut(before, now, left, right, id)
  the_right_loop_is_cut(before, now, left, right, id)

  // Both loops turn through the same three corners, in opposite ways.
  prove left.outline[0] == right.outline[0]
  prove left.outline[1] == right.outline[right.outline.size - 1]
  prove right.outline[1] == left.outline[left.outline.size - 1]
  outlines.cutting_a_corner(left.outline)
  outlines.cutting_a_corner(right.outline)
  prove gain(left) + gain(right) == 0
  prove spares_others(before, now, left.area, right.area)
}
