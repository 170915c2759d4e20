// The edits that redraw a border between the same areas: `insert`, `move` and `remove`.
part proofs/redrawing

import ./chart {
  Chart, Edges, is_fan, is_junction, is_link, is_linked, keeps_border, loses_marker, next_of,
  start_of,
}
import ./edits { Refusal, confirm, has_loops, spares_others }
import ./geometry { Point }
import ./outlines { shoelace }
import ./records { AreaId, EdgeId, Marker, MarkerId, outside }
import ./rings { Ring, is_ring }
import ./shapes { Loop }
import ./store { Store, keeps_links, only_read }
import ./wiring { Gap, is_bypassed, is_gap_at, is_open_at }

// The outline was checked where it runs through `bends`, as the area's outer loop or as a hole.
spec fn is_checked(chart: Chart, area: AreaId, outline: [Point], bends: [Point]) -> Bool {
  outlines.is_redrawn(outline, bends, area == outside)
    or (chart.holes_of(area).size > 0 and outlines.is_redrawn(outline, bends, true))
}

// One of the planned loops was checked where it runs through `bends`, in the direction that's right
// for its place.
spec fn has_checked_loop(area: AreaId, loops: [Loop], bends: [Point]) -> Bool {
  any i in 0..loops.size {
    outlines.is_redrawn(loops[i].outline, bends, area == outside or i > 0)
  }
}

// Walking one of the area's loops gives such an outline.
spec fn is_planned(chart: Chart, area: AreaId, bends: [Point]) -> Bool {
  any ring: Ring {
    is_ring(chart, ring) and ring.area == area and is_checked(chart, area, ring.outline, bends)
  }
}

// `ring` was a loop that started at the marker. It now lacks that corner, and was checked that way.
spec fn is_straightened(before: Chart, now: Chart, ring: Ring, id: MarkerId) -> Bool {
  is_ring(before, ring)
    and ring.steps[0].marker == id
    and is_checked(before, ring.area, ring.outline[1..], [])
    and any cut: Ring {
      is_ring(now, cut) and cut.area == ring.area and cut.outline == ring.outline[1..]
    }
}

// What a loop gains in size without its first corner.
spec fn gain(ring: Ring) -> Int {
  if ring.outline.size == 0 { 0 } else { shoelace(ring.outline[1..]) - shoelace(ring.outline) }
}

// Rule 8: only the areas of these two loops change, and what one loses the other gains.
spec fn trades_corner(before: Chart, now: Chart, left: Ring, right: Ring, id: MarkerId) -> Bool {
  left.area != right.area
    and is_straightened(before, now, left, id)
    and is_straightened(before, now, right, id)
    and gain(left) + gain(right) == 0
    and spares_others(before, now, left.area, right.area)
}

// Plans all the loops of a ring's area, if the ring is kept from the step `first` on, and then
// closed through `bends`.
fn plan_area(edit store: Store, ring: Ring, first: Size, bends: [Point]) -> List<Loop> {
  claim only_read(old store, store)
  claim if succeeds and store.is_charted {
    is_checked(store.chart, ring.area, ring.outline[first..] + bends, bends)
      and has_checked_loop(ring.area, result, bends)
  }

  var (index, loops) = rings.find_among_loops(edit store, ring)
  kept = ring.outline[first..]
  outline = outlines.redraw(kept, bends, is_clockwise: ring.area == outside or index > 0)
  shapes.check_redrawn(outline, kept[kept.size - 1..] + bends + kept[..1], index == 0, loops)
  loops.insert(index, Loop { start: ring.steps[first].edge, outline })
  loops
}

// Reroutes the stretch between two markers through new ones, which needn't lie on it.
pub fn insert(edit store: Store, from: MarkerId, to: MarkerId, bends: [Point]) -> List<MarkerId> {
  claim if succeeds { keeps_links(old store, store) }

  // Every outline that it changes was planned, and is saved as it was planned.
  claim if succeeds and store.is_charted and is_linked(old store.chart.edges) {
    every area: AreaId {
      keeps_border(old store.chart, store.chart, area)
        or is_planned(store.chart, area, bends)
        or is_planned(store.chart, area, bends.reversed())
    }
  }

  leaving = rings.edges_from(edit store, from)
  arriving = Set.of(rings.edges_from(edit store, to).map(edge => edge.twin()))
  stretch = leaving.first_where(edge => arriving.has(edge)) else fail Refusal.no_stretch(from, to)

  left = wiring.gap_at(edit store, stretch)
  right = wiring.gap_at(edit store, stretch.twin())
  prove if store.is_charted and is_linked(store.chart.edges) {
    store.chart.edges.get(left.after)?.area == left.area
      and store.chart.edges.get(right.after)?.area == right.area
  }

  left_plan = plan_area(edit store, rings.walk(edit store, left.after), 0, bends)
  right_plan = plan_area(edit store, rings.walk(edit store, right.after), 0, bends.reversed())

  proof if store.is_charted and is_linked(store.chart.edges) {
    removing_a_stretch_opens_gaps(store.chart.edges, stretch, left, right)
  }

  store.remove_stretch(stretch)
  line = wiring.add_line(edit store, bends, left, right)
  wiring.record(edit store, left.area, left_plan)
  wiring.record(edit store, right.area, right_plan)
  _ = confirm(edit store, left.area, left_plan)
  _ = confirm(edit store, right.area, right_plan)
  proof if store.is_charted and is_linked(old store.chart.edges) {
    a_saved_plan_is_checked(store.chart, left.area, left_plan, bends)
    a_saved_plan_is_checked(store.chart, right.area, right_plan, bends.reversed())
  }

  prove if store.is_charted and is_linked(old store.chart.edges) {
    every area: AreaId {
      area == left.area or area == right.area or keeps_border(old store.chart, store.chart, area)
    }
  }

  line.markers
}

// Returns where the marker was. No link changes, so there's nothing to confirm.
pub fn move(edit store: Store, id: MarkerId, point: Point) -> Point {
  claim if succeeds { keeps_links(old store, store) }

  // It puts the marker at `point`, and changes nothing else.
  claim if succeeds and store.is_charted {
    identical(store.chart, (old store.chart).with_point(id, point))
      and store.chart.point(id) == point
      and (old store.chart).point(id) == result
  }

  // Every outline that it changes was planned, and is saved as it was planned.
  claim if succeeds and store.is_charted and is_junction(old store.chart.edges, id) {
    every area: AreaId {
      keeps_border(old store.chart, store.chart, area) or is_planned(store.chart, area, [point])
    }
  }

  fan = rings.edges_from(edit store, id)
  spec moved = store.chart.with_point(id, point)
  for done, edge in fan {
    invariant if store.is_charted { is_fan(store.chart.edges, id, fan) }
    invariant if store.is_charted and is_junction(store.chart.edges, id) {
      every leaving in fan[..done] {
        is_planned(moved, store.chart.edges.get(leaving)?.area else outside, [point])
      }
    }

    ring = rings.walk(edit store, edge)
    _ = plan_area(edit store, ring, 1, [point])  // It's only a check, as the links stay the same.
    proof if store.is_charted and is_junction(store.chart.edges, id) {
      a_move_gives_its_plan(store.chart, ring, id, point)
    }
  }

  marker = store.marker(id)
  store.put_marker(id, Marker { ..marker, point })
  marker.point
}

// Takes out a marker, and runs one stretch between the two on either side. Returns where it was.
// It's proved to match its plan, since confirming that would make it twice as slow as a move.
pub fn remove(edit store: Store, id: MarkerId) -> Point {
  claim if succeeds { keeps_links(old store, store) }
  claim if succeeds and store.is_charted {
    loses_marker(old store.chart, store.chart, id) and (old store.chart).point(id) == result
  }

  claim if succeeds
      and store.is_charted
      and is_linked(old store.chart.edges)
      and is_junction(old store.chart.edges, id) {
    any left: Ring {
      any right: Ring { trades_corner(old store.chart, store.chart, left, right, id) }
    }
  }

  fan = rings.edges_from(edit store, id)
  [ahead, back] = fan else fail Refusal.junction(id, fan.size)
  (left, right) = (rings.walk(edit store, ahead), rings.walk(edit store, back))
  if min(left.outline.size, right.outline.size) <= 3 { fail outlines.Flaw.too_few_corners }
  left_plan = plan_area(edit store, left, 1, [])
  right_plan = plan_area(edit store, right, 1, [])

  wiring.bypass(edit store, ahead)
  wiring.record(edit store, left.area, left_plan)
  wiring.record(edit store, right.area, right_plan)
  proof if store.is_charted and is_linked(old store.chart.edges) {
    wiring.a_bypass_keeps_links(old store.chart.edges, store.chart.edges, ahead)
  }

  proof if store.is_charted
      and is_linked(old store.chart.edges)
      and is_junction(old store.chart.edges, id) {
    a_removal_gives_its_plan(old store.chart, store.chart, left, right, id)
  }

  left.outline[0]
}
