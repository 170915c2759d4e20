// The edits. Each one reads the rings that it will change, has `outlines` and `shapes` plan or
// refuse their new shapes, and rewires the records. All but `move` and `remove` then walk the rings
// again to confirm that they match the plan.
part proofs/edits

import ./chart {
  Chart, Edges, is_fan, is_junction, is_link, is_linked, keeps_areas, keeps_border, keeps_points,
  loses_marker, next_of, start_of,
}
import ./geometry { Point }
import ./outlines { shoelace }
import ./records { AreaId, Edge, EdgeId, Marker, MarkerId, outside }
import ./rings { Ring, is_border, is_ring }
import ./shapes { Loop }
import ./store { Store, keeps_links, only_read }
import ./wiring { Gap, is_bypassed, is_gap_at, is_open_at }

// An edit that names the wrong markers or areas. For a bad shape, see `outlines.Flaw`.
pub type Refusal =
  | no_stretch(MarkerId, MarkerId)
  | junction(MarkerId, Int)
  | not_on_border(MarkerId, AreaId)
  | same_marker
  | different_loops(MarkerId, MarkerId)
  | unmatched_loops
  | shared_end
  | is_outside
  | not_neighbors(AreaId, AreaId)

pub Refusal is Shown {
  fn text(self) -> Text {
    match self {
      :no_stretch(from, to) =>
        "no stretch of border runs straight from marker {from} to marker {to}"
      :junction(marker, count) =>
        "{count} stretches meet at marker {marker}, and it can only be removed where two do"
      :not_on_border(marker, area) => "marker {marker} isn't on the border of area {area}"
      :same_marker => "a line needs two different markers for its ends"
      :different_loops(from, to) =>
        "markers {from} and {to} are on different loops, so one line between them divides nothing"
      :unmatched_loops => "two lines both have to run between the same two loops of the area"
      :shared_end => "two lines need four different markers for their ends"
      :not_neighbors(first, second) => "areas {first} and {second} have no line between them"
      :is_outside => "area 0 is the outside, which can't be divided or joined"
    }
  }
}

// Walking the loops that the area's records list gives these outlines.
spec fn has_loops(chart: Chart, area: AreaId, loops: [Loop]) -> Bool {
  any border: List<Ring> {
    is_border(chart, area, border)
      and border.size == loops.size
      and every i in 0..loops.size { border[i].outline == loops[i].outline }
  }
}

// The outline was checked where it runs through `bends`, as the area's outer loop or as a hole.
spec fn is_checked(chart: Chart, area: AreaId, outline: [Point], bends: [Point]) -> Bool {
  outlines.is_redrawn(outline, bends, area == outside)
    or (chart.holes_of(area).size > 0 and outlines.is_redrawn(outline, bends, true))
}

// One of the planned loops was checked where it runs through `bends`, in the direction that's right
// for its place.
spec fn has_checked_loop(area: AreaId, loops: [Loop], bends: [Point]) -> Bool {
  any i in 0..loops.size {
    outlines.is_redrawn(loops[i].outline, bends, area == outside or i > 0)
  }
}

// Walking one of the area's loops gives such an outline.
spec fn is_planned(chart: Chart, area: AreaId, bends: [Point]) -> Bool {
  any ring: Ring {
    is_ring(chart, ring) and ring.area == area and is_checked(chart, area, ring.outline, bends)
  }
}

// Walking the loops that the area's records list gives this size.
pub spec fn has_size(chart: Chart, measured: Measured) -> Bool {
  any border: List<Ring> {
    is_border(chart, measured.area, border) and rings.net_size(border) == measured.doubled_size
  }
}

// Only a bug can make this panic, and it does so before anything is saved.
pub fn confirm(edit store: Store, area: AreaId, planned: [Loop]) -> Measured {
  claim only_read(old store, store)
  claim if succeeds { result.doubled_size == shapes.net_size(planned) }
  claim if succeeds and store.is_charted {
    has_loops(store.chart, area, planned) and has_size(store.chart, result)
  }

  claim if succeeds {
    result.area == area and (area == outside or result.doubled_size > 0)
  }

  border = rings.of_area(edit store, area)
  if border.size != planned.size
      or (any i in 0..border.size { border[i].outline != planned[i].outline }) {
    panic("the rewired edges don't match the plan")
  }

  proof sizes_agree(border, planned)
  measure(border)
}

// The loops on the left and right of a line that returns to its start.
pub fn sides_of_loop(line: wiring.Line, corners: [Point]) -> (Loop, Loop) {
  require corners.size > 0
  claim shoelace(result.0.outline) + shoelace(result.1.outline) == 0

  proof outlines.reversing_negates(corners)
  backward = corners[..1] + corners[1..].reversed()
  (
    Loop { start: line.first, outline: corners },
    Loop { start: line.last.twin(), outline: backward },
  )
}

pub data Created { area: AreaId, markers: List<MarkerId> }

// Gives a new store its one area. The markers are numbered in the order of the corners.
pub fn create(edit store: Store, border: outlines.Border) -> Created {
  claim if succeeds { keeps_links(old store, store) }

  area = store.new_area()
  (left, right) = if outlines.doubled_size(border.corners) > 0 {
    (area, outside)
  } else {
    (outside, area)
  }

  line = wiring.add_loop(edit store, border.corners, left, right)
  (forward, backward) = sides_of_loop(line, border.corners)
  for (side, loops) in [(left, [forward]), (right, [backward])] {
    wiring.record(edit store, side, loops)
    _ = confirm(edit store, side, loops)
  }

  Created { area, markers: line.markers }
}

// Plans all the loops of a ring's area, if the ring is kept from the step `first` on, and then
// closed through `bends`.
fn redraw(edit store: Store, ring: Ring, first: Size, bends: [Point]) -> List<Loop> {
  claim only_read(old store, store)
  claim if succeeds and store.is_charted {
    is_checked(store.chart, ring.area, ring.outline[first..] + bends, bends)
      and has_checked_loop(ring.area, result, bends)
  }

  var (index, loops) = rings.place(edit store, ring)
  kept = ring.outline[first..]
  outline = outlines.redraw(kept, bends, is_clockwise: ring.area == outside or index > 0)
  shapes.place_loop(outline, kept[kept.size - 1..] + bends + kept[..1], index == 0, loops)
  loops.insert(index, Loop { start: ring.steps[first].edge, outline })
  loops
}

// Reroutes the stretch between two markers through new ones, which needn't lie on it.
pub fn insert(edit store: Store, from: MarkerId, to: MarkerId, bends: [Point]) -> List<MarkerId> {
  claim if succeeds { keeps_links(old store, store) }

  // Every outline that it changes was planned, and is saved as it was planned.
  claim if succeeds and store.is_charted and is_linked(old store.chart.edges) {
    every area: AreaId {
      keeps_border(old store.chart, store.chart, area)
        or is_planned(store.chart, area, bends)
        or is_planned(store.chart, area, bends.reversed())
    }
  }

  leaving = rings.edges_from(edit store, from)
  arriving = Set.of(rings.edges_from(edit store, to).map(edge => edge.twin()))
  stretch = leaving.first_where(edge => arriving.has(edge)) else fail Refusal.no_stretch(from, to)

  left = wiring.gap_at(edit store, stretch)
  right = wiring.gap_at(edit store, stretch.twin())
  prove if store.is_charted and is_linked(store.chart.edges) {
    store.chart.edges.get(left.after)?.area == left.area
      and store.chart.edges.get(right.after)?.area == right.area
  }

  left_plan = redraw(edit store, rings.walk(edit store, left.after), 0, bends)
  right_plan = redraw(edit store, rings.walk(edit store, right.after), 0, bends.reversed())

  proof if store.is_charted and is_linked(store.chart.edges) {
    removing_a_stretch_opens_gaps(store.chart.edges, stretch, left, right)
  }

  store.remove_stretch(stretch)
  line = wiring.add_line(edit store, bends, left, right)
  wiring.record(edit store, left.area, left_plan)
  wiring.record(edit store, right.area, right_plan)
  _ = confirm(edit store, left.area, left_plan)
  _ = confirm(edit store, right.area, right_plan)
  proof if store.is_charted and is_linked(old store.chart.edges) {
    a_saved_plan_is_checked(store.chart, left.area, left_plan, bends)
    a_saved_plan_is_checked(store.chart, right.area, right_plan, bends.reversed())
  }

  prove if store.is_charted and is_linked(old store.chart.edges) {
    every area: AreaId {
      area == left.area or area == right.area or keeps_border(old store.chart, store.chart, area)
    }
  }

  line.markers
}

// Returns where the marker was. No link changes, so there's nothing to confirm.
pub fn move(edit store: Store, id: MarkerId, point: Point) -> Point {
  claim if succeeds { keeps_links(old store, store) }

  // It puts the marker at `point`, and changes nothing else.
  claim if succeeds and store.is_charted {
    identical(store.chart, (old store.chart).with_point(id, point))
      and store.chart.point(id) == point
      and (old store.chart).point(id) == result
  }

  // Every outline that it changes was planned, and is saved as it was planned.
  claim if succeeds and store.is_charted and is_junction(old store.chart.edges, id) {
    every area: AreaId {
      keeps_border(old store.chart, store.chart, area) or is_planned(store.chart, area, [point])
    }
  }

  fan = rings.edges_from(edit store, id)
  spec moved = store.chart.with_point(id, point)
  for done, edge in fan {
    invariant if store.is_charted { is_fan(store.chart.edges, id, fan) }
    invariant if store.is_charted and is_junction(store.chart.edges, id) {
      every leaving in fan[..done] {
        is_planned(moved, store.chart.edges.get(leaving)?.area else outside, [point])
      }
    }

    ring = rings.walk(edit store, edge)
    _ = redraw(edit store, ring, 1, [point])
    proof if store.is_charted and is_junction(store.chart.edges, id) {
      a_move_gives_its_plan(store.chart, ring, id, point)
    }
  }

  marker = store.marker(id)
  store.put_marker(id, Marker { ..marker, point })
  marker.point
}

// `ring` was a loop that started at the marker. It now lacks that corner, and was checked that way.
spec fn is_straightened(before: Chart, now: Chart, ring: Ring, id: MarkerId) -> Bool {
  is_ring(before, ring)
    and ring.steps[0].marker == id
    and is_checked(before, ring.area, ring.outline[1..], [])
    and any cut: Ring {
      is_ring(now, cut) and cut.area == ring.area and cut.outline == ring.outline[1..]
    }
}

// What a loop gains in size without its first corner.
spec fn gain(ring: Ring) -> Int {
  if ring.outline.size == 0 { 0 } else { shoelace(ring.outline[1..]) - shoelace(ring.outline) }
}

// Rule 8: only the areas of these two loops change, and what one loses the other gains.
spec fn trades_corner(before: Chart, now: Chart, left: Ring, right: Ring, id: MarkerId) -> Bool {
  left.area != right.area
    and is_straightened(before, now, left, id)
    and is_straightened(before, now, right, id)
    and gain(left) + gain(right) == 0
    and spares_others(before, now, left.area, right.area)
}

// Takes out a marker, and runs one stretch between the two on either side. Returns where it was.
// It's proved to match its plan, since confirming that would make it twice as slow as a move.
pub fn remove(edit store: Store, id: MarkerId) -> Point {
  claim if succeeds { keeps_links(old store, store) }
  claim if succeeds and store.is_charted {
    loses_marker(old store.chart, store.chart, id) and (old store.chart).point(id) == result
  }

  claim if succeeds
      and store.is_charted
      and is_linked(old store.chart.edges)
      and is_junction(old store.chart.edges, id) {
    any left: Ring {
      any right: Ring { trades_corner(old store.chart, store.chart, left, right, id) }
    }
  }

  fan = rings.edges_from(edit store, id)
  [ahead, back] = fan else fail Refusal.junction(id, fan.size)
  (left, right) = (rings.walk(edit store, ahead), rings.walk(edit store, back))
  if min(left.outline.size, right.outline.size) <= 3 { fail outlines.Flaw.too_few_corners }
  left_plan = redraw(edit store, left, 1, [])
  right_plan = redraw(edit store, right, 1, [])

  wiring.bypass(edit store, ahead)
  wiring.record(edit store, left.area, left_plan)
  wiring.record(edit store, right.area, right_plan)
  proof if store.is_charted and is_linked(old store.chart.edges) {
    wiring.a_bypass_keeps_links(old store.chart.edges, store.chart.edges, ahead)
  }

  proof if store.is_charted
      and is_linked(old store.chart.edges)
      and is_junction(old store.chart.edges, id) {
    a_removal_gives_its_plan(old store.chart, store.chart, left, right, id)
  }

  left.outline[0]
}

// Reads the rings of an area that may be divided or joined.
pub fn land(edit store: Store, area: AreaId) -> List<Ring> {
  claim only_read(old store, store)
  claim if succeeds and store.is_charted { is_border(store.chart, area, result) }
  claim if succeeds {
    area != outside and result.size > 0 and result[0].area == area
  }

  if area == outside { fail Refusal.is_outside }
  rings.of_area(edit store, area)
}

// Which of an area's rings has the marker. The outer one is 0.
pub fn ring_index(border: [Ring], marker: MarkerId) -> Int {
  border.find_where(ring => ring.steps.any(step => step.marker == marker))
    else fail Refusal.not_on_border(marker, border[0].area)
}

// `ring` is one that `before` has and `now` lacks, though it may start elsewhere.
pub spec fn is_taken(before: [Ring], now: [Ring], ring: Ring) -> Bool {
  rings.net_size(before) == rings.net_size(now) + shoelace(ring.outline) and every chart: Chart {
    every area: AreaId {
      if rings.are_rings(chart, area, before) {
        rings.are_rings(chart, area, now) and is_ring(chart, ring) and ring.area == area
      }
    }
  }
}

// Removes the ring that has the marker, and starts it there.
pub fn take_ring(edit border: List<Ring>, marker: MarkerId) -> Ring {
  claim if succeeds { is_taken(old border, border, result) }

  var ring = border.remove(ring_index(border, marker))
  ring.start_at(corner_index(ring, marker))
  ring
}

pub fn corner_index(ring: Ring, marker: MarkerId) -> Int {
  ring.steps.find_where(step => step.marker == marker)
    else fail Refusal.not_on_border(marker, ring.area)
}

pub data Measured { area: AreaId, doubled_size: i128 }

pub fn measure(border: [Ring]) -> Measured {
  Measured { area: border[0].area, doubled_size: rings.doubled_size(border) }
}

pub spec fn spares_others(before: Chart, now: Chart, first: AreaId, second: AreaId) -> Bool {
  every other: AreaId {
    other == first or other == second or keeps_border(before, now, other)
  }
}
