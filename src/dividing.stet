// The edits that make two areas of one: `enclose`, and `divide` with one line or two.
part proofs/dividing

import ./chart { Chart, is_linked }
import ./edits {
  Measured, Refusal, confirm, corner_index, has_size, land, measure, ring_index, sides_of_loop,
  spares_others, take_ring,
}
import ./geometry { Point }
import ./outlines
import ./records { AreaId, MarkerId, outside }
import ./rings { Ring, is_ring }
import ./shapes { Loop }
import ./store { Store, keeps_links }
import ./wiring { changes_only }

pub data Divided { whole: Measured, left: Measured, right: Measured, markers: List<MarkerId> }

// Rule 4: the two parts add up exactly to the whole, and neither is empty.
spec fn adds_up(divided: Divided) -> Bool {
  divided.left.doubled_size + divided.right.doubled_size == divided.whole.doubled_size
    and divided.left.doubled_size > 0
    and divided.right.doubled_size > 0
}

// Those are the sizes on the map, before and after, and no other area is changed.
spec fn is_on_map(before: Chart, now: Chart, area: AreaId, divided: Divided) -> Bool {
  divided.whole.area == area
    and divided.left.area == area
    and has_size(before, divided.whole)
    and has_size(now, divided.left)
    and has_size(now, divided.right)
    and (not is_linked(before.edges) or spares_others(before, now, area, divided.right.area))
}

// Makes a new area of the right part of one whose new lines have been drawn.
fn separate(
  edit store: Store,
  whole: Measured,
  parts: shapes.Parts,
  take markers: List<MarkerId>,
) -> Divided {
  claim if succeeds { keeps_links(old store, store) }
  claim if succeeds {
    result.whole == whole
      and result.left.area == whole.area
      and result.left.doubled_size == shapes.net_size(parts.left)
      and result.right.doubled_size == shapes.net_size(parts.right)
  }

  claim if succeeds and whole.area != outside {
    result.left.doubled_size > 0 and result.right.doubled_size > 0
  }

  claim if succeeds and store.is_charted {
    has_size(store.chart, result.left)
      and has_size(store.chart, result.right)
      and spares_others(old store.chart, store.chart, whole.area, result.right.area)
  }

  added = store.new_area()
  wiring.hand_over_all(edit store, parts.right, whole.area, added)
  wiring.record(edit store, whole.area, parts.left)
  wiring.record(edit store, added, parts.right)
  left = confirm(edit store, whole.area, parts.left)
  right = confirm(edit store, added, parts.right)
  Divided { whole, left, right, markers }
}

// Makes a new area of the land inside a loop of new markers.
pub fn enclose(edit store: Store, area: AreaId, corners: [Point]) -> Divided {
  claim if succeeds { keeps_links(old store, store) and adds_up(result) }
  claim if succeeds and store.is_charted { is_on_map(old store.chart, store.chart, area, result) }

  border = land(edit store, area)
  whole = measure(border)
  others = rings.loops(border)
  shapes.check_enclave(others, corners)

  line = wiring.add_loop(edit store, corners, area, area)
  (forward, backward) = sides_of_loop(line, corners)
  parts = if outlines.doubled_size(corners) > 0 {
    shapes.share(backward, forward, others)
  } else {
    shapes.share(forward, backward, others)
  }

  separate(edit store, whole, parts, line.markers)
}

// Draws a line between two markers on one of an area's loops. The part on its left keeps the
// number.
pub fn divide(
  edit store: Store,
  area: AreaId,
  from: MarkerId,
  to: MarkerId,
  bends: [Point],
) -> Divided {
  claim if succeeds { keeps_links(old store, store) and adds_up(result) }
  claim if succeeds and store.is_charted { is_on_map(old store.chart, store.chart, area, result) }

  var border = land(edit store, area)
  whole = measure(border)
  index = ring_index(border, from)
  if ring_index(border, to) != index { fail Refusal.different_loops(from, to) }
  ring = take_ring(edit border, from)
  end = corner_index(ring, to)
  if end == 0 { fail Refusal.same_marker }

  plan = outlines.divide(ring.outline, bends, end, is_outer: index == 0)
  others = rings.loops(border)
  shapes.keep_clear(ring.outline[..1] + bends + [ring.outline[end]], others)
  left = Loop { start: ring.steps[end].edge, outline: plan.left }
  right = Loop { start: ring.steps[0].edge, outline: plan.right }

  // Both ends are on this area's edges, which is what `draw` needs to keep the links.
  proof if store.is_charted {
    a_step_is_its_areas(store.chart, ring, 0)
    a_step_is_its_areas(store.chart, ring, end)
  }

  line = wiring.draw(edit store, area, right.start, bends, left.start)
  prove if store.is_charted and is_linked(old store.chart.edges) {
    is_linked(store.chart.edges) and spares_others(old store.chart, store.chart, area, area)
  }

  separate(edit store, whole, shapes.share(left, right, others), line.markers)
}

// A dividing line, as it was given.
pub data Route { from: MarkerId, to: MarkerId, bends: List<Point> }

fn Route.reversed(self) -> Route { Route { from: @to, to: @from, bends: @bends.reversed() } }

// Draws two lines between two of an area's loops. The part on the first one's left keeps the
// number.
pub fn divide_twice(edit store: Store, area: AreaId, first: Route, second: Route) -> Divided {
  claim if succeeds { keeps_links(old store, store) and adds_up(result) }
  claim if succeeds and store.is_charted { is_on_map(old store.chart, store.chart, area, result) }

  var border = land(edit store, area)
  whole = measure(border)
  ends = [first.from, first.to, second.from, second.to]
  [near_index, far_index, second_from, second_to] =
    ends.map(marker => ring_index(border, marker)) else panic("two lines have four ends")
  if Set.of(ends).size < 4 { fail Refusal.shared_end }
  is_alongside = (second_from, second_to) == (near_index, far_index)
  is_opposite = (second_to, second_from) == (near_index, far_index)
  if is_alongside == is_opposite { fail Refusal.unmatched_loops }

  back = if is_opposite { second } else { second.reversed() }
  near = take_ring(edit border, first.from)
  far = take_ring(edit border, first.to)
  (near_end, far_end) = (corner_index(near, back.to), corner_index(far, back.from))
  plan = outlines.divide_between(
    outlines.Cut { outline: near.outline, end: near_end },
    outlines.Cut { outline: far.outline, end: far_end },
    first.bends,
    back.bends,
    is_outer: near_index == 0 or far_index == 0,
  )

  others = rings.loops(border)
  shapes.keep_clear(near.outline[..1] + first.bends + far.outline[..1], others)
  shapes.keep_clear([far.outline[far_end]] + back.bends + [near.outline[near_end]], others)
  left = Loop { start: far.steps[0].edge, outline: plan.left }
  right = Loop { start: near.steps[0].edge, outline: plan.right }

  // The second line is drawn the way that it was given, so that its bends are numbered that way.
  (near_edge, far_edge) = (near.steps[near_end].edge, far.steps[far_end].edge)
  (from, to) = if is_opposite { (far_edge, near_edge) } else { (near_edge, far_edge) }

  // All four ends are on this area's edges, and still are once the first line is drawn.
  proof if store.is_charted {
    a_step_is_its_areas(store.chart, near, 0)
    a_step_is_its_areas(store.chart, near, near_end)
    a_step_is_its_areas(store.chart, far, 0)
    a_step_is_its_areas(store.chart, far, far_end)
  }

  prove if store.is_charted {
    identical(store.chart, old store.chart)
      and [right.start, left.start, from, to].all(id => store.chart.edges.get(id)?.area == area)
  }

  first_line = wiring.draw(edit store, area, right.start, first.bends, left.start)
  prove if store.is_charted and is_linked(old store.chart.edges) {
    is_linked(store.chart.edges)
      and changes_only(old store.chart.edges, store.chart.edges, area, area)
  }

  second_line = wiring.draw(edit store, area, from, second.bends, to)
  prove if store.is_charted and is_linked(old store.chart.edges) {
    is_linked(store.chart.edges) and spares_others(old store.chart, store.chart, area, area)
  }

  separate(
    edit store,
    whole,
    shapes.share(left, right, others),
    first_line.markers + second_line.markers,
  )
}
