// What the edits in `creating`, `redrawing`, `dividing` and `joining` share.
//
// Each reads the rings that it will change, has `outlines`, `shapes` and `merging` plan or refuse
// their new shapes, and has `wiring` change the records. All but `move` and `remove` then walk the
// rings again to confirm that they match the plan.
part proofs/edits

import ./chart { Chart, keeps_border }
import ./geometry { Point }
import ./outlines { shoelace }
import ./records { AreaId, MarkerId, outside }
import ./rings { Ring, is_border, is_ring }
import ./shapes { Loop }
import ./store { Store, only_read }
import ./wiring

// An edit that names the wrong markers or areas. For a bad shape, see `outlines.Flaw`.
pub type Refusal =
  | no_stretch(MarkerId, MarkerId)
  | junction(MarkerId, Int)
  | not_on_border(MarkerId, AreaId)
  | same_marker
  | different_loops(MarkerId, MarkerId)
  | unmatched_loops
  | shared_end
  | is_outside
  | not_neighbors(AreaId, AreaId)

pub Refusal is Shown {
  fn text(self) -> Text {
    match self {
      :no_stretch(from, to) =>
        "no stretch of border runs straight from marker {from} to marker {to}"
      :junction(marker, count) =>
        "{count} stretches meet at marker {marker}, and it can only be removed where two do"
      :not_on_border(marker, area) => "marker {marker} isn't on the border of area {area}"
      :same_marker => "a line needs two different markers for its ends"
      :different_loops(from, to) =>
        "markers {from} and {to} are on different loops, so one line between them divides nothing"
      :unmatched_loops => "two lines both have to run between the same two loops of the area"
      :shared_end => "two lines need four different markers for their ends"
      :not_neighbors(first, second) => "areas {first} and {second} have no line between them"
      :is_outside => "area 0 is the outside, which can't be divided or joined"
    }
  }
}

pub data Measured { area: AreaId, doubled_size: i128 }

// Walking the loops that the area's records list gives these outlines.
pub spec fn has_loops(chart: Chart, area: AreaId, loops: [Loop]) -> Bool {
  any border: List<Ring> {
    is_border(chart, area, border)
      and border.size == loops.size
      and every i in 0..loops.size { border[i].outline == loops[i].outline }
  }
}

// Walking the loops that the area's records list gives this size.
pub spec fn has_size(chart: Chart, measured: Measured) -> Bool {
  any border: List<Ring> {
    is_border(chart, measured.area, border) and rings.net_size(border) == measured.doubled_size
  }
}

// No area but these two has changed.
pub spec fn spares_others(before: Chart, now: Chart, first: AreaId, second: AreaId) -> Bool {
  every other: AreaId {
    other == first or other == second or keeps_border(before, now, other)
  }
}

// `ring` is one that `before` has and `now` lacks, though it may start elsewhere.
pub spec fn is_taken(before: [Ring], now: [Ring], ring: Ring) -> Bool {
  rings.net_size(before) == rings.net_size(now) + shoelace(ring.outline) and every chart: Chart {
    every area: AreaId {
      if rings.are_rings(chart, area, before) {
        rings.are_rings(chart, area, now) and is_ring(chart, ring) and ring.area == area
      }
    }
  }
}

// Reads the rings of an area that may be divided or joined.
pub fn land(edit store: Store, area: AreaId) -> List<Ring> {
  claim only_read(old store, store)
  claim if succeeds and store.is_charted { is_border(store.chart, area, result) }
  claim if succeeds {
    area != outside and result.size > 0 and result[0].area == area
  }

  if area == outside { fail Refusal.is_outside }
  rings.of_area(edit store, area)
}

pub fn measure(border: [Ring]) -> Measured {
  Measured { area: border[0].area, doubled_size: rings.doubled_size(border) }
}

// Which of an area's rings has the marker. The outer one is 0.
pub fn ring_index(border: [Ring], marker: MarkerId) -> Int {
  border.find_where(ring => ring.steps.any(step => step.marker == marker))
    else fail Refusal.not_on_border(marker, border[0].area)
}

pub fn corner_index(ring: Ring, marker: MarkerId) -> Int {
  ring.steps.find_where(step => step.marker == marker)
    else fail Refusal.not_on_border(marker, ring.area)
}

// Removes the ring that has the marker, and starts it there.
pub fn take_ring(edit border: List<Ring>, marker: MarkerId) -> Ring {
  claim if succeeds { is_taken(old border, border, result) }

  var ring = border.remove(ring_index(border, marker))
  ring.start_at(corner_index(ring, marker))
  ring
}

// The loops on the left and right of a line that returns to its start.
pub fn sides_of_loop(line: wiring.Line, corners: [Point]) -> (Loop, Loop) {
  require corners.size > 0
  claim shoelace(result.0.outline) + shoelace(result.1.outline) == 0

  proof outlines.reversing_negates(corners)
  backward = corners[..1] + corners[1..].reversed()
  (
    Loop { start: line.first, outline: corners },
    Loop { start: line.last.twin(), outline: backward },
  )
}

// Walks an area that's been rewired, and panics unless it matches the plan. Only a bug can cause
// that, and nothing has been saved yet.
pub fn confirm(edit store: Store, area: AreaId, planned: [Loop]) -> Measured {
  claim only_read(old store, store)
  claim if succeeds { result.doubled_size == shapes.net_size(planned) }
  claim if succeeds and store.is_charted {
    has_loops(store.chart, area, planned) and has_size(store.chart, result)
  }

  claim if succeeds {
    result.area == area and (area == outside or result.doubled_size > 0)
  }

  border = rings.of_area(edit store, area)
  if border.size != planned.size
      or (any i in 0..border.size { border[i].outline != planned[i].outline }) {
    panic("the rewired edges don't match the plan")
  }

  proof sizes_agree(border, planned)
  measure(border)
}
