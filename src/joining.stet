// The edit that makes one area of two.
import ./edits { Measured, Refusal, confirm, has_size, is_taken, land, measure, take_ring }
import ./merging
import ./records { AreaId }
import ./rings { Ring }
import ./shapes
import ./store { Store, keeps_links }
import ./wiring

pub data Joined { kept: Measured, absorbed: Measured, whole: Measured }

// Removes every line between two areas. The joined area has the number `kept`.
pub fn join(edit store: Store, kept: AreaId, absorbed: AreaId) -> Joined {
  claim if succeeds { keeps_links(old store, store) }
  claim if succeeds {
    result.whole.doubled_size == result.kept.doubled_size + result.absorbed.doubled_size
  }

  // Those are the sizes on the map, before and after.
  claim if succeeds and store.is_charted {
    has_size(old store.chart, result.kept)
      and has_size(old store.chart, result.absorbed)
      and has_size(store.chart, result.whole)
  }

  var staying = land(edit store, kept), moving = land(edit store, absorbed)
  if kept == absorbed { fail Refusal.not_neighbors(kept, absorbed) }
  (kept_size, absorbed_size) = (measure(staying), measure(moving))
  first = take_ring_along(edit staying, absorbed) else fail Refusal.not_neighbors(kept, absorbed)
  second = take_ring(edit moving, first.steps[0].marker) catch Refusal(_) {
    fail merging.disagreement(kept, absorbed)
  }

  moved = rings.loops(moving)
  plan = shapes.outer_first(merging.merge(first, second) + rings.loops(staying) + moved)

  wiring.hand_over(edit store, second.steps[0].edge, absorbed, kept)
  wiring.hand_over_all(edit store, moved, absorbed, kept)
  for line in first.steps.chunks_by(step => step.neighbor) {
    if line[0].neighbor == absorbed { wiring.remove_line(edit store, line[0].edge) }
  }

  store.remove_area(absorbed)
  store.put_holes(absorbed, [])
  wiring.record(edit store, kept, plan)
  Joined { kept: kept_size, absorbed: absorbed_size, whole: confirm(edit store, kept, plan) }
}

// Removes the ring that runs along `neighbor`, and starts it where a line along it begins. As the
// neighbor is in one piece, no other ring touches it.
fn take_ring_along(edit border: List<Ring>, neighbor: AreaId) -> Ring? {
  claim if result is some(ring) { is_taken(old border, border, ring) }

  index = try border.find_where(ring => ring.steps.any(step => step.neighbor == neighbor))
  var ring = border.remove(index)
  ring.start_along(neighbor)
  ring
}
