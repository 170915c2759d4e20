// The edits. Each one reads the rings that it will change, has `outlines` plan or refuse their new
// shapes, rewires the records, and then walks the rings again to confirm that they match the plan.
import ./geometry { Point }
import ./outlines
import ./records { AreaId, EdgeId, MarkerId, outside }
import ./rings
import ./store { Store }
import ./wiring

// Only a bug can make this panic, and it does so before anything is saved.
fn confirm(edit store: Store, start: EdgeId, area: AreaId, planned: [Point]) {
  ring = rings.walk(edit store, start)
  if ring.area != area or ring.outline != planned {
    panic("the rewired edges don't match the plan")
  }
}

pub data Created { area: AreaId, markers: List<MarkerId> }

// Gives a new store its one area. The markers are numbered in the order of the corners.
pub fn create(edit store: Store, border: outlines.Border) -> Created {
  area = store.new_area()
  (left, right) = if outlines.doubled_size(border.corners) > 0 {
    (area, outside)
  } else {
    (outside, area)
  }

  line = wiring.add_loop(edit store, border.corners, left, right)
  confirm(edit store, line.first, left, border.corners)
  confirm(edit store, line.last.twin(), right, border.corners[..1] + border.corners[1..].reversed())
  Created { area, markers: line.markers }
}
