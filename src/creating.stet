// The edit that starts a map.
import ./edits { confirm, sides_of_loop }
import ./outlines
import ./records { AreaId, MarkerId, outside }
import ./store { Store, keeps_links }
import ./wiring

pub data Created { area: AreaId, markers: List<MarkerId> }

// Gives a new store its one area. The markers are numbered in the order of the corners.
pub fn create(edit store: Store, border: outlines.Border) -> Created {
  claim if succeeds { keeps_links(old store, store) }

  area = store.new_area()
  (left, right) = if outlines.doubled_size(border.corners) > 0 {
    (area, outside)
  } else {
    (outside, area)
  }

  line = wiring.add_loop(edit store, border.corners, left, right)
  (forward, backward) = sides_of_loop(line, border.corners)
  for (side, loops) in [(left, [forward]), (right, [backward])] {
    wiring.record(edit store, side, loops)
    _ = confirm(edit store, side, loops)
  }

  Created { area, markers: line.markers }
}
