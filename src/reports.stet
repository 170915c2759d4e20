// What the commands print about a map.
import ./edits { Divided, Measured }
import ./outlines
import ./records { AreaId, MarkerId }
import ./rings
import ./store { Store }

pub fn size_text(doubled_size: i128) -> Text {
  require doubled_size >= 0

  "{doubled_size / 2}{if doubled_size % 2 == 1 { ".5" } else { "" }}"
}

// Names the markers that one edit added, whose numbers are consecutive.
pub fn markers_text(markers: [MarkerId]) -> Text {
  require markers.size > 0

  if markers.size == 1 { return "marker {markers[0]}" }
  "markers {markers[0]} to {markers[markers.size - 1]}"
}

fn measured_text(measured: Measured) -> Text {
  "area {measured.area} (size {size_text(measured.doubled_size)})"
}

pub fn division(divided: Divided) -> Text {
  parts = "{measured_text(divided.left)} and {measured_text(divided.right)}"
  added = if divided.markers.is_empty() { "" } else { ", adding {markers_text(divided.markers)}" }
  "divided {measured_text(divided.whole)} into {parts}{added}\n"
}

// Starts at the lowest marker, so that the text doesn't depend on which edge the area links to.
pub fn outline(edit store: Store, area: AreaId) -> Text {
  var ring = rings.of_area(edit store, area), text = ""
  ring.start_at(ring.steps.find_min_by(step => step.marker) else panic("a ring has an edge"))
  for index, step in ring.steps { text.add("marker {step.marker} at {ring.outline[index]}\n") }
  text
}

pub fn areas(edit store: Store) -> Text {
  var text = "", total = i128(0)
  for area in rings.area_ids(edit store) {
    size = outlines.doubled_size(rings.of_area(edit store, area).outline)
    text.add("area {area} size {size_text(size)}\n")
    total += size
  }

  text + "total size {size_text(total)}\n"
}
