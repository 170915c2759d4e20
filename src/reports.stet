// What the commands print about a map.
import ./audit
import ./dividing { Divided }
import ./edits { Measured }
import ./joining { Joined }
import ./records { AreaId, MarkerId }
import ./rings
import ./store { Store }

pub fn size_text(doubled_size: i128) -> Text {
  require doubled_size >= 0

  "{doubled_size / 2}{if doubled_size % 2 == 1 { ".5" } else { "" }}"
}

// Names the markers that one edit added, whose numbers are consecutive.
pub fn markers_text(markers: [MarkerId]) -> Text {
  require markers.size > 0

  if markers.size == 1 { return "marker {markers[0]}" }
  "markers {markers[0]} to {markers[markers.size - 1]}"
}

fn measured_text(measured: Measured) -> Text {
  "area {measured.area} (size {size_text(measured.doubled_size)})"
}

pub fn division(divided: Divided) -> Text {
  parts = "{measured_text(divided.left)} and {measured_text(divided.right)}"
  added = if divided.markers.is_empty() { "" } else { ", adding {markers_text(divided.markers)}" }
  "divided {measured_text(divided.whole)} into {parts}{added}\n"
}

pub fn union(joined: Joined) -> Text {
  parts = "{measured_text(joined.kept)} and {measured_text(joined.absorbed)}"
  "joined {parts} into {measured_text(joined.whole)}\n"
}

pub fn counts(found: audit.Counts) -> Text {
  noun = if found.areas == 1 { "area" } else { "areas" }
  "sound: {found.markers} markers, {found.stretches} stretches, {found.areas} {noun}\n"
}

pub fn outline(edit store: Store, area: AreaId) -> Text {
  var border = rings.of_area(edit store, area), text = ""
  for edit ring in border { ring.start_at_lowest_marker() }
  border[1..].sort_by(hole => hole.steps[0].marker)
  for number, ring in border {
    if number > 0 { text.add("hole\n") }
    for index, step in ring.steps { text.add("marker {step.marker} at {ring.outline[index]}\n") }
  }

  text
}

pub fn areas(edit store: Store) -> Text {
  var text = "", total = i128(0)
  for area in rings.area_ids(edit store) {
    size = rings.doubled_size(rings.of_area(edit store, area))
    text.add("area {area} size {size_text(size)}\n")
    total += size
  }

  text + "total size {size_text(total)}\n"
}

// One line for each unbroken line of border, in order of the neighbors' numbers.
pub fn neighbors(edit store: Store, area: AreaId) -> Text {
  var border = rings.of_area(edit store, area), lines = List<(AreaId, List<MarkerId>)>()
  for edit ring in border {
    ring.start_at_lowest_marker()
    ring.start_along(ring.steps[0].neighbor)  // So that no line wraps around the end.

    var done = 0
    for line in ring.steps.chunks_by(step => step.neighbor) {
      done += line.size
      end = ring.steps[done % ring.steps.size].marker
      lines.push((line[0].neighbor, line.map(step => step.marker) + [end]))
    }
  }

  lines.sort()
  var text = ""
  for (neighbor, markers) in lines {
    name = if neighbor == records.outside { "outside" } else { "area {neighbor}" }
    text.add("{name} along markers {markers.map(marker => "{marker}").join(" ")}\n")
  }

  text
}
