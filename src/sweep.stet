// Finds a crossing among many segments without comparing every pair, by Shamos and Hoey's sweep.
//
// The sweep stops at each end point in order of rank, and keeps the segments that it's partway
// along in order from south to north. Up to the first crossing that order can't change, and the
// segments that make that crossing have to be next to each other first. So it's enough to compare
// segments as they become neighbors.
import ./geometry { Point, Segment, turn }

pub data Crossing { first: Segment, second: Segment }

// Returns two of the segments that cross, or none if no two do.
pub fn find_crossing(segments: [Segment]) -> Crossing? {
  require segments.all(segment => segment.from != segment.to)

  var waiting = segments.map(segment => forward(segment))
  waiting.sort_by_int(segment => segment.from.rank())

  var active = List<Segment>(), started = 0
  for stop in stops(segments) {
    first = started
    while started < waiting.size and waiting[started].from == stop { started += 1 }
    waiting[first..started].sort_with((a, b) => turn(stop, a.to, b.to) > 0)

    low = active.partition_point(segment => turn(segment.from, segment.to, stop) > 0)
    var high = low
    while high < active.size and active[high].to == stop { high += 1 }
    active.replace_range(low, high, copy waiting[first..started])

    for above in max(low, 1)..min(low + started - first + 1, active.size) {
      if active[above - 1].crosses(active[above]) {
        return Crossing { first: active[above - 1], second: active[above] }
      }
    }
  }

  none
}

// The segment, pointing the way that the sweep goes.
fn forward(segment: Segment) -> Segment {
  if segment.from.rank() < segment.to.rank() { segment } else { segment.reversed() }
}

fn stops(segments: [Segment]) -> List<Point> {
  var ends = segments.map(segment => segment.from) + segments.map(segment => segment.to)
  ends.sort_by_int(point => point.rank())
  ends.dedup()
  ends
}
