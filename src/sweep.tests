import random
import ./helpers { Near }

fn any_pair_crosses(segments: [Segment]) -> Bool {
  any i in 0..segments.size {
    any j in 0..i { segments[i].crosses(segments[j]) }
  }
}

fn expect_same_as_every_pair(segments: [Segment]) {
  found = find_crossing(segments, block_size: each(1, 2, 128))
  expect (found is not none) == any_pair_crosses(segments)
  if found is some(crossing) {
    expect crossing.first.crosses(crossing.second)
    expect segments.has(crossing.first) or segments.has(crossing.first.reversed())
    expect segments.has(crossing.second) or segments.has(crossing.second.reversed())
  }
}

test "the sweep agrees with comparing every pair" (ends: List<(Near, Near)>) {
  segments = ends.map(((from, to)) => Segment { from: from.point(), to: to.point() })
  expect_same_as_every_pair(segments.filter(segment => segment.from != segment.to))
}

fn draw(edit rng: random.Rng) -> Point { Point { x: i32(rng.below(6)), y: i32(rng.below(6)) } }

// Random segments nearly always cross somewhere, so this grows a drawing in which none do.
test "the sweep finds the one bad segment in a crowded drawing" {
  var rng = random.new(each(0..40)), drawing = List<Segment>()
  block_size = each(1, 2, 128)
  for _ in 0..120 {
    segment = Segment { from: draw(edit rng), to: draw(edit rng) }
    if segment.from == segment.to { continue }
    is_bad = drawing.any(other => other.crosses(segment))
    drawing.push(segment)
    expect (find_crossing(drawing, block_size) is not none) == is_bad
    if is_bad { _ = drawing.pop() }
  }
}

// A point of the small grid, sheared and stretched over the whole plane. Points that were in line
// stay so, unless they're among those that are nudged, and then they miss by a hair.
fn draw_far(edit rng: random.Rng, shear: Int) -> Point {
  (point, unit) = (draw(edit rng), 4_294_967_294 / (5 + 5 * shear))
  nudge = if rng.chance(0.3) { (rng.below(2), rng.below(2)) } else { (0, 0) }
  Point {
    x: i32((Int(point.x) + shear * point.y) * unit + nudge.0 - (1 << 31)),
    y: i32(Int(point.y) * 858_993_458 + nudge.1 - (1 << 31)),
  }
}

test "the sweep tells a touch from a near miss across the whole plane" (seed: u64) {
  var rng = random.new(seed), drawing = List<Segment>()
  (shear, block_size) = (rng.below(3), [1, 2, 128][rng.below(3)])
  for _ in 0..120 {
    segment = Segment { from: draw_far(edit rng, shear), to: draw_far(edit rng, shear) }
    if segment.from == segment.to { continue }
    is_bad = drawing.any(other => other.crosses(segment))
    drawing.push(segment)
    expect (find_crossing(drawing, block_size) is not none) == is_bad
    if is_bad { _ = drawing.pop() }
  }
}

// The rungs all lie across the sweep at once, so they fill several blocks of the real size.
test "the sweep finds one bad segment among hundreds that it's partway along" {
  var rng = random.new(each(0..8))
  var drawing = List.filled_by(600, rung => Segment {
    from: Point { x: i32(rng.between(-(1 << 31), -1)), y: i32(rung * 1000) },
    to: Point { x: i32(rng.between(1, (1 << 31) - 1)), y: i32(rung * 1000 + rng.below(2)) },
  })

  var verdicts = Set<Bool>()
  for _ in 0..40 {
    // It starts on a rung or between two, and goes no farther than the next.
    from = Point { x: i32.wrap(rng.next()), y: i32(rng.below(1200) * 500) }
    to = Point { x: i32.wrap(rng.next()), y: from.y + i32(rng.between(-1, 1) * 500) }
    segment = Segment { from, to }
    is_bad = drawing.any(other => other.crosses(segment))
    drawing.push(segment)
    expect (find_crossing(drawing) is not none) == is_bad
    if is_bad { _ = drawing.pop() }
    verdicts.add(is_bad)
  }

  expect verdicts.size == 2
}

test "the sweep counts the segments below each point, even one that's on a segment" (seed: u64) {
  var rng = random.new(seed), drawing = List<Segment>()
  (shear, block_size, is_far) = (rng.below(3), [1, 2, 128][rng.below(3)], rng.chance(0.5))
  points = List.filled_by(160, _ => if is_far { draw_far(edit rng, shear) } else { draw(edit rng) })
  for ends in points[..120].chunks(2) {
    segment = Segment { from: ends[0], to: ends[1] }
    if segment.from != segment.to and not drawing.any(other => other.crosses(segment)) {
      drawing.push(segment)
    }
  }

  expect count_below(drawing, points, block_size)
    == points.map(point => drawing.count(segment => segment.passes_below(point)))
}
