import random
import ./helpers { Near }

fn any_pair_crosses(segments: [Segment]) -> Bool {
  any i in 0..segments.size {
    any j in 0..i { segments[i].crosses(segments[j]) }
  }
}

fn expect_same_as_every_pair(segments: [Segment]) {
  found = find_crossing(segments, block_size: each(1, 2, 128))
  expect (found is not none) == any_pair_crosses(segments)
  if found is some(crossing) {
    expect crossing.first.crosses(crossing.second)
    expect segments.has(crossing.first) or segments.has(crossing.first.reversed())
    expect segments.has(crossing.second) or segments.has(crossing.second.reversed())
  }
}

test "the sweep agrees with comparing every pair" (ends: List<(Near, Near)>) {
  segments = ends.map(((from, to)) => Segment { from: from.point(), to: to.point() })
  expect_same_as_every_pair(segments.filter(segment => segment.from != segment.to))
}

fn draw(edit rng: random.Rng) -> Point { Point { x: i32(rng.below(6)), y: i32(rng.below(6)) } }

// Random segments nearly always cross somewhere, so this grows a drawing in which none do.
test "the sweep finds the one bad segment in a crowded drawing" {
  var rng = random.new(each(0..40)), drawing = List<Segment>()
  block_size = each(1, 2, 128)
  for _ in 0..120 {
    segment = Segment { from: draw(edit rng), to: draw(edit rng) }
    if segment.from == segment.to { continue }
    is_bad = drawing.any(other => other.crosses(segment))
    drawing.push(segment)
    expect (find_crossing(drawing, block_size) is not none) == is_bad
    if is_bad { _ = drawing.pop() }
  }
}
