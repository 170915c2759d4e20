// Finds a crossing among many segments without comparing every pair, by Shamos and Hoey's sweep.
//
// The sweep stops at each end point in order of rank, and keeps the segments that it's partway
// along in order from south to north. Up to the first crossing that order can't change, and the
// segments that make that crossing have to be next to each other first. So it's enough to compare
// segments as they become neighbors. The same order says how many segments pass below a point.
import ./geometry { Point, Segment, turn }

pub data Crossing { first: Segment, second: Segment }

// Returns two of the segments that cross, or none if no two do. `block_size` only affects speed.
pub fn find_crossing(segments: [Segment], block_size: Int = 128) -> Crossing? {
  require block_size > 0, segments.all(segment => segment.from != segment.to)

  sweep(segments, [], block_size, (_, _) => {})
}

// For each point, how many of the segments pass below it. Returns none if two of them cross.
pub fn count_below(segments: [Segment], points: [Point], block_size: Int = 128) -> List<Int>? {
  require block_size > 0, segments.all(segment => segment.from != segment.to)
  claim if result is some(found) { found.size == points.size }

  var counts = Map.of(points, point => (point, 0))
  crossing = sweep(segments, points, block_size, (stop, front) => {
    if edit counts.get(stop) is some(count) { count = front.count_below(stop) }
  })

  if crossing is none { points.map(point => counts[point]) } else { none }
}

// Calls `visit` as it comes to each end of a segment and each of `points`, up to the first
// crossing.
fn sweep(
  segments: [Segment],
  points: [Point],
  block_size: Int,
  visit: fn(Point, Front),
) -> Crossing? {
  var waiting = segments.map(segment => forward(segment))
  waiting.sort_by_int(segment => segment.from.rank())

  var front = Front { block_size }, started = 0
  for stop in stops(segments, points) {
    visit(stop, front)
    first = started
    while started < waiting.size and waiting[started].from == stop { started += 1 }
    waiting[first..started].sort_with((a, b) => turn(stop, a.to, b.to) > 0)

    if front.pass(stop, waiting[first..started]) is some(crossing) { return crossing }
  }

  none
}

// The segments that the sweep is partway along, from south to north. They're kept in blocks, none
// of them empty, so that adding or removing one only shifts the rest of its block.
type Front { block_size: Int, blocks: List<List<Segment>> = [] }

fn Front.count_below(self, stop: Point) -> Int {
  index = @blocks.partition_point(block => is_south_of(northmost(block), stop))
  partly = @blocks.get(index)?.partition_point(segment => is_south_of(segment, stop)) else 0
  @blocks[..index].sum(block => block.size) + partly
}

// Swaps the segments that end at `stop` for those that start there, and compares new neighbors.
fn Front.pass(edit self, stop: Point, starting: [Segment]) -> Crossing? {
  index = @gather(stop)
  south_of_block = if index > 0 { some(northmost(@blocks[index - 1])) } else { none }
  edit block = @blocks[index]
  low = block.partition_point(segment => is_south_of(segment, stop))
  var high = low
  while high < block.size and block[high].to == stop { high += 1 }
  block.replace_range(low, high, copy starting)

  for north in low..min(low + starting.size + 1, block.size) {
    south = (if north > 0 { some(block[north - 1]) } else { south_of_block }) else continue
    if south.crosses(block[north]) { return Crossing { first: south, second: block[north] } }
  }

  @resize(index)
  none
}

// Returns the block where `stop` belongs, once it has all the segments that end there and the next.
fn Front.gather(edit self, stop: Point) -> Int {
  if @blocks.is_empty() {
    @blocks.push([])
    return 0
  }

  index = @blocks[..@blocks.size - 1].partition_point(block => is_south_of(northmost(block), stop))
  while index + 1 < @blocks.size and northmost(@blocks[index]).to == stop {
    following = @blocks.remove(index + 1)
    @blocks[index].append(following)
  }

  index
}

fn Front.resize(edit self, index: Int) {
  while @blocks[index].size >= 2 * @block_size {
    rest = @blocks[index].split_off(@blocks[index].size - @block_size)
    @blocks.insert(index + 1, rest)
  }

  if @blocks[index].is_empty() { _ = @blocks.remove(index) }
}

fn northmost(block: [Segment]) -> Segment { block[block.size - 1] }

fn is_south_of(segment: Segment, point: Point) -> Bool { turn(segment.from, segment.to, point) > 0 }

// The segment, pointing the way that the sweep goes.
fn forward(segment: Segment) -> Segment {
  if segment.from.rank() < segment.to.rank() { segment } else { segment.reversed() }
}

fn stops(segments: [Segment], points: [Point]) -> List<Point> {
  var ends = segments.map(segment => segment.from) + segments.map(segment => segment.to)
  ends.extend(points)
  ends.sort_by_int(point => point.rank())
  ends.dedup()
  ends
}
