// A slow and plain map, which shares no code with the real one. An area is some loops, each a list
// of markers, and an edit is allowed if the whole map makes sense afterward.

pub data Spot { x: Int, y: Int }

pub data Model {
  spots: Map<Int, Spot>,
  areas: Map<Int, List<List<Int>>>,
  next_marker: Int,
  next_area: Int,
}

pub fn Model.new(corners: [Spot]) -> Model {
  var model = Model { spots: Map(), areas: Map(), next_marker: 1, next_area: 2 }
  markers = model.add_markers(corners)
  model.areas[1] = [markers]
  model
}

fn Model.add_markers(edit self, spots: [Spot]) -> List<Int> {
  spots.map(spot => {
    @spots[@next_marker] = spot
    @next_marker += 1
    @next_marker - 1
  })
}

pub fn sides(markers: [Int]) -> List<(Int, Int)> {
  List.filled_by(markers.size, i => (markers[i], markers[(i + 1) % markers.size]))
}

pub fn all_sides(loops: [List<Int>]) -> List<(Int, Int)> {
  loops.flat_map(markers => sides(markers))
}

pub fn starting_at(markers: [Int], marker: Int) -> List<Int>? {
  index = try markers.find(marker)
  markers[index..] + markers[..index]
}

pub fn Model.spot(self, marker: Int) -> Spot {
  @spots.get(marker) else panic("an area's marker exists")
}

// Adds up the trapezoids under the sides.
pub fn Model.doubled_size(self, markers: [Int]) -> i128 {
  sides(markers).sum(((a, b)) => i128(@spot(a).x - @spot(b).x) * (@spot(a).y + @spot(b).y))
}

// Solves for where the lines meet. If they're the same line, it measures their overlap instead.
fn clash(a: Spot, b: Spot, c: Spot, d: Spot) -> Bool {
  (ux, uy) = (i128(b.x - a.x), i128(b.y - a.y))
  (vx, vy) = (i128(d.x - c.x), i128(d.y - c.y))
  (wx, wy) = (i128(c.x - a.x), i128(c.y - a.y))
  divisor = ux * vy - uy * vx
  if divisor == 0 {
    if wx * uy != wy * ux { return false }
    start = wx * ux + wy * uy
    end = start + vx * ux + vy * uy
    return max(min(start, end), 0) < min(max(start, end), ux * ux + uy * uy)
  }

  whole = divisor.abs()
  along = (wx * vy - wy * vx) * divisor.sign()
  across = (wx * uy - wy * ux) * divisor.sign()
  0 <= along <= whole and 0 <= across <= whole and (0 < along < whole or 0 < across < whole)
}

// Whether a loop winds around some marker of another, by the sides that pass a ray to the east.
fn Model.holds(self, markers: [Int], other: [Int]) -> Bool {
  marker = other.first_where(each => not markers.has(each)) else return false
  spot = @spot(marker)
  sides(markers).sum(((from, to)) => {
    (a, b) = (@spot(from), @spot(to))
    side = i128(a.x - spot.x) * (b.y - spot.y) - i128(b.x - spot.x) * (a.y - spot.y)
    if a.y <= spot.y < b.y and side > 0 {
      1
    } else if b.y <= spot.y < a.y and side < 0 {
      -1
    } else {
      0
    }
  }) != 0
}

// One loop runs counterclockwise, and holds all the rest. They hold no other, and none touch.
fn Model.is_area(self, loops: [List<Int>]) -> Bool {
  markers = loops.flat_map(each => each)
  [outer] = loops.filter(each => @doubled_size(each) > 0) else return false
  holes = loops.filter(each => @doubled_size(each) < 0)
  Set.of(markers).size == markers.size
    and holes.size == loops.size - 1
    and holes.all(hole => @holds(outer, hole) and not holes.any(other => @holds(other, hole)))
}

fn Model.makes_sense(self) -> Bool {
  if Set.of(@spots.values()).size != @spots.size { return false }
  var edges = List<(Int, Int)>()
  for _, loops in @areas {
    if not @is_area(loops) { return false }
    edges.append(all_sides(loops))
  }

  if Set.of(edges).size != edges.size { return false }
  stretches = Set.of(edges.map(((a, b)) => (min(a, b), max(a, b)))).keys()
  ends = stretches.map(((a, b)) => (@spot(a), @spot(b)))
  for i, (a, b) in ends {
    for (c, d) in ends[..i] {
      if clash(a, b, c, d) { return false }
    }
  }

  true
}

// Each edit returns the new map, or none if it's refused.
fn Model.if_sensible(take self) -> Model? {
  if @makes_sense() { self } else { none }
}

pub fn Model.insert(take self, from: Int, to: Int, spots: [Spot]) -> Model? {
  added = @add_markers(spots)
  var is_found = false
  for area in @areas.keys() {
    edit loops = @areas.get(area) else panic("it was just listed")
    for edit markers in loops {
      for (side, run) in [((from, to), added), ((to, from), added.reversed())] {
        index = sides(markers).find(side) else continue
        markers.replace_range(index + 1, index + 1, run)
        is_found = true
      }
    }
  }

  if is_found { @if_sensible() } else { none }
}

pub fn Model.move(take self, marker: Int, spot: Spot) -> Model? {
  if not @spots.has(marker) { return none }
  @spots[marker] = spot
  @if_sensible()
}

// Drops a marker that's next to exactly two others from every loop that has it.
pub fn Model.remove(take self, marker: Int) -> Model? {
  edges = @areas.values().flat_map(loops => all_sides(loops))
  ends = edges.filter(((a, b)) => a == marker or b == marker).map(((a, b)) => a + b - marker)
  if Set.of(ends).size != 2 { return none }
  for area in @areas.keys() {
    edit loops = @areas.get(area) else panic("it was just listed")
    for edit markers in loops { markers.retain(each => each != marker) }
  }

  @spots.retain((each, _) => each != marker)
  @if_sensible()
}

// Shares an area's new loops between it and a new one. Each hole goes with the smallest outer loop
// that holds it, and the part that has the side `kept` keeps the number.
fn Model.split(take self, area: Int, loops: [List<Int>], kept: (Int, Int)) -> Model? {
  outers = loops.filter(each => @doubled_size(each) > 0).sorted_by(each => @doubled_size(each))
  if outers.size != 2 { return none }
  var parts: List<List<List<Int>>> = [[outers[0]], [outers[1]]]
  for hole in loops.filter(each => @doubled_size(each) <= 0) {
    parts[try outers.find_where(outer => @holds(outer, hole))].push(hole)
  }

  index = try parts.find_where(each => all_sides(each).has(kept))
  @areas[area] = parts[index]
  @areas[@next_area] = parts[1 - index]
  @next_area += 1
  @if_sensible()
}

pub fn Model.enclose(take self, area: Int, spots: [Spot]) -> Model? {
  loops = copy try @areas.get(area)
  if spots.size < 3 { return none }
  ring = @add_markers(spots)
  hole = if @doubled_size(ring) < 0 { ring } else { ring.reversed() }
  @split(area, loops + [hole, hole.reversed()], kept: (hole[0], hole[1]))
}

pub data Line { from: Int, to: Int, spots: List<Spot> }

// Walks the loops that some sides make. `choose` has to allow just one way on from each.
fn trace(edges: [(Int, Int)], choose: fn((Int, Int), (Int, Int)) -> Bool) -> List<List<Int>>? {
  var loops = List<List<Int>>(), seen = Set<(Int, Int)>(), leaving = Map<Int, List<(Int, Int)>>()
  for edge in edges { leaving.get_or_insert(edge.0, []).push(edge) }
  for first in edges {
    var markers = List<Int>(), edge = first
    while not seen.has(edge) {
      seen.add(edge)
      markers.push(edge.0)
      [next] = (try leaving.get(edge.1)).filter(each => choose(edge, each)) else return none
      edge = next
    }

    if not markers.is_empty() { loops.push(markers) }
  }

  loops
}

pub fn Model.divide(take self, area: Int, lines: [Line]) -> Model? {
  loops = copy try @areas.get(area)
  ends = lines.flat_map(line => [line.from, line.to])
  places = ends.filter_map(end => loops.find_where(markers => markers.has(end)))
  if Set.of(ends).size != ends.size or places.size != ends.size { return none }
  is_allowed = match places {
    [a, b] => a == b
    [a, b, c, d] => a != b and Set.of([a, b]) == Set.of([c, d])
    else => false
  }

  var drawn = List<(Int, Int)>()
  for line in lines {
    stops = [line.from] + @add_markers(line.spots) + [line.to]
    for i in 1..stops.size {
      drawn.extend([(stops[i - 1], stops[i]), (stops[i], stops[i - 1])])
    }
  }

  // At a line's end, a walk turns onto the line or off it. At a bend, it doesn't turn back.
  if not is_allowed or all_sides(loops).any(side => drawn.has(side)) { return none }
  parts = try trace(all_sides(loops) + drawn, (edge, next) => {
    if ends.has(edge.1) { drawn.has(edge) != drawn.has(next) } else { next.1 != edge.0 }
  })

  @split(area, parts, kept: drawn[0])
}

// Rubs out every side that the two share. What's left mustn't pass any marker twice.
pub fn Model.join(take self, kept: Int, absorbed: Int) -> Model? {
  both = all_sides(try @areas.get(kept)) + all_sides(try @areas.get(absorbed))
  rest = both.filter(((a, b)) => not both.has((b, a)))
  if rest.size == both.size { return none }

  @areas.retain((area, _) => area != absorbed)
  @areas[kept] = try trace(rest, (_, _) => true)
  used = Set.of(@areas.values().flat_map(loops => loops.flat_map(each => each)))
  @spots.retain((marker, _) => used.has(marker))
  @if_sensible()
}

// Whether some sides go around the point that's a little northeast of `spot`, by counting those
// that a ray from there passes. The offsets keep it off every side that a small map can have.
fn Model.go_around(self, edges: [(Int, Int)], spot: Spot) -> Bool {
  (x, y) = (F64(spot.x) + 0.3183, F64(spot.y) + 0.2718)
  edges.count(((from, to)) => {
    (a, b) = (@spot(from), @spot(to))
    (F64(a.y) > y) != (F64(b.y) > y)
      and x < F64(a.x) + F64(b.x - a.x) * (y - F64(a.y)) / F64(b.y - a.y)
  }) % 2 == 1
}

pub fn Model.owners(self, spot: Spot) -> List<Int> {
  @areas.keys().filter(area => @go_around(all_sides(@areas[area]), spot))
}

// The territory's border is the sides that have no area beyond them, and it has to be one loop.
pub fn Model.is_in_territory(self, spot: Spot) -> Bool {
  edges = Set.of(@areas.values().flat_map(loops => all_sides(loops)))
  border = edges.keys().filter(((a, b)) => not edges.has((b, a)))
  expect trace(border, (_, _) => true)?.size == 1
  @go_around(border, spot)
}
