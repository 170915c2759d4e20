// A slow and plain map, which shares no code with the real one. An area is a list of markers, and
// an edit is allowed if the whole map makes sense afterward.

pub data Spot { x: Int, y: Int }

pub data Model {
  spots: Map<Int, Spot>,
  areas: Map<Int, List<Int>>,
  next_marker: Int,
  next_area: Int,
}

pub fn Model.new(corners: [Spot]) -> Model {
  var model = Model { spots: Map(), areas: Map(), next_marker: 1, next_area: 2 }
  markers = model.add_markers(corners)
  model.areas[1] = markers
  model
}

fn Model.add_markers(edit self, spots: [Spot]) -> List<Int> {
  spots.map(spot => {
    @spots[@next_marker] = spot
    @next_marker += 1
    @next_marker - 1
  })
}

pub fn sides(markers: [Int]) -> List<(Int, Int)> {
  List.filled_by(markers.size, i => (markers[i], markers[(i + 1) % markers.size]))
}

pub fn starting_at(markers: [Int], marker: Int) -> List<Int>? {
  index = try markers.find(marker)
  markers[index..] + markers[..index]
}

pub fn Model.spot(self, marker: Int) -> Spot {
  @spots.get(marker) else panic("an area's marker exists")
}

// Adds up the trapezoids under the sides.
pub fn Model.doubled_size(self, markers: [Int]) -> i128 {
  sides(markers).sum(((a, b)) => i128(@spot(a).x - @spot(b).x) * (@spot(a).y + @spot(b).y))
}

// Solves for where the lines meet. If they're the same line, it measures their overlap instead.
fn clash(a: Spot, b: Spot, c: Spot, d: Spot) -> Bool {
  (ux, uy) = (i128(b.x - a.x), i128(b.y - a.y))
  (vx, vy) = (i128(d.x - c.x), i128(d.y - c.y))
  (wx, wy) = (i128(c.x - a.x), i128(c.y - a.y))
  divisor = ux * vy - uy * vx
  if divisor == 0 {
    if wx * uy != wy * ux { return false }
    start = wx * ux + wy * uy
    end = start + vx * ux + vy * uy
    return max(min(start, end), 0) < min(max(start, end), ux * ux + uy * uy)
  }

  whole = divisor.abs()
  along = (wx * vy - wy * vx) * divisor.sign()
  across = (wx * uy - wy * ux) * divisor.sign()
  0 <= along <= whole and 0 <= across <= whole and (0 < along < whole or 0 < across < whole)
}

fn Model.makes_sense(self) -> Bool {
  if Set.of(@spots.values()).size != @spots.size { return false }
  var edges = List<(Int, Int)>()
  for _, markers in @areas {
    if Set.of(markers).size != markers.size or @doubled_size(markers) <= 0 { return false }
    edges.append(sides(markers))
  }

  if Set.of(edges).size != edges.size { return false }
  stretches = Set.of(edges.map(((a, b)) => (min(a, b), max(a, b)))).keys()
  ends = stretches.map(((a, b)) => (@spot(a), @spot(b)))
  for i, (a, b) in ends {
    for (c, d) in ends[..i] {
      if clash(a, b, c, d) { return false }
    }
  }

  true
}

// Each edit returns the new map, or none if it's refused.
fn Model.if_sensible(take self) -> Model? {
  if @makes_sense() { self } else { none }
}

pub fn Model.insert(take self, from: Int, to: Int, spots: [Spot]) -> Model? {
  added = @add_markers(spots)
  var is_found = false
  for area in @areas.keys() {
    edit markers = @areas.get(area) else panic("it was just listed")
    for (side, run) in [((from, to), added), ((to, from), added.reversed())] {
      index = sides(markers).find(side) else continue
      markers.replace_range(index + 1, index + 1, run)
      is_found = true
    }
  }

  if is_found { @if_sensible() } else { none }
}

pub fn Model.move(take self, marker: Int, spot: Spot) -> Model? {
  if not @spots.has(marker) { return none }
  @spots[marker] = spot
  @if_sensible()
}

pub fn Model.divide(take self, area: Int, from: Int, to: Int, spots: [Spot]) -> Model? {
  markers = try starting_at(try @areas.get(area), from)
  end = try markers.find(to)
  added = @add_markers(spots)
  @areas[area] = markers[end..] + [from] + added
  @areas[@next_area] = markers[..end + 1] + added.reversed()
  @next_area += 1
  @if_sensible()
}

// Rubs out every side that the two share. What's left has to be a single loop.
pub fn Model.join(take self, kept: Int, absorbed: Int) -> Model? {
  both = sides(try @areas.get(kept)) + sides(try @areas.get(absorbed))
  rest = both.filter(((a, b)) => not both.has((b, a)))
  following = Map.of_pairs(rest)
  if rest.size == both.size or following.size != rest.size { return none }

  var markers: List<Int> = [rest[0].0]
  while following.get(markers[markers.size - 1]) is some(next) and next != markers[0] {
    markers.push(next)
  }

  if markers.size != rest.size { return none }

  @areas.retain((area, _) => area != absorbed)
  @areas[kept] = markers
  used = Set.of(@areas.values().flat_map(each => each))
  @spots.retain((marker, _) => used.has(marker))
  @if_sensible()
}

// How many areas hold the point that's a little northeast of `spot`, by counting the sides that a
// ray from there passes. The offsets keep it off every side that a small map can have.
pub fn Model.owners(self, spot: Spot) -> Int {
  (x, y) = (F64(spot.x) + 0.3183, F64(spot.y) + 0.2718)
  @areas.count((_, markers) => {
    sides(markers).count(((from, to)) => {
      (a, b) = (@spot(from), @spot(to))
      (F64(a.y) > y) != (F64(b.y) > y)
        and x < F64(a.x) + F64(b.x - a.x) * (y - F64(a.y)) / F64(b.y - a.y)
    }) % 2 == 1
  })
}
