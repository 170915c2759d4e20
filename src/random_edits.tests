// Draws the edits of the random surveys in commands.tests.
import random { Rng }
import ./model { Line, Model, Spot, all_sides, sides }

// A command, and the map that the model makes of it, or none if the model refuses it.
pub type Edit = (Text, Model?)

pub fn pick(edit rng: Rng, items: [Int]) -> Int {
  rng.choice(items) else panic("a map isn't empty")
}

pub fn spots_text(spots: [Spot]) -> Text { spots.map(spot => "{spot.x},{spot.y}").join(" ") }

pub fn any_loop(edit rng: Rng, map: Model, area: Int) -> List<Int> {
  rng.choice(map.areas[area]) else panic("an area has a loop")
}

pub fn division(before: Model, area: Int, lines: [Line]) -> Edit {
  words = lines.map(line => "{line.from} {line.to} {spots_text(line.spots)}")
  ("divide {area} {words.join(" and ")}", before.divide(area, lines))
}

const grid = 10

pub fn any_spot(edit rng: Rng) -> Spot {
  Spot { x: rng.between(-1, grid), y: rng.between(-1, grid) }
}

// An edit of any kind but `enclose`, on a grid so small that most touch or cross something.
pub fn any_edit(edit rng: Rng, before: Model) -> Edit {
  area = pick(edit rng, before.areas.keys())
  markers = any_loop(edit rng, before, area)
  index = rng.below(markers.size)
  from = markers[index]
  other = if rng.chance(0.9) { pick(edit rng, markers) } else { rng.below(before.next_marker + 1) }
  bends = List.filled_by(rng.below(3), _ => any_spot(edit rng))
  spot = any_spot(edit rng)
  match rng.below(12) {
    0 | 1 => {
      to = if rng.chance(0.7) { markers[(index + 1) % markers.size] } else { other }
      ("insert {from} {to} {spots_text(bends + [spot])}", before.insert(from, to, bends + [spot]))
    }
    2..=4 => ("move {other} {spots_text([spot])}", before.move(other, spot))
    5..=8 => division(before, area, [Line { from, to: other, spots: bends }])
    9 | 10 => ("remove {other}", before.remove(other))
    else => {
      absorbed = if rng.chance(0.9) {
        pick(edit rng, before.areas.keys())
      } else {
        rng.below(before.next_area + 1)
      }

      ("join {area} {absorbed}", before.join(area, absorbed))
    }
  }
}

pub fn spots_near(edit rng: Rng, center: Spot, reach: Int, count: Int) -> List<Spot> {
  List.filled_by(count, _ => Spot {
    x: center.x + rng.between(-reach, reach),
    y: center.y + rng.between(-reach, reach),
  })
}

// Some corners of a rough box, in order. These go around a hole far more often than scattered ones.
pub fn spots_around(edit rng: Rng, center: Spot, reach: Int, count: Int) -> List<Spot> {
  (start, step) = (rng.below(4), [1, 3][rng.below(2)])
  List.filled_by(count, i => {
    (east, north) = [(1, 1), (-1, 1), (-1, -1), (1, -1)][(start + i * step) % 4]
    Spot { x: center.x + east * rng.between(1, reach), y: center.y + north * rng.between(1, reach) }
  })
}

fn any_bends(edit rng: Rng, map: Model, markers: [Int], reach: Int, count: Int) -> List<Spot> {
  center = map.spot(pick(edit rng, markers))
  if rng.chance(0.5) {
    spots_near(edit rng, center, reach, count)
  } else {
    spots_around(edit rng, center, reach, count)
  }
}

fn line_between(
  edit rng: Rng,
  map: Model,
  first: [Int],
  second: [Int],
  near: [Int],
  reach: Int,
) -> Line {
  (from, to) = (pick(edit rng, first), pick(edit rng, second))
  spots = any_bends(edit rng, map, near, reach, rng.below(4))
  if rng.chance(0.5) {
    Line { from, to, spots }
  } else {
    Line { from: to, to: from, spots: spots.reversed() }
  }
}

pub fn small_town(edit rng: Rng, before: Model) -> Edit {
  corners = spots_around(edit rng, Spot { x: rng.below(24), y: rng.below(24) }, 1, 3)
  ("enclose 1 {spots_text(corners)}", before.enclose(1, corners))
}

// An edit that's likely to make a hole or to meet one, in a square that's 24 wide.
pub fn enclave_edit(edit rng: Rng, before: Model) -> Edit {
  drawn = List.filled_by(2, _ => pick(edit rng, before.areas.keys()))
  area = drawn.max_by(each => before.areas[each].size) else panic("two were drawn")
  (first, second) = (any_loop(edit rng, before, area), any_loop(edit rng, before, area))
  (from, to) = sides(first)[rng.below(first.size)]
  reach = [1, 2, 6, 12][rng.below(4)]
  match rng.below(20) {
    0..=5 => {
      center = Spot { x: rng.below(24), y: rng.below(24) }
      corners = if rng.chance(0.5) {
        spots_near(edit rng, center, reach, rng.between(2, 4))
      } else {
        spots_around(edit rng, center, reach, 4)
      }

      owner = if rng.chance(0.9) { before.owners(center).first() else area } else { area }
      ("enclose {owner} {spots_text(corners)}", before.enclose(owner, corners))
    }
    6 | 7 => {
      bends = any_bends(edit rng, before, second, reach, rng.between(1, 3))
      ("insert {from} {to} {spots_text(bends)}", before.insert(from, to, bends))
    }
    8 | 9 => {
      spots = any_bends(edit rng, before, second, reach, 1)
      ("move {from} {spots_text(spots)}", before.move(from, spots[0]))
    }
    10..=12 => {
      other = if rng.chance(0.9) { first } else { second }
      division(before, area, [line_between(edit rng, before, first, other, second, reach)])
    }
    13..=18 => {
      other = if rng.chance(0.9) { second } else { any_loop(edit rng, before, area) }
      division(before, area, [
        line_between(edit rng, before, first, second, first, reach),
        line_between(edit rng, before, first, other, other, reach),
      ])
    }
    else => {
      neighbor = before.areas.keys()
          .first_where(each => all_sides(before.areas[each]).has((to, from)))
        else 0
      (kept, absorbed) = if rng.chance(0.5) { (area, neighbor) } else { (neighbor, area) }
      ("join {kept} {absorbed}", before.join(kept, absorbed))
    }
  }
}

// A point of a grid that's centered on the origin, with `unit` between its lines.
fn spread_spot(edit rng: Rng, unit: Int) -> Spot {
  Spot { x: rng.between(-5, 5) * unit, y: rng.between(-5, 5) * unit }
}

// At least 100 bends, which is where the sweep takes over. They lie along two straight legs, so
// that the line has a fair chance, but one of them may stray to the middle of a stretch or just
// beside it.
pub fn long_line(edit rng: Rng, map: Model, from: Int, to: Int, unit: Int) -> List<Spot> {
  corner = spread_spot(edit rng, unit)
  steps = [51, 60][rng.below(2)]
  var bends = List<Spot>()
  for (a, b) in [(map.spot(from), corner), (corner, map.spot(to))] {
    for i in 1..=steps {
      bends.push(Spot { x: a.x + (b.x - a.x) * i / steps, y: a.y + (b.y - a.y) * i / steps })
    }
  }

  bends.truncate(if steps == 51 { 100 } else { bends.size - 1 })
  if rng.chance(0.5) {
    stretches = map.areas.values().flat_map(loops => all_sides(loops))
    (a, b) = stretches[rng.below(stretches.size)]
    bends[rng.below(bends.size)] = Spot {
      x: (map.spot(a).x + map.spot(b).x) / 2 + rng.between(-1, 1),
      y: (map.spot(a).y + map.spot(b).y) / 2,
    }
  }

  bends
}

pub fn long_edit(edit rng: Rng, before: Model, unit: Int) -> Edit {
  area = pick(edit rng, before.areas.keys())
  markers = any_loop(edit rng, before, area)
  (from, next) = sides(markers)[rng.below(markers.size)]
  is_insert = rng.chance(0.4)
  to = if is_insert { next } else { pick(edit rng, markers) }
  bends = long_line(edit rng, before, from, to, unit)
  if is_insert {
    ("insert {from} {to} {spots_text(bends)}", before.insert(from, to, bends))
  } else {
    division(before, area, [Line { from, to, spots: bends }])
  }
}
