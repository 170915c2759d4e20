// Random surveys, in which each edit is made both to a real map and to the plain model.
import io
import random { Rng }
import system { FakeDisk }
import ./edits
import ./model { Line, Model, Spot, all_sides, sides, starting_at }
import ./random_edits {
  any_edit, any_loop, any_spot, division, enclave_edit, long_edit, long_line, pick, small_town,
  spots_around, spots_near, spots_text,
}
import ./rings
import ./running { create_in, run_line, save_edit }

with Fs, Disk, FileInfo, FileControl = FakeDisk.new()

fn halved(doubled: i128) -> Text { "{doubled / 2}.{doubled % 2 * 5}".trim_suffix(".0") }

// The sides that a report of neighbors lists, each with the area beyond it.
fn listed_sides(report: Str) -> List<(Text, Int, Int)> {
  report.lines().flat_map(line => {
    (name, some(rest)) = line.cut_text(" along markers ") else panic("a line names its markers")
    markers = rest.words().map(word => word.to_int() else panic("a marker is a number"))
    List.filled_by(markers.size - 1, i => ("{name}", markers[i], markers[i + 1]))
  })
}

fn name_beyond(expected: Model, from: Int, to: Int) -> Text {
  for area, loops in expected.areas {
    if all_sides(loops).has((to, from)) { return "area {area}" }
  }

  "outside"
}

fn expect_same(expected: Model) {
  var store = Store.open("map", :read_only), sizes = "", total = i128(0)
  for area, loops in expected.areas {
    ordered = loops
      .filter_map(markers => starting_at(markers, markers.min() else 0))
      .sorted_by(markers => (expected.doubled_size(markers) < 0, markers[0]))
    listed = ordered.map(markers => {
      markers.map(marker => "marker {marker} at {spots_text([expected.spot(marker)])}\n").join("")
    })

    expect run_line(edit store, "outline {area}") == listed.join("hole\n")

    beyond = all_sides(loops).map(((from, to)) => (name_beyond(expected, from, to), from, to))
    expect listed_sides(run_line(edit store, "neighbors {area}")).sorted() == beyond.sorted()

    size = loops.sum(markers => expected.doubled_size(markers))
    sizes.add("area {area} size {halved(size)}\n")
    total += size
  }

  expect run_line(edit store, "areas") == "{sizes}total size {halved(total)}\n"
  expect audit.check(edit store).markers == expected.spots.size
}

// Replaces the real map with a new one, and returns the model of it.
fn start_survey(corners: [Spot]) -> Model {
  io.remove_tree("map")
  create_in("map", spots_text(corners))
  Model.new(corners)
}

fn square(width: Int) -> List<Spot> {
  [(0, 0), (width, 0), (width, width), (0, width)].map(((x, y)) => Spot { x, y })
}

// A refusal has a flaw if it was for a bad shape.
type Outcome = accepted(Model) | refused(outlines.Flaw?)

// Makes an edit to the real map, which has to accept or refuse it as the model did, and then be the
// same as the model's.
fn compare(line: Str, take after: Model?) -> Outcome {
  save_edit(line) catch e {
    expect e is outlines.Flaw(_) | edits.Refusal(_) | rings.Unknown(_)
    expect (line, after is none) == (line, true)
    return :refused(if e is outlines.Flaw(flaw) { some(flaw) } else { none })
  }

  changed = after else panic("the model refuses `{line}`")
  expect_same(changed)
  :accepted(changed)
}

// Tries some spots in and around the square that's 24 wide.
fn expect_one_owner(edit rng: Rng, map: Model) {
  for spot in spots_near(edit rng, Spot { x: 12, y: 12 }, 13, 10) {
    expect map.owners(spot).size == if map.is_in_territory(spot) { 1 } else { 0 }
  }
}

// Names the kind of an edit that was accepted, with what it did to the holes.
fn kind_of(line: Str, before: Model, after: Model) -> Text {
  name = if line.contains("and") { "divide twice" } else { line.cut(' ').0 }
  if after.areas.get(before.next_area) is some(added) and added.size > 1 {
    return "{name} hands over a hole"
  }

  holes = [before, after].map(map => map.areas.values().sum(loops => loops.size - 1))
  name + [" ends a hole", "", " makes a hole"][(holes[1] - holes[0]).sign() + 1]
}

// Names the border that a marker is on, where just two stretches meet.
fn border_at(map: Model, marker: Int) -> Text {
  loops = map.areas.values().flat_map(each => each).filter(markers => markers.has(marker))
  if loops.size == 1 { return "outside" }
  if loops.any(markers => map.doubled_size(markers) < 0) { "hole" } else { "line" }
}

test "random edits agree with a plain model, and no land ever has two owners" {
  set_time_limit(120s)
  var rng = random.new(each(0..24)), accepted = Set<Text>()
  var expected = start_survey(square(9))
  for _ in 0..720 {
    (line, after) = any_edit(edit rng, expected)
    :accepted(changed) = compare(line, after) else continue
    accepted.add(line.cut(' ').0)
    expected = changed
    for _ in 0..10 { expect expected.owners(any_spot(edit rng)).size <= 1 }
  }

  expect accepted == Set.of(["insert", "move", "remove", "divide", "join"])
}

test "random edits of enclaves agree with a plain model, and all land has just one owner" {
  set_time_limit(120s)
  var rng = random.new(each(0..4)), kinds = Set<Text>()
  for _ in 0..30 {
    var expected = start_survey(square(24))
    for turn in 0..300 {
      (line, after) = if turn < 5 {
        small_town(edit rng, expected)
      } else {
        enclave_edit(edit rng, expected)
      }

      match compare(line, after) {
        :accepted(changed) => {
          kinds.add(kind_of(line, expected, changed))
          expected = changed
          expect_one_owner(edit rng, expected)
        }
        :refused(some(:strands_hole(_))) => kinds.add("{line.cut(' ').0} strands a hole")
        :refused(_) => {}
      }
    }
  }

  expect kinds.keys().sorted() == [
    "divide",
    "divide hands over a hole",
    "divide twice ends a hole",
    "divide twice hands over a hole",
    "enclose hands over a hole",
    "enclose makes a hole",
    "insert",
    "insert strands a hole",
    "join",
    "join ends a hole",
    "join makes a hole",
    "move",
    "move strands a hole",
  ]
}

test "random removals among enclaves agree with a plain model, and all land has just one owner" {
  set_time_limit(120s)
  var rng = random.new(each(0..4)), kinds = Set<Text>()
  for _ in 0..30 {
    var expected = start_survey(square(24))
    for turn in 0..150 {
      marker = pick(edit rng, expected.spots.keys())
      is_removal = turn >= 50 and rng.chance(0.3)
      (line, after) = if is_removal {
        ("remove {marker}", expected.remove(marker))
      } else if turn == 0 {
        bends = [6, 12, 18].flat_map(at => spots_near(edit rng, Spot { x: at, y: at }, 2, 1))
        division(expected, 1, [Line { from: 1, to: 3, spots: bends }])
      } else {
        enclave_edit(edit rng, expected)
      }

      match compare(line, after) {
        :accepted(changed) => {
          if is_removal { kinds.add(border_at(expected, marker)) }
          expected = changed
          expect_one_owner(edit rng, expected)
        }
        :refused(some(:strands_hole(_))) if is_removal => kinds.add("stranded")
        :refused(_) => {}
      }
    }
  }

  expect kinds == Set.of(["outside", "hole", "line", "stranded"])
}

// With over 100 holes and a line of over 100 stretches, the sweep decides where each hole lies.
test "long lines among many holes agree with a plain model" {
  set_time_limit(120s)
  unit = each(1020, 429_496_500)
  var rng = random.new(each(0..2)), kinds = Set<Text>()
  corners = [(-5, -5), (5, -5), (5, 5), (-5, 5)].map(((x, y)) => Spot { x: x * unit, y: y * unit })
  var start = start_survey(corners), store = Store.open("map", :read_write)
  while start.next_area < 104 {
    center = Spot { x: rng.between(-4 * unit, 4 * unit), y: rng.between(-4 * unit, 4 * unit) }
    town = spots_around(edit rng, center, unit / 100, 3)
    start = start.enclose(1, town) else continue
    _ = run_line(edit store, "enclose 1 {spots_text(town)}")
  }

  _ = store.commit()
  saved = io.read("map/pages")
  for _ in 0..200 {
    (first, second) = (any_loop(edit rng, start, 1), any_loop(edit rng, start, 1))
    (from, to) = sides(if rng.chance(0.5) { start.areas[1][0] } else { first })[rng.below(3)]
    bends = long_line(edit rng, start, from, to, unit)
    (line, after) = match rng.below(4) {
      0 => ("insert {from} {to} {spots_text(bends)}", start.insert(from, to, bends))
      1 => ("enclose 1 {spots_text(bends)}", start.enclose(1, bends))
      2 => division(start, 1, [Line { from, to, spots: bends }])
      else => division(start, 1, [
        Line { from, to: second[0], spots: long_line(edit rng, start, from, second[0], unit) },
        Line { from: to, to: second[1], spots: [] },
      ])
    }

    match compare(line, after) {
      :accepted(changed) => {
        kinds.add(kind_of(line, start, changed))
        io.save("map/pages", saved)
      }
      :refused(some(:strands_hole(_))) => kinds.add("stranded")
      :refused(_) => {}
    }
  }

  expect kinds.has_all(Set.of([
    "stranded",
    "divide hands over a hole",
    "enclose hands over a hole",
    "divide twice hands over a hole",
  ]))
}

test "long lines agree with a plain model, up to the edges of the plane" {
  set_time_limit(120s)
  unit = each(1020, 429_496_500)  // Both are multiples of 51 and of 60, so legs can touch exactly.
  var rng = random.new(each(0..4)), accepted = Set<Text>(), crossings = 0
  corners = [(-4, -4), (4, -4), (4, 4), (1, 0), (-1, 2), (-4, 4)].map(((x, y)) => Spot {
    x: x * unit,
    y: y * unit,
  })

  // The model compares every pair, so each survey stops after a few lines and starts again.
  for _ in 0..4 {
    var expected = start_survey(corners)
    while expected.spots.size < 300 {
      (line, after) = long_edit(edit rng, expected, unit)
      match compare(line, after) {
        :accepted(changed) => {
          accepted.add(line.cut(' ').0)
          expected = changed
        }
        :refused(some(:crossing(_))) => crossings += 1
        :refused(_) => {}
      }
    }
  }

  expect accepted == Set.of(["insert", "divide"]) and crossings >= 10
}
