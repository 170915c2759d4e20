// Random surveys, on grids so small that most edits touch or cross something.
import file_details
import io
import random { Rng }
import system { FakeDisk }
import ./helpers { points }
import ./model { Model, Spot, sides, starting_at }
import ./pages
import ./rings

with Fs, Disk, FileInfo, FileControl = FakeDisk.new()

const grid = 10

fn any_spot(edit rng: Rng) -> Spot { Spot { x: rng.between(-1, grid), y: rng.between(-1, grid) } }

fn pick(edit rng: Rng, items: [Int]) -> Int { rng.choice(items) else panic("a map isn't empty") }

fn spots_text(spots: [Spot]) -> Text { spots.map(spot => "{spot.x},{spot.y}").join(" ") }

// Returns a command, and what the model makes of it.
fn any_edit(edit rng: Rng, before: Model) -> (Text, Model?) {
  area = pick(edit rng, before.areas.keys())
  markers = before.areas.get(area) else panic("it was just listed")
  index = rng.below(markers.size)
  from = markers[index]
  other = if rng.chance(0.9) { pick(edit rng, markers) } else { rng.below(before.next_marker + 1) }
  bends = List.filled_by(rng.below(3), _ => any_spot(edit rng))
  spot = any_spot(edit rng)
  match rng.below(10) {
    0 | 1 => {
      to = if rng.chance(0.7) { markers[(index + 1) % markers.size] } else { other }
      ("insert {from} {to} {spots_text(bends + [spot])}", before.insert(from, to, bends + [spot]))
    }
    2..=4 => ("move {other} {spots_text([spot])}", before.move(other, spot))
    5..=8 =>
      ("divide {area} {from} {other} {spots_text(bends)}", before.divide(area, from, other, bends))
    else => {
      absorbed = if rng.chance(0.9) {
        pick(edit rng, before.areas.keys())
      } else {
        rng.below(before.next_area + 1)
      }

      ("join {area} {absorbed}", before.join(area, absorbed))
    }
  }
}

fn run_line(edit store: Store, line: Str) -> Text {
  run(edit store, cli.parse<Command>("test", line.words().list()))
}

fn is_accepted(line: Str) -> Bool {
  var store = Store.open("map", :read_write)
  _ = run_line(edit store, line) catch e {
    expect e is outlines.Flaw(_) | edits.Refusal(_) | rings.Unknown(_)
    return false
  }

  expect store.commit() is :in_pages
  true
}

fn halved(doubled: i128) -> Text { "{doubled / 2}.{doubled % 2 * 5}".trim_suffix(".0") }

// The sides that a report of neighbors lists, each with the area beyond it.
fn listed_sides(report: Str) -> List<(Text, Int, Int)> {
  report.lines().flat_map(line => {
    (name, some(rest)) = line.cut_text(" along markers ") else panic("a line names its markers")
    markers = rest.words().map(word => word.to_int() else panic("a marker is a number"))
    List.filled_by(markers.size - 1, i => ("{name}", markers[i], markers[i + 1]))
  })
}

fn name_beyond(expected: Model, from: Int, to: Int) -> Text {
  for area, markers in expected.areas {
    if sides(markers).has((to, from)) { return "area {area}" }
  }

  "outside"
}

fn expect_same(expected: Model) {
  var store = Store.open("map", :read_only), sizes = "", total = i128(0)
  for area, markers in expected.areas {
    ordered = starting_at(markers, markers.min() else 0) else panic("an area has markers")
    lines = ordered.map(marker => "marker {marker} at {spots_text([expected.spot(marker)])}\n")
    expect run_line(edit store, "outline {area}") == lines.join("")

    beyond = sides(markers).map(((from, to)) => (name_beyond(expected, from, to), from, to))
    expect listed_sides(run_line(edit store, "neighbors {area}")).sorted() == beyond.sorted()

    sizes.add("area {area} size {halved(expected.doubled_size(markers))}\n")
    total += expected.doubled_size(markers)
  }

  expect run_line(edit store, "areas") == "{sizes}total size {halved(total)}\n"
  expect audit.check(edit store).markers == expected.spots.size
}

test "random edits agree with a plain model, and no land ever has two owners" {
  set_time_limit(120s)
  var rng = random.new(each(0..24)), store = Store.create("map"), accepted = Set<Text>()
  corners = points("0,0 9,0 9,9 0,9")
  _ = create(edit store, outlines.enclose(corners))
  _ = store.commit()

  var expected = Model.new(corners.map(corner => Spot { x: corner.x, y: corner.y }))
  for _ in 0..600 {
    (line, after) = any_edit(edit rng, expected)
    expect (line, is_accepted(line)) == (line, after is not none)
    expected = after else continue
    accepted.add(line.cut(' ').0)
    expect_same(expected)
    for _ in 0..10 { expect expected.owners(any_spot(edit rng)) <= 1 }
  }

  expect accepted == Set.of(["insert", "move", "divide", "join"])
}

// A point of a grid that's centered on the origin, with `unit` between its lines.
fn spread_spot(edit rng: Rng, unit: Int) -> Spot {
  Spot { x: rng.between(-5, 5) * unit, y: rng.between(-5, 5) * unit }
}

// At least 100 bends, which is where the sweep takes over. They lie along two straight legs, so
// that the line has a fair chance, but one of them may stray to the middle of a stretch or just
// beside it.
fn long_line(edit rng: Rng, map: Model, from: Int, to: Int, unit: Int) -> List<Spot> {
  corner = spread_spot(edit rng, unit)
  steps = [51, 60][rng.below(2)]
  var bends = List<Spot>()
  for (a, b) in [(map.spot(from), corner), (corner, map.spot(to))] {
    for i in 1..=steps {
      bends.push(Spot { x: a.x + (b.x - a.x) * i / steps, y: a.y + (b.y - a.y) * i / steps })
    }
  }

  bends.truncate(if steps == 51 { 100 } else { bends.size - 1 })
  if rng.chance(0.5) {
    stretches = map.areas.values().flat_map(markers => sides(markers))
    (a, b) = stretches[rng.below(stretches.size)]
    bends[rng.below(bends.size)] = Spot {
      x: (map.spot(a).x + map.spot(b).x) / 2 + rng.between(-1, 1),
      y: (map.spot(a).y + map.spot(b).y) / 2,
    }
  }

  bends
}

fn long_edit(edit rng: Rng, before: Model, unit: Int) -> (Text, Model?) {
  area = pick(edit rng, before.areas.keys())
  markers = before.areas.get(area) else panic("it was just listed")
  (from, next) = sides(markers)[rng.below(markers.size)]
  is_insert = rng.chance(0.4)
  to = if is_insert { next } else { pick(edit rng, markers) }
  bends = long_line(edit rng, before, from, to, unit)
  if is_insert {
    ("insert {from} {to} {spots_text(bends)}", before.insert(from, to, bends))
  } else {
    ("divide {area} {from} {to} {spots_text(bends)}", before.divide(area, from, to, bends))
  }
}

test "long lines agree with a plain model, up to the edges of the plane" {
  set_time_limit(120s)
  unit = each(1020, 429_496_500)  // Both are multiples of 51 and of 60, so legs can touch exactly.
  var rng = random.new(each(0..4)), accepted = Set<Text>(), crossings = 0
  corners = [(-4, -4), (4, -4), (4, 4), (1, 0), (-1, 2), (-4, 4)].map(((x, y)) => Spot {
    x: x * unit,
    y: y * unit,
  })

  // The model compares every pair, so each survey stops after a few lines and starts again.
  for _ in 0..4 {
    io.remove_tree("map")
    var store = Store.create("map"), expected = Model.new(corners)
    _ = create(edit store, outlines.enclose(points(spots_text(corners))))
    _ = store.commit()
    while expected.spots.size < 300 {
      (line, after) = long_edit(edit rng, expected, unit)
      expect (line, is_accepted(line)) == (line, after is not none)
      expected = after else {
        if refusal_is_crossing(line) { crossings += 1 }
        continue
      }

      accepted.add(line.cut(' ').0)
      expect_same(expected)
    }
  }

  expect accepted == Set.of(["insert", "divide"]) and crossings >= 10
}

fn refusal_is_crossing(line: Str) -> Bool {
  var store = Store.open("map", :read_only)
  _ = run_line(edit store, line) catch e { return e is outlines.Flaw(:crossing(_)) }
  false
}

// What each of the commands prints, or none where it reports damage.
fn answers(lines: [Text]) -> List<Text?> {
  lines.map(line => {
    {
      var store = Store.open("map", :read_only)
      some(run_line(edit store, line))
    } catch pages.Damaged(_) {
      none
    }
  })
}

test "a file that mixes two states is never sound, and prints nothing that's of neither" {
  var rng = random.new(each(0..4)), store = Store.create("map")

  // With this many corners, the markers and the edges each take several pages.
  south = List.filled_by(400, i => Point { x: i32(i), y: 0 })
  _ = create(edit store, outlines.enclose(south + points("400,900 0,900")))
  _ = store.commit()

  reads: List<Text> = ["check", "areas", "outline 0", "outline 1", "neighbors 1"]
  var states: List<(List<u8>, List<Text?>)> = [(io.read("map/pages"), answers(reads))]
  for line in [
    "move 401 500,900", "divide 1 2 402", "move 390 389,-7", "insert 5 6 4,-1", "join 1 2",
  ] {
    expect is_accepted(line)
    states.push((io.read("map/pages"), answers(reads)))
  }

  for _ in 0..25 {
    [first, second] = rng.sample(states, 2) else panic("there are enough states")
    share = rng.float()
    var mixed = copy first.0
    for number, page in second.0.chunks(pages.page_size) {
      if rng.chance(share) {
        mixed[number * pages.page_size..][..pages.page_size].copy_from(page)
      }
    }

    io.save("map/pages", mixed)
    found = answers(reads)
    expect (found[0] is not none) == (mixed == first.0 or mixed == second.0)
    expect [first.1, second.1].any(real => {
      every i, answer in found { answer is none or answer == real[i] }
    })
  }
}

fn create_in(folder: Path, corners: Str) {
  var store = Store.create(folder)
  _ = create(edit store, outlines.enclose(points(corners)))
  _ = store.commit()
}

fn areas_in(folder: Path) -> Text {
  var store = Store.open(folder, :read_only)
  run_line(edit store, "areas")
}

test "an edit stays with its folder, even if another map takes that name" {
  create_in("map", "0,0 10,0 10,10 0,10")
  create_in("other", "0,0 4,0 0,4")
  var store = Store.open("map", :read_write)
  _ = run_line(edit store, "move 3 20,20")
  io.rename("map", "archive")
  io.rename("other", "map")
  _ = store.commit()
  expect areas_in("map") == "area 1 size 8\ntotal size 8\n"
  expect areas_in("archive") == "area 1 size 200\ntotal size 200\n"
}

test "pages that are restored during an edit aren't written to" {
  create_in("map", "0,0 10,0 10,10 0,10")
  backup = io.read("map/pages")
  expect is_accepted("divide 1 1 3")
  var store = Store.open("map", :read_write)
  _ = run_line(edit store, "move 3 20,20")
  io.save("map/pages", backup)
  expect store.commit() fails io.Error { reason: :changed, .. }
  expect areas_in("map") == "area 1 size 100\ntotal size 100\n"
}

test "a journal that's restored during an edit isn't replaced" {
  create_in("map", "0,0 10,0 10,10 0,10")
  file_details.chmod("map/pages", 0o444)
  var earlier = Store.open("map", :read_write)
  _ = run_line(edit earlier, "move 3 5,6")
  expect earlier.commit() is :only_in_journal(_)
  io.rename("map/journal", "backup")

  var store = Store.open("map", :read_write)
  _ = run_line(edit store, "move 3 20,20")
  io.rename("backup", "map/journal")
  expect store.commit() fails io.Error { reason: :changed, .. }
  expect areas_in("map") == "area 1 size 55\ntotal size 55\n"
}
