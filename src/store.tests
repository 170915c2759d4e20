import random
import system { FakeDisk }

with Fs, Disk, FileInfo, FileControl = FakeDisk.new()

fn sample(number: Int) -> Marker {
  Marker { point: Point { x: i32(number), y: i32(-number) }, edge: EdgeId(2) }
}

test "records on many pages are found again, whichever commit added them" {
  _ = Store.create("map").commit()
  for round in 0..3 {
    var store = Store.open("map", :read_write)
    for number in round * 500 + 1..=round * 500 + 500 {
      expect store.new_marker() == MarkerId(u32(number))
      store.put_marker(MarkerId(u32(number)), sample(number))
      store.put_area(store.new_area(), Area { edge: EdgeId(u32(number)) })
    }

    _ = store.commit()
  }

  var store = Store.open("map", :read_only)
  for number in 1..=1500 {
    expect store.marker(MarkerId(u32(number))) == sample(number)
    expect store.find_area(AreaId(u32(number))) == Area { edge: EdgeId(u32(number)) }
  }

  expect store.find_marker(MarkerId(each(0, 1501))) is none
}

test "a removed stretch's slots are used again, but a marker's number isn't" {
  var store = Store.create("map")
  first = store.new_stretch()
  second = store.new_stretch()
  store.remove_stretch(first)
  store.remove_stretch(second)
  expect store.edge(first) fails Damaged { .. }
  expect [store.new_stretch(), store.new_stretch(), store.new_stretch()]
    == [second, first, EdgeId(6)]

  marker = store.new_marker()
  store.put_marker(marker, sample(1))
  store.remove_marker(marker)
  expect store.find_marker(marker) is none and store.new_marker() != marker
}

test "a map has to be created, and only once" {
  expect Store.open("map", :read_only) fails :no_map
  _ = Store.create("map")
  expect Store.open("map", :read_only) fails :no_map
  _ = Store.create("map").commit()
  expect Store.create("map") fails :map_exists
}

// The claims about the chart only apply while reads agree with it, which this tests with plain
// Maps.
test "a read gives what was last written there, and a new slot is empty" {
  var rng = random.new(each(0..6)), store = Store.create("map")
  var markers = Map<MarkerId, Marker>(), edges = Map<EdgeId, Edge>(), areas = Map<AreaId, Area>()
  for _ in 0..4 {
    for _ in 0..1200 {
      (value, adds) = (u32(rng.between(1, u32.max_value())), rng.chance(0.7))
      marker_id = if adds { store.new_marker() } else { rng.choice(markers.keys()) else continue }
      area_id = if adds { store.new_area() } else { rng.choice(areas.keys()) else continue }
      edge_id = if adds { store.new_stretch() } else { rng.choice(edges.keys()) else continue }
      expect [markers.has(marker_id), areas.has(area_id), edges.has(edge_id)] == [not adds; 3]

      if adds or rng.chance(0.5) {
        markers[marker_id] = Marker { point: sample(value / 2).point, edge: EdgeId(value) }
        store.put_marker(marker_id, markers[marker_id])
        areas[area_id] = Area { edge: EdgeId(value) }
        store.put_area(area_id, areas[area_id])
        for id in [edge_id, edge_id.twin()] {
          edges[id] = Edge { origin: MarkerId(value), area: area_id, next: id, previous: edge_id }
          store.put_edge(id, edges[id])
        }
      } else {
        store.remove_marker(marker_id)
        store.remove_area(area_id)
        store.remove_stretch(edge_id)
        _ = (markers.swap_remove(marker_id), areas.swap_remove(area_id))
        _ = (edges.swap_remove(edge_id), edges.swap_remove(edge_id.twin()))
      }
    }

    if rng.chance(0.7) {
      _ = store.commit()
      store = Store.open("map", :read_write)
    }

    for slot in 0..store.slot_count(:edges) + 2 {
      expect store.find_marker(MarkerId(slot)) == markers.get(MarkerId(slot))
      expect store.find_area(AreaId(slot)) == areas.get(AreaId(slot))
      edge = store.find_edge(EdgeId(slot)) else Edge.free(no_edge)
      expect (if edge.is_free() { none } else { some(edge) }) == edges.get(EdgeId(slot))
    }
  }
}

test "an area's holes read back as they were last put, and their slots are used again" {
  var rng = random.new(each(0..6)), store = Store.create("map")
  var expected = Map<AreaId, List<EdgeId>>(), most = 0
  areas = [1, 2, 1022, 1023, 3000].map(number => AreaId(u32(number)))
  for _ in 0..40 {
    area = areas[rng.below(areas.size)]
    count = [0, 1, 2, 600][rng.below(4)]
    expected[area] = List.filled_by(count, _ => EdgeId(u32(rng.between(1, u32.max_value()))))
    store.put_holes(area, expected[area])
    if rng.chance(0.3) {
      _ = store.commit()
      store = Store.open("map", :read_write)
    }

    for id in areas { expect store.holes(id) == (expected.get(id) else []) }
    most = max(most, expected.values().sum(edges => edges.size))
    expect store.slot_count(:holes) == if most == 0 { 0 } else { most + 1 }
  }
}

test "a list of holes that loops, or leads to none, is damage" {
  var store = Store.create("map")
  store.put_holes(AreaId(1), [EdgeId(2), EdgeId(4)])
  store.write(:holes, 1, Hole { edge: EdgeId(4), next: HoleId(each(1, 2, 3)) }.encode())
  expect store.holes(AreaId(1)) fails Damaged { .. }
}

test "a hole that's in no list, or in two, is damage" {
  var store = Store.create("map")
  store.put_holes(AreaId(1), [EdgeId(2), EdgeId(4)])
  store.put_holes(AreaId(1), [EdgeId(2)])
  store.check_holes(1)
  store.header.first_free_hole = each(no_hole, store.first_hole(AreaId(1)))
  expect store.check_holes(1) fails Damaged { .. }
}

// Every check for a stale file rests on this. There are some 18 million pairs of states here, so
// one chance in four billion for each would still pass nearly every time.
test "no two states of a map have the same header" {
  set_time_limit(120s)
  var store = Store.create("map"), rng = random.new(1)
  count = 1500
  for number in 1..=count { store.put_marker(store.new_marker(), sample(number)) }
  _ = store.commit()
  start = io.read("map/pages")

  // A state is the markers that are moved, and the bit that changes in their places.
  var states = Set<(List<Int>, Int)>()
  for number in 1..=count {
    for bit in [0, 1, 32] { states.add(([number], bit)) }
    states.add((Set.of([number, rng.between(1, count)]).keys().sorted(), rng.below(64)))
  }

  var owners = Map<List<u8>, (List<Int>, Int)>()
  for (numbers, bit) in states {
    Fs.files["map/pages"] = start
    var edited = Store.open("map", :read_write)
    for number in numbers {
      var marker = sample(number)
      edit coordinate = if bit < 32 { marker.point.x } else { marker.point.y }
      coordinate ^= i32.wrap(1 << (bit % 32))
      edited.put_marker(MarkerId(u32(number)), marker)
    }

    _ = edited.commit()
    header = io.read("map/pages")[..pages.page_size]
    expect owners.get_or_insert(header, (numbers, bit)) == (numbers, bit)
  }
}
