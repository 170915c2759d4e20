// These make the damage that a checksum can't see, by writing wrong records through the store.
import system { FakeDisk }
import ./creating
import ./dividing
import ./helpers { at, points }
import ./joining
import ./records { Area, Edge, Marker }
import ./wiring

with Fs, Disk, FileInfo, FileControl = FakeDisk.new()

// A square with a line through marker 5, and a free stretch. Its edges are in slots 2 to 15.
fn sample() -> Store {
  var store = Store.create("map")
  _ = creating.create(edit store, outlines.Border.new(points("0,0 10,0 10,10 0,10")))
  _ = dividing.divide(edit store, AreaId(1), MarkerId(1), MarkerId(3), points("6,4"))
  added = dividing.divide(edit store, AreaId(1), MarkerId(5), MarkerId(4), []).right.area
  _ = joining.join(edit store, AreaId(1), added)
  store
}

test "a sound map is counted" {
  var store = sample()
  expect check(edit store) == Counts { markers: 5, stretches: 6, areas: 2 }
}

test "any one wrong link in an edge is found" {
  var store = sample()
  id = EdgeId(each(2..14))
  edge = store.edge(id)
  for value in u32(0)..17 {
    for wrong in [
      Edge { ..edge, origin: MarkerId(value) },
      Edge { ..edge, area: AreaId(value) },
      Edge { ..edge, next: EdgeId(value) },
      Edge { ..edge, previous: EdgeId(value) },
    ] {
      store.put_edge(id, wrong)
      if wrong != edge { expect check(edit store) fails Damaged { .. } }
    }
  }
}

test "a marker in the wrong place is found" {
  var store = sample()
  marker = store.marker(MarkerId(5))
  store.put_marker(MarkerId(5), Marker {
    ..marker,
    point: at(each("0,0", "10,0", "5,0", "5,-1", "20,-10")),
  })

  expect check(edit store) fails Damaged { .. }
}

test "a stray or missing record is found" {
  var store = sample()
  match each(0..6) {
    0 => _ = store.new_stretch()
    1 => store.put_marker(store.new_marker(), Marker { point: at("1,7"), edge: EdgeId(2) })
    2 => store.put_area(store.new_area(), Area { edge: EdgeId(2) })
    3 => store.remove_area(AreaId(each(0, 2)))
    4 => store.remove_marker(MarkerId(5))
    else => store.remove_stretch(EdgeId(14))  // It's already free, so the list becomes a loop.
  }

  expect check(edit store) fails Damaged { .. }
}

// Area 1 has the towns 2 and 3, whose markers are 5 to 7 and 8 to 10, and town 2 has the park 4.
fn with_towns() -> Store {
  var store = Store.create("map")
  _ = creating.create(edit store, outlines.Border.new(points("0,0 100,0 100,100 0,100")))
  _ = dividing.enclose(edit store, AreaId(1), points("10,10 50,10 10,50"))
  _ = dividing.enclose(edit store, AreaId(1), points("70,70 72,70 70,72"))
  _ = dividing.enclose(edit store, AreaId(2), points("12,12 20,12 12,20"))
  expect check(edit store) == Counts { markers: 13, stretches: 13, areas: 4 }
  store
}

test "a hole that's beside its area, or in another of its holes, is found" {
  var store = with_towns()
  corner = at(each("170,70", "-9,0", "22,22", "13,13"))
  for index, (east, north) in [(0, 0), (2, 0), (0, 2)] {
    id = MarkerId(u32(8 + index))
    point = Point { x: corner.x + i32(east), y: corner.y + i32(north) }
    store.put_marker(id, Marker { ..store.marker(id), point })
  }

  expect check(edit store) fails Damaged {
    detail: "the hole at {corner} isn't in the land of area 1",
  }
}

test "a hole that's recorded in an area that doesn't surround it is found" {
  var store = with_towns()
  (park, wrong) = (store.holes(AreaId(2))[0], AreaId(each(0, 1, 3, 4)))
  wiring.hand_over(edit store, park, AreaId(2), wrong)
  store.put_holes(AreaId(2), [])
  store.put_holes(wrong, store.holes(wrong) + [park])
  expect check(edit store) fails Damaged { .. }
}

test "a hole that's lost, repeated or taken for an outer loop is found" {
  var store = with_towns()
  (area, holes) = (AreaId(1), store.holes(AreaId(1)))
  outer = rings.of_area(edit store, area)[0].steps[0].edge
  match each(0..6) {
    0 => store.put_holes(area, holes[1..])
    1 => store.put_holes(area, [holes[0], holes[0]])
    2 => store.put_holes(area, [holes[0], holes[1].twin()])
    3 => store.put_holes(area, holes + [outer])
    4 => store.put_holes(store.new_area(), holes)
    else => {
      store.put_area(area, Area { edge: holes[0] })
      store.put_holes(area, [outer, holes[1]])
    }
  }

  expect check(edit store) fails Damaged { .. }
}

test "a join reports two areas that disagree about their line" {
  // Four triangles meet at marker 5. The one to the south then poses as area 2, which is the east.
  var store = Store.create("map")
  _ = creating.create(edit store, outlines.Border.new(points("0,0 10,0 10,10 0,10")))
  _ = dividing.divide(edit store, AreaId(1), MarkerId(1), MarkerId(3), points("5,5"))
  _ = dividing.divide(edit store, AreaId(1), MarkerId(5), MarkerId(4), [])
  south = dividing.divide(edit store, AreaId(2), MarkerId(5), MarkerId(2), []).right.area
  wiring.hand_over(edit store, rings.of_area(edit store, south)[0].steps[0].edge, south, AreaId(2))
  expect joining.join(edit store, AreaId(1), AreaId(2)) fails Damaged {
    detail: "areas 1 and 2 disagree about the line between them",
  }
}
