import system { FakeDisk }
import ./geometry { Point }

with Fs, Disk, FileInfo, FileControl = FakeDisk.new()

fn sample(number: Int) -> Marker {
  Marker { point: Point { x: i32(number), y: i32(-number) }, edge: EdgeId(2) }
}

test "records on many pages are found again, whichever commit added them" {
  _ = Store.create("map").commit()
  for round in 0..3 {
    var store = Store.open("map", :read_write)
    for number in round * 500 + 1..=round * 500 + 500 {
      expect store.new_marker() == MarkerId(u32(number))
      store.put_marker(MarkerId(u32(number)), sample(number))
      store.put_area(store.new_area(), Area { edge: EdgeId(u32(number)) })
    }

    _ = store.commit()
  }

  var store = Store.open("map", :read_only)
  for number in 1..=1500 {
    expect store.marker(MarkerId(u32(number))) == sample(number)
    expect store.find_area(AreaId(u32(number))) == Area { edge: EdgeId(u32(number)) }
  }

  expect store.find_marker(MarkerId(each(0, 1501))) is none
}

test "a removed stretch's slots are used again, but a marker's number isn't" {
  var store = Store.create("map")
  first = store.new_stretch()
  second = store.new_stretch()
  store.remove_stretch(first)
  store.remove_stretch(second)
  expect store.edge(first) fails Damaged { .. }
  expect [store.new_stretch(), store.new_stretch(), store.new_stretch()]
    == [second, first, EdgeId(6)]

  marker = store.new_marker()
  store.put_marker(marker, sample(1))
  store.remove_marker(marker)
  expect store.find_marker(marker) is none and store.new_marker() != marker
}

test "a map has to be created, and only once" {
  expect Store.open("map", :read_only) fails :no_map
  _ = Store.create("map")
  expect Store.open("map", :read_only) fails :no_map
  _ = Store.create("map").commit()
  expect Store.create("map") fails :map_exists
}
