// Maps that are already saved depend on these exact bytes.
test "records keep their layout" {
  marker = Marker { point: Point { x: 1, y: -2 }, edge: EdgeId(0x0403) }
  expect marker.encode() == [1, 0, 0, 0, 254, 255, 255, 255, 3, 4, 0, 0]

  edge = Edge { origin: MarkerId(1), area: AreaId(2), next: EdgeId(3), previous: EdgeId(4) }
  expect edge.encode() == [1, 0, 0, 0, 2, 0, 0, 0, 3, 0, 0, 0, 4, 0, 0, 0]
  expect Area { edge: EdgeId(0x0201) }.encode() == [1, 2, 0, 0]
  expect Hole { edge: EdgeId(0x0201), next: HoleId(3) }.encode() == [1, 2, 0, 0, 3, 0, 0, 0]
  expect HoleId(0x0201).encode() == [1, 2, 0, 0]
}
