// The kinds of record, and their bytes in a page. A slot of zeros holds no record.
import ./geometry { Point }

pub type MarkerId = distinct u32
pub type EdgeId = distinct u32
pub type AreaId = distinct u32
pub type HoleId = distinct u32

pub const no_marker = MarkerId(0)
pub const no_edge = EdgeId(0)
pub const no_hole = HoleId(0)

// All that lies beyond the map's border. It has a record and a loop of edges, as any area does.
pub const outside = AreaId(0)

// `edge` is any one of the edges that leave the marker.
pub data Marker { point: Point, edge: EdgeId }

// One side of a stretch of border. It runs from `origin` to its twin's origin, with `area` on its
// left, and `next` and `previous` are its neighbors in the loop around that area.
pub data Edge { origin: MarkerId, area: AreaId, next: EdgeId, previous: EdgeId }

// `edge` is any one of the edges in the area's outer loop.
pub data Area { edge: EdgeId }

// `edge` is any one of the edges in an inner loop, and `next` is the same area's next hole. An
// area's first hole is in a table of its own, since the areas of saved maps have no room for that
// link.
pub data Hole { edge: EdgeId, next: HoleId }

// The other side of the same stretch. The two share a pair of slots, so no link joins them that
// could go wrong, and neither stores where it ends.
pub fn EdgeId.twin(self) -> EdgeId { EdgeId(u32(self) ^ 1) }

pub proof fn sides_come_in_pairs() {
  claim every edge: EdgeId { edge.twin() != edge and edge.twin().twin() == edge }
}

pub const marker_size = 12
pub const edge_size = 16
pub const area_size = 4
pub const hole_size = 8
pub const first_hole_size = 4

pub fn Marker.encode(self) -> [u8; marker_size] {
  claim Marker.decode(result) == if @edge == no_edge { none } else { some(self) }

  var slot = [u8(0); marker_size]
  slot.store_le32(0, u32.wrap(@point.x))
  slot.store_le32(4, u32.wrap(@point.y))
  slot.store_le32(8, u32(@edge))
  slot
}

pub fn Marker.decode(slot: [u8]) -> Marker? {
  require slot.size == marker_size

  point = Point { x: i32.wrap(slot.load_le32(0)), y: i32.wrap(slot.load_le32(4)) }
  edge = EdgeId(slot.load_le32(8))
  if edge == no_edge { none } else { Marker { point, edge } }
}

pub fn Edge.encode(self) -> [u8; edge_size] {
  claim Edge.decode(result) == self

  var slot = [u8(0); edge_size]
  slot.store_le32(0, u32(@origin))
  slot.store_le32(4, u32(@area))
  slot.store_le32(8, u32(@next))
  slot.store_le32(12, u32(@previous))
  slot
}

// A free edge is read too, since its `next` links the list of free ones.
pub fn Edge.decode(slot: [u8]) -> Edge {
  require slot.size == edge_size

  Edge {
    origin: MarkerId(slot.load_le32(0)),
    area: AreaId(slot.load_le32(4)),
    next: EdgeId(slot.load_le32(8)),
    previous: EdgeId(slot.load_le32(12)),
  }
}

pub fn Edge.free(next: EdgeId) -> Edge {
  Edge { origin: no_marker, area: outside, next, previous: no_edge }
}

pub fn Edge.is_free(self) -> Bool { @origin == no_marker }

pub fn Area.encode(self) -> [u8; area_size] {
  claim Area.decode(result) == if @edge == no_edge { none } else { some(self) }

  u32(@edge).le_bytes()
}

pub fn Area.decode(slot: [u8]) -> Area? {
  require slot.size == area_size

  edge = EdgeId(slot.load_le32(0))
  if edge == no_edge { none } else { Area { edge } }
}

pub fn Hole.encode(self) -> [u8; hole_size] {
  claim Hole.decode(result) == self

  var slot = [u8(0); hole_size]
  slot.store_le32(0, u32(@edge))
  slot.store_le32(4, u32(@next))
  slot
}

// A free hole is read too, since its `next` links the list of free ones.
pub fn Hole.decode(slot: [u8]) -> Hole {
  require slot.size == hole_size

  Hole { edge: EdgeId(slot.load_le32(0)), next: HoleId(slot.load_le32(4)) }
}

pub fn Hole.is_free(self) -> Bool { @edge == no_edge }

pub fn HoleId.encode(self) -> [u8; first_hole_size] {
  claim HoleId.decode(result) == self

  u32(self).le_bytes()
}

pub fn HoleId.decode(slot: [u8]) -> HoleId {
  require slot.size == first_hole_size

  HoleId(slot.load_le32(0))
}
