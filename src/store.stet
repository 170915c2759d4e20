// Reads and writes records by their numbers. Changes stay in memory until `commit`, so dropping a
// Store undoes them.
import io
import ./belonging
import ./chart { Chart, is_linked }
import ./geometry { Point }
import ./layout { Header, Table }
import ./map_files { Access, MapFiles, Saved }
import ./pager { Pager }
import ./pages { Damaged, header_page }
import ./records { Area, AreaId, Edge, EdgeId, Hole, HoleId, Marker, MarkerId, no_edge, no_hole }

// `chart` is the map that claims speak of. Each write changes it, and `is_charted` stays true while
// each read agrees with it. Neither can affect what the code does, and a claim is proved for every
// chart that a call might start with, so it holds for the one that the pages really have.
pub type Store {
  pager: Pager,
  header: Header,
  pub readonly chart: ProofOnly<Chart> = proof_only(Chart.empty()),
  pub readonly is_charted: ProofOnly<Bool> = proof_only(true),
}

// Every read up to `now` agreed with the chart, and nothing was written since `before`.
pub spec fn only_read(before: Store, now: Store) -> Bool {
  identical(now.chart, before.chart) and (before.is_charted or not now.is_charted)
}

// Rules 2 and 3: if all the edges were linked `before`, they still are.
pub spec fn keeps_links(before: Store, now: Store) -> Bool {
  not now.is_charted
    or (before.is_charted and (not is_linked(before.chart.edges) or is_linked(now.chart.edges)))
}

pub type OpenError = no_map | map_exists

pub fn Store.open(folder: Path, access: Access) -> Store {
  if not io.exists(folder) { fail OpenError.no_map }
  files = MapFiles.open(folder, access)
  if files.is_empty() { fail OpenError.no_map }

  var pager = Pager.new(files)
  header = pager.read(header_page, page => Header.decode(page))
    else fail Damaged { detail: "the header can't be read" }
  belonging.check(pager.files, header)
  pager.use_index(header.index_top())
  Store { pager, header }
}

// Starts a store in which the first new marker and the first new area will be number 1.
pub fn Store.create(folder: Path) -> Store {
  io.make_folders(folder)
  files = MapFiles.open(folder, :read_write)
  if not files.is_empty() { fail OpenError.map_exists }

  var pager = Pager.new(files)
  pager.add_page(header_page)
  var store = Store { pager, header: Header.new() }
  _ = store.new_marker()   // no_marker
  _ = store.new_stretch()  // no_edge and its twin
  _ = store.new_area()     // outside
  store
}

pub fn Store.commit(take self) -> Saved {
  // The header still has the last edit's index, so this stands for the map's whole history.
  stamp = pages.digest(@header.encode(), header_page)

  // An index of digests already lists the pages that haven't changed, and a new one needs them all.
  numbers = if @header.has_digests() { @pager.changed_pages() } else { @header.record_pages() }
  top = @pager.update_index(numbers, stamp, edit @header.page_count)
  @header.set_index_top(top)
  @header.commit_count += 1
  @pager.write(header_page, 0, @header.encode())
  (take @pager).commit()
}

// Fails if any page is damaged, even one that no link leads to.
pub fn Store.check_pages(edit self) {
  for number in @header.record_pages() { @pager.read(number, _ => ()) }
}

// One more than the highest number that the table has given out.
pub fn Store.slot_count(self, table: Table) -> u32 { @header.slot_count(table) }

fn Store.read<T: Owned>(edit self, table: Table, slot: u32, decode: fn([u8]) -> T?) -> T? {
  if slot >= @slot_count(table) { return none }
  place = @header.place(table, slot)
  @pager.read(place.page, page => decode(page[place.offset..place.offset + table.record_size]))
}

fn Store.write(edit self, table: Table, slot: u32, record: [u8]) {
  require slot < @slot_count(table), record.size == table.record_size

  place = @header.place(table, slot)
  @pager.write(place.page, place.offset, record)
}

fn Store.add_slot(edit self, table: Table) -> u32 {
  slot = @header.add_slot(table)
  place = @header.place(table, slot)
  if place.offset == 0 { @pager.add_page(place.page) }
  slot
}

// The `find_` methods are for a number that may be unused, such as one that a user typed.
pub fn Store.find_marker(edit self, id: MarkerId) -> Marker? {
  found = @read(:markers, u32(id), slot => Marker.decode(slot))
  @is_charted = proof_only(@is_charted and @chart.markers.get(id) == found)
  found
}

fn Store.find_edge(edit self, id: EdgeId) -> Edge? {
  found = @read(:edges, u32(id), slot => some(Edge.decode(slot)))
  @is_charted = proof_only(
    @is_charted
      and @chart.edges.get(id) == if found is some(edge) and edge.is_free() { none } else { found }
  )

  found
}

pub fn Store.find_area(edit self, id: AreaId) -> Area? {
  found = @read(:areas, u32(id), slot => Area.decode(slot))
  @is_charted = proof_only(@is_charted and @chart.areas.get(id) == found)
  found
}

// These two follow a link, which only damage can leave dangling.
pub fn Store.marker(edit self, id: MarkerId) -> Marker {
  claim only_read(old self, self)
  claim if succeeds and @is_charted { @chart.markers.get(id) == result and result.edge != no_edge }

  @find_marker(id) else fail Damaged { detail: "a link leads to marker {id}, which is missing" }
}

pub fn Store.edge(edit self, id: EdgeId) -> Edge {
  claim only_read(old self, self)
  claim if succeeds and @is_charted { @chart.edges.get(id) == result and not result.is_free() }

  if @find_edge(id) is some(edge) and not edge.is_free() { return edge }
  fail Damaged { detail: "a link leads to edge {id}, which is missing" }
}

pub fn Store.put_marker(edit self, id: MarkerId, marker: Marker) {
  claim if succeeds {
    identical(@chart, (old @chart).with_marker(id, marker)) and @is_charted == old @is_charted
  }

  @write(:markers, u32(id), marker.encode())
  @chart = proof_only(@chart.with_marker(id, marker))
}

pub fn Store.put_edge(edit self, id: EdgeId, edge: Edge) {
  claim if succeeds {
    identical(@chart, (old @chart).with_edge(id, edge)) and @is_charted == old @is_charted
  }

  @write(:edges, u32(id), edge.encode())
  @chart = proof_only(@chart.with_edge(id, edge))
}

pub fn Store.put_area(edit self, id: AreaId, area: Area) {
  claim if succeeds {
    identical(@chart, (old @chart).with_area(id, area)) and @is_charted == old @is_charted
  }

  @write(:areas, u32(id), area.encode())
  @chart = proof_only(@chart.with_area(id, area))
}

// People quote the numbers of markers and areas, so those are never given out twice.
pub fn Store.new_marker(edit self) -> MarkerId {
  id = MarkerId(@add_slot(:markers))
  @is_charted = proof_only(@is_charted and not @chart.markers.has(id))
  id
}

pub fn Store.new_area(edit self) -> AreaId {
  claim only_read(old self, self)

  id = AreaId(@add_slot(:areas))
  @is_charted = proof_only(@is_charted and not @chart.areas.has(id))
  id
}

pub fn Store.remove_marker(edit self, id: MarkerId) {
  claim if succeeds {
    identical(@chart, Chart { ..old @chart, markers: (old @chart).markers.without(id) })
      and @is_charted == old @is_charted
  }

  @put_marker(id, Marker { point: Point { x: 0, y: 0 }, edge: no_edge })
}

pub fn Store.remove_area(edit self, id: AreaId) { @put_area(id, Area { edge: no_edge }) }

// Finds room for an edge and its twin, and prefers the slots of a stretch that was removed.
pub fn Store.new_stretch(edit self) -> EdgeId {
  claim only_read(old self, self)
  claim if succeeds and @is_charted { not @chart.edges.has(result) }

  reused = @header.first_free_edge
  if reused != no_edge {
    @header.first_free_edge = @next_free_edge(reused)
    return reused
  }

  added = EdgeId(@add_slot(:edges))
  _ = @add_slot(:edges)
  @is_charted = proof_only(@is_charted and not @chart.edges.has(added))
  added
}

pub fn Store.remove_stretch(edit self, id: EdgeId) {
  claim if succeeds {
    identical(@chart, Chart {
      ..old @chart,
      edges: (old @chart).edges.without(id).without(id.twin()),
    }) and @is_charted == old @is_charted
  }

  @put_edge(id, Edge.free(next: @header.first_free_edge))
  @put_edge(id.twin(), Edge.free(next: no_edge))
  @header.first_free_edge = id
}

fn Store.next_free_edge(edit self, id: EdgeId) -> EdgeId {
  if @find_edge(id) is some(edge) and edge.is_free() { return edge.next }
  fail Damaged { detail: "edge {id} is listed as free, but isn't" }
}

pub fn Store.count_free_stretches(edit self) -> Int {
  var count = 0, id = @header.first_free_edge
  while id != no_edge {
    count += 1
    if count > @slot_count(:edges) { fail Damaged { detail: "the list of free edges never ends" } }
    id = @next_free_edge(id)
  }

  count
}

// An edge of each of the area's inner loops.
pub fn Store.holes(edit self, area: AreaId) -> List<EdgeId> {
  claim only_read(old self, self)
  claim if succeeds and @is_charted { @chart.holes_of(area) == result }

  holes = @hole_list(@first_hole(area))
  if holes.any(hole => hole.is_free()) {
    fail Damaged { detail: "a hole of area {area} is missing" }
  }

  edges = holes.map(hole => hole.edge)
  @is_charted = proof_only(@is_charted and @chart.holes_of(area) == edges)
  edges
}

// Replaces all of the area's holes.
pub fn Store.put_holes(edit self, area: AreaId, edges: List<EdgeId>) {
  require not edges.has(no_edge)
  claim if succeeds {
    identical(@chart, (old @chart).with_holes(area, edges)) and @is_charted == old @is_charted
  }

  was_first = @first_hole(area)
  var id = was_first
  for hole in @hole_list(was_first) {
    @write(:holes, u32(id), Hole { edge: no_edge, next: @header.first_free_hole }.encode())
    @header.first_free_hole = id
    id = hole.next
  }

  var first = no_hole
  for edge in reverse edges {
    added = @new_hole()
    @write(:holes, u32(added), Hole { edge, next: first }.encode())
    first = added
  }

  if first != was_first {
    while @slot_count(:first_holes) <= u32(area) { _ = @add_slot(:first_holes) }
    @write(:first_holes, u32(area), first.encode())
  }

  @chart = proof_only(@chart.with_holes(area, edges))
}

fn Store.first_hole(edit self, area: AreaId) -> HoleId {
  @read(:first_holes, u32(area), slot => some(HoleId.decode(slot))) else no_hole
}

fn Store.hole(edit self, id: HoleId) -> Hole {
  @read(:holes, u32(id), slot => some(Hole.decode(slot)))
    else fail Damaged { detail: "a link leads to hole {id}, which is missing" }
}

fn Store.hole_list(edit self, first: HoleId) -> List<Hole> {
  var holes = List<Hole>(), id = first
  while id != no_hole {
    hole = @hole(id)
    holes.push(hole)
    if holes.size > @slot_count(:holes) { fail Damaged { detail: "a list of holes never ends" } }
    id = hole.next
  }

  holes
}

fn Store.new_hole(edit self) -> HoleId {
  reused = @header.first_free_hole
  if reused != no_hole {
    hole = @hole(reused)
    if not hole.is_free() {
      fail Damaged { detail: "hole {reused} is listed as free, but isn't" }
    }

    @header.first_free_hole = hole.next
    return reused
  }

  if @slot_count(:holes) == 0 { _ = @add_slot(:holes) }  // no_hole
  HoleId(@add_slot(:holes))
}

// Fails unless the areas list just this many holes, and all the other slots are listed as free.
pub fn Store.check_holes(edit self, count: Int) {
  var listed = 0
  for area in 0..@slot_count(:first_holes) { listed += @holes(AreaId(area)).size }
  free = @hole_list(@header.first_free_hole)
  slots = max(Int(@slot_count(:holes)) - 1, 0)  // Slot 0 comes with the first hole, and isn't used.
  if listed != count or count + free.size != slots or not free.all(hole => hole.is_free()) {
    fail Damaged { detail: "some holes belong to no area" }
  }
}
