test "tables that grow in turns never share a byte" (turns: List<(Table, u8)>) {
  var header = Header.new(), owners = Map<PageNumber, Table>(), places = Set<Place>()
  for (table, count) in turns.first_items(12) {
    for _ in 0..count {
      slot = header.add_slot(table)
      place = header.place(table, slot)
      expect 0 < place.page < header.page_count and place.offset % table.record_size == 0
      expect owners.get_or_insert(place.page, table) == table and not places.has(place)
      places.add(place)
    }
  }

  expect header.record_pages().sorted() == owners.keys().sorted()
}

test "a full table is refused, and its header still fits in a page" {
  full = Extents { slot_count: u32.max_value(), first_pages: List.filled(25, u32.max_value()) }
  var header = Header { markers: full, edges: full, areas: full, holes: full, first_holes: full }
  header.commit_count = Int.max_value()
  header.set_index_top(index.Entry { page: u32.max_value(), digest: u64.max_value() })
  table = each(Table.all)
  expect position(table, u32.max_value()).extent < 25
  expect header.add_slot(table) fails Full { table }
  expect header.encode().size <= payload_size
  expect Header.decode(header.encode() + [0, 0]) == header
}

test "the index has room for full tables, and for its own pages between them" {
  table_pages = Table.all.sum(table => 2 << position(table, u32.max_value()).extent)
  whole_index = index.spans.sum()  // Each level has as many pages as one of the spans.
  expect 1 + table_pages + whole_index <= index.spans[0] * index.entries_per_page
}
