// Where each record is in the file. Page 0 holds the header. The rest belong to the index or to
// the tables, each of which grows by extents of 1, 2, 4 … pages, so the header alone locates any
// record.
import bytes { Bytes }
import ./index
import ./older_formats { CrcEntry }
import ./pages { Damaged, PageNumber, payload_size }
import ./records { EdgeId, HoleId }

pub table Table | record_size: Int {
  markers       | records.marker_size
  edges         | records.edge_size
  areas         | records.area_size
  holes         | records.hole_size
  first_holes   | records.first_hole_size  // By area, as far as the last that has had a hole.
}

data Extents { slot_count: u32 = 0, first_pages: List<PageNumber> = [] }

// The header's two fields about the index are only used through `index_top` and `set_index_top`.
data SavedTop { page: PageNumber, hash: u64 }
type IndexFormat = unstated | digests

SavedTop is Bytes { hash as "checksum" }

// A new map's first stamp is a digest of a header that has this case, so its spelling has to stay.
IndexFormat is Bytes { unstated as "crcs" }

pub type Header {
  pub page_count: u32 = 1,
  markers: Extents = Extents {},
  edges: Extents = Extents {},
  areas: Extents = Extents {},
  pub first_free_edge: EdgeId = records.no_edge,
  index: SavedTop? = none,
  pub commit_count: Int = 0,
  holes: Extents = Extents {},
  first_holes: Extents = Extents {},
  pub first_free_hole: HoleId = records.no_hole,
  index_format: IndexFormat = :unstated,
}

Header is Bytes { is_saved = true }

pub data Place { page: PageNumber, offset: Size }

// A table has used all the numbers that fit in a link.
pub data Full { table: Table }

const signature = "Shared Boundary Records\n"

pub fn Header.new() -> Header { Header {} }

pub fn Header.encode(self) -> List<u8> { concat([signature, bytes.encode(self)]) }

pub fn Header.decode(page: [u8]) -> Header? {
  var at = 0
  bytes.try_decode_at<Header>(try page.strip_prefix(signature), edit at)
}

pub fn Header.index_top(self) -> index.Top {
  top = @index else return :absent
  match @index_format {
    :digests => :digests(index.Entry { page: top.page, digest: top.hash })
    :unstated => :crcs(CrcEntry { page: top.page, crc: top.hash })
  }
}

pub fn Header.set_index_top(edit self, top: index.Entry) {
  @index = SavedTop { page: top.page, hash: top.digest }
  @index_format = :digests
}

// It's false for a map that hasn't been saved yet, and for one in an older format.
pub fn Header.has_digests(self) -> Bool { @index_top() is :digests(_) }

fn Header.extents(self, table: Table) -> edit Extents {
  match table {
    :markers => @markers
    :edges => @edges
    :areas => @areas
    :holes => @holes
    :first_holes => @first_holes
  }
}

pub fn Header.slot_count(self, table: Table) -> u32 { @extents(table).slot_count }

data Position { extent: Size, page: Size, offset: Size }

// Where a slot is within its table. `page` counts from the start of the extent.
fn position(table: Table, slot: u32) -> Position {
  claim result.offset + table.record_size <= payload_size

  per_page = payload_size / table.record_size
  ordinal = Int(slot) / per_page + 1
  extent = ordinal.bit_width() - 1
  Position {
    extent,
    page: ordinal - (1 << extent),
    offset: Int(slot) % per_page * table.record_size,
  }
}

pub fn Header.place(self, table: Table, slot: u32) -> Place {
  found = position(table, slot)
  first_page = @extents(table).first_pages.get(found.extent)
    else fail Damaged { detail: "the header has lost some pages of {table.name}" }
  Place { page: u32(first_page + found.page), offset: found.offset }
}

// Every page that has a slot of one of the tables.
pub fn Header.record_pages(self) -> List<PageNumber> {
  var numbers = List<PageNumber>()
  for table in Table.all {
    for slot in 0..Int(@slot_count(table)) by payload_size / table.record_size {
      numbers.push(@place(table, u32(slot)).page)
    }
  }

  numbers
}

// Adds a slot at the end of the table, and returns its number.
pub fn Header.add_slot(edit self, table: Table) -> u32 {
  slot = @slot_count(table)
  @extents(table).slot_count = slot.checked_add(1) else fail Full { table }

  extent = position(table, slot).extent
  if extent == @extents(table).first_pages.size {
    first_page = @page_count
    @extents(table).first_pages.push(first_page)
    @page_count += u32(1 << extent)
  }

  slot
}
