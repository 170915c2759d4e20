// The format of the index, which says what each page should hold now. A page's own checksum can't
// show that it's up to date, since one that was left as it was before an edit still has a good one.
//
// The index is a tree of pages, with four levels. Each lists the digests of the pages below it, and
// the header has that of the top one. So a header fits just one state of all the other pages.
//
// Each index page ends in a stamp of the edit that last wrote it. So if the header is lost, they
// still tell one state from another, even where the two have the same records.
import bytes { Bytes }
import ./pages { PageNumber, payload_size }

// `checksum` is of the kind that the index's Format names.
pub data Entry { page: PageNumber, checksum: u64 }

pub Entry is Bytes

// Earlier versions listed CRCs, in three levels. Such an index is still read, but never written.
pub type Format = crcs | digests

pub Format is Bytes

pub const entry_size = 12
pub const stamp_offset = payload_size - 8
pub const entries_per_page = stamp_offset / entry_size

// How many of the map's pages one entry stands for, at each level from the top.
pub const spans = [entries_per_page.pow(3), entries_per_page.pow(2), entries_per_page, 1]

const crc_entry_size = 8
const crcs_per_page = payload_size / crc_entry_size
const crc_spans = [crcs_per_page.pow(2), crcs_per_page, 1]

// Where the way to a page is, in an index page whose entries each stand for `span` pages.
pub fn offset(number: PageNumber, span: Int) -> Size {
  Int(number) / span % entries_per_page * entry_size
}

pub fn Entry.of(page: PageNumber, contents: [u8]) -> Entry {
  Entry { page, checksum: pages.digest(contents, page) }
}

pub fn Entry.encode(self) -> [u8; entry_size] {
  claim Entry.decode(result, 0) == if @page == 0 { none } else { some(self) }

  var slot = [u8(0); entry_size]
  slot.store_le32(0, @page)
  slot.store_le64(4, @checksum)
  slot
}

// Page 0 is the header, which is never listed, so a slot of zeros holds no entry.
pub fn Entry.decode(index_page: [u8], at: Size) -> Entry? {
  require at + entry_size <= index_page.size

  page = index_page.load_le32(at)
  if page == 0 { none } else { Entry { page, checksum: index_page.load_le64(at + 4) } }
}

pub fn Format.spans(self) -> [Int] {
  match self {
    :crcs => crc_spans
    :digests => spans
  }
}

// The entry that leads to page `number`, in an index page whose entries each stand for `span`
// pages.
pub fn Format.find(self, index_page: [u8], number: PageNumber, span: Int) -> Entry? {
  if self is :digests { return Entry.decode(index_page, offset(number, span)) }
  at = Int(number) / span % crcs_per_page * crc_entry_size
  page = index_page.load_le32(at)
  if page == 0 { none } else { Entry { page, checksum: index_page.load_le32(at + 4) } }
}

pub fn Format.matches(self, entry: Entry, contents: [u8]) -> Bool {
  match self {
    :crcs => pages.checksum(contents, entry.page) == entry.checksum
    :digests => Entry.of(entry.page, contents) == entry
  }
}
