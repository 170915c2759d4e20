// The format of the index, which says what checksum each page should have now. A page's own
// checksum can't show that it's up to date, since one that was left as it was before an edit still
// has a good one.
//
// The index is a tree of pages, with three levels. Each lists the checksums of the pages below it,
// and the header has that of the top one. So a header fits just one state of all the other pages.
import bytes { Bytes }
import ./pages { PageNumber, payload_size }

pub data Entry { page: PageNumber, checksum: u32 }

pub Entry is Bytes

pub const entry_size = 8
pub const entries_per_page = payload_size / entry_size

// How many of the map's pages one entry stands for, at each level from the top.
pub const spans = [entries_per_page * entries_per_page, entries_per_page, 1]

// Where the way to a page is, in an index page whose entries each stand for `span` pages.
pub fn offset(number: PageNumber, span: Int) -> Size {
  Int(number) / span % entries_per_page * entry_size
}

pub fn Entry.encode(self) -> [u8; entry_size] {
  claim Entry.decode(result, 0) == if @page == 0 { none } else { some(self) }

  var slot = [u8(0); entry_size]
  slot.store_le32(0, @page)
  slot.store_le32(4, @checksum)
  slot
}

// Page 0 is the header, which is never listed, so a slot of zeros holds no entry.
pub fn Entry.decode(index_page: [u8], at: Size) -> Entry? {
  require at + entry_size <= index_page.size

  page = index_page.load_le32(at)
  if page == 0 { none } else { Entry { page, checksum: index_page.load_le32(at + 4) } }
}
