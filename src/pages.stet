// The formats of a page and of the journal, each of which ends in a checksum.
import bytes { Bytes }
import crc

pub const page_size = 4096
pub const payload_size = page_size - 4

pub type PageNumber = u32
pub type Payload = List<u8> where it.size == payload_size

// The files hold something that this program never writes.
pub data Damaged { detail: Text }

pub Damaged is Shown {
  fn text(self) -> Text { "the map is damaged: {@detail}" }
}

pub const header_page: PageNumber = 0

// It starts from `seed`, so a page that's written in the wrong place is caught.
pub fn checksum(contents: [u8], seed: u32) -> u32 { crc.crc32c(seed, contents) }

pub fn seal(contents: [u8], seed: u32) -> List<u8> {
  var sealed = copy contents
  sealed.put_le32(checksum(contents, seed))
  sealed
}

pub fn unseal(sealed: [u8], seed: u32) -> [u8]? {
  expected = try sealed.le32(sealed.size - 4)
  contents = sealed[..sealed.size - 4]
  if checksum(contents, seed) == expected { contents } else { none }
}

// The new contents of every page that an edit changes.
pub data Journal {
  pages: Map<PageNumber, Payload>,

  // The checksum of the header before each of the journal's edits, since the file may be at any of
  // those. A journal that an earlier version started doesn't say.
  earlier_headers: List<u32>? = none,
}

Journal is Bytes { is_saved = true }

// Whether the journal may be laid over a file that has this header.
pub fn Journal.fits(self, header: Payload) -> Bool {
  earlier = @earlier_headers else return true
  earlier.has(checksum(header, header_page)) or @pages.get(header_page) == header
}

pub fn Journal.encode(self) -> List<u8> { seal(bytes.encode(self), 0) }

pub fn Journal.decode(saved: [u8]) -> Journal? { bytes.try_decode<Journal>(try unseal(saved, 0)) }
