// The format of a page, which ends in a checksum.
import crc
import xxh

pub const page_size = 4096
pub const payload_size = page_size - 4

pub type PageNumber = u32
pub type Payload = List<u8> where it.size == payload_size

// The files hold something that this program never writes.
pub data Damaged { detail: Text }

pub Damaged is Shown {
  fn text(self) -> Text { "the map is damaged: {@detail}" }
}

pub const header_page: PageNumber = 0

// It starts from `seed`, so a page that's written in the wrong place is caught.
pub fn checksum(contents: [u8], seed: u32) -> u32 { crc.crc32c(seed, contents) }

// Tells one state of a page from another. A CRC can't, since it's linear: like changes to two pages
// cancel out in a CRC of their CRCs. It has 64 bits because the chances of a match by accident add
// up, over the levels of the index and the edits in a journal.
pub fn digest(contents: [u8], number: PageNumber) -> u64 { xxh.xxh64(contents, number) }

pub fn seal(contents: [u8], seed: u32) -> List<u8> {
  var sealed = copy contents
  sealed.put_le32(checksum(contents, seed))
  sealed
}

pub fn unseal(sealed: [u8], seed: u32) -> [u8]? {
  expected = try sealed.le32(sealed.size - 4)
  contents = sealed[..sealed.size - 4]
  if checksum(contents, seed) == expected { contents } else { none }
}
