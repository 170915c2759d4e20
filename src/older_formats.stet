// Today's formats began with commit 2fbc674. These are the older ones, which all still open.
//
// **Maps.** Today's has an index of digests. There were two before it, with the same records:
// - An *unindexed* map, from before commit 9b6ef7f, has no index. Only its own checksum guards a
//   page.
// - A map with an *index of CRCs* has a tree like today's, but of three levels and with no stamps.
//   Each entry has a page's number and its CRC, so two states of the map can have the same header.
//
// The header of either has no `index_format`. The next edit reads every page in use, and lists it
// in an index of digests, after the map's last page. Any old index stays in the file, unused.
//
// **Journals.** Today's lists the digests of the pages that it replaces. There were two before it:
// - An *untied* journal, from before commit 667b92b, has only its pages. It fits any file that
//   doesn't have a higher `commit_count`, and that's 0 in the earliest headers.
// - A journal of *header CRCs* also lists the CRC of each header that one of its edits started
//   from. That says nothing about the other pages, so it fits any file whose header is damaged.
//
// An edit that finds either one adds to it in the same format, since the digests of the pages that
// it first replaced aren't known.
//
// Before commit 85eda80, the draft of a journal had a random name, such as
// `.journal.380681e886cb2118.saving~`. An edit still removes one that a kill has left.
import ./index
import ./map_files { MapFiles }
import ./pages { PageNumber, Payload, header_page, payload_size }

// The header keeps the top entry's CRC in a field of 64 bits, where today's has a digest.
pub data CrcEntry { page: PageNumber, crc: u64 }

const crc_entry_size = 8
const crcs_per_page = payload_size / crc_entry_size
const crc_spans = [crcs_per_page.pow(2), crcs_per_page, 1]

// Reads a page through an index of CRCs, whose own pages it keeps in `loaded`.
pub fn read_by_crcs(
  files: MapFiles,
  top: CrcEntry,
  number: PageNumber,
  edit loaded: Map<PageNumber, Payload>,
) -> Payload {
  var entry = top
  for span in crc_spans {
    if not loaded.has(entry.page) { loaded[entry.page] = read_listed(files, entry) }
    branch = loaded[entry.page]
    at = Int(number) / span % crcs_per_page * crc_entry_size
    entry = CrcEntry { page: branch.load_le32(at), crc: branch.load_le32(at + 4) }
    if entry.page == 0 { fail index.unlisted(number) }
  }

  read_listed(files, CrcEntry { page: number, crc: entry.crc })
}

fn read_listed(files: MapFiles, entry: CrcEntry) -> Payload {
  page = files.read(entry.page)
  if pages.checksum(page, entry.page) != entry.crc { fail index.mismatched(entry.page) }
  page
}

// What an older journal knows of the pages that it was saved for.
pub type Tie = untied | header_crcs(List<u32>)

// This and `saved_crcs` convert from and to the journal's field `earlier_headers`.
pub fn Tie.of(take saved_crcs: List<u32>?) -> Tie { :header_crcs(saved_crcs else return :untied) }

pub fn Tie.saved_crcs(self) -> List<u32>? {
  match self {
    :untied => none
    :header_crcs(crcs) => crcs
  }
}

pub fn Tie.add_header(edit self, header: Payload) {
  if edit self is :header_crcs(crcs) { crcs.push(pages.checksum(header, header_page)) }
}

pub fn Tie.fits(self, number: PageNumber, page: Payload) -> Bool {
  match self {
    :untied => true
    :header_crcs(crcs) => number != header_page or crcs.has(pages.checksum(page, header_page))
  }
}
