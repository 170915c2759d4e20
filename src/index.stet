// The index, which says what each page should hold now. A page's own checksum can't show that it's
// up to date, since one that was left as it was before an edit still has a good one.
//
// The index is a tree of pages, with four levels. Each lists the digests of the pages below it, and
// the header has that of the top one. So a header fits just one state of all the other pages.
//
// Each index page ends in a stamp of the edit that last wrote it. So if the header is lost, they
// still tell one state from another, even where the two have the same records.
import ./journals { Changes }
import ./map_files { MapFiles }
import ./older_formats
import ./pages { Damaged, PageNumber, Payload, payload_size }

pub data Entry { page: PageNumber, digest: u64 }

const entry_size = 12
const stamp_offset = payload_size - 8
pub const entries_per_page = stamp_offset / entry_size

// How many of the map's pages one entry stands for, at each level from the top.
pub const spans = [entries_per_page.pow(3), entries_per_page.pow(2), entries_per_page, 1]

// Where the way to a page is, in an index page whose entries each stand for `span` pages.
fn offset(number: PageNumber, span: Int) -> Size {
  Int(number) / span % entries_per_page * entry_size
}

pub fn Entry.of(page: PageNumber, contents: [u8]) -> Entry {
  Entry { page, digest: pages.digest(contents, page) }
}

fn Entry.encode(self) -> [u8; entry_size] {
  claim Entry.decode(result, 0) == if @page == 0 { none } else { some(self) }

  var slot = [u8(0); entry_size]
  slot.store_le32(0, @page)
  slot.store_le64(4, @digest)
  slot
}

// Page 0 is the header, which is never listed, so a slot of zeros holds no entry.
fn Entry.decode(index_page: [u8], at: Size) -> Entry? {
  require at + entry_size <= index_page.size

  page = index_page.load_le32(at)
  if page == 0 { none } else { Entry { page, digest: index_page.load_le64(at + 4) } }
}

// Where a map's index starts.
pub type Top =
  | digests(Entry)
  | absent  // The map hasn't been saved yet, or is in the oldest format.
  | crcs(older_formats.CrcEntry)

pub type Index { top: Top, loaded: Map<PageNumber, Payload> = Map() }

pub fn Index.new(top: Top) -> Index { Index { top } }

// Reads a saved page, and fails unless it's as the index says.
pub fn Index.read(edit self, files: MapFiles, number: PageNumber) -> Payload {
  match @top {
    :digests(top) => read_listed(files, @find(files, top, number))
    :absent => files.read(number)
    :crcs(top) => older_formats.read_by_crcs(files, top, number, edit @loaded)
  }
}

fn Index.find(edit self, files: MapFiles, top: Entry, number: PageNumber) -> Entry {
  var entry = top
  for span in spans {
    if not @loaded.has(entry.page) { @loaded[entry.page] = read_listed(files, entry) }
    entry = Entry.decode(@loaded[entry.page], offset(number, span)) else fail unlisted(number)
  }

  Entry { page: number, digest: entry.digest }
}

fn read_listed(files: MapFiles, entry: Entry) -> Payload {
  page = files.read(entry.page)
  if Entry.of(entry.page, page) != entry { fail mismatched(entry.page) }
  page
}

pub fn unlisted(number: PageNumber) -> Damaged {
  Damaged { detail: "page {number} isn't in the index" }
}

pub fn mismatched(number: PageNumber) -> Damaged {
  Damaged { detail: "page {number} and the header weren't saved together" }
}

// Puts in the entries, which are in order of their pages, and returns the new top. A map with no
// index of digests gets a new one. The index's own pages go into `changes`, and any new ones add to
// `page_count`.
pub fn Index.update(
  edit self,
  files: MapFiles,
  entries: [Entry],
  stamp: u64,
  edit changes: Changes,
  edit page_count: u32,
) -> Entry {
  top = if @top is :digests(entry) { some(entry) } else { none }
  @update_branch(files, top, spans, entries, stamp, edit changes, edit page_count)
}

// Returns the new entry for the branch that has all of `entries`.
fn Index.update_branch(
  edit self,
  files: MapFiles,
  branch: Entry?,
  levels: [Int],
  entries: [Entry],
  stamp: u64,
  edit changes: Changes,
  edit page_count: u32,
) -> Entry {
  span = levels.first() else return entries[0]
  page = branch?.page else page_count
  if branch is some(entry) {
    changes.add_saved(page, @loaded.swap_remove(page) else read_listed(files, entry))
  } else {
    changes.add_blank(page)
    page_count += 1
  }

  for group in entries.chunks_by(entry => Int(entry.page) / span) {
    at = offset(group[0].page, span)
    below = Entry.decode(changes.pages[page], at)
    updated = @update_branch(files, below, levels[1..], group, stamp, edit changes, edit page_count)
    changes.pages[page][at..at + entry_size].copy_from(updated.encode())
  }

  changes.pages[page].store_le64(stamp_offset, stamp)
  Entry.of(page, changes.pages[page])
}
