// Keeps the pages that a command has read or changed, until the changes are committed together.
import ./index { Entry }
import ./journals { Changes }
import ./map_files { MapFiles, Saved }
import ./pages { Damaged, PageNumber, Payload, header_page, payload_size }

pub type Pager {
  pub readonly files: MapFiles,
  index: Entry? = none,
  index_format: index.Format = :digests,
  unchanged: Map<PageNumber, Payload> = Map(),
  changes: Changes = Changes {},
}

pub fn Pager.new(take files: MapFiles) -> Pager { Pager { files } }

// Has each page that's loaded from now on compared with the index that starts at `top`.
pub fn Pager.use_index(edit self, top: Entry, format: index.Format) {
  @index = top
  @index_format = format
}

// Lends a page to `decode`, and returns what that makes of it.
pub fn Pager.read<T: Owned>(edit self, number: PageNumber, decode: fn([u8]) -> T) -> T {
  if @changes.pages.get(number) is some(page) { return decode(page) }
  if @unchanged.get(number) is some(page) { return decode(page) }
  @load(number)
  decode(@unchanged.get(number) else panic("it was just loaded"))
}

fn Pager.load(edit self, number: PageNumber) { @unchanged[number] = @read_checked(number) }

fn Pager.read_checked(edit self, number: PageNumber) -> Payload {
  var entry = @index else return @files.read(number)
  for span in @index_format.spans() {
    entry = @entry_below(entry, number, span)
      else fail Damaged { detail: "page {number} isn't in the index" }
  }

  @read_listed(Entry { page: number, checksum: entry.checksum })
}

fn Pager.entry_below(edit self, parent: Entry, number: PageNumber, span: Int) -> Entry? {
  if not @unchanged.has(parent.page) { @unchanged[parent.page] = @read_listed(parent) }
  @index_format.find(@unchanged.get(parent.page) else panic("it was just loaded"), number, span)
}

fn Pager.read_listed(self, entry: Entry) -> Payload {
  page = @files.read(entry.page)
  if not @index_format.matches(entry, page) {
    fail Damaged { detail: "page {entry.page} and the header weren't saved together" }
  }

  page
}

// Starts a page of zeros, at a number that isn't in use.
pub fn Pager.add_page(edit self, number: PageNumber) { @changes.add_blank(number) }

fn Pager.mark_changed(edit self, number: PageNumber) {
  if not @unchanged.has(number) { @load(number) }
  @changes.add_saved(number, @unchanged.swap_remove(number) else panic("it was just loaded"))
}

// Changes a page in memory. Nothing reaches the disk until `commit`.
pub fn Pager.write(edit self, number: PageNumber, offset: Size, contents: [u8]) {
  require offset + contents.size <= payload_size

  // Most writes are to a page that's already changed, and this looks that up just once.
  loop {
    if edit @changes.pages.get(number) is some(page) {
      page[offset..offset + contents.size].copy_from(contents)
      return
    }

    @mark_changed(number)
  }
}

// Lists the changed pages in the index, and returns its new top, which the header has to be given.
// Only the header may be written after this. If the index grows, it adds to `page_count`.
pub fn Pager.update_index(edit self, stamp: u64, edit page_count: u32) -> Entry {
  require @index_format is :digests

  numbers = @changes.pages.keys().filter(number => number != header_page).sorted()
  entries = numbers.map(number => @entry_for(number))
  @update_branch(@index, index.spans, entries, stamp, edit page_count)
}

// Does the same for a map that has no index of digests, given all the pages that it should list.
// The new index goes in new pages, and any old one is left unused.
pub fn Pager.build_index(
  edit self,
  numbers: [PageNumber],
  stamp: u64,
  edit page_count: u32,
) -> Entry {
  entries = numbers.sorted().map(number => @entry_for(number))
  @update_branch(none, index.spans, entries, stamp, edit page_count)
}

// Returns the new entry for the branch that has all of `entries`.
fn Pager.update_branch(
  edit self,
  branch: Entry?,
  spans: [Int],
  entries: [Entry],
  stamp: u64,
  edit page_count: u32,
) -> Entry {
  span = spans.first() else return entries[0]
  page = branch?.page else page_count
  if branch is some(entry) {
    if not @unchanged.has(page) { @unchanged[page] = @read_listed(entry) }
    @mark_changed(page)
  } else {
    @add_page(page)
    page_count += 1
  }

  for group in entries.chunks_by(entry => Int(entry.page) / span) {
    offset = index.offset(group[0].page, span)
    below = @read(page, contents => Entry.decode(contents, offset))
    @write(page, offset, @update_branch(below, spans[1..], group, stamp, edit page_count).encode())
  }

  @write(page, index.stamp_offset, stamp.le_bytes())
  @entry_for(page)
}

// A page that isn't in memory isn't kept there, since a new index needs every page of the map.
fn Pager.entry_for(edit self, number: PageNumber) -> Entry {
  if @changes.pages.get(number) is some(page) { return Entry.of(number, page) }
  if @unchanged.get(number) is some(page) { return Entry.of(number, page) }
  Entry.of(number, @read_checked(number))
}

pub fn Pager.commit(take self) -> Saved { (take @files).commit(take @changes) }
