// Keeps the pages that a command has read or changed, until the changes are committed together.
import ./index { Entry, Index }
import ./journals { Changes }
import ./map_files { MapFiles, Saved }
import ./pages { PageNumber, Payload, header_page, payload_size }

pub type Pager {
  pub readonly files: MapFiles,
  index: Index = Index.new(:absent),
  unchanged: Map<PageNumber, Payload> = Map(),
  changes: Changes = Changes {},
}

pub fn Pager.new(take files: MapFiles) -> Pager { Pager { files } }

// Has each page that's loaded from now on compared with the index.
pub fn Pager.use_index(edit self, top: index.Top) { @index = Index.new(top) }

// Lends a page to `decode`, and returns what that makes of it.
pub fn Pager.read<T: Owned>(edit self, number: PageNumber, decode: fn([u8]) -> T) -> T {
  if @changes.pages.get(number) is some(page) { return decode(page) }
  if @unchanged.get(number) is some(page) { return decode(page) }
  @load(number)
  decode(@unchanged.get(number) else panic("it was just loaded"))
}

fn Pager.load(edit self, number: PageNumber) { @unchanged[number] = @index.read(@files, number) }

// Starts a page of zeros, at a number that isn't in use.
pub fn Pager.add_page(edit self, number: PageNumber) { @changes.add_blank(number) }

fn Pager.mark_changed(edit self, number: PageNumber) {
  if not @unchanged.has(number) { @load(number) }
  @changes.add_saved(number, @unchanged.swap_remove(number) else panic("it was just loaded"))
}

// Changes a page in memory. Nothing reaches the disk until `commit`.
pub fn Pager.write(edit self, number: PageNumber, offset: Size, contents: [u8]) {
  require offset + contents.size <= payload_size

  // Most writes are to a page that's already changed, and this looks that up just once.
  loop {
    if edit @changes.pages.get(number) is some(page) {
      page[offset..offset + contents.size].copy_from(contents)
      return
    }

    @mark_changed(number)
  }
}

// All but the header, which the index doesn't list.
pub fn Pager.changed_pages(self) -> List<PageNumber> {
  @changes.pages.keys().filter(number => number != header_page)
}

// Has the index list these pages as they are now, and returns its new top, which the header has to
// be given. Only the header may be written after this. If the index grows, it adds to `page_count`.
pub fn Pager.update_index(
  edit self,
  numbers: [PageNumber],
  stamp: u64,
  edit page_count: u32,
) -> Entry {
  entries = numbers.sorted().map(number => @entry_for(number))
  @index.update(@files, entries, stamp, edit @changes, edit page_count)
}

// A page that isn't in memory isn't kept there, since a new index needs every page of the map.
fn Pager.entry_for(edit self, number: PageNumber) -> Entry {
  if @changes.pages.get(number) is some(page) { return Entry.of(number, page) }
  if @unchanged.get(number) is some(page) { return Entry.of(number, page) }
  Entry.of(number, @index.read(@files, number))
}

pub fn Pager.commit(take self) -> Saved { (take @files).commit(take @changes) }
