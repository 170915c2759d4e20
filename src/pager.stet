// Reads pages as they're needed, and saves changed ones all together.
//
// A map is a folder. Its file `pages` is only overwritten once the same pages are safe in the file
// `journal`, which is removed when they've been synced. If a run is cut short, the next one lays
// the journal over the pages, and its commit takes them along. So a reader never has to write.
import io
import system
import ./index { Entry }
import ./journals { Changes, Journal }
import ./pages { Damaged, PageNumber, Payload, header_page, page_size, payload_size }

pub type Access = read_only | read_write

pub type Pager {
  folder: io.Folder,  // It's held open, since its name may be given to another map at any time.
  lock: io.Lock,
  file: io.File?,
  file_header: Payload?,
  journal: Journal,  // Until the commit, it's whatever an earlier run left behind.
  index: Entry? = none,
  index_format: index.Format = :digests,
  unchanged: Map<PageNumber, Payload> = Map(),
  changes: Changes = Changes {},
}

// The journal couldn't be saved, or the files are no longer the ones that were read. A late failure
// may still have left the journal in place.
pub data NotSaved { cause: io.Error }

// Either way, the change is durable.
pub type Saved = in_pages | only_in_journal(io.Error)

// Waits for its turn. Readers share the folder, and a writer has it alone until it's dropped.
pub fn Pager.open(path: Path, access: Access) -> Pager {
  folder = match access {
    :read_only => io.Folder.open_to_read(path)
    :read_write => io.Folder.open_to_edit(path)
  }

  lock = wait_for_turn(folder, access)
  file = open_pages(folder)
  journal = read_journal(folder)
  file_header = read_if_whole(file, header_page)
  Pager { folder, lock, file, file_header, journal }
}

fn wait_for_turn(folder: io.Folder, access: Access) -> io.Lock {
  if try_lock(folder, access, 10s) is some(lock) { return lock }
  name = system.unquoted_line(folder.name)
  Log.line("boundary: waiting for another command to finish with {name}")

  // A wait with no time limit would log advice to end the other command.
  loop {
    if try_lock(folder, access, 24h) is some(lock) { return lock }
  }
}

fn try_lock(folder: io.Folder, access: Access, wait: Duration) -> io.Lock? {
  folder.lock(wait, shared: access is :read_only) catch io.Error { reason: :busy, .. } { none }
}

fn open_pages(folder: io.Folder) -> io.File? {
  folder.open("pages") catch io.Error { reason: :missing, .. } { none }
}

fn read_journal(folder: io.Folder) -> Journal {
  saved = folder.read("journal") catch io.Error { reason: :missing, .. } { return Journal.new() }

  // A journal appears by a rename, so no crash can leave half of one.
  Journal.decode(saved) else fail Damaged { detail: "the journal can't be read" }
}

// It's none if there's no such page, or if a crash has torn it, which a journal makes up for.
fn read_if_whole(file: io.File?, number: PageNumber) -> Payload? {
  read_page(file, number) catch Damaged(_) { none }
}

pub fn Pager.is_empty(self) -> Bool { @file is none and @journal.pages.is_empty() }

pub fn Pager.pages_in_file(self) -> Int {
  some(file) = @file else return 0
  file.size().ceil_div(page_size)
}

// The file's copy of the header, if the journal has one too.
pub fn Pager.header_under_journal(self) -> Payload? {
  if @journal.pages.has(header_page) { @file_header } else { none }
}

// Whether the journal, if there is one, was saved for this file. A whole header settles that.
pub fn Pager.journal_fits(self) -> Bool {
  header = @header_under_journal() else return @journal_fits_other_pages(@file)
  @journal.fits(header_page, header)
}

// Without a header, every page that the journal would replace has a say, unless it's torn too.
fn Pager.journal_fits_other_pages(self, file: io.File?) -> Bool {
  @journal.pages.all((number, _) => {
    page = read_if_whole(file, number) else return true
    @journal.fits(number, page)
  })
}

// Has each page that's loaded from now on compared with the index that starts at `top`.
pub fn Pager.use_index(edit self, top: Entry, format: index.Format) {
  @index = top
  @index_format = format
}

// Lends a page to `decode`, and returns what that makes of it.
pub fn Pager.read<T: Owned>(edit self, number: PageNumber, decode: fn([u8]) -> T) -> T {
  if @changes.pages.get(number) is some(page) { return decode(page) }
  if @unchanged.get(number) is some(page) { return decode(page) }
  @load(number)
  decode(@unchanged.get(number) else panic("it was just loaded"))
}

fn Pager.load(edit self, number: PageNumber) { @unchanged[number] = @read_checked(number) }

fn Pager.read_checked(edit self, number: PageNumber) -> Payload {
  var entry = @index else return @read_saved(number)
  for span in @index_format.spans() {
    entry = @entry_below(entry, number, span)
      else fail Damaged { detail: "page {number} isn't in the index" }
  }

  @read_listed(Entry { page: number, checksum: entry.checksum })
}

fn Pager.entry_below(edit self, parent: Entry, number: PageNumber, span: Int) -> Entry? {
  if not @unchanged.has(parent.page) { @unchanged[parent.page] = @read_listed(parent) }
  @index_format.find(@unchanged.get(parent.page) else panic("it was just loaded"), number, span)
}

fn Pager.read_listed(self, entry: Entry) -> Payload {
  page = @read_saved(entry.page)
  if not @index_format.matches(entry, page) {
    fail Damaged { detail: "page {entry.page} and the header weren't saved together" }
  }

  page
}

fn Pager.read_saved(self, number: PageNumber) -> Payload {
  @journal.pages.get(number) else read_page(@file, number)
}

fn read_page(file: io.File?, number: PageNumber) -> Payload {
  some(opened) = file else fail Damaged { detail: "the file of pages is missing" }
  sealed = opened.read_exact(Int(number) * page_size, page_size)
    else fail Damaged { detail: "page {number} is missing" }
  pages.unseal(sealed, number) else fail Damaged { detail: "page {number} fails its checksum" }
}

// Starts a page of zeros, at a number that isn't in use.
pub fn Pager.add_page(edit self, number: PageNumber) { @changes.add_blank(number) }

fn Pager.mark_changed(edit self, number: PageNumber) {
  if not @unchanged.has(number) { @load(number) }
  @changes.add_saved(number, @unchanged.swap_remove(number) else panic("it was just loaded"))
}

// Changes a page in memory. Nothing reaches the disk until `commit`.
pub fn Pager.write(edit self, number: PageNumber, offset: Size, contents: [u8]) {
  require offset + contents.size <= payload_size

  // Most writes are to a page that's already changed, and this looks that up just once.
  loop {
    if edit @changes.pages.get(number) is some(page) {
      page[offset..offset + contents.size].copy_from(contents)
      return
    }

    @mark_changed(number)
  }
}

// Lists the changed pages in the index, and returns its new top, which the header has to be given.
// Only the header may be written after this. If the index grows, it adds to `page_count`.
pub fn Pager.update_index(edit self, stamp: u64, edit page_count: u32) -> Entry {
  require @index_format is :digests

  numbers = @changes.pages.keys().filter(number => number != header_page).sorted()
  entries = numbers.map(number => @entry_for(number))
  @update_branch(@index, index.spans, entries, stamp, edit page_count)
}

// Does the same for a map that has no index of digests, given all the pages that it should list.
// The new index goes in new pages, and any old one is left unused.
pub fn Pager.build_index(
  edit self,
  numbers: [PageNumber],
  stamp: u64,
  edit page_count: u32,
) -> Entry {
  entries = numbers.sorted().map(number => @entry_for(number))
  @update_branch(none, index.spans, entries, stamp, edit page_count)
}

// Returns the new entry for the branch that has all of `entries`.
fn Pager.update_branch(
  edit self,
  branch: Entry?,
  spans: [Int],
  entries: [Entry],
  stamp: u64,
  edit page_count: u32,
) -> Entry {
  span = spans.first() else return entries[0]
  page = branch?.page else page_count
  if branch is some(entry) {
    if not @unchanged.has(page) { @unchanged[page] = @read_listed(entry) }
    @mark_changed(page)
  } else {
    @add_page(page)
    page_count += 1
  }

  for group in entries.chunks_by(entry => Int(entry.page) / span) {
    offset = index.offset(group[0].page, span)
    below = @read(page, contents => Entry.decode(contents, offset))
    @write(page, offset, @update_branch(below, spans[1..], group, stamp, edit page_count).encode())
  }

  @write(page, index.stamp_offset, stamp.le_bytes())
  @entry_for(page)
}

// A page that isn't in memory isn't kept there, since a new index needs every page of the map.
fn Pager.entry_for(edit self, number: PageNumber) -> Entry {
  if @changes.pages.get(number) is some(page) { return Entry.of(number, page) }
  if @unchanged.get(number) is some(page) { return Entry.of(number, page) }
  Entry.of(number, @read_checked(number))
}

pub fn Pager.commit(take self) -> Saved {
  // The journal is saved once its draft has been renamed.
  claim before io.File.write_at(_, _, _) { io.Folder.rename returned _ }
  claim before io.Folder.save_with(_, _) { io.Folder.rename returned _ }
  claim before io.Folder.remove(path: name) {
    name.starts_with(".journal.")
      or after io.File.write_at(_, _, _) returned _ { io.File.sync returned _ }
  }

  claim before io.Folder.remove(path: name) {
    name.starts_with(".journal.") or io.File.sync returned _ or io.Folder.save_with returned _
  }

  claim if succeeds { io.Folder.rename returned _ }

  // Those saves are of the right files, and are synced.
  claim before io.Folder.rename(from: draft, to: name, durable: is_synced) {
    io.Folder.stage(at: draft) returned _ and name == "journal" and is_synced
  }

  claim before io.Folder.save_with(path: name, durable: is_synced) { name == "pages" and is_synced }
  claim io.Folder.save never called  // It could replace the pages early, or give other permissions.

  @expect_files_unchanged()
  is_recovery = not @journal.pages.is_empty()
  header: Payload? = @journal.pages.get(header_page) else @file_header
  @journal.add_edit(replace(edit @changes, Changes {}), header)
  @save_journal() catch cause { fail NotSaved { cause } }
  @apply_journal(is_recovery) catch cause {
    // The sync of a file that has been replaced fails with :missing.
    if cause.reason is :changed | :missing { fail NotSaved { cause } }
    return :only_in_journal(cause)
  }

  :in_pages
}

// The lock doesn't keep out a restore from a backup, which this edit's pages would ruin.
fn Pager.expect_files_unchanged(self) {
  @expect_same_pages()
  if read_journal(@folder) != @journal { fail @folder.error("journal", :changed) }
}

// Saving takes a while, so this is asked again at the last moment.
fn Pager.expect_same_pages(self) {
  file = open_pages(@folder)
  header = read_if_whole(file, header_page)
  if header != @file_header or (header is none and not @journal_fits_other_pages(file)) {
    fail @folder.error("pages", :changed)
  }
}

// A plain save would give the journal a new file's permissions, or the last journal's. Its draft is
// staged as if for `pages`, to get that file's mode, group and owner before it holds anything.
fn Pager.save_journal(edit self) {
  // A kill may have left a draft, whose name has another middle if an earlier version made it.
  for name in @folder.list_names() {
    if name.starts_with(".journal.") and name.ends_with(".saving~") {
      @folder.remove(name, durable: false)
    }
  }

  draft = ".journal.new.saving~"
  @folder.stage("pages", @journal.encode(), at: draft, durable: false)

  // This syncs the contents first, and then the name.
  @folder.rename(draft, "journal") catch cause {
    @folder.remove(draft, durable: false) catch _ {}  // If it stays, the next edit removes it.
    fail cause
  }
}

fn Pager.apply_journal(self, is_recovery: Bool) {
  if is_recovery { @replace_file() } else { @overwrite_pages() }

  // If a power cut brings the journal back, it only repeats what the pages say, since the next
  // commit replaces it before it changes any.
  @folder.remove("journal", durable: false)
}

fn Pager.overwrite_pages(self) {
  file = @folder.open_to_write("pages")
  @expect_same_pages()
  for number, payload in @journal.pages {
    file.write_at(Int(number) * page_size, pages.seal(payload, number))
  }

  file.sync()
}

// The run that left a journal may have seen its sync fail. A block that the file had just gained
// can then be lost for good, even if it's written and synced again, so only a new file is safe.
fn Pager.replace_file(self) {
  last = @journal.pages.keys().max() else panic("a journal was left behind")
  count = max(@pages_in_file(), Int(last) + 1)
  @folder.save_with("pages", fill: add => {
    for number in 0..count {
      if @journal.pages.get(u32(number)) is some(payload) {
        add(pages.seal(payload, u32(number)))
      } else {
        var page = [u8(0); page_size]  // The pages that a table hasn't reached yet are zeros.
        if @file is some(file) { _ = file.read_at(number * page_size, edit page) }
        add(page)
      }
    }

    @expect_same_pages()
  })
}
