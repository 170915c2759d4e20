// Reads pages as they're needed, and saves changed ones all together.
//
// A map is a folder. Its file `pages` is only overwritten once the same pages are safe in the file
// `journal`, which is removed when they've been synced. If a run is cut short, the next one lays
// the journal over the pages, and its commit takes them along. So recovery has no code of its own,
// and a reader never has to write.
import io
import ./pages { Damaged, Journal, PageNumber, Payload, page_size, payload_size }

pub type Access = read_only | read_write

pub type Pager {
  folder: Path,
  lock: io.Lock,
  file: io.File?,
  unchanged: Map<PageNumber, Payload> = Map(),
  journal: Journal,
}

// The journal couldn't be saved. A failure late in the save may still have left it in place.
pub data NotSaved { cause: io.Error }

// Either way, the change is durable.
pub type Saved = in_pages | only_in_journal(io.Error)

// Waits for its turn. Readers share the folder, and a writer has it alone until it's dropped.
pub fn Pager.open(folder: Path, access: Access) -> Pager {
  lock = io.lock("{folder}/", shared: access is :read_only)
  file: io.File? = io.open("{folder}/pages") catch io.Error { reason: :missing, .. } { none }
  Pager { folder, lock, file, journal: read_journal(folder) }
}

fn read_journal(folder: Path) -> Journal {
  saved = io.read("{folder}/journal") catch io.Error { reason: :missing, .. } {
    return Journal { pages: Map() }
  }

  // A journal appears by a rename, so no crash can leave half of one.
  Journal.decode(saved) else fail Damaged { detail: "the journal can't be read" }
}

pub fn Pager.is_empty(self) -> Bool { @file is none and @journal.pages.is_empty() }

// Lends a page to `decode`, and returns what that makes of it.
pub fn Pager.read<T: Owned>(edit self, number: PageNumber, decode: fn([u8]) -> T) -> T {
  if @journal.pages.get(number) is some(changed) { return decode(changed) }
  decode(@unchanged.get_or_insert_by(number, () => read_page(@file, number)))
}

fn read_page(file: io.File?, number: PageNumber) -> Payload {
  some(opened) = file else fail Damaged { detail: "the file of pages is missing" }
  sealed = opened.read_exact(Int(number) * page_size, page_size)
    else fail Damaged { detail: "page {number} is missing" }
  pages.unseal(sealed, number) else fail Damaged { detail: "page {number} fails its checksum" }
}

// Starts a page of zeros, at a number that isn't in use.
pub fn Pager.add_page(edit self, number: PageNumber) {
  @journal.pages[number] = List.filled(payload_size, u8(0))
}

// Changes a page in memory. Nothing reaches the disk until `commit`.
pub fn Pager.write(edit self, number: PageNumber, offset: Size, contents: [u8]) {
  require offset + contents.size <= payload_size

  edit page = @journal.pages.get_or_insert_by(number, () => {
    @unchanged.swap_remove(number) else read_page(@file, number)
  })

  page[offset..offset + contents.size].copy_from(contents)
}

pub fn Pager.commit(take self) -> Saved {
  claim before io.File.write_at(_, _, _) { io.save returned _ }
  claim before io.remove(_, _) {
    after io.File.write_at(_, _, _) returned _ { io.File.sync returned _ }
  }

  claim if succeeds { io.save returned _ }

  io.save("{@folder}/journal", @journal.encode()) catch cause { fail NotSaved { cause } }
  @apply_journal() catch cause { return :only_in_journal(cause) }
  :in_pages
}

fn Pager.apply_journal(self) {
  file = io.open_to_write("{@folder}/pages")
  for number, payload in @journal.pages {
    file.write_at(Int(number) * page_size, pages.seal(payload, number))
  }

  file.sync()

  // If a power cut brings the journal back, it only repeats what the pages say, since the next
  // commit replaces it before it changes any.
  io.remove("{@folder}/journal", durable: false)
}
