// Reads a map's files, and commits an edit to them through the journal.
//
// A map is a folder. Its file `pages` is only overwritten once the same pages are safe in the file
// `journal`, which is removed when they've been synced. If a run is cut short, the next one lays
// the journal over the pages, and its commit takes them along. So a reader never has to write.
import io
import system
import ./belonging
import ./journals { Changes, Journal }
import ./pages { Damaged, PageNumber, Payload, header_page, page_size }

pub type Access = read_only | read_write

pub type MapFiles {
  folder: io.Folder,  // It's held open, since its name may be given to another map at any time.
  lock: io.Lock,
  pub readonly file: io.File?,
  pub readonly file_header: Payload?,  // It's none if the header is missing or damaged.
  pub readonly journal: Journal,  // Until the commit, it's whatever an earlier run left behind.
}

// Waits for its turn. Readers share the folder, and a writer has it alone until it's dropped.
pub fn MapFiles.open(path: Path, access: Access) -> MapFiles {
  folder = match access {
    :read_only => io.Folder.open_to_read(path)
    :read_write => io.Folder.open_to_edit(path)
  }

  lock = wait_for_turn(folder, access)
  file = open_pages(folder)
  journal = read_journal(folder)
  file_header = read_if_whole(file, header_page)
  MapFiles { folder, lock, file, file_header, journal }
}

fn wait_for_turn(folder: io.Folder, access: Access) -> io.Lock {
  if try_lock(folder, access, 10s) is some(lock) { return lock }
  name = system.unquoted_line(folder.name)
  Log.line("boundary: waiting for another command to finish with {name}")

  // A wait with no time limit would log advice to end the other command.
  loop {
    if try_lock(folder, access, 24h) is some(lock) { return lock }
  }
}

fn try_lock(folder: io.Folder, access: Access, wait: Duration) -> io.Lock? {
  folder.lock(wait, shared: access is :read_only) catch io.Error { reason: :busy, .. } { none }
}

fn open_pages(folder: io.Folder) -> io.File? {
  folder.open("pages") catch io.Error { reason: :missing, .. } { none }
}

fn read_journal(folder: io.Folder) -> Journal {
  saved = folder.read("journal") catch io.Error { reason: :missing, .. } { return Journal.new() }

  // A journal appears by a rename, so no crash can leave half of one.
  Journal.decode(saved) else fail Damaged { detail: "the journal can't be read" }
}

fn read_page(file: io.File?, number: PageNumber) -> Payload {
  some(opened) = file else fail Damaged { detail: "the file of pages is missing" }
  sealed = opened.read_exact(Int(number) * page_size, page_size)
    else fail Damaged { detail: "page {number} is missing" }
  pages.unseal(sealed, number) else fail Damaged { detail: "page {number} fails its checksum" }
}

// It's none if there's no such page, or if a crash has torn it, which a journal makes up for.
pub fn read_if_whole(file: io.File?, number: PageNumber) -> Payload? {
  read_page(file, number) catch Damaged(_) { none }
}

pub fn MapFiles.is_empty(self) -> Bool { @file is none and @journal.pages.is_empty() }

pub fn MapFiles.pages_in_file(self) -> Int {
  some(file) = @file else return 0
  file.size().ceil_div(page_size)
}

// The page as it was last saved, which is the journal's if that has it.
pub fn MapFiles.read(self, number: PageNumber) -> Payload {
  @journal.pages.get(number) else read_page(@file, number)
}

// The journal couldn't be saved, or the files are no longer the ones that were read. A late failure
// may still have left the journal in place.
pub data NotSaved { cause: io.Error }

// Either way, the change is durable.
pub type Saved = in_pages | only_in_journal(io.Error)

// A journal is written under this name, and then renamed.
const draft_name = ".journal.new.saving~"

// Any middle will do, since it was once a random one (see `older_formats`).
fn is_draft(name: Str) -> Bool {
  // The claims of `commit` let it remove a draft at any time, so nothing else may count as one.
  claim if result { name.starts_with(".journal.") }

  name.starts_with(".journal.") and name.ends_with(".saving~")
}

pub fn MapFiles.commit(take self, take changes: Changes) -> Saved {
  // The journal is saved once its draft has been renamed.
  claim before io.File.write_at(_, _, _) { io.Folder.rename returned _ }
  claim before io.Folder.save_with(_, _) { io.Folder.rename returned _ }
  claim before io.Folder.remove(path: name) {
    is_draft(name) or after io.File.write_at(_, _, _) returned _ { io.File.sync returned _ }
  }

  claim before io.Folder.remove(path: name) {
    is_draft(name) or io.File.sync returned _ or io.Folder.save_with returned _
  }

  claim if succeeds { io.Folder.rename returned _ }

  // Those saves are of the right files, and are synced.
  claim before io.Folder.rename(from: draft, to: name, durable: is_synced) {
    io.Folder.stage(at: draft) returned _ and name == "journal" and is_synced
  }

  claim before io.Folder.save_with(path: name, durable: is_synced) { name == "pages" and is_synced }
  claim io.Folder.save never called  // It could replace the pages early, or give other permissions.

  @expect_files_unchanged()
  is_recovery = not @journal.pages.is_empty()
  header: Payload? = @journal.pages.get(header_page) else @file_header
  @journal.add_edit(changes, header)
  @save_journal() catch cause { fail NotSaved { cause } }
  @apply_journal(is_recovery) catch cause {
    // The sync of a file that has been replaced fails with :missing.
    if cause.reason is :changed | :missing { fail NotSaved { cause } }
    return :only_in_journal(cause)
  }

  :in_pages
}

// The lock doesn't keep out a restore from a backup, which this edit's pages would ruin.
fn MapFiles.expect_files_unchanged(self) {
  @expect_same_pages()
  if read_journal(@folder) != @journal { fail @folder.error("journal", :changed) }
}

// Saving takes a while, so this is asked again at the last moment.
fn MapFiles.expect_same_pages(self) {
  file = open_pages(@folder)
  header = read_if_whole(file, header_page)
  if header != @file_header or (header is none and not belonging.whole_pages_fit(@journal, file)) {
    fail @folder.error("pages", :changed)
  }
}

// A plain save would give the journal a new file's permissions, or the last journal's. Its draft is
// staged as if for `pages`, to get that file's mode, group and owner before it holds anything.
fn MapFiles.save_journal(edit self) {
  // A kill may have left a draft.
  for name in @folder.list_names() {
    if is_draft(name) { @folder.remove(name, durable: false) }
  }

  @folder.stage("pages", @journal.encode(), at: draft_name, durable: false)

  // This syncs the contents first, and then the name.
  @folder.rename(draft_name, "journal") catch cause {
    @folder.remove(draft_name, durable: false) catch _ {}  // The next edit will try again.
    fail cause
  }
}

fn MapFiles.apply_journal(self, is_recovery: Bool) {
  if is_recovery { @replace_file() } else { @overwrite_pages() }

  // If a power cut brings the journal back, it only repeats what the pages say, since the next
  // commit replaces it before it changes any.
  @folder.remove("journal", durable: false)
}

fn MapFiles.overwrite_pages(self) {
  file = @folder.open_to_write("pages")
  @expect_same_pages()
  for number, payload in @journal.pages {
    file.write_at(Int(number) * page_size, pages.seal(payload, number))
  }

  file.sync()
}

// The run that left a journal may have seen its sync fail. A block that the file had just gained
// can then be lost for good, even if it's written and synced again, so only a new file is safe.
fn MapFiles.replace_file(self) {
  last = @journal.pages.keys().max() else panic("a journal was left behind")
  count = max(@pages_in_file(), Int(last) + 1)
  @folder.save_with("pages", fill: add => {
    for number in 0..count {
      if @journal.pages.get(u32(number)) is some(payload) {
        add(pages.seal(payload, u32(number)))
      } else {
        var page = [u8(0); page_size]  // The pages that a table hasn't reached yet are zeros.
        if @file is some(file) { _ = file.read_at(number * page_size, edit page) }
        add(page)
      }
    }

    @expect_same_pages()
  })
}
