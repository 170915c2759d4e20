// The journal, which holds the pages that an edit changes until they're safe in the file of pages.
import bytes { Bytes }
import ./older_formats
import ./pages { PageNumber, Payload }

// It has more than one edit if a commit found it left behind.
pub data Journal { pages: Map<PageNumber, Payload>, tie: Tie }

// What a journal knows of the pages that it was saved for. `belonging` compares the two.
pub type Tie =
  // The digest of each page as it was before each of the journal's edits that changed it, since the
  // file may have any of those.
  | digests(Set<u64>)
  | older(older_formats.Tie)

// What one edit has done to the pages.
pub data Changes {
  pages: Map<PageNumber, Payload> = Map(),
  earlier_digests: Set<u64> = Set(),  // Of those pages, as they were read.
}

// Starts a page of zeros, at a number that isn't in use.
pub fn Changes.add_blank(edit self, number: PageNumber) {
  @pages[number] = List.filled(pages.payload_size, u8(0))
}

// Takes in a saved page that's about to be changed.
pub fn Changes.add_saved(edit self, number: PageNumber, take page: Payload) {
  @earlier_digests.add(pages.digest(page, number))
  @pages[number] = page
}

pub fn Journal.new() -> Journal { Journal { pages: Map(), tie: :digests(Set()) } }

// `header` is the one that the edit started from, if the map had one.
pub fn Journal.add_edit(edit self, take changes: Changes, header: Payload?) {
  match edit @tie {
    :digests(digests) => digests.add_all(changes.earlier_digests)
    :older(tie) => if header is some(page) { tie.add_header(page) }
  }

  for number, page in take changes.pages { @pages[number] = page }
}

// The file holds this record, and then its checksum. Only an older format lacks `earlier_digests`,
// or has `earlier_headers`.
data SavedJournal {
  pages: Map<PageNumber, Payload>,
  earlier_digests: Set<u64>? = none,
  earlier_headers: List<u32>? = none,
}

SavedJournal is Bytes { is_saved = true }

// It leaves the journal as it was. The pages are moved out and back, as a copy may take gigabytes.
pub fn Journal.encode(edit self) -> List<u8> {
  var saved = SavedJournal { pages: replace(edit @pages, Map()) }
  match @tie {
    :digests(digests) => saved.earlier_digests = digests
    :older(tie) => saved.earlier_headers = tie.saved_crcs()
  }

  encoded = bytes.encode(saved)
  @pages = take saved.pages
  pages.seal(encoded, 0)
}

pub fn Journal.decode(sealed: [u8]) -> Journal? {
  saved = try bytes.try_decode<SavedJournal>(try pages.unseal(sealed, 0))
  tie: Tie = match take saved.earlier_digests {
    some(digests) => :digests(digests)
    none => :older(older_formats.Tie.of(take saved.earlier_headers))
  }

  Journal { pages: take saved.pages, tie }
}
