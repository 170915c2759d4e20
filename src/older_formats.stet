// The formats from before today's, which began with commit 2fbc674. They all still open.
//
// **Journals.** Today's lists the digests of the pages that it replaces. There were two before it:
// - An *untied* journal, from before commit 667b92b, has only its pages. It fits any file.
// - A journal of *header CRCs* also lists the CRC of each header that one of its edits started
//   from. That says nothing about the other pages, so it fits any file whose header is damaged.
//
// An edit that finds either one adds to it in the same format, since the digests of the pages that
// it first replaced aren't known.
//
// Before commit 85eda80, the draft of a journal had a random name, such as
// `.journal.380681e886cb2118.saving~`. An edit still removes one that a kill has left.
import ./pages { PageNumber, Payload, header_page }

// What an older journal knows of the pages that it was saved for.
pub type Tie = untied | header_crcs(List<u32>)

// This and `saved_crcs` convert from and to the journal's field `earlier_headers`.
pub fn Tie.of(take saved_crcs: List<u32>?) -> Tie { :header_crcs(saved_crcs else return :untied) }

pub fn Tie.saved_crcs(self) -> List<u32>? {
  match self {
    :untied => none
    :header_crcs(crcs) => crcs
  }
}

pub fn Tie.add_header(edit self, header: Payload) {
  if edit self is :header_crcs(crcs) { crcs.push(pages.checksum(header, header_page)) }
}

pub fn Tie.fits(self, number: PageNumber, page: Payload) -> Bool {
  match self {
    :untied => true
    :header_crcs(crcs) => number != header_page or crcs.has(pages.checksum(page, header_page))
  }
}
