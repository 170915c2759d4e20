// Whether a map's journal, its header and its other pages belong together. This is the whole rule.
//
// 1. If the file's header is whole, it settles whether the journal belongs, since a header fits
//    just one state of the map. It mustn't be from a later commit than the journal's, and it has to
//    fit.
// 2. If it's missing or damaged, every other page that the journal would replace has to fit, unless
//    that's damaged too. So if none is left whole, the journal is taken on trust.
// 3. The header that's in force belongs to the other pages if they're as its index says. `index`
//    checks that as each is read. A header in an older format also has to count all the pages in
//    the file.
//
// A page *fits* a journal if it's one that the journal's edits started from or made.
import io
import ./journals { Journal }
import ./layout { Header }
import ./map_files { MapFiles, read_if_whole }
import ./pages { Damaged, PageNumber, Payload, header_page }

// `header` is the one in force, which is the journal's if there's a journal.
pub fn check(files: MapFiles, header: Header) {
  is_fit = if files.journal.pages.has(header_page) and files.file_header is some(page) {
    if Header.decode(page) is some(covered) and covered.commit_count > header.commit_count {
      fail Damaged { detail: "the journal is older than the pages" }
    }

    fits(files.journal, header_page, page)
  } else {
    whole_pages_fit(files.journal, files.file)
  }

  if not is_fit {
    fail Damaged { detail: "the journal wasn't saved for these pages" }
  }

  // The extra pages are an index of digests, so this header is from before the edit that added
  // that.
  if not header.has_digests() and files.pages_in_file() > header.page_count {
    fail Damaged { detail: "the header is older than the other pages" }
  }
}

// A commit asks this again, in case the file has been replaced by another with a damaged header.
pub fn whole_pages_fit(journal: Journal, file: io.File?) -> Bool {
  journal.pages.all((number, _) => {
    page = read_if_whole(file, number) else return true
    fits(journal, number, page)
  })
}

fn fits(journal: Journal, number: PageNumber, page: Payload) -> Bool {
  journal.pages.get(number) == page or match journal.tie {
    :digests(digests) => digests.has(pages.digest(page, number))
    :older(tie) => tie.fits(number, page)
  }
}
