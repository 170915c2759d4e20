import io
import system { FakeDisk }
import ./journals { Journal }
import ./map_files { Access, NotSaved }
import ./older_formats { CrcEntry }
import ./pages { Damaged, page_size }

with Fs, Disk, FileInfo, FileControl = FakeDisk.new()

fn open_pager(access: Access) -> Pager { Pager.new(MapFiles.open("map", access)) }

// Writes the same byte into each of the pages, in one commit.
fn stamp(numbers: [PageNumber], byte: u8) -> Saved {
  io.make_folders("map")
  var pager = open_pager(:read_write)
  is_new = pager.files.is_empty()
  for number in numbers {
    if is_new { pager.add_page(number) }
    pager.write(number, 7, [byte])
  }

  pager.commit()
}

fn stamps() -> List<u8> {
  var pager = open_pager(:read_only)
  [0, 1, 5].map(number => pager.read(u32(number), page => page[7]))
}

test "only committed changes are kept" {
  expect stamp([0, 1, 5], 1) is :in_pages
  var pager = open_pager(:read_write)
  pager.write(1, 7, [9])
  expect pager.read(1, page => page[7]) == 9
  _ = take pager
  expect stamps() == [1, 1, 1] and not io.exists("map/journal")
}

test "a power cut leaves all of a commit or none, and the next commit builds on that" {
  _ = stamp([0, 1, 5], 1)
  Disk.power_loss_after = each(0..16)
  is_saved = {
    _ = stamp([0, 1, 5], 2)
    true
  } catch _ {
    false
  }

  Disk.restart(each(0..10))

  found = stamps()
  expect found == [2, 2, 2] or (found == [1, 1, 1] and not is_saved)
  expect stamp([1], 3) is :in_pages
  expect stamps() == [found[0], 3, found[2]] and not io.exists("map/journal")
}

test "a journal that can't be synced leaves no draft behind" {
  _ = stamp([0, 1, 5], 1)
  var pager = open_pager(:read_write)
  pager.write(1, 7, [2])
  Disk.failing_syncs = 1
  expect pager.commit() fails NotSaved { .. }
  expect io.list_names("map") == ["pages"] and stamps() == [1, 1, 1]
}

test "pages that a failed sync lost are saved by the next commit" {
  _ = stamp([0, 1, 5], 1)
  var pager = open_pager(:read_write)
  added: PageNumber = each(3, 6)  // One is in a gap in the file, and the other is past its end.
  pager.add_page(added)
  pager.write(added, 7, [2])
  Disk.syncs_before_failure = 3
  expect pager.commit() is :only_in_journal(_)

  Disk.syncs_before_failure = none
  expect stamp([1], 3) is :in_pages
  Disk.restart(each(0..4))
  var reader = open_pager(:read_only)
  expect reader.read(added, page => page[7]) == 2 and stamps() == [1, 3, 1]
}

test "a changed byte, a misplaced page and a short file are all damage" {
  _ = stamp([0, 1, 5], 1)
  var saved = io.read("map/pages")
  match each(0..3) {
    0 => saved[each(0, 4095, 4096 + 7)] ^= 1
    1 => saved.copy_items(0, page_size, page_size)
    else => saved.truncate(saved.size - 1)
  }

  io.save("map/pages", saved)
  expect stamps() fails Damaged { .. }
}

test "a damaged journal is reported, and not skipped" {
  _ = stamp([0, 1, 5], 1)
  var journal = Journal.new()
  journal.pages[1] = List.filled(payload_size, u8(2))
  var saved = journal.encode()
  io.save("map/journal", saved)
  expect stamps() == [1, 2, 1]

  if each(true, false) { saved[100] ^= 1 } else { saved.truncate(each(0, 3, 100)) }
  io.save("map/journal", saved)
  expect stamps() fails Damaged { detail: "the journal can't be read" }
}

// These are on both sides of where each level of the index needs another page.
const scattered: List<PageNumber> = [
  1, 339, 340, 115_599, 115_600, 39_303_999, 39_304_000, 100_000_000,
]

fn saved_journal() -> Journal {
  Journal.decode(io.read("map/journal")) else panic("it's whole")
}

// The file would be too large for the fake disk, so this leaves its pages in the journal.
fn stamp_indexed(top: Entry?, numbers: [PageNumber], byte: u8, edit page_count: u32) -> Entry {
  var pager = open_pager(:read_write)
  if top is some(entry) { pager.use_index(:digests(entry)) }
  for number in numbers {
    if top is none { pager.add_page(number) }
    pager.write(number, 7, [byte])
  }

  updated = pager.update_index(pager.changed_pages(), stamp: byte, edit page_count)
  var journal = if top is none { Journal.new() } else { saved_journal() }
  journal.add_edit(pager.changes, header: none)
  io.save("map/journal", journal.encode())
  updated
}

fn indexed_stamps(top: Entry) -> List<u8> {
  var pager = open_pager(:read_only)
  pager.use_index(:digests(top))
  scattered.map(number => pager.read(number, page => page[7]))
}

test "the index finds an old page in any of its branches, and an old page of its own" {
  io.make_folders("map")
  var page_count: u32 = 1000
  first = stamp_indexed(none, scattered, 1, edit page_count)
  earlier = saved_journal()
  target = each(scattered)
  second = stamp_indexed(first, [target], 2, edit page_count)
  expect indexed_stamps(second) == scattered.map(number => u8(if number == target { 2 } else { 1 }))
  expect indexed_stamps(first) fails Damaged { .. }
  expect page_count == 1000 + 1 + 3 + 5 + 7  // The index's pages, at each level.

  var journal = saved_journal()
  rewritten =
    journal.pages.keys().filter(page => journal.pages.get(page) != earlier.pages.get(page))
  expect rewritten.size == 5
  stale = each(rewritten)
  journal.pages[stale] = earlier.pages.get(stale) else panic("no page was added")
  io.save("map/journal", journal.encode())
  expect indexed_stamps(second) fails Damaged {
    detail: "page {stale} and the header weren't saved together",
  }
}

test "an index of CRCs has 511 entries to a page, in three levels" {
  var journal = Journal.new(), contents = List.filled(payload_size, u8(9))
  number: PageNumber = (2 * 511 + 3) * 511 + 510
  var page = number
  for slot in [510, 3, 2] {
    journal.pages[page] = contents
    checksum = pages.checksum(contents, page)
    contents = List.filled(payload_size, u8(0))
    contents.store_le32(8 * slot, page)
    contents.store_le32(8 * slot + 4, checksum)
    page += 1
  }

  journal.pages[page] = contents
  io.make_folders("map")
  io.save("map/journal", journal.encode())
  var pager = open_pager(:read_only)
  pager.use_index(:crcs(CrcEntry { page, crc: pages.checksum(contents, page) }))
  expect pager.read(number, found => found[7]) == 9
  expect pager.read(7, _ => ()) fails Damaged { detail: "page 7 isn't in the index" }
}
