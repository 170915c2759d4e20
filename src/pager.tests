import system { FakeDisk }

with Fs, Disk, FileInfo, FileControl = FakeDisk.new()

// Writes the same byte into each of the pages, in one commit.
fn stamp(numbers: [PageNumber], byte: u8) -> Saved {
  io.make_folders("map")
  var pager = Pager.open("map", :read_write)
  is_new = pager.is_empty()
  for number in numbers {
    if is_new { pager.add_page(number) }
    pager.write(number, 7, [byte])
  }

  pager.commit()
}

fn stamps() -> List<u8> {
  var pager = Pager.open("map", :read_only)
  [0, 1, 5].map(number => pager.read(u32(number), page => page[7]))
}

test "only committed changes are kept" {
  expect stamp([0, 1, 5], 1) is :in_pages
  var pager = Pager.open("map", :read_write)
  pager.write(1, 7, [9])
  expect pager.read(1, page => page[7]) == 9
  _ = take pager
  expect stamps() == [1, 1, 1] and not io.exists("map/journal")
}

test "a power cut leaves all of a commit or none, and the next commit builds on that" {
  _ = stamp([0, 1, 5], 1)
  Disk.power_loss_after = each(0..16)
  is_saved = {
    _ = stamp([0, 1, 5], 2)
    true
  } catch _ {
    false
  }

  Disk.restart(each(0..10))

  found = stamps()
  expect found == [2, 2, 2] or (found == [1, 1, 1] and not is_saved)
  expect stamp([1], 3) is :in_pages
  expect stamps() == [found[0], 3, found[2]] and not io.exists("map/journal")
}

test "a changed byte, a misplaced page and a short file are all damage" {
  _ = stamp([0, 1, 5], 1)
  var saved = io.read("map/pages")
  match each(0..3) {
    0 => saved[each(0, 4095, 4096 + 7)] ^= 1
    1 => saved.copy_items(0, page_size, page_size)
    else => saved.truncate(saved.size - 1)
  }

  io.save("map/pages", saved)
  expect stamps() fails Damaged { .. }
}

test "a damaged journal is reported, and not skipped" {
  _ = stamp([0, 1, 5], 1)
  var saved = Journal { pages: Map.of_pairs([(u32(1), List.filled(payload_size, u8(2)))]) }.encode()
  io.save("map/journal", saved)
  expect stamps() == [1, 2, 1]

  if each(true, false) { saved[100] ^= 1 } else { saved.truncate(each(0, 3, 100)) }
  io.save("map/journal", saved)
  expect stamps() fails Damaged { detail: "the journal can't be read" }
}
