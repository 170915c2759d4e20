// Files that are mixed up, renamed or restored behind the store's back.
import file_details
import io
import random
import system { FakeDisk }
import ./pages
import ./running { create_in, run_line, save_edit }
import ./store { Store }

with Fs, Disk, FileInfo, FileControl = FakeDisk.new()

// What each of the commands prints, or none where it reports damage.
fn answers(lines: [Text]) -> List<Text?> {
  lines.map(line => {
    {
      var store = Store.open("map", :read_only)
      some(run_line(edit store, line))
    } catch pages.Damaged(_) {
      none
    }
  })
}

test "a file that mixes two states is never sound, and prints nothing that's of neither" {
  var rng = random.new(each(0..4))

  // With this many corners, the markers and the edges each take several pages.
  south = List.filled_by(400, i => "{i},0").join(" ")
  create_in("map", "{south} 400,900 0,900")

  reads: List<Text> = ["check", "areas", "outline 0", "outline 1", "neighbors 1"]
  var states: List<(List<u8>, List<Text?>)> = [(io.read("map/pages"), answers(reads))]
  for line in [
    "move 401 500,900", "divide 1 2 402", "move 390 389,-7", "insert 5 6 4,-1", "join 1 2",
  ] {
    save_edit(line)
    states.push((io.read("map/pages"), answers(reads)))
  }

  for _ in 0..25 {
    [first, second] = rng.sample(states, 2) else panic("there are enough states")
    share = rng.float()
    var mixed = copy first.0
    for number, page in second.0.chunks(pages.page_size) {
      if rng.chance(share) {
        mixed[number * pages.page_size..][..pages.page_size].copy_from(page)
      }
    }

    io.save("map/pages", mixed)
    found = answers(reads)
    expect (found[0] is not none) == (mixed == first.0 or mixed == second.0)
    expect [first.1, second.1].any(real => {
      every i, answer in found { answer is none or answer == real[i] }
    })
  }
}

fn areas_in(folder: Path) -> Text {
  var store = Store.open(folder, :read_only)
  run_line(edit store, "areas")
}

test "an edit stays with its folder, even if another map takes that name" {
  create_in("map", "0,0 10,0 10,10 0,10")
  create_in("other", "0,0 4,0 0,4")
  var store = Store.open("map", :read_write)
  _ = run_line(edit store, "move 3 20,20")
  io.rename("map", "archive")
  io.rename("other", "map")
  _ = store.commit()
  expect areas_in("map") == "area 1 size 8\ntotal size 8\n"
  expect areas_in("archive") == "area 1 size 200\ntotal size 200\n"
}

test "pages that are restored during an edit aren't written to" {
  create_in("map", "0,0 10,0 10,10 0,10")
  backup = io.read("map/pages")
  save_edit("divide 1 1 3")
  var store = Store.open("map", :read_write)
  _ = run_line(edit store, "move 3 20,20")
  io.save("map/pages", backup)
  expect store.commit() fails io.Error { reason: :changed, .. }
  expect areas_in("map") == "area 1 size 100\ntotal size 100\n"
}

fn is_saved_in_journal(line: Str) -> Bool {
  var store = Store.open("map", :read_write)
  _ = run_line(edit store, line)
  store.commit() is :only_in_journal(_)
}

test "a journal that's restored during an edit isn't replaced" {
  create_in("map", "0,0 10,0 10,10 0,10")
  file_details.chmod("map/pages", 0o444)
  expect is_saved_in_journal("move 3 5,6")
  io.rename("map/journal", "backup")

  var store = Store.open("map", :read_write)
  _ = run_line(edit store, "move 3 20,20")
  io.rename("backup", "map/journal")
  expect store.commit() fails io.Error { reason: :changed, .. }
  expect areas_in("map") == "area 1 size 55\ntotal size 55\n"
}

test "a restore is noticed even if its header is damaged, like the one that it replaces" {
  create_in("map", "0,0 10,0 10,10 0,10")
  create_in("other", "0,0 4,0 0,4")
  file_details.chmod("map/pages", 0o444)
  expect is_saved_in_journal("move 3 5,6")
  file_details.chmod("map/pages", 0o644)
  for name in ["map/pages", "other/pages"] { Fs.files[name][200] ^= 1 }
  backup = io.read("other/pages")

  var store = Store.open("map", :read_write)
  _ = run_line(edit store, "move 3 20,20")
  io.rename("other/pages", "map/pages")
  expect store.commit() fails io.Error { reason: :changed, .. }
  expect io.read("map/pages") == backup
}
