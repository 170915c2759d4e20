// A journal that was left behind is read over its own pages, however torn, and over no others.
import io
import random { Rng }
import server/scenarios { CommandResult, run_command }
import ../journals { Journal }
import ../main { with_tool }
import ./helpers {
  change_byte, edit_only_journal, output, part_from_copy, saved_pages, state_of, with_ridge,
  with_square,
}

// An untied journal, which would turn any earlier state of the map into this one.
fn journal_of(saved: [u8]) -> List<u8> {
  var journal = Journal { pages: Map(), tie: :older(:untied) }
  for number, page in saved.chunks(4096) { journal.pages[u32(number)] = copy page[..4092] }
  journal.encode()
}

test "a journal from an earlier edit is reported, and doesn't undo the later ones" with scenarios {
  with_square(() => {
    earlier = saved_pages()
    _ = output("move 3 20,20")
    scenarios.write_file("map/journal", journal_of(saved_pages()))
    expect output("areas") == "area 1 size 200\ntotal size 200\n"

    scenarios.write_file("map/journal", journal_of(earlier))
    expect run_command("map {each("areas", "check", "move 3 5,6")}") == CommandResult {
      exit_code: 3,
      stderr: "boundary: the map is damaged: the journal is older than the pages\n",
    }
  })
}

test "a journal from a copy of the map is reported, and doesn't replace an edit" with scenarios {
  with_square(() => {
    from_copy = edit_only_journal("move 3 5,6")
    scenarios.remove_file("map/journal")
    _ = output("move 3 20,20")
    scenarios.write_file("map/journal", from_copy)
    expect run_command("map {each("areas", "check", "move 1 1,1")}") == CommandResult {
      exit_code: 3,
      stderr: "boundary: the map is damaged: the journal wasn't saved for these pages\n",
    }
  })
}

test "a journal is reported in a copy that had a like edit on another page" with scenarios {
  with_ridge(() => {
    of_copy = part_from_copy()
    _ = edit_only_journal("move 11 9920,1001")
    _ = edit_only_journal("move 351 6520,1001")
    scenarios.write_file("map/pages", of_copy)
    expect run_command("map {each("areas", "check", "move 1 1,1")}") == CommandResult {
      exit_code: 3,
      stderr: "boundary: the map is damaged: the journal wasn't saved for these pages\n",
    }
  })
}

test "a damaged header doesn't let in an old journal, or another map's" with scenarios {
  with_square(() => {
    journal = edit_only_journal("move 3 20,20")
    if each(false, true) {
      _ = output("move 3 30,30")
    } else {
      io.remove_tree("map")
      _ = output("create 0,0 30,0 30,20 0,20")
    }

    scenarios.write_file("map/journal", journal)
    change_byte(200)
    expect run_command("map {each("areas", "check", "move 1 1,1")}") == CommandResult {
      exit_code: 3,
      stderr: "boundary: the map is damaged: the journal wasn't saved for these pages\n",
    }
  })
}

test "a journal is trusted if none of the pages that it replaces is left whole" with scenarios {
  with_square(() => {
    _ = edit_only_journal("move 3 20,20")
    for page in [0, 1, 4, 5, 6, 7] { change_byte(page * 4096) }
    expect output("areas") == "area 1 size 200\ntotal size 200\n"
  })
}

// Few enough that two histories often share a start, or the same length.
const edits_to_draw: List<Text> = ["move 3 20,20", "move 3 5,6", "move 1 -1,-1", "move 3 10,10"]

fn draw_edit(edit rng: Rng) -> Text { edits_to_draw[rng.below(edits_to_draw.size)] }

// Starts again with one of two maps, and makes up to three edits.
fn draw_history(edit rng: Rng) {
  io.remove_tree("map")
  _ = output("create 0,0 10,0 10,10 0,{if rng.chance(0.8) { 10 } else { 12 }}")
  for _ in 0..rng.below(4) { _ = output(draw_edit(edit rng)) }
}

// Leaves up to three edits in a journal. Returns it, the pages as they'd be before and after each
// of its edits, and what's printed about the map after the last.
fn draw_journal(edit rng: Rng) -> (List<u8>, List<List<u8>>, CommandResult) {
  pending = List.filled_by(rng.between(1, 3), _ => draw_edit(edit rng))
  var own: List<List<u8>> = [saved_pages()], journal = List<u8>()
  for command in pending {
    _ = output(command)
    own.push(saved_pages())
  }

  latest = state_of("map")
  scenarios.write_file("map/pages", own[0])
  for command in pending { journal = edit_only_journal(command) }
  (journal, own, latest)
}

test "a journal is read over the pages that its own edits started from or made, and no others"
    with scenarios {
  set_time_limit(120s)
  with_tool(() => {
    var rng = random.new(each(0..12))
    draw_history(edit rng)
    (journal, own, latest) = draw_journal(edit rng)
    others = List.filled_by(6, _ => {
      draw_history(edit rng)
      saved_pages()
    })

    for saved in own + others {
      scenarios.write_file("map/pages", saved)
      scenarios.write_file("map/journal", journal)
      if own.has(saved) {
        expect state_of("map") == latest
      } else {
        expect state_of("map").exit_code == 3 and run_command("map move 2 11,0").exit_code == 3
        expect saved_pages() == saved and scenarios.read_file_bytes("map/journal") == journal
      }
    }
  })
}

test "a journal makes up for any tearing of the pages that it has" with scenarios {
  set_time_limit(120s)
  with_tool(() => {
    var rng = random.new(each(0..12))
    draw_history(edit rng)
    (journal, own, latest) = draw_journal(edit rng)
    for _ in 0..10 {
      var torn = copy own[0]
      for page in 0..torn.size / 4096 {
        if own.all(state => state[page * 4096..][..4096] == own[0][page * 4096..][..4096]) {
          continue
        }

        size = if page == 0 or rng.chance(0.5) { 512 } else { 4096 }
        for at in page * 4096..(page + 1) * 4096 by size {
          torn[at..at + size].copy_from(own[rng.below(own.size)][at..at + size])
          if rng.chance(0.1) {
            for edit byte in torn[at..at + size] { byte = u8(rng.below(256)) }
          }
        }
      }

      scenarios.write_file("map/pages", torn)
      scenarios.write_file("map/journal", journal)
      expect state_of("map") == latest
      _ = output("move 2 10,0")
      expect state_of("map") == latest and not io.exists("map/journal")
    }
  })
}

// Changes a byte of the header, a sector of it or all of it, and maybe a byte of another page.
fn damage_header(edit rng: Rng, saved: [u8]) -> List<u8> {
  var damaged = copy saved
  size = [1, 512, 4096][rng.below(3)]
  at = [0, rng.below(128), rng.below(4096), 4095][rng.below(4)] / size * size
  is_zeroed = rng.chance(0.5)
  for edit byte in damaged[at..at + size] {
    byte = if is_zeroed { 0 } else { u8(rng.below(256)) }
  }

  if damaged == saved { damaged[at] ^= 1 }
  if rng.chance(0.3) { damaged[rng.between(4096, saved.size - 1)] ^= 1 }
  damaged
}

test "no damage to the header lets a journal be read over another state's pages" with scenarios {
  set_time_limit(120s)
  with_tool(() => {
    var rng = random.new(each(0..12))
    draw_history(edit rng)
    start = saved_pages()
    corner = output("outline 1").lines()[2].cut_last(' ').1 else panic("it ends with a point")
    journal = edit_only_journal("move 3 15,15")

    // The first of these has the records that the journal started from, and the second its own.
    var others = List<List<u8>>()
    for command in ["move 3 {corner}", "move 3 15,15", draw_edit(edit rng)] {
      _ = output(command)
      others.push(saved_pages())
    }

    for _ in 0..5 {
      draw_history(edit rng)
      if saved_pages() != start { others.push(saved_pages()) }
    }

    for saved in others + others {
      damaged = damage_header(edit rng, saved)
      scenarios.write_file("map/pages", damaged)
      scenarios.write_file("map/journal", journal)
      expect run_command("map areas").exit_code == 3
      expect run_command("map move 2 11,0").exit_code == 3
      expect saved_pages() == damaged and scenarios.read_file_bytes("map/journal") == journal
    }
  })
}
