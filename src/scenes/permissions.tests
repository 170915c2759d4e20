// The files that an edit writes beside the pages: who may open them, and that none is left behind.
import file_details
import io
import unix
import server/scenarios { run_command }
import ./helpers { edit_only_journal, output, run_with_meddling, with_square }

fn metadata(path: Path) -> unix.Metadata {
  file_details.metadata(path, follow: false) else panic("the file is there")
}

test "a private map's journal is private" with scenarios {
  with_square(() => {
    file_details.chmod("map/pages", 0o400)
    expect run_command("map move 3 20,20").stderr.contains("saved in the journal")
    expect metadata("map/journal").mode == 0o400

    // That doesn't keep the next edit from replacing it.
    file_details.chmod("map/pages", 0o600)
    _ = output("move 4 0,20")
    expect output("areas") == "area 1 size 300\ntotal size 300\n"
    expect io.list_names("map") == ["pages"] and metadata("map/pages").mode == 0o600
  })
}

// The files that give more than this mode and group do, but for a journal that's still as it was
// left. An empty one may yet have its permissions set, so long as only its owner can open it.
fn exposed_files(mode: Int, group: Int, left: List<u8>?) -> List<Text> {
  io.list_names("map").filter(name => {
    file = metadata("map/{name}")
    allowed = (if file.group == group { mode } else { mode & 0o707 })
      | (if file.size == 0 { 0o600 } else { 0 })
    file.mode & ~allowed != 0 and not (name == "journal" and io.read("map/journal") == left)
  })
}

test "at no moment is a file that an edit writes open to anyone whom the pages keep out"
    with scenarios {
  set_time_limit(120s)
  with_square(() => {
    // A journal may have been left while the map was still open to all.
    if each(false, true) { _ = edit_only_journal("move 4 0,20") }
    left = scenarios.read_file_bytes("map/journal")
    if left is not none { file_details.chmod("map/journal", 0o666) }
    (mode, group) = each((0o600, 0), (0o640, 7), (0o440, 7))
    file_details.chown("map/pages", none, group)
    file_details.chmod("map/pages", mode)

    (result, exposed) =
      run_with_meddling("map move 3 20,20", () => exposed_files(mode, group, left))
    expect result.exit_code == 0 and (exposed else []) == []
    expect exposed_files(mode, group, left) == []
  })
}

test "an edit removes a killed one's draft of the journal, and nobody else's file" with scenarios {
  with_square(() => {
    for name in [".journal.new.saving~", ".journal.380681e886cb2118.saving~", ".journal.swp"] {
      scenarios.write_file("map/{name}", "left")
    }

    _ = output("move 3 20,20")
    expect io.list_names("map") == [".journal.swp", "pages"]
  })
}
