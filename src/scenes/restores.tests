// Someone who doesn't take the lock renames a map or restores its pages, while an edit is running.
import io
import sim
import server/scenarios { CommandResult, run_command }
import ./helpers {
  edit_only_journal, output, part_from_copy, run_with_meddling, saved_pages, state_of, with_ridge,
  with_square,
}

test "whenever two maps trade names, an edit is made to one and the other is left alone"
    with scenarios {
  set_time_limit(120s)
  with_square(() => {
    if each(false, true) { _ = edit_only_journal("move 4 0,20") }
    expect run_command("other create 0,0 4,0 4,4 0,4 -1,2").exit_code == 0
    (first, second) = (state_of("map"), state_of("other"))
    (result, _) = run_with_meddling("map move 1 -1,-1", () => {
      io.rename("map", "archive")
      io.rename("other", "map")
    })

    expect result == CommandResult { stdout: "moved marker 1 from 0,0 to -1,-1\n" }
    folders = if io.exists("archive") { ["archive", "map"] } else { ["map", "other"] }
    edited = folders.filter(folder => state_of(folder).stdout.contains("marker 1 at -1,-1"))
    expect edited.size == 1 and run_command("{edited[0]} move 1 0,0").exit_code == 0
    expect folders.map(folder => state_of(folder)) == [first, second]
  })
}

// How a backup's pages may be put in place, by someone who doesn't take the lock.
type Restore = move | copy_over

fn restore(how: Restore, backup: [u8]) {
  match how {
    :move => io.save("map/pages", backup)
    :copy_over => {
      file = io.open_to_write("map/pages")
      file.resize(0)
      file.add(backup)
    }
  }
}

// Whether an edit has got so far that nothing could keep it from this kind of restore.
fn is_writing_pages(how: Restore, is_recovery: Bool) -> Bool {
  if is_recovery {
    return io.list_names("map").any(name => name.starts_with(".pages"))
  }

  how is :copy_over and io.exists("map/journal")
}

test "whenever pages are restored, an edit starts from them or leaves them alone" with scenarios {
  set_time_limit(120s)
  with_square(() => {
    (how, is_recovery, command) = (each(Restore.all), each(false, true), "move 3 20,20")
    backup = saved_pages()
    _ = output(command)
    edited_backup = saved_pages()
    scenarios.write_file("map/pages", backup)
    _ = output("divide 1 1 3")
    if is_recovery { _ = edit_only_journal("move 4 0,20") }

    (result, meddled) = run_with_meddling("map {command}", () => {
      is_late = is_writing_pages(how, is_recovery)
      restore(how, backup)
      is_late
    })

    is_late = meddled else return
    state = state_of("map")
    if saved_pages() == backup {
      // A journal that's left isn't theirs, and an edit that left one isn't reported as done.
      expect state.exit_code == if io.exists("map/journal") { 3 } else { 0 }
      expect result.exit_code == 0 or (result.exit_code is 3 | 4 and result.stdout == "")
      expect not (result.exit_code == 0 and io.exists("map/journal"))
    } else if is_late {
      expect state.exit_code == 3
        or (state.stdout.contains("2 areas") and state.stdout.contains("marker 3 at 20,20"))
    } else {
      expect result.exit_code == 0 and saved_pages() == edited_backup
    }
  })
}

test "an edit leaves alone the pages of a copy that had a like edit" with scenarios {
  with_ridge(() => {
    of_copy = part_from_copy()
    (result, was_reading) = sim.pause_at_file_operation(
      20,
      1m,
      () => run_command("map move 900 1030,1001"),
      _ => {
        restore(:move, of_copy)
        io.list_names("map") == ["pages"]
      },
    )

    expect was_reading == true and result.exit_code == 4 and result.stdout == ""
    expect saved_pages() == of_copy and not io.exists("map/journal")
  })
}
