// Commands that run at the same time take turns.
import io
import server/scenarios { check_concurrent, run_command }
import ../main { with_tool }
import ./helpers { with_square }

// The diagonals cross, the join needs one of them, and the move is only safe without the second.
// The ring lies across the first, and beyond where the move leaves the border. The removal takes an
// end of the first, and the land that the ring is on.
table Concurrent | arguments: Str {
  rising         | "map divide 1 1 3"
  falling        | "map divide 1 2 4"
  move           | "map move 3 4,4"
  remove         | "map remove 3"
  join           | "map join 1 2"
  enclose        | "map enclose 1 6,5 8,5 6,7"
  list           | "map areas"
}

test "two commands at once act as if one ran after the other" with scenarios {
  set_time_limit(120s)
  (first, second) = (each(Concurrent.all), each(Concurrent.all))
  with_square(() => check_concurrent(first.arguments, second.arguments, reads: [
    "map areas", "map check",
  ]))
}

test "of two runs that create a map at once, one is refused" with scenarios {
  with_tool(() => check_concurrent("map create 0,0 4,0 0,4", "map create 0,0 6,0 0,6", reads: [
    "map areas",
  ]))
}

test "a command that's kept waiting says so, and doesn't advise ending the other" with scenarios {
  with_square(() => {
    lock = io.lock("map/")
    waiting = scenarios.start_command("map areas")
    expect waiting.wait_for_exit(15s) is none
    expect waiting.stderr() == "boundary: waiting for another command to finish with map\n"
    _ = take lock
    expect waiting.wait_for_exit(1s) == 0
      and waiting.stdout() == "area 1 size 100\ntotal size 100\n"
  })
}

test "any command waits as long as it must, and only adds one notice after ten seconds"
    with scenarios {
  set_time_limit(120s)
  name = each("map", "./maps/vallée/")
  command = each("areas", "move 3 20,20", "remove 9", "batch", "create 0,0 1,0 0,1")
  wait = each(9s, 11s, 2m)
  with_tool(() => {
    for folder in [name, "free"] {
      expect run_command("{folder} create 0,0 10,0 10,10 0,10").exit_code == 0
    }

    unhindered = run_command("free {command}", "areas")
    lock = io.lock(if name == "map" { "map/" } else { "maps/vallée/" })
    waiting = scenarios.start_command("{name} {command}", piped_input: "areas".bytes)
    expect waiting.wait_for_exit(wait) is none
    _ = take lock

    notice = if wait > 10s {
      "boundary: waiting for another command to finish with {name}\n"
    } else {
      ""
    }

    expect waiting.wait_for_exit(1s) == unhindered.exit_code
    expect waiting.stdout() == unhindered.stdout
    expect waiting.stderr() == notice + unhindered.stderr.replace("free", name)
  })
}
