// Maps and journals in the older formats, byte for byte as they were saved.
import codec
import io
import server/scenarios { check_all_or_nothing, run_command }
import ../main { with_tool }
import ../pages
import ./helpers { change_byte, edit_only_journal, expect_failure, output, put_back, saved_pages }

fn from_hex(digits: [Text]) -> List<u8> {
  codec.from_hex(digits.join("")) else panic("it's in hex")
}

fn with_saved_pages(saved: [(Text, Str)], scene: fn()) {
  with_tool(() => {
    digits = saved.map(((start, checksum)) => start.pad_end(2 * 4092, '0') + checksum)
    scenarios.write_file("map/pages", from_hex(digits))
    scene()
  })
}

// The square, as the version that had no index saved it: each page's first bytes, and its checksum.
const unindexed_pages = [
  (
    "53686172656420426f756e64617279205265636f7264730a85440682915e99cbb15af682f2413d56024103000482"
      + "f2413d560a410282f2413d56054101",
    "815c4f9a",
  ),
  (
    "0000000000000000000000000000000000000000090000000a00000000000000040000000a0000000a0000000600"
      + "0000000000000a00000008",
    "cea11f5c",
  ),
  (
    "00000000000000000000000000000000000000000000000000000000000000000100000001000000040000000800"
      + "0000020000000000000009000000050000000200000001000000060000000200000003000000000000000300"
      + "0000070000000300000001000000080000000400000004000000000000000500000009000000040000000100"
      + "0000020000000600000001000000000000000700000003",
    "9247b66d",
  ),
  ("0900000002", "cac23423"),
]

fn with_unindexed_square(scene: fn()) { with_saved_pages(unindexed_pages, scene) }

test "a map without an index is read, and its first edit protects every page" with scenarios {
  with_unindexed_square(() => {
    earlier = saved_pages()
    expect output("areas") == "area 1 size 100\ntotal size 100\n"
    _ = output("move 3 20,20")
    expect output("check") == "sound: 4 markers, 4 stretches, 1 area\n"
    _ = output("divide 1 1 3")
    expect output("areas") == "area 1 size 100\narea 2 size 100\ntotal size 200\n"

    put_back(each(0..4), earlier)
    expect run_command("map areas").exit_code == 3
  })
}

test "whatever fails, an index is added with its edit or not at all" with scenarios {
  with_unindexed_square(() => check_all_or_nothing("map move 3 20,20", reads: [
    "map areas", "map check",
  ]))
}

test "whatever fails, a map without an index loses a marker or keeps it" with scenarios {
  with_unindexed_square(() => check_all_or_nothing("map remove 1", reads: [
    "map outline 1", "map check",
  ]))
}

test "whatever fails, a map from before enclaves takes its first whole or not at all"
    with scenarios {
  with_unindexed_square(() => {
    command = "enclose 1 2,2 4,2 2,4"
    if each(false, true) {
      check_all_or_nothing("map {command}", reads: ["map outline 1", "map check"])
    } else {
      _ = output(command)
      expect output("areas") == "area 1 size 98\narea 2 size 2\ntotal size 100\n"
    }
  })
}

// The square, as the last version whose index listed CRCs saved it.
const crc_pages = [
  (
    "53686172656420426f756e64617279205265636f7264730a8a44060033829139975e99a1a0cbb18cc28bd45a"
      + "f682f2413d5602410382f2413d560040000007822b7b87ab041b1da9847c82f2413d560a410282f2413d5600"
      + "400182f2413d56054101",
    "8cb0f013",
  ),
  (
    "0000000000000000000000000000000000000000020000000a00000000000000040000000a0000000a000000"
      + "06000000000000000a00000008",
    "9ef2a36c",
  ),
  (
    "0000000000000000000000000000000000000000000000000000000000000000010000000100000004000000"
      + "0800000002000000000000000900000005000000020000000100000006000000020000000300000000000000"
      + "0300000007000000030000000100000008000000040000000400000000000000050000000900000004000000"
      + "01000000020000000600000001000000000000000700000003",
    "9247b66d",
  ),
  ("0900000002", "cac23423"),
  ("05000000d6ea833b", "1da9847c"),
  ("06000000cd740e21", "d6ea833b"),
  ("0000000000000000010000009ef2a36c020000009247b66d03000000cac23423", "cd740e21"),
]

// The journal that it left for `move 3 20,20`: each run of bytes, and how many zeros follow.
const crc_journal_runs = [
  (
    "82ae302f3eea018cb0f0136a0159fc0f0000000000000000000000000000000000000000020000000a000000"
      + "0000000004000000140000001400000006000000000000000a00000008",
    4035,
  ),
  ("0459fc0f050000004878676e", 4084),
  ("0559fc0f06000000066ca021", 4084),
  ("0659fc0f000000000000000001000000b54c704c020000009247b66d03000000cac23423", 4061),
  (
    "59fc0f53686172656420426f756e64617279205265636f7264730a8a44060033829139975e99a1a0cbb18cc2"
      + "8bd45af682f2413d5602410382f2413d560040000007822b7b87ab041b1204071a82f2413d560a410282f241"
      + "3d5600400282f2413d56054101",
    3994,
  ),
  ("0b7c7e44", 0),
]

fn crc_journal() -> List<u8> {
  from_hex(crc_journal_runs.map(((start, zeros)) => start + "00".repeat(zeros)))
}

test "a map with an index of CRCs is read, and no old page passes after its first edit"
    with scenarios {
  with_saved_pages(crc_pages, () => {
    earlier = saved_pages()
    expect output("areas") == "area 1 size 100\ntotal size 100\n"
    _ = output("move 3 20,20")
    expect output("batch", input: "areas\ncheck")
      == "area 1 size 200\ntotal size 200\nsound: 4 markers, 4 stretches, 1 area\n"

    // The old index is still in the file, and would vouch for the old header and markers.
    stale: List<Int> = each([0], [1], [0, 1])
    for page in stale { put_back(page, earlier) }
    expect run_command("map areas").exit_code == 3
  })
}

test "an old page that an index of CRCs finds isn't taken into the new index" with scenarios {
  with_saved_pages(crc_pages, () => {
    var saved = saved_pages()
    saved[3 * 4096..][..4096].copy_from(pages.seal(List.filled(4092, u8(0)), 3))
    scenarios.write_file("map/pages", saved)
    expect_failure(
      each("areas", "move 3 20,20"),
      3,
      "the map is damaged: page 3 and the header weren't saved together",
    )
  })
}

test "whatever fails, an index of CRCs is replaced with its edit or not at all" with scenarios {
  with_saved_pages(crc_pages, () => {
    if each(false, true) { scenarios.write_file("map/journal", crc_journal()) }
    check_all_or_nothing("map move 4 0,20", reads: ["map areas", "map check"])
  })
}

test "a journal that lists CRCs is read and built on, but only over its own pages" with scenarios {
  with_saved_pages(crc_pages, () => {
    scenarios.write_file("map/journal", crc_journal())
    expect output("areas") == "area 1 size 200\ntotal size 200\n"
    journal = edit_only_journal("move 4 0,20")
    _ = output("move 2 20,0")
    expect output("areas") == "area 1 size 400\ntotal size 400\n" and not io.exists("map/journal")

    io.remove_tree("map")
    _ = output("create 0,0 10,0 10,10 0,10")
    scenarios.write_file("map/journal", if each(false, true) { journal } else { crc_journal() })
    expect run_command("map areas").exit_code == 3
  })
}

test "a journal that lists CRCs makes up for a torn header, until the map has a later edit"
    with scenarios {
  with_saved_pages(crc_pages, () => {
    scenarios.write_file("map/journal", crc_journal())
    change_byte(200)
    expect output("areas") == "area 1 size 200\ntotal size 200\n"
    _ = output("move 3 30,30")
    scenarios.write_file("map/journal", crc_journal())
    change_byte(200)
    expect run_command("map areas").exit_code == 3
  })
}
