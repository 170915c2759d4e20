// Saved maps depend on today's exact bytes. For the formats before it, see older_maps.tests.
import xxh
import server/scenarios
import ./helpers { edit_only_journal, output, saved_pages, with_valley }

test "the pages and the journal keep their format" with scenarios {
  with_valley(() => {
    expect xxh.xxh64(saved_pages(), 0) == 386613521487393214
    _ = edit_only_journal("move 3 120,100")
    expect xxh.xxh64(edit_only_journal("divide 1 1 5 and 4 8 10,70"), 0) == 7303855337183682300
    _ = output("join 1 4")
    expect xxh.xxh64(saved_pages(), 0) == 6260254172034703175
  })
}
