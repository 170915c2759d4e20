// Reads a batch, in which each line is a command as it would be typed after the map's name.
import cli
import ./commands { Command }

pub data Entry { line_number: Int, command: Command }

pub data BadLine { line_number: Int, reason: Text }

// Skips blank lines, and anything from a # to the end of its line, which is LF, CR LF or CR.
pub fn parse(text: Str) -> List<Entry> {
  var entries = List<Entry>()

  // `lines` would drop a second byte-order mark, after the one that main has skipped.
  for index, line in text.replace("\r\n", "\n").replace("\r", "\n").split('\n') {
    line_number = index + 1
    words = line.cut('#').0.words().list()
    if words.is_empty() { continue }

    command = cli.parse<Command>("batch", words) catch e {
      fail BadLine { line_number, reason: "{e}" }
    }

    if command is :create(_) | :batch {
      fail BadLine { line_number, reason: "{words[0]} can't be part of a batch" }
    }

    entries.push(Entry { line_number, command })
  }

  entries
}

test "blank lines and comments are skipped, but counted" {
  expect parse("# survey\n\n  areas # so far\r\ncheck")
    == [Entry { line_number: 3, command: :areas }, Entry { line_number: 4, command: :check }]
}

test "a line that isn't a command is named" {
  expect parse(
    "areas\n" + each("area", "move 1", "move 1 2", "join -1 2", "batch", "create", "--help")
  ) fails BadLine { line_number: 2, .. }
}

test "a comment ends at a carriage return" {
  expect parse("areas\r# and then\rcheck\r")
    == [Entry { line_number: 1, command: :areas }, Entry { line_number: 3, command: :check }]
}
