import ./records

table LineEnd | characters: Str {
  lf          | "\n"
  cr_lf       | "\r\n"
  cr          | "\r"
}

data SampleLine { area: u32?, has_comment: Bool, end: LineEnd }

test "every command is read, whatever ends the lines" (lines: List<SampleLine>) {
  var text = "", expected = List<Entry>()
  for index, line in lines {
    if line.area is some(area) {
      text.add("outline {area}")
      expected.push(Entry { line_number: index + 1, command: :outline(records.AreaId(area)) })
    }

    // The space keeps a blank line's LF apart from a CR before it.
    text.add("{if line.has_comment { " # check" } else { " " }}{line.end.characters}")
  }

  expect parse(text) == expected
}
