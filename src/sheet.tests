fn rows_of(file: [u8]) -> List<Text> {
  var rows = List<Text>(), input = Sheet(file, ["id", "note"])
  while input.next() is some(cells) { rows.push("{input.line()}: {cells.join("/")}") }
  rows
}

test "columns are found by name, and others are ignored" {
  expect rows_of("\u{feff}Note,route, ID \r\ndog,7,a\r\n") == ["2: a/dog"]
}

test "columns that are ignored may have the same heading" {
  expect rows_of("id,{each("date,note,date", "Date,note,date", " ,note, ")}\na,1,dog,2\n")
    == ["2: a/dog"]
}

test "line numbers count blank lines and line breaks in cells" {
  expect rows_of("id,note\n\na,\"dog,\ngate\"\nb,") == ["3: a/dog,\ngate", "5: b/"]
}

test "a missing column is a mistake, even in an empty file" {
  expect rows_of(each("", "meter,note\n1,dog\n")) fails Mistake {
    line: 1,
    message: "the header has no column \"id\"",
  }
}

test "a malformed row is a mistake" {
  expect rows_of(
    each("id,note\n1,dog, gate\n", "id,note\n1\n", "id,note\n1,\"dog\n2,gate\n")
  ) fails Mistake { line: 2, .. }
  expect rows_of("id,note,Note\n") fails Mistake { line: 1, .. }
}

test "bytes that aren't UTF-8 are a mistake on their line" {
  expect rows_of(concat(["id,note\n1,dog\n2,caf", [0xe9], "\n"])) fails Mistake {
    line: 3,
    message: "the text isn't UTF-8",
  }
}
