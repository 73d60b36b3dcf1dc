table Ending | text: Str {
  feed       | "\n"
  both       | "\r\n"
  lone       | "\r"
}

// What's written on one line.
table Entry | word: Str | remark: Str {
  blank     | ""        | ""
  bare      | "cut"     | ""
  note      | ""        | "# a note"
  remarked  | "net"     | "#"
}

test "every line is read, with its own number, however the lines end" (
  entries: List<(Entry, Ending)>,
  is_indented: Bool,
  is_last_ended: Bool,
) {
  var text = "", expected = List<Line>()
  for i, (entry, ending) in entries {
    // With nothing between them, a carriage return and a line feed would be one line end.
    if is_indented or (text.ends_with("\r") and ending is :feed) { text.add(" ") }
    text.add("{entry.word} {entry.remark}".trim())
    if is_last_ended or i < entries.size - 1 { text.add(ending.text) }
    if entry is :blank { continue }
    expected.push(Line {
      number: i + 1,
      words: if entry.word.is_empty() { [] } else { [Text(entry.word)] },
      comment: if entry.remark.is_empty() { none } else { Text(entry.remark) },
    })
  }

  expect split(text) == expected
}
