import ./reader { read_text }

test "comments, blank lines and a byte-order mark are passed over" {
  ledger = read_text("\u{feff}#fleet\r\n\r\n  truck\t#12  capacity 12t # the new one\r\n")
  expect ledger.lines[..] == [Line { file: "log", number: 3, text: "truck #12 capacity 12t" }]
}

// Each way that Unicode has to end a line, and the one that a file converted twice has.
table LineEnd  | text: Str  | is_counted: Bool {
  lf           | "\n"       | true
  cr_lf        | "\r\n"     | true
  cr           | "\r"       | true
  cr_cr_lf     | "\r\r\n"   | true
  vertical_tab | "\u{b}"    | false
  form_feed    | "\u{c}"    | false
  next_line    | "\u{85}"   | false
  line         | "\u{2028}" | false
  paragraph    | "\u{2029}" | false
}

type Written = blank | comment | record | commented_record

test "every record is read from its own line, whatever ends the lines" (
  written: List<Written>,
  end: LineEnd,
) {
  var text = "", records = List<Line>()
  for index, kind in written {
    record = "shed s{index} capacity 1t"
    text.add(match kind {
      :blank => ""
      :comment => "# {record}"
      :record => record
      :commented_record => "{record} # by Al"
    })

    text.add(end.text)
    if kind is :record | :commented_record {
      number = if end.is_counted { index + 1 } else { 1 }
      records.push(Line { file: "log", number, text: record })
    }
  }

  expect read_text(text).lines[..] == records
}
