// Splits an input file into the lines that hold its records.
import ./ledger { Line }

pub data File { name: Text, text: Text }

// Leaves out comments and blank lines, and puts one space between words.
pub fn records_in(file: File) -> List<Line> {
  var records = List<Line>()
  for (number, line) in numbered_lines(file.text.trim_prefix("\u{feff}")) {
    // After the start of a line, only a # by itself begins a comment, since a truck may be #12.
    words = line.words().list()
    text = words[..words.find("#") else words.size].join(" ")
    if text.is_empty() or text.starts_with("#") { continue }
    records.push(Line { file: file.name, number, text })
  }

  records
}

// Besides a form feed, these end a line too, though most editors don't count them.
const rare_line_ends: [Str; 4] = ["\u{b}", "\u{85}", "\u{2028}", "\u{2029}"]

// Splits at every kind of line ending, so that a comment can't run on over the records after it.
fn numbered_lines(take text: Text) -> List<(Int, Text)> {
  for end in rare_line_ends { text = text.replace(end, "\u{c}") }
  var numbered = List<(Int, Text)>()
  for index, line in text.lines().flat_map(line => line.trim_end().split('\r').list()) {
    for piece in line.split('\u{c}') { numbered.push((index + 1, piece)) }
  }

  numbered
}
