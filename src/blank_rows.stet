// Prepares the text of a CSV file so that its blank rows are skipped, and its lines keep their
// numbers.
import csv
import unicode

// A reader with column names only skips empty lines, so each blank row becomes as many of those as
// it took up. Invalid CSV is left as it is, for that reader to refuse.
pub fn with_blank_rows_emptied(text: Str) -> Text {
  unmarked = without_displaced_mark(text)
  var lines = unmarked.split('\n').list(), reader = csv.reader(unmarked, ',')
  while (reader.next() catch _ { false }) {
    if not reader.row.all(cell => cell.is_blank()) { continue }
    line_breaks = reader.row.join("").count("\n")
    for number in reader.line..=reader.line + line_breaks {
      edit line = lines.get(number - 1) else panic("the row was read from these lines")
      line = ""
    }
  }

  lines.join("\n")
}

// Blank rows that are put above a header move its byte-order mark to where no reader expects one.
// Such rows have commas between their cells, and may have quotes around them, as in `"",""`. So
// the search for the mark passes over those as well as blanks, and stops at the header's first
// name.
fn without_displaced_mark(text: Str) -> Text {
  (blanks, rest) =
    unicode.split_prefix_where(text, char => char is ',' | '"' or "{char}".is_blank())
  blanks.replace("\n\u{feff}", "\n") + rest
}
