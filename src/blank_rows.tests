// These go through `materials.read`, since what matters is which rows it skips.
import ./fixtures { header }
import ./materials { complaint, read }

test "a row with anything in it is never skipped as blank" {
  var cells = List.filled(8, "")
  cells[each(0..8)] = "1"
  expect complaint("{header}\nclay,a,0,9,,,,\n{cells.join(",")}").contains("line 3")
}

test "a short or long row with anything in it is refused, and not skipped as blank" {
  var cells = List.filled(each(1, 2, 7, 9, 12), " ")
  cells[each(0..cells.size)] = each("1", `","`, `""""`)
  expect complaint("{header}\nclay,a,0,9,,,,\n{cells.join(",")}")
    == "a row has a different number of cells than the header, on line 3"
}

table Blank | cell: Str {
  empty     | ""
  spaces    | " \t"
  pasted    | "\u{a0}\u{200b}"
  marked    | "\u{feff}"
  quoted    | "\"\""
  two_lines | "\" \r\n\""
}

type Gap = Int where 0 <= it <= 3
data BlankRow { gap: Gap, cells: List<Blank>, has_crlf: Bool }

fn BlankRow.line(self) -> Text {
  @cells.map(blank => blank.cell).join(",") + if @has_crlf { "\r\n" } else { "\n" }
}

test "blank rows change nothing but the line numbers, wherever they stand" (drawn: List<BlankRow>) {
  gaps =
    List.filled_by(4, gap => drawn.filter(row => row.gap == gap).map(row => row.line()).join(""))
  first = each(header, "\u{feff}{header}", "\u{feff}{header.replace("material", `"material"`)}")
  second = "glass,a,0,9,,,,\"air\n \nargon\""
  last = each(
    "clay,a,0,9,1,2,3,air",
    "clay,a",
    "clay,a,9,0,,,,",
    "clay,a,0,hot,,,,",
    "clay,a\",0,9,,,,",
    "clay,a,0,9,,,,\"air\n,,\nargon\"",
  )
  plain = "{first}\n{second}\n{last}\n"
  above = "{gaps[0]}{first}\n{gaps[1]}{second}\n{gaps[2]}"
  padded = "{above}{last}\n{gaps[3]}"
  expect complaint(padded) == complaint(plain).replace("line 5", "line {above.count("\n") + 1}")
  if last.ends_with(",air") {
    expect read(padded, "clay") == read(plain, "clay")
  } else {
    expect complaint(plain).contains("line 5")
  }
}
