import ./fixtures { header, soak_columns }

test "a material has its own rows, in any case, and a blank cell is no limit" {
  text = """
    {header}
    alumina,burnout,0,600,60,120,900,air Oxygen
    zirconia,all,0,1500,1,1,1,argon
    ,,,,,,,
    Alumina , sintering, 600, 1650, , , ,\u{20}
    """
  burnout = Band {
    name: "burnout",
    from: 0,
    to: 600,
    max_heating: 60,
    max_cooling: 120,
    max_minutes: 900,
    gases: some([:air, :oxygen]),
  }

  expect read(text, "ALUMINA").bands == [burnout, Band { name: "sintering", from: 600, to: 1650 }]
}

test "a cell of gases that has only a line break is blank" {
  expect read("{header}\nclay,a,0,9,,,,\"\n\"", "clay").bands[0].gases is none
}

test "a spreadsheet's byte-order mark and line endings are accepted" {
  expect read("\u{feff}{header}\r\nclay,\"low, slow\",0,9,,,,\r\n", "clay").bands[0].name
    == "low, slow"
}

// Joining two exported files leaves a byte-order mark on a row, and pasted names have the others.
test "a character that can't be seen doesn't hide a row from its material" {
  name =
    each("\u{feff}clay", "clay\u{200b}", "cl\u{ad}ay", "\u{200e} clay", "clay\u{a0}", "clay\x01")
  expect read("{header}\nclay,a,0,9,,,,\n{name},b,0,9,1,,,", "clay").bands.size == 2
}

test "the kind of space between a name's words doesn't hide a row from its material" {
  name = each("red  clay", "red\u{a0}clay", "red\tclay", "red\u{2028}clay")
  expect read(
    "{header}\nred clay,a,0,9,,,,\n{name},b,0,9,1,,,\nredclay,c,0,9,,,,",
    "red clay",
  ).bands.map(band => band.name) == ["a", "b"]
}

// An editor curls quotes and lengthens dashes as they're typed, and a data sheet has subscripts.
test "the way that a name is typeset doesn't hide a row from its material" {
  (plain, typeset) = each(
    ("low-fire", "low\u{2011}fire"),
    ("clay - red", "clay \u{2013} red"),
    ("potter's clay", "potter\u{2019}s clay"),
    ("Al2O3", "Al\u{2082}O\u{2083}"),
  )
  expect read("{header}\n{plain},a,0,9,,,,\n{typeset},b,0,9,1,,,", plain).bands.size == 2
}

fn chars_with(property: Str) -> List<Char> {
  ranges = unicode.property_ranges(property) else panic("Unicode has that property")
  var chars = List<Char>()
  for range in ranges.chunks(2) {
    for code in range[0]..=range[1] { chars.push(Char.of(u32(code)) else continue) }
  }

  chars
}

fn is_one_material(first: Str, second: Str) -> Bool {
  rows = [first, second].map(name => "\"{name.replace("\"", "\"\"")}\",a,0,9,,,,")
  read("{header}\n{rows.join("\n")}", first).bands.size == 2
}

test "no dash, space or unseen character in Unicode splits a material in two" {
  (property, plain) = each(
    ("Dash_Punctuation", "-"),
    ("White_Space", " "),
    ("Format", ""),
    ("Default_Ignorable_Code_Point", ""),
  )
  chars = chars_with(property).filter(char => char is not '\n' | '\r')  // Those two are refused.
  expect chars.filter(char => not is_one_material("a{plain}b", "a{char}b")) == []
}

test "no curled quote, minus sign, or other form of a letter or number splits a material in two" {
  expect is_one_material("'a' \"b\" -c", "\u{2018}a\u{2019} \u{201c}b\u{201d} \u{2212}c")
  for char in chars_with("Letter") + chars_with("Number") {
    plain = unicode.nfkd("{char}")
    if plain != "{char}" { expect is_one_material("a{plain}b", "a{char}b") }
  }
}

test "of Unicode's quotation marks, just the curled and full-width ones count as plain ones" {
  (plain, alike) = each(
    ("\"", "\u{201c}\u{201d}\u{201e}\u{201f}\u{ff02}"),
    ("'", "\u{2018}\u{2019}\u{201a}\u{201b}\u{ff07}"),
  )
  expect chars_with("Quotation_Mark").filter(char => is_one_material("a{plain}b", "a{char}b"))
    == "{plain}{alike}".char_list()
}

test "no letter's case splits a material in two" {
  for char in chars_with("Cased") {
    name = "a{char}b"
    expect is_one_material(name, unicode.upper(name)) and is_one_material(name, unicode.lower(name))
  }
}

// Unicode sorts the marks that go below a letter ahead of those above, such as the dot of İ.
table Mark  | sign: Str {
  dot_above | "\u{307}"
  acute     | "\u{301}"
  dot_below | "\u{323}"
  ogonek    | "\u{328}"
  unseen    | "\u{200b}"
}

test "i is one letter in either case, dotted or not, whatever marks it has" (marks: List<Mark>) {
  signs = marks.map(mark => mark.sign).join("")
  for letter in ["i", "I", "İ", "ı"] {
    name = "k{letter}{signs}l"
    for spelling in [
      name,
      unicode.nfc(name),
      unicode.nfd(name),
      unicode.lower(name),
      unicode.upper(name),
    ] {
      expect is_one_material("ki{signs}l", spelling)
    }
  }
}

test "every accent counts in a material's name, except the dot of an i" {
  marks = chars_with("Mark").filter(mark => not unicode.is_default_ignorable(mark))
  expect marks.filter(mark => is_one_material("i", "i{mark}")) == ['\u{307}']

  name = each("c", "iz", "í")
  expect marks.filter(mark => is_one_material(name, "{name}{mark}")) == []
}

test "names that are spelled differently stay apart" {
  expect not is_one_material(
    "low-fire 2",
    each("low fire 2", "lowfire 2", "low-fire 3", "low-fire"),
  )
}

fn complaint(text: Str) -> Text {
  _ = read(text, "clay") catch e { return "{e}" }
  "none"
}

test "a mistake in any material's row is refused" {
  expect complaint("{header}\nglass,a,9,{each(8, 9)},,,,") == "line 2: from_c has to be below to_c"
  expect complaint("{header}\n{each(",a", "glass,", "\u{a0},a", "\u{200b},a")},0,9,,,,")
    == "line 2: the material and the band both need a name"
  expect complaint("{header}\nglass,a,0,9,,,,air steam")
    == "line 2: \"steam\" isn't one of air, nitrogen, argon, oxygen, hydrogen"
  expect complaint("{header}\nglass,a,0,9,{each("-1", "1.5", "fast")},,,")
    .contains("max_heating_c_per_h")
  expect complaint("{header}\nglass,a,0,9").contains("line 2")
}

test "a line break anywhere in a name is refused, in any material's row" {
  line_break = each("\n", "\r\n", "\r")
  name = each("cl{line_break}ay", "{line_break}clay", "clay{line_break}", "{line_break}")
  expect complaint("{header}\nclay,a,0,9,,,,\n\"{name}\",a,0,9,,,,")
    == "line 3: the material's name has a line break"
  expect complaint("{header}\nclay,a,0,9,,,,\n{each("clay", "glass")},\"{name}\",0,9,,,,")
    == "line 3: the band's name has a line break"
}

test "a row with anything in it is never skipped as blank" {
  var cells = List.filled(8, "")
  cells[each(0..8)] = "1"
  expect complaint("{header}\nclay,a,0,9,,,,\n{cells.join(",")}").contains("line 3")
}

test "a short or long row with anything in it is refused, and not skipped as blank" {
  var cells = List.filled(each(1, 2, 7, 9, 12), " ")
  cells[each(0..cells.size)] = each("1", `","`, `""""`)
  expect complaint("{header}\nclay,a,0,9,,,,\n{cells.join(",")}")
    == "a row has a different number of cells than the header, on line 3"
}

table Blank | cell: Str {
  empty     | ""
  spaces    | " \t"
  pasted    | "\u{a0}\u{200b}"
  marked    | "\u{feff}"
  quoted    | "\"\""
  two_lines | "\" \r\n\""
}

type Gap = Int where 0 <= it <= 3
data BlankRow { gap: Gap, cells: List<Blank>, has_crlf: Bool }

fn BlankRow.line(self) -> Text {
  @cells.map(blank => blank.cell).join(",") + if @has_crlf { "\r\n" } else { "\n" }
}

test "blank rows change nothing but the line numbers, wherever they stand" (drawn: List<BlankRow>) {
  gaps =
    List.filled_by(4, gap => drawn.filter(row => row.gap == gap).map(row => row.line()).join(""))
  first = each(header, "\u{feff}{header}", "\u{feff}{header.replace("material", `"material"`)}")
  second = "glass,a,0,9,,,,\"air\n \nargon\""
  last = each(
    "clay,a,0,9,1,2,3,air",
    "clay,a",
    "clay,a,9,0,,,,",
    "clay,a,0,hot,,,,",
    "clay,a\",0,9,,,,",
    "clay,a,0,9,,,,\"air\n,,\nargon\"",
  )
  plain = "{first}\n{second}\n{last}\n"
  above = "{gaps[0]}{first}\n{gaps[1]}{second}\n{gaps[2]}"
  padded = "{above}{last}\n{gaps[3]}"
  expect complaint(padded) == complaint(plain).replace("line 5", "line {above.count("\n") + 1}")
  if last.ends_with(",air") {
    expect read(padded, "clay") == read(plain, "clay")
  } else {
    expect complaint(plain).contains("line 5")
  }
}

test "a column can't be missing, unknown or given twice" {
  expect complaint(header.replace(",gases", "")) == "the column \"gases\" is missing"
  expect complaint("{header},min_minutes").starts_with("the column \"min_minutes\" isn't one of")
  expect complaint("{header},{each("gases", " gases")}\nclay,a,0,9,,,,,air").contains("line 1")
}

const soak_header = "{header}{soak_columns}"

fn soak_in(text: Str) -> SoakNeed? { read(text, "clay").bands[0].soak }

test "a soak can be as long as the band's time limit, and end at its top or anywhere above" {
  (minutes, before) = (each(1, 60), each(9, 70_000))
  expect soak_in("{soak_header}\nclay,a,0,9,,,60,, {minutes} , {before} ")
    == SoakNeed { minutes, before }
}

test "either of the soak's columns may be blank or left out" {
  expect soak_in("{soak_header}\nclay,a,0,9,,,,, , ") is none
  expect soak_in("{soak_header}\nclay,a,0,9,,,,,5,") == SoakNeed { minutes: 5 }
  expect soak_in(" min_soak_minutes ,{header}\n5,clay,a,0,9,,,,") == SoakNeed { minutes: 5 }
  expect soak_in("{header},soak_before_c\nclay,a,0,9,,,,,") is none
  expect complaint("{header},soak_before_c\nclay,a,0,9,,,,,9")
    == "line 2: soak_before_c needs a min_soak_minutes"
}

test "a mistake in any material's soak is refused, with its column and line" {
  (cells, column) = each(
    ("0,", "min_soak_minutes"),
    ("-1,", "min_soak_minutes"),
    ("1.5,", "min_soak_minutes"),
    ("long,", "min_soak_minutes"),
    ("61,", "min_soak_minutes"),
    (",9", "soak_before_c"),
    ("5,8", "soak_before_c"),
    ("5,-9", "soak_before_c"),
    ("5,9.5", "soak_before_c"),
    ("5,hot", "soak_before_c"),
  )
  said = complaint("{soak_header}\nclay,a,0,9,,,,,,\n{each("clay", "glass")},b,0,9,,,60,,{cells}")
  expect said.contains(column) and said.contains("line 3")
}

test "a material with no rows is refused" {
  expect complaint("{header}\nglass,a,0,9,,,,") == "there are no limits for \"clay\""
  expect complaint("") == "the column \"material\" is missing"
}

type Maker = clay | glass
type Low = Int where 0 <= it <= 60_000
type Width = Int where 1 <= it <= 5535
type Gases = List<Gas> where it.size <= 6
type Column = Int where 0 <= it <= 7

data Drawn {
  maker: Maker,
  is_in_capitals: Bool,
  is_padded: Bool,
  follows_blank_row: Bool,
  from: Low,
  width: Width,
  heating: Limit?,
  cooling: Limit?,
  minutes: Limit?,
  gases: Gases,
}

fn line_of(cells: [Text], first_column: Column) -> Text {
  "{(cells[first_column..] + cells[..first_column]).join(",")}\n"
}

test "no row or limit is lost, wherever it stands" (drawn: List<Drawn>, first_column: Column) {
  var text = line_of(header.split(',').map(name => "{name}"), first_column), expected = List<Band>()
  for row in drawn {
    to = row.from + row.width
    limits = [row.heating, row.cooling, row.minutes].map(limit => limit.map(n => "{n}") else "")
    var cells = ["{row.maker.name}", "1", "{row.from}", "{to}"] + limits
    cells.push(row.gases.map(gas => gas.name).join(" "))
    if row.is_in_capitals { cells = cells.map(cell => cell.upper_ascii()) }
    if row.is_padded { cells = cells.map(cell => " {cell}\t") }
    if row.follows_blank_row { text.add(",,,,,,,\n\n") }
    text.add(line_of(cells, first_column))

    if row.maker is :clay {
      expected.push(Band {
        name: "1",
        from: row.from,
        to,
        max_heating: row.heating,
        max_cooling: row.cooling,
        max_minutes: row.minutes,
        gases: if row.gases.is_empty() { none } else { some(Set.of(row.gases).keys()) },
      })
    }
  }

  if expected.is_empty() {
    expect complaint(text) == "there are no limits for \"clay\""
  } else {
    expect read(text, "clay").bands == expected
  }
}

test "the last row of a long file of limits counts" {
  rows = "clay,a,0,9,,,,\nglass,a,0,9,,,,\n".repeat(1000)
  bands = read("{header}\n{rows}clay,last,0,9,0,,,", "clay").bands
  expect bands.size == 1001 and bands[1000].max_heating == 0
}
