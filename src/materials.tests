import ./fixtures { header, soak_columns }

test "a material has its own rows, in any case, and a blank cell is no limit" {
  text = """
    {header}
    alumina,burnout,0,600,60,120,900,air Oxygen
    zirconia,all,0,1500,1,1,1,argon
    ,,,,,,,
    Alumina , sintering, 600, 1650, , , ,\u{20}
    """
  burnout = Band {
    name: "burnout",
    from: 0,
    to: 600,
    max_heating: 60,
    max_cooling: 120,
    max_minutes: 900,
    gases: some([:air, :oxygen]),
  }

  expect read(text, "ALUMINA").material.bands
    == [burnout, Band { name: "sintering", from: 600, to: 1650 }]
}

test "a cell of gases that has only a line break is blank" {
  expect read("{header}\nclay,a,0,9,,,,\"\n\"", "clay").material.bands[0].gases is none
}

test "a spreadsheet's byte-order mark and line endings are accepted" {
  expect read("\u{feff}{header}\r\nclay,\"low, slow\",0,9,,,,\r\n", "clay").material.bands[0].name
    == "low, slow"
}

// Why these limits are refused for clay, or "none" if they aren't.
pub fn complaint(text: Str) -> Text {
  _ = read(text, "clay") catch e { return "{e}" }
  "none"
}

test "a mistake in any material's row is refused" {
  expect complaint("{header}\nglass,a,9,{each(8, 9)},,,,") == "line 2: from_c has to be below to_c"
  expect complaint("{header}\n{each(",a", "glass,", "\u{a0},a", "\u{200b},a")},0,9,,,,")
    == "line 2: the material and the band both need a name"
  expect complaint("{header}\nglass,a,0,9,,,,air steam")
    == "line 2: \"steam\" isn't one of air, nitrogen, argon, oxygen, hydrogen"
  expect complaint("{header}\nglass,a,0,9,{each("-1", "1.5", "fast")},,,")
    .contains("max_heating_c_per_h")
  expect complaint("{header}\nglass,a,0,9").contains("line 2")
}

test "a line break anywhere in a name is refused, in any material's row" {
  line_break = each("\n", "\r\n", "\r")
  name = each("cl{line_break}ay", "{line_break}clay", "clay{line_break}", "{line_break}")
  expect complaint("{header}\nclay,a,0,9,,,,\n\"{name}\",a,0,9,,,,")
    == "line 3: the material's name has a line break"
  expect complaint("{header}\nclay,a,0,9,,,,\n{each("clay", "glass")},\"{name}\",0,9,,,,")
    == "line 3: the band's name has a line break"
}

test "a column can't be missing, unknown or given twice" {
  expect complaint(header.replace(",gases", "")) == "the column \"gases\" is missing"
  expect complaint("{header},min_minutes").starts_with("the column \"min_minutes\" isn't one of")
  expect complaint("{header},{each("gases", " gases")}\nclay,a,0,9,,,,,air").contains("line 1")
}

const soak_header = "{header}{soak_columns}"

fn soak_in(text: Str) -> SoakNeed? { read(text, "clay").material.bands[0].soak }

test "a soak can be as long as the band's time limit, and end at its top or anywhere above" {
  (minutes, before) = (each(1, 60), each(9, 70_000))
  expect soak_in("{soak_header}\nclay,a,0,9,,,60,, {minutes} , {before} ")
    == SoakNeed { minutes, before }
}

test "either of the soak's columns may be blank or left out" {
  expect soak_in("{soak_header}\nclay,a,0,9,,,,, , ") is none
  expect soak_in("{soak_header}\nclay,a,0,9,,,,,5,") == SoakNeed { minutes: 5 }
  expect soak_in(" min_soak_minutes ,{header}\n5,clay,a,0,9,,,,") == SoakNeed { minutes: 5 }
  expect soak_in("{header},soak_before_c\nclay,a,0,9,,,,,") is none
  expect complaint("{header},soak_before_c\nclay,a,0,9,,,,,9")
    == "line 2: soak_before_c needs a min_soak_minutes"
}

test "a mistake in any material's soak is refused, with its column and line" {
  (cells, column) = each(
    ("0,", "min_soak_minutes"),
    ("-1,", "min_soak_minutes"),
    ("1.5,", "min_soak_minutes"),
    ("long,", "min_soak_minutes"),
    ("61,", "min_soak_minutes"),
    (",9", "soak_before_c"),
    ("5,8", "soak_before_c"),
    ("5,-9", "soak_before_c"),
    ("5,9.5", "soak_before_c"),
    ("5,hot", "soak_before_c"),
  )
  said = complaint("{soak_header}\nclay,a,0,9,,,,,,\n{each("clay", "glass")},b,0,9,,,60,,{cells}")
  expect said.contains(column) and said.contains("line 3")
}

test "a material with no rows is refused" {
  expect complaint("{header}\nglass,a,0,9,,,,") == "there are no limits for \"clay\""
  expect complaint("") == "the column \"material\" is missing"
}

type Maker = clay | glass
type Low = Int where 0 <= it <= 60_000
type Width = Int where 1 <= it <= 5535
type Gases = List<Gas> where it.size <= 6
type Column = Int where 0 <= it <= 7

data Drawn {
  maker: Maker,
  is_in_capitals: Bool,
  is_padded: Bool,
  follows_blank_row: Bool,
  from: Low,
  width: Width,
  heating: Limit?,
  cooling: Limit?,
  minutes: Limit?,
  gases: Gases,
}

fn line_of(cells: [Text], first_column: Column) -> Text {
  "{(cells[first_column..] + cells[..first_column]).join(",")}\n"
}

test "no row or limit is lost, wherever it stands" (drawn: List<Drawn>, first_column: Column) {
  var text = line_of(header.split(',').map(name => "{name}"), first_column), expected = List<Band>()
  for row in drawn {
    to = row.from + row.width
    limits = [row.heating, row.cooling, row.minutes].map(limit => limit.map(n => "{n}") else "")
    var cells = ["{row.maker.name}", "1", "{row.from}", "{to}"] + limits
    cells.push(row.gases.map(gas => gas.name).join(" "))
    if row.is_in_capitals { cells = cells.map(cell => cell.upper_ascii()) }
    if row.is_padded { cells = cells.map(cell => " {cell}\t") }
    if row.follows_blank_row { text.add(",,,,,,,\n\n") }
    text.add(line_of(cells, first_column))

    if row.maker is :clay {
      expected.push(Band {
        name: "1",
        from: row.from,
        to,
        max_heating: row.heating,
        max_cooling: row.cooling,
        max_minutes: row.minutes,
        gases: if row.gases.is_empty() { none } else { some(Set.of(row.gases).keys()) },
      })
    }
  }

  if expected.is_empty() {
    expect complaint(text) == "there are no limits for \"clay\""
  } else {
    expect read(text, "clay").material.bands == expected
  }
}

test "the last row of a long file of limits counts" {
  rows = "clay,a,0,9,,,,\nglass,a,0,9,,,,\n".repeat(1000)
  bands = read("{header}\n{rows}clay,last,0,9,0,,,", "clay").material.bands
  expect bands.size == 1001 and bands[1000].max_heating == 0
}
