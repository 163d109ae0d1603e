// The engineers' limits, which are a CSV file with a row for each temperature band of each
// material.
import csv
import unicode
import ./programs { Celsius, Gas }

pub type Limit = Int where it >= 0

// A limit that's none doesn't apply. Bands may overlap, and then each of them applies.
pub data Band {
  name: Text,
  from: Celsius,
  to: Celsius,
  max_heating: Limit? = none,  // in °C an hour
  max_cooling: Limit? = none,
  max_minutes: Limit? = none,  // in the band, over the whole firing
  gases: List<Gas>? = none,
} where from < to

pub data Material { name: Text, bands: List<Band> }

data Row {
  material: Text,
  band: Text,
  from_c: Celsius,
  to_c: Celsius,
  max_heating_c_per_h: Limit?,
  max_cooling_c_per_h: Limit?,
  max_minutes: Limit?,
  gases: Text?,
}

Row is csv.Csv

pub data BadLimits { message: Text }

BadLimits is Shown {
  fn text(self) -> Text { @message }
}

// Returns one material's bands, once every row of the file has been checked.
pub fn read(text: Str, name: Str) -> Material {
  bands = read_bands(text, key_of(name)) catch e {
    fail match e {
      BadLimits(bad) => bad
      csv.ParseError(unparsed) => BadLimits { message: "{unparsed}" }
      csv.RecordError(unfit) => BadLimits { message: "{unfit}" }
    }
  }

  if bands.is_empty() {
    fail BadLimits { message: "there are no limits for \"{name}\"" }
  }

  Material { name, bands }
}

// A row whose name doesn't match is silently another material's. So case is ignored, and so are
// invisible characters and the kind of space between words, which a spreadsheet doesn't show.
fn key_of(name: Str) -> Text {
  var visible = ""
  for char in name.chars {
    if char.is_space() {
      visible.push(' ')
    } else if not unicode.is_default_ignorable(char) and not char.is_unsafe_to_print() {
      visible.push_char(char)
    }
  }

  unicode.name_key(visible.words().list().join(" "))
}

fn read_bands(text: Str, key: Str) -> List<Band> {
  var rows = csv.named_reader(text, ','), bands = List<Band>()
  rows.rename_columns(column => column.trim())
  check_columns(rows.names)
  while rows.next() {
    if rows.row.all(cell => cell.is_blank()) { continue }
    row = rows.decode<Row>(csv.RecordOptions { trim_cells: true })
    band = row.to_band() catch e { fail BadLimits { message: "line {rows.line}: {e}" } }
    if key_of(row.material) == key { bands.push(band) }
  }

  bands
}

// A column that was silently skipped would look like a limit that had been checked.
fn check_columns(names: [Text]) {
  known = csv.column_names<Row>()
  if names.first_where(name => not known.has(name)) is some(unknown) {
    fail BadLimits { message: "the column \"{unknown}\" isn't one of {known.join(", ")}" }
  }

  if known.first_where(name => not names.has(name)) is some(missing) {
    fail BadLimits { message: "the column \"{missing}\" is missing" }
  }
}

fn Row.to_band(self) -> Band {
  if key_of(@material).is_empty() or @band.is_empty() {
    fail BadLimits { message: "the material and the band both need a name" }
  }

  if @from_c >= @to_c { fail BadLimits { message: "from_c has to be below to_c" } }

  Band {
    name: @band,
    from: @from_c,
    to: @to_c,
    max_heating: @max_heating_c_per_h,
    max_cooling: @max_cooling_c_per_h,
    max_minutes: @max_minutes,
    gases: if @gases is some(names) { read_gases(names) } else { none },
  }
}

fn read_gases(names: Str) -> List<Gas> {
  var gases = List<Gas>()
  for name in names.words() {
    gas = Gas.from_name(name.lower_ascii())
      else fail BadLimits { message: "\"{name}\" isn't one of {gas_names(Gas.all)}" }
    gases.push_unique(gas)
  }

  gases
}

pub fn gas_names(gases: [Gas]) -> Text { gases.map(gas => gas.name).join(", ") }
