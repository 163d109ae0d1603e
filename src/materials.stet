// Reads and checks the engineers' limits, which are a CSV file with a row for each temperature band
// of each material.
part materials_rules

import csv
import unicode
import ./bands { Band, Limit, SoakMinutes, SoakNeed }
import ./blank_rows { with_blank_rows_emptied }
import ./programs { Celsius, Gas, gas_names }
import ./spelling { key_of }

pub data Material { name: Text, bands: List<Band> }

// A file of limits, as it was read for one material.
pub data LimitsFile {
  material: Material,
  others: List<OtherMaterial>,  // the rest of its materials, in the order of their first rows
  may_be_cut_short: Bool,       // It doesn't end in a line break.
}

pub data OtherMaterial { name: Text, row_count: Size }

data Row {
  material: Text,
  band: Text,
  from_c: Celsius,
  to_c: Celsius,
  max_heating_c_per_h: Limit?,
  max_cooling_c_per_h: Limit?,
  max_minutes: Limit?,
  gases: Text?,
  min_soak_minutes: SoakMinutes?,
  soak_before_c: Int?,
}

Row is csv.Csv

// `key` is that of the row's material.
data FiledRow { line: Size, key: Text, row: Row }

const optional_columns = ["min_soak_minutes", "soak_before_c"]

pub data BadLimits { message: Text }

BadLimits is Shown {
  fn text(self) -> Text { @message }
}

// Picks out one material's bands, once every row of the file has been checked.
pub fn read(text: Str, name: Str) -> LimitsFile {
  // Each of the material's rows is one of its bands, in order and with all of its limits.
  claim if succeeds {
    read_rows(text) returns rows and are_bands_of(rows, key_of(name), result.material.bands)
  }

  // Every other row is counted under its own material's name, so none is dropped in silence.
  claim if succeeds {
    read_rows(text) returns rows
      and are_others_of(rows, key_of(name), result.others)
      and result.material.bands.size + result.others.sum(other => other.row_count) == rows.size
  }

  // A file that stops partway through a line is never taken to be whole.
  claim if succeeds {
    result.may_be_cut_short == (text.bytes.last() is not some('\n' | '\r'))
  }

  rows = read_rows(text) catch e {
    fail match e {
      BadLimits(bad) => bad
      csv.ParseError(unparsed) => BadLimits { message: "{unparsed}" }
      csv.RecordError(unfit) => BadLimits { message: "{unfit}" }
    }
  }

  key = key_of(name)
  bands = bands_of(rows, key)
  if bands.is_empty() {
    fail BadLimits { message: "there are no limits for \"{name}\"" }
  }

  may_be_cut_short = not text.ends_with("\n") and not text.ends_with("\r")
  LimitsFile { material: Material { name, bands }, others: others_of(rows, key), may_be_cut_short }
}

fn read_rows(text: Str) -> List<FiledRow> {
  emptied = with_blank_rows_emptied(text)
  var reader = csv.named_reader(emptied, ','), rows = List<FiledRow>()
  reader.rename_columns(column => column.trim())
  check_columns(reader.names)
  while reader.next() {
    row = reader.decode<Row>(csv.RecordOptions {
      allow_missing: optional_columns,
      trim_cells: true,
    })

    rows.push(FiledRow { line: reader.line, key: key_of(row.material), row })
  }

  rows
}

// A column that was silently skipped would look like a limit that had been checked.
fn check_columns(names: [Text]) {
  known = csv.column_names<Row>()
  if names.first_where(name => not known.has(name)) is some(unknown) {
    fail BadLimits { message: "the column \"{unknown}\" isn't one of {known.join(", ")}" }
  }

  required = known.filter(name => not optional_columns.has(name))
  if required.first_where(name => not names.has(name)) is some(missing) {
    fail BadLimits { message: "the column \"{missing}\" is missing" }
  }
}

fn bands_of(rows: [FiledRow], key: Str) -> List<Band> {
  claim if succeeds { are_bands_of(rows, key, result) }

  var bands = List<Band>()
  for filed in rows {
    band = filed.row.to_band() catch e { fail BadLimits { message: "line {filed.line}: {e}" } }
    if filed.key == key { bands.push(band) }
  }

  bands
}

fn Row.to_band(self) -> Band {
  claim if succeeds { is_band_of(self, result) }

  // Two stray quotes make one row of all the lines between them, and those lines' limits are lost.
  if has_line_break(@material) or has_line_break(@band) {
    column = if has_line_break(@material) { "material" } else { "band" }
    fail BadLimits { message: "the {column}'s name has a line break" }
  }

  if key_of(@material).is_empty() or @band.is_empty() {
    fail BadLimits { message: "the material and the band both need a name" }
  }

  if @from_c >= @to_c { fail BadLimits { message: "from_c has to be below to_c" } }

  Band {
    name: @band,
    from: @from_c,
    to: @to_c,
    max_heating: @max_heating_c_per_h,
    max_cooling: @max_cooling_c_per_h,
    max_minutes: @max_minutes,
    gases: if @gases is some(names) and not names.is_blank() {
      read_gases(names.words().list())
    } else {
      none
    },
    soak: @soak_need(),
  }
}

fn Row.soak_need(self) -> SoakNeed? {
  minutes = @min_soak_minutes else {
    if @soak_before_c is none { return none }
    fail BadLimits { message: "soak_before_c needs a min_soak_minutes" }
  }

  if @max_minutes is some(most) and minutes > most {
    fail BadLimits { message: "min_soak_minutes can't be more than max_minutes" }
  }

  if @soak_before_c is some(before) and before < @to_c {
    fail BadLimits { message: "soak_before_c can't be below to_c" }
  }

  SoakNeed { minutes, before: @soak_before_c }
}

fn has_line_break(name: Str) -> Bool { name.has('\n') or name.has('\r') }

fn read_gases(names: [Str]) -> List<Gas> {
  claim if succeeds { are_named(result, names) }

  var gases = List<Gas>()
  for name in names {
    gas = Gas.from_name(name.lower_ascii())
      else fail BadLimits { message: "\"{name}\" isn't one of {gas_names(Gas.all)}" }
    gases.push_unique(gas)
  }

  gases
}

fn others_of(rows: [FiledRow], key: Str) -> List<OtherMaterial> {
  claim are_others_of(rows, key, result)
  claim result.sum(other => other.row_count) + rows.count(filed => filed.key == key) == rows.size

  var others = Map<Text, OtherMaterial>()
  for at, filed in rows {
    invariant not others.has(key)
    invariant every earlier in rows[..at] { earlier.key == key or others.has(earlier.key) }
    invariant every other_key, other in others { is_entry_for(rows[..at], other_key, other) }
    invariant others.values().sum(other => other.row_count)
        + rows[..at].count(earlier => earlier.key == key)
      == at

    if filed.key == key { continue }
    name = unicode.trim(filed.row.material)
    others.get_or_insert(filed.key, OtherMaterial { name, row_count: 0 }).row_count += 1
  }

  others.values()
}
