// What it means to have read every row, for the claims. Nothing here calls the code that turns rows
// into bands or counts them, so that one slip can't change both.
part of materials

// Whether the band has all that the row says, and nothing more.
spec fn is_band_of(row: Row, band: Band) -> Bool {
  band.name == row.band
    and band.from == row.from_c
    and band.to == row.to_c
    and band.max_heating == row.max_heating_c_per_h
    and band.max_cooling == row.max_cooling_c_per_h
    and band.max_minutes == row.max_minutes
    and band.soak?.minutes == row.min_soak_minutes
    and band.soak?.before == row.soak_before_c
    and if row.gases is some(names) and not names.is_blank() {
      band.gases is some(gases) and are_named(gases, names.words().list())
    } else {
      band.gases is none
    }
}

spec fn are_named(gases: [Gas], names: [Str]) -> Bool {
  every gas: Gas {
    gases.has(gas) == any name in names { name.lower_ascii() == gas.name }
  }
}

spec fn are_bands_of(rows: [FiledRow], key: Str, bands: [Band]) -> Bool {
  own = rows.filter(filed => filed.key == key)
  bands.size == own.size and every at, band in bands { is_band_of(own[at].row, band) }
}

// Whether the entry counts the rows that have this key, and is spelled as the first of them is.
spec fn is_entry_for(rows: [FiledRow], key: Str, other: OtherMaterial) -> Bool {
  rows.first_where(filed => filed.key == key) is some(first)
    and other.name == unicode.trim(first.row.material)
    and other.row_count == rows.count(filed => filed.key == key)
}

spec fn are_others_of(rows: [FiledRow], key: Str, others: [OtherMaterial]) -> Bool {
  every filed in rows {
    filed.key == key or any other in others { is_entry_for(rows, filed.key, other) }
  }
}
