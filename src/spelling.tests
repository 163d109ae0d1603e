// These go through `materials.read`, since what matters is whether a row is applied.
import ./fixtures { header }
import ./materials { read }

// Joining two exported files leaves a byte-order mark on a row, and pasted names have the others.
test "a character that can't be seen doesn't hide a row from its material" {
  name =
    each("\u{feff}clay", "clay\u{200b}", "cl\u{ad}ay", "\u{200e} clay", "clay\u{a0}", "clay\x01")
  expect read("{header}\nclay,a,0,9,,,,\n{name},b,0,9,1,,,", "clay").material.bands.size == 2
}

test "the kind of space between a name's words doesn't hide a row from its material" {
  name = each("red  clay", "red\u{a0}clay", "red\tclay", "red\u{2028}clay")
  expect read(
    "{header}\nred clay,a,0,9,,,,\n{name},b,0,9,1,,,\nredclay,c,0,9,,,,",
    "red clay",
  ).material.bands.map(band => band.name) == ["a", "b"]
}

// An editor curls quotes and lengthens dashes as they're typed, and a data sheet has subscripts.
test "the way that a name is typeset doesn't hide a row from its material" {
  (plain, typeset) = each(
    ("low-fire", "low\u{2011}fire"),
    ("clay - red", "clay \u{2013} red"),
    ("potter's clay", "potter\u{2019}s clay"),
    ("Al2O3", "Al\u{2082}O\u{2083}"),
  )
  expect read("{header}\n{plain},a,0,9,,,,\n{typeset},b,0,9,1,,,", plain).material.bands.size == 2
}

fn chars_with(property: Str) -> List<Char> {
  ranges = unicode.property_ranges(property) else panic("Unicode has that property")
  var chars = List<Char>()
  for range in ranges.chunks(2) {
    for code in range[0]..=range[1] { chars.push(Char.of(u32(code)) else continue) }
  }

  chars
}

fn is_one_material(first: Str, second: Str) -> Bool {
  rows = [first, second].map(name => "\"{name.replace("\"", "\"\"")}\",a,0,9,,,,")
  read("{header}\n{rows.join("\n")}", first).material.bands.size == 2
}

test "no dash, space or unseen character in Unicode splits a material in two" {
  (property, plain) = each(
    ("Dash_Punctuation", "-"),
    ("White_Space", " "),
    ("Format", ""),
    ("Default_Ignorable_Code_Point", ""),
  )
  chars = chars_with(property).filter(char => char is not '\n' | '\r')  // Those two are refused.
  expect chars.filter(char => not is_one_material("a{plain}b", "a{char}b")) == []
}

test "no curled quote, minus sign, or other form of a letter or number splits a material in two" {
  expect is_one_material("'a' \"b\" -c", "\u{2018}a\u{2019} \u{201c}b\u{201d} \u{2212}c")
  for char in chars_with("Letter") + chars_with("Number") {
    plain = unicode.nfkd("{char}")
    if plain != "{char}" { expect is_one_material("a{plain}b", "a{char}b") }
  }
}

test "of Unicode's quotation marks, just the curled and full-width ones count as plain ones" {
  (plain, alike) = each(
    ("\"", "\u{201c}\u{201d}\u{201e}\u{201f}\u{ff02}"),
    ("'", "\u{2018}\u{2019}\u{201a}\u{201b}\u{ff07}"),
  )
  expect chars_with("Quotation_Mark").filter(char => is_one_material("a{plain}b", "a{char}b"))
    == "{plain}{alike}".char_list()
}

test "no letter's case splits a material in two" {
  for char in chars_with("Cased") {
    name = "a{char}b"
    expect is_one_material(name, unicode.upper(name)) and is_one_material(name, unicode.lower(name))
  }
}

// Unicode sorts the marks that go below a letter ahead of those above, such as the dot of İ.
table Mark  | sign: Str {
  dot_above | "\u{307}"
  acute     | "\u{301}"
  dot_below | "\u{323}"
  ogonek    | "\u{328}"
  unseen    | "\u{200b}"
}

test "i is one letter in either case, dotted or not, whatever marks it has" (marks: List<Mark>) {
  signs = marks.map(mark => mark.sign).join("")
  for letter in ["i", "I", "İ", "ı"] {
    name = "k{letter}{signs}l"
    for spelling in [
      name,
      unicode.nfc(name),
      unicode.nfd(name),
      unicode.lower(name),
      unicode.upper(name),
    ] {
      expect is_one_material("ki{signs}l", spelling)
    }
  }
}

test "every accent counts in a material's name, except the dot of an i" {
  marks = chars_with("Mark").filter(mark => not unicode.is_default_ignorable(mark))
  expect marks.filter(mark => is_one_material("i", "i{mark}")) == ['\u{307}']

  name = each("c", "iz", "í")
  expect marks.filter(mark => is_one_material(name, "{name}{mark}")) == []
}

test "names that are spelled differently stay apart" {
  expect not is_one_material(
    "low-fire 2",
    each("low fire 2", "lowfire 2", "low-fire 3", "low-fire"),
  )
}
