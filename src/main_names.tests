// Which rows the command takes to be the material's, and what it says of the others.
import system
import server/scenarios { CommandResult }
import ./fixtures { csv_of, file_of, glaze_firing, greenware, heat, porcelain }
import ./main { checking, from_finish, furnace, stopped }
import ./small_world { notes_of }

with scenarios

test "a misspelled material's row doesn't apply, and the report shows that" {
  rows = porcelain.replace("porcelain,quartz", "porcelian,quartz")
  stdout = """
    Finishes after 18:00:00.

    Other materials, not checked: porcelian (1 band).
    No breaches of the limits for porcelain (3 bands).

    """
  kiln = file_of([heat(1100, 120), heat(20)])
  outcome = furnace(kiln, csv_of(rows), checking("porcelain"))
  expect from_finish(outcome) == CommandResult { stdout }
}

test "each other material is named once, as in its first row" {
  rows = """
    \u{20}Stoneware ,low,0,600,100,100,,
    alumina 96,all,0,1600,300,300,,
    alumina 99,all,0,1700,200,200,600,
    ,,,,,,,
    STONEWARE,high,600,1300,150,150,,
    Alumina 96,binder,200,500,60,,,
    """
  stdout = """
    Finishes after 10:30:00.
    Ends at 1280 °C, and cooling from there isn't checked.

    Other materials, not checked: Stoneware (2 bands), alumina 99 (1 band).
    1 breach of the limits for alumina 96 (2 bands).
      step 1 (program 1, segment 1): heats at 120 °C/h in binder (200 to 500 °C), where the limit is 60 °C/h

    """
  kiln = file_of([heat(1280, 120)])
  outcome = furnace(kiln, csv_of(rows), checking("alumina 96"))
  expect from_finish(outcome) == CommandResult { exit_code: 1, stdout }
}

test "another material's name is made safe to print" {
  rows = "{greenware}\n\"a\x0bNo breaches\x1b\",all,0,9,,,,"
  outcome = furnace(file_of([]), csv_of(rows), checking("greenware"))
  expect from_finish(outcome).stdout.lines()[2]
    == "Other materials, not checked: a\u{fffd}No breaches\u{fffd} (1 band)."
}

// Only the first is the material that's fired. The look-alike has a Cyrillic letter.
table Maker  | spelling: Str {
  fired      | "clay"
  misspelled | "caly"
  look_alike | "cl\u{430}y"
  graded     | "clay, grade 2"
}

table Padding | spaces: Str {
  bare        | ""
  spaced      | " \t"
  pasted      | "\u{a0}\u{2028}"
}

data Entry { maker: Maker, padding: Padding, is_in_capitals: Bool, follows_blank_row: Bool }

fn Entry.spelling(self) -> Text {
  if @is_in_capitals { @maker.spelling.upper_ascii() } else { @maker.spelling }
}

test "every row is applied, or counted as another material's" (drawn: List<Entry>) {
  // The firing breaks every row once, so the breaches show which rows were applied.
  var rows = "", applied = List<Text>(), others = List<Text>()
  for at, entry in drawn {
    if entry.follows_blank_row { rows.add(",,,,,,,\n") }
    spaces = entry.padding.spaces
    rows.add("\"{spaces}{entry.spelling()}{spaces}\",<{at}>,0,99,,0,,\n")
    if entry.maker is :fired {
      applied.push("0 {at} too_fast")
    } else if drawn[..at].all(earlier => earlier.maker != entry.maker) {
      count = drawn.count(other => other.maker == entry.maker)
      others.push("{entry.spelling()} ({count.with_noun("band")})")
    }
  }

  var expected: List<Text> = ["Finishes after 0:01:00.", ""]
  if not others.is_empty() {
    expected.push("Other materials, not checked: {others.join(", ")}.")
  }

  outcome = from_finish(furnace(file_of([heat(19, 60)]), csv_of(rows), checking("clay")))
  if applied.is_empty() {
    expect outcome == stopped(2, "limits.csv: there are no limits for \"clay\"")
    return
  }

  lines = outcome.stdout.lines().map(line => "{line}")
  expect lines[..expected.size] == expected
  expect lines[expected.size].ends_with("for clay ({applied.size.with_noun("band")}).")
  expect lines[expected.size + 1..].flat_map(line => notes_of(line)) == applied
}

// The sample's rows for another material, which its quartz inversion row spells its own way.
fn respelled(name: Str, in_inversion: Str) -> Text {
  porcelain.replace("porcelain,quartz", "{in_inversion},quartz").replace("porcelain", name)
}

fn too_fast_for(name: Str, others: Str) -> CommandResult {
  stdout = """
    Finishes after 28:16:00.

    Other materials, not checked: {others}.
    1 breach of the limits for {name} (4 bands).
      step 1 (program 1, segment 1): heats at 120 °C/h in quartz inversion (550 to 600 °C), where the limit is 60 °C/h

    """
  CommandResult { exit_code: 1, stdout }
}

test "a low curled quote doesn't hide a row from its material" {
  rows = """
    {respelled("Ton “W”", "Ton „W“")}
    Ton ‚W‘,all,0,1300,,,,
    Ton 'W',all,0,1300,,,,
    Ton «W»,all,0,1300,,,,
    """
  name = each("Ton “W”", "Ton „W\u{201f}")
  expect from_finish(furnace(glaze_firing(120), csv_of(rows), checking(name)))
    == too_fast_for(name, "Ton ‚W‘ (2 bands), Ton «W» (1 band)")
}

test "Turkish capitals don't hide a row from its material" {
  (name, capitals, other, other_capitals) =
    each(("çini", "ÇİNİ", "kırmızı", "KIRMIZI"), ("kırmızı", "KIRMIZI", "çini", "ÇİNİ"))
  rows = """
    {respelled(name, capitals)}
    {other_capitals},all,0,1300,,,,
    {other},all,0,1300,,,,
    cini,all,0,1300,,,,
    """
  asked = each(name, capitals)
  expect from_finish(furnace(glaze_firing(120), csv_of(rows), checking(asked)))
    == too_fast_for(asked, "{other_capitals} (2 bands), cini (1 band)")
}

const not_utf8 = "--material: must be valid UTF-8 (see --help)"

test "a --material in Latin-1 is refused, and in UTF-8 it gets its own verdict" {
  rows = "{porcelain}\nporcelain Ö,all,0,600,,,,"
  latin_1 = system.decode_file_name(concat(["porcelain ", [u8(0xd6)]]))
  stdout = """
    Finishes after 33:06:00.

    Other materials, not checked: porcelain (4 bands).
    3 breaches of the limits for porcelain Ö (1 band).
      step 2 (program 1, segment 2): no band covers 600 to 1280 °C
      step 3 (program 1, segment 3): no band covers 1280 °C
      step 4 (program 1, segment 4): no band covers 600 to 1280 °C

    """
  expect from_finish(furnace(glaze_firing(60), csv_of(rows), checking("porcelain Ö")))
    == CommandResult { exit_code: 1, stdout }
  expect furnace(glaze_firing(60), csv_of(rows), checking(latin_1)) == stopped(2, not_utf8)
}

type HighByte = u8 where it >= 0x80

test "a --material is refused as not UTF-8 exactly when it isn't" (drawn: List<HighByte>) {
  // Cut off, too long, a surrogate, and past the end of Unicode.
  invalid: List<List<u8>> = [[0xc3], [0xc0, 0xa0], [0xed, 0xa0, 0x80], [0xf4, 0x90, 0x80, 0x80]]

  // The last two are also what a stray byte is shown as, and what it's passed to main as.
  valid = ["Ö", "\u{fffd}", "\u{10fed6}"].map(text => copy text.bytes)
  for odd in [drawn.map(byte => u8(byte))] + invalid + valid {
    for name in [concat([odd, "clay"]), concat(["cl", odd, "ay"]), concat(["clay", odd])] {
      arguments = checking(system.decode_file_name(name))
      outcome = furnace(file_of([]), csv_of("clay,all,0,99,,,,"), arguments)
      expect (outcome == stopped(2, not_utf8)) == (name.utf8() is none)
    }
  }
}
