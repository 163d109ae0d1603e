import codec
import ./fixtures { gas, heat, hold, program }
import ./programs { Segment }

test "every kind of segment is packed as the format says" {
  segments: List<Segment> = [
    heat(600, 100),
    heat(1000),
    hold(30),
    hold(),
    gas(:nitrogen),
    :run(:wait(:load)),
    :repeat(2, 3),
    :repeat_forever(1),
    :link(9),
  ]

  header = "46505247" + "01" + "01"
  heading = "07" + codec.hex("BISQUE      ") + "09"
  body = ["1158026400", "10e803", "211e00", "20", "31", "41", "500203", "500100", "6009"].join("")
  checksum = "aed5"  // This came from Python's binascii.crc_hqx.
  packed = OldWriter.pack([Program { number: 7, name: "BISQUE", segments }])
  expect codec.hex(packed) == header + heading + body + checksum
}

test "a repeat has to go back to an earlier segment" {
  expect OldWriter.pack([program(1, [hold(1), :repeat(each(2, 3), 1)])]) fails Unwritable {}
}

test "two programs can't share a number" {
  expect OldWriter.pack([program(1, []), program(1, [])]) fails Unwritable {}
}

test "a program's name has to be short, printable ASCII" {
  name = each("THIRTEEN LONG", "é", "a\nb", "a\0b")
  expect OldWriter.pack([Program { number: 1, name, segments: [] }]) fails Unwritable {}
}

test "the fullest file can be written, but not one more segment" {
  var fullest = List<Program>()
  for number in 1..=255 { fullest.push(program(number, List.filled(255, heat(1, 1)))) }
  expect OldWriter.pack(fullest).size == 6 + 255 * (14 + 255 * 5) + 2
  expect OldWriter.pack([program(1, List.filled(256, hold()))]) fails Unwritable {}
}
