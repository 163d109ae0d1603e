import ./fixtures { gas, heat, hold, program, sealed, wait, writable }
import ./old_writer { OldWriter }

test "what the old writer packs is read back" (first: List<Segment>, second: List<Segment>) {
  written = [program(200, writable(first)), program(3, writable(second))]
  read = unpack(OldWriter.pack(written))
  expect read.size == 2 and read[0] == written[0] and read[1] == written[1]
}

// A file with one program, whose first segment is at byte 20.
fn file_with(count: u8, segments: [u8]) -> List<u8> {
  sealed(concat(["FPRG", [1, 1, 7], "BISQUE      ", [count], segments]))
}

test "a file that was packed by hand is read" {
  segments: List<Segment> = [heat(600, 100), :repeat_forever(1)]
  expect unpack(file_with(2, [0x11, 0x58, 2, 100, 0, 0x50, 1, 0]))[0]
    == Program { number: 7, name: "BISQUE", segments }
}

fn complaint(file: [u8]) -> Text {
  _ = unpack(file) catch e { return "{e}" }
  "none"
}

test "a flaw in the file is reported with its place" {
  expect complaint("") == "byte 0: it isn't a file of furnace programs"
  expect complaint("FPRG\x01") == "byte 5: it ends too soon"
  expect complaint(sealed("FPRG\x02\0")) == "byte 4: its version isn't 1"
  expect complaint("FPRG\x01\0ab") == "byte 6: its checksum is wrong"
  expect complaint(sealed("FPRG\x01\0")) == "none"
  expect complaint(sealed("FPRG\x01\0x")) == "byte 6: there's more after the last program"
  expect complaint(sealed("FPRG\x01\x01\0")) == "byte 6: a program can't be numbered 0"
  expect complaint(sealed("FPRG\x01\x01\x07BISQUE\n     \0"))
    == "byte 7: a program's name isn't printable ASCII"
  expect complaint(sealed("FPRG\x01\x02" + "\x07BISQUE      \0".repeat(2)))
    == "byte 20: two programs have the same number"
}

test "a flaw in a segment is reported with its place" {
  expect complaint(file_with(1, [each(0x00, 0x12, 0x22, 0x35, 0x42, 0x51, 0x61, 0xff)]))
    == "byte 20: no segment starts with this byte"
  expect complaint(file_with(1, [0x11, 9, 0, 0, 0])) == "byte 20: a ramp's rate is 0"
  expect complaint(file_with(1, [0x11, 9, 0, 1])) == "byte 23: it ends too soon"
  expect complaint(file_with(1, [0x60, 0])) == "byte 21: a program can't be numbered 0"
  expect complaint(file_with(2, [0x40, 0x50, each(0, 2, 3), each(0, 1)]))
    == "byte 21: a repeat doesn't go back to an earlier segment"
}

fn file_with_every_segment() -> List<u8> {
  OldWriter.pack([
    program(1, [heat(600, 100), hold(5), gas(:argon), :repeat(2, 2), :link(2)]),
    program(2, [heat(20), hold(), wait(), :repeat_forever(1)]),
  ])
}

test "a file with any byte changed, or that's cut anywhere, is refused" {
  file = file_with_every_segment()
  for at in 0..file.size {
    expect unpack(file[..at]) fails Damaged { .. }
    for flipped in 1..=255 {
      var changed = copy file
      changed[at] ^= u8(flipped)
      expect unpack(changed) fails Damaged { .. }
    }
  }
}

// A reader that guessed at a flaw, or ignored some bits, would read two files as the same programs.
test "behind a good checksum, a changed file is either refused or read exactly" {
  file = file_with_every_segment()
  for at in 0..file.size - 2 {
    for byte in 0..=255 {
      var contents = copy file[..file.size - 2]
      contents[at] = u8(byte)
      stored = unpack(sealed(contents)) catch _ { continue }
      expect OldWriter.pack(stored.map(each => Program { ..each })) == sealed(contents)
    }
  }
}
