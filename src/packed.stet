// Reads a file of packed programs, whose format is in legacy/fprog.h.
import crc
import cursor { Cursor }
import ./programs {
  Event, Gas, Program, ProgramNumber, Rate, Segment, SegmentNumber, Times, ValidProgram,
}

const magic = "FPRG"
const version = 1
const name_size = 12

// The header, 255 programs that each have 255 of the longest segment, and the checksum.
pub const max_file_size = 6 + 255 * (2 + name_size + 255 * 5) + 2

const ccitt = crc.HighCrc.of(0x1021, 16)

pub table Flaw      | message: Str {
  not_programs      | "it isn't a file of furnace programs"
  unknown_version   | "its version isn't 1"
  wrong_checksum    | "its checksum is wrong"
  cut_short         | "it ends too soon"
  extra_bytes       | "there's more after the last program"
  program_zero      | "a program can't be numbered 0"
  duplicate_program | "two programs have the same number"
  bad_name          | "a program's name isn't printable ASCII"
  unknown_segment   | "no segment starts with this byte"
  zero_rate         | "a ramp's rate is 0"
  bad_repeat        | "a repeat doesn't go back to an earlier segment"
}

// `offset` is where the field or the segment with the flaw begins.
pub data Damaged { offset: Size, flaw: Flaw }

Damaged is Shown {
  fn text(self) -> Text { "byte {@offset}: {@flaw.message}" }
}

spec fn has_unique_numbers(programs: [ValidProgram]) -> Bool {
  every later in 0..programs.size {
    every earlier in 0..later { programs[earlier].number != programs[later].number }
  }
}

// Returns all of the file's programs. A flaw in any of them refuses the whole file.
pub fn unpack(file: [u8]) -> List<ValidProgram> {
  // A link never has two programs to choose between.
  claim if succeeds { has_unique_numbers(result) }

  var input = cursor.new(checked_contents(file))
  programs = read_programs(edit input) catch cursor.Error(e) {
    fail Damaged { offset: e.offset, flaw: :cut_short }
  }

  if not input.is_at_end() {
    fail Damaged { offset: input.position(), flaw: :extra_bytes }
  }

  programs
}

// Returns all that comes before the checksum.
fn checked_contents(file: [u8]) -> [u8] {
  if not file.starts_with(magic) { fail Damaged { offset: 0, flaw: :not_programs } }
  if file.size < magic.size + 4 { fail Damaged { offset: file.size, flaw: :cut_short } }
  if file[magic.size] != version { fail Damaged { offset: magic.size, flaw: :unknown_version } }

  end = file.size - 2
  if file.le16(end) is some(stored) and ccitt.update_raw(0xffff, file[..end]) == stored {
    return file[..end]
  }

  fail Damaged { offset: end, flaw: :wrong_checksum }
}

fn read_programs(edit input: Cursor) -> List<ValidProgram> {
  _ = input.bytes(magic.size + 1)
  count = input.u8()
  var programs = List<ValidProgram>()
  for _ in 0..count {
    offset = input.position()
    program = read_program(edit input)
    if programs.any(earlier => earlier.number == program.number) {
      fail Damaged { offset, flaw: :duplicate_program }
    }

    programs.push(program)
  }

  programs
}

fn read_program(edit input: Cursor) -> ValidProgram {
  number = read_program_number(edit input)
  name = read_name(edit input)
  count = input.u8()
  var segments = List<Segment>()
  for _ in 0..count {
    offset = input.position()
    segment = read_segment(edit input)
    if not segment.can_stand_at(segments.size) { fail Damaged { offset, flaw: :bad_repeat } }
    segments.push(segment)
  }

  Program { number, name, segments }
}

fn read_program_number(edit input: Cursor) -> ProgramNumber {
  offset = input.position()
  ProgramNumber.of(input.u8()) else fail Damaged { offset, flaw: :program_zero }
}

fn read_name(edit input: Cursor) -> Text {
  offset = input.position()
  padded = input.bytes(name_size)
  if padded.all(byte => byte is ' '..='~') and padded.utf8() is some(name) {
    return name.trim_end()
  }

  fail Damaged { offset, flaw: :bad_name }
}

fn read_segment(edit input: Cursor) -> Segment {
  offset = input.position()
  head = input.u8()
  match head {
    0x10 => :run(:heat(input.le16(), none))
    0x11 => {
      target = input.le16()
      rate = Rate.of(input.le16()) else fail Damaged { offset, flaw: :zero_rate }
      :run(:heat(target, rate))
    }
    0x20 => :run(:hold(none))
    0x21 => :run(:hold(input.le16()))
    0x30..=0x34 => :run(:switch_gas(Gas.all[head - 0x30]))
    0x40..=0x41 => :run(:wait(Event.all[head - 0x40]))
    0x50 => {
      first = SegmentNumber.of(input.u8()) else fail Damaged { offset, flaw: :bad_repeat }
      if Times.of(input.u8()) is some(times) {
        :repeat(first, times)
      } else {
        :repeat_forever(first)
      }
    }
    0x60 => :link(read_program_number(edit input))
    else => fail Damaged { offset, flaw: :unknown_segment }
  }
}
