// The older C segment writer, which the tests use to make their files. old_writer.c is the glue.
import ./programs { Program }

// The format can't hold these programs.
pub data Unwritable {}

pub port OldWriter {
  pack(programs: [Program]) readonly -> List<u8> fails Unwritable
}
