// Short ways to write programs in tests.
import crc
import ./expander
import ./steps { Step }
import ./programs { Celsius, Gas, Minutes, Program, ProgramNumber, Rate, Segment }

pub fn heat(target: Celsius, rate: Rate? = none) -> Segment { :run(:heat(target, rate)) }
pub fn hold(minutes: Minutes? = none) -> Segment { :run(:hold(minutes)) }
pub fn gas(chosen: Gas) -> Segment { :run(:switch_gas(chosen)) }
pub fn wait() -> Segment { :run(:wait(:operator)) }

pub fn program(number: ProgramNumber, take segments: List<Segment>) -> Program {
  Program { number, name: "P{number}", segments }
}

pub fn steps_of(take segments: List<Segment>) -> List<Step> {
  expander.expand([program(1, segments)], 1, 1000)
}

// Adds the right checksum, so that a reader gets as far as a flaw in the contents.
pub fn sealed(contents: [u8]) -> List<u8> {
  checksum = u16(crc.HighCrc.of(0x1021, 16).update_raw(0xffff, contents))
  concat([contents, checksum.le_bytes()])
}

// Turns any generated segments into ones that can be written, by aiming each repeat backwards.
pub fn writable(segments: [Segment]) -> List<Segment> {
  var fixed = List<Segment>()
  for at, segment in segments.first_items(255) {
    fixed.push(match segment {
      :repeat(_, _) | :repeat_forever(_) if at == 0 => wait()
      :repeat(first, times) => :repeat((first - 1) % at + 1, times)
      :repeat_forever(first) => :repeat_forever((first - 1) % at + 1)
      :run(_) | :link(_) => segment
    })
  }

  fixed
}
