import ./fixtures { gas, heat, hold, program, sealed, wait, writable }
import ./old_reader { OldReader }
import ./old_writer { OldWriter }
import ./packed
import ./programs { Program }

fn refusal(programs: [Program], limit: StepLimit = 100) -> Text {
  stored = packed.unpack(OldWriter.pack(programs))
  _ = expand(stored, 1, limit) catch e { return "{e}" }
  "none"
}

test "an endless loop is refused" {
  expect refusal([program(1, [wait(), :repeat_forever(1)])])
    == "endless loop: program 1, segment 2 repeats forever"
  expect refusal([program(1, [:link(1)])])
    == "endless loop: program 1, segment 1 links back to program 1"
  expect refusal([program(1, [:link(2)]), program(2, [:link(3)]), program(3, [wait(), :link(2)])])
    == "endless loop: program 3, segment 2 links back to program 2"
}

test "a loop that's never reached isn't refused" {
  first = program(1, [:link(2), :repeat_forever(1), :link(1)])
  expect refusal([first, program(2, []), program(3, [:link(3)])]) == "none"
}

test "a missing program or setting is refused" {
  expect refusal([program(2, [])]) == "there's no program 1"
  expect refusal([program(1, [:link(2)])])
    == "program 1, segment 1 links to program 2, which isn't in the file"
  expect refusal([program(1, [hold(1), heat(9)])])
    == "program 1, segment 2 inherits a rate, but none has been set"
  expect refusal([program(1, [heat(9, 9), hold()])])
    == "program 1, segment 2 inherits a hold time, but none has been set"
}

test "a firing can reach the limit on steps, but not pass it" {
  programs = [program(1, [wait(), wait(), :repeat(1, 2), wait()])]
  expect refusal(programs, 7) == "none"
  expect refusal(programs, 6) == "program 1, segment 4 takes the firing past 6 steps"
  expect refusal(programs, 5) == "program 1, segment 3 takes the firing past 5 steps"
}

// Returns how many steps the readers agreed on, or none if they both refused.
fn expect_agreement(file: [u8], first: ProgramNumber) -> Size? {
  new_steps = some(expand(packed.unpack(file), first, 500)) catch _ { none }
  old_steps = some(OldReader.expand(file, first, 500)) catch _ { none }
  expect new_steps == old_steps
  new_steps?.size
}

type Few = Int where 1 <= it <= 3

// Generated segments would mostly be refused, for a link to nowhere or too many steps. These
// aren't.
type Likely = run(Instruction) | repeat(back: Few, times: Few)
type Body = List<Likely> where it.size <= 10

fn segments_of(body: Body) -> List<Segment> {
  var segments = List<Segment>()
  for at, likely in body {
    segments.push(match likely {
      :run(instruction) => :run(instruction)
      :repeat(back, times) => :repeat(max(at + 1 - back, 1), times)
    })
  }

  writable(segments)
}

test "the readers agree on linked programs with repeats" (first: Body, second: Body) {
  file = OldWriter.pack([
    program(3, segments_of(second)),
    program(1, [heat(50, 7), hold(3), :link(2)]),
    program(2, segments_of(first) + [:link(3)]),
  ])
  _ = expect_agreement(file, each(1, 2, 3))
}

test "the readers agree on any segments" (first: List<Segment>, second: List<Segment>) {
  file = OldWriter.pack([program(1, writable(first)), program(2, writable(second))])
  _ = expect_agreement(file, 1)
}

test "the readers agree on every short program of these segments" {
  choices: List<Segment> = [
    heat(100),
    heat(200, 9),
    gas(:argon),
    :repeat(1, 1),
    :repeat(2, 2),
    :repeat(3, 1),
    :link(2),
  ]

  var accepted = 0
  for code in 0..7.pow(4) {
    segments = [heat(50, 5)] + List.filled_by(4, at => choices[code / 7.pow(at) % 7])
    file = OldWriter.pack([program(1, writable(segments)), program(2, [heat(30)])])
    if expect_agreement(file, 1) is not none { accepted += 1 }
  }

  expect accepted == 7.pow(4)
}

test "the readers agree when any byte is changed, or the file is cut, behind a good checksum" {
  file = OldWriter.pack([
    program(1, [heat(600, 100), hold(5), gas(:hydrogen), :repeat(2, 2), :link(2)]),
    program(2, [heat(20), hold(), wait()]),
  ])
  contents = file[..file.size - 2]
  expect expect_agreement(file, 1) == 10
  for at in 0..contents.size {
    _ = expect_agreement(sealed(contents[..at]), 1)
    for byte in 0..=255 {
      var changed = copy contents
      changed[at] = u8(byte)
      _ = expect_agreement(sealed(changed), 1)
    }
  }
}
