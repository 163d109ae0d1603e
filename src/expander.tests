import ./controller { Fault }
import ./fixtures { gas, heat, hold, program, sealed, wait, writable }
import ./old_reader { OldReader, OldRefusal }
import ./old_writer { OldWriter }
import ./packed
import ./programs { Program }

fn refusal(programs: [Program], limit: StepLimit = 100) -> Text {
  stored = packed.unpack(OldWriter.pack(programs))
  _ = expand(stored, 1, limit) catch e { return "{e}" }
  "none"
}

test "an endless loop is refused" {
  expect refusal([program(1, [wait(), :repeat_forever(1)])])
    == "endless loop: program 1, segment 2 repeats forever"
  expect refusal([program(1, [:link(1)])])
    == "endless loop: program 1, segment 1 links back to program 1"
  expect refusal([program(1, [:link(2)]), program(2, [:link(3)]), program(3, [wait(), :link(2)])])
    == "endless loop: program 3, segment 2 links back to program 2"
}

test "a loop that's never reached isn't refused" {
  first = program(1, [:link(2), :repeat_forever(1), :link(1)])
  expect refusal([first, program(2, []), program(3, [:link(3)])]) == "none"
}

test "a missing program or setting is refused" {
  expect refusal([program(2, [])]) == "there's no program 1"
  expect refusal([program(1, [:link(2)])])
    == "program 1, segment 1 links to program 2, which isn't in the file"
  expect refusal([program(1, [hold(1), heat(9)])])
    == "program 1, segment 2 inherits a rate, but none has been set"
  expect refusal([program(1, [heat(9, 9), hold()])])
    == "program 1, segment 2 inherits a hold time, but none has been set"
}

test "a firing can reach the limit on steps, but not pass it" {
  programs = [program(1, [wait(), wait(), :repeat(1, 2), wait()])]
  expect refusal(programs, 7) == "none"
  expect refusal(programs, 6) == "program 1, segment 4 takes the firing past 6 steps"
  expect refusal(programs, 5) == "program 1, segment 3 takes the firing past 5 steps"
}

fn kind_of(fault: Fault) -> OldRefusal {
  match fault {
    :refused(:no_program(_) | :broken_link(_, _)) => :no_program
    :refused(:endless_link(_, _) | :endless_repeat(_)) => :endless
    :refused(:no_rate(_) | :no_hold_time(_)) => :unset
    :refused(:too_long(_, _)) | :too_long => :too_long
  }
}

// The old reader names a firing's first fault, and the new one goes by this order (see NOTES.md).
table rank(kind: OldRefusal) -> Int {
  :damaged                => 0
  :no_program or :endless => 1
  :too_long               => 2
  :unset                  => 3
}

fn fault_of(programs: [ValidProgram], first: ProgramNumber, limit: StepLimit) -> Fault? {
  _ = expand(programs, first, limit) catch e {
    return if e is :too_long(_, _) { Fault.too_long } else { Fault.refused(e) }
  }

  none
}

// Expects both readers to give the model's steps, or its reason for refusing them. Returns how many
// steps there were, or none if they were refused.
fn expect_agreement(file: [u8], first: ProgramNumber, limit: StepLimit = 500) -> Size? {
  stored = packed.unpack(file) catch _ {
    expect OldReader.expand(file, first, limit) fails OldRefusal.damaged
    return none
  }

  walked = controller.walk(stored.map(each => program(each.number, each.segments)), first, limit)
  if walked.faults.first() is some(first_fault) {
    expect fault_of(stored, first, limit) == walked.faults.min_by(fault => rank(kind_of(fault)))
    expect old_refusal(file, first, limit) == kind_of(first_fault)
    return none
  }

  expect expand(stored, first, limit) == walked.steps
  expect OldReader.expand(file, first, limit) == walked.steps
  walked.steps.size
}

fn old_refusal(file: [u8], first: ProgramNumber, limit: StepLimit) -> OldRefusal? {
  _ = OldReader.expand(file, first, limit) catch e { return e }
  none
}

test "each reader names one of a firing's several faults" {
  body = [hold(), :repeat(1, 9)]
  expect refusal([program(1, body + [:link(1)])], 5).starts_with("endless loop")
  expect refusal([program(1, body)], 5).ends_with("past 5 steps")
  expect old_refusal(OldWriter.pack([program(1, body + [:link(1)])]), 1, 5) == :unset
}

type Few = Int where 1 <= it <= 3

// Generated segments would mostly be refused, for a link to nowhere or too many steps. These
// aren't.
type Likely = run(Instruction) | repeat(back: Few, times: Few)
type Body = List<Likely> where it.size <= 10

fn segments_of(body: Body) -> List<Segment> {
  var segments = List<Segment>()
  for at, likely in body {
    segments.push(match likely {
      :run(instruction) => :run(instruction)
      :repeat(back, times) => :repeat(max(at + 1 - back, 1), times)
    })
  }

  writable(segments)
}

test "the readers agree on linked programs with repeats" (first: Body, second: Body) {
  file = OldWriter.pack([
    program(3, segments_of(second)),
    program(1, [heat(50, 7), hold(3), :link(2)]),
    program(2, segments_of(first) + [:link(3)]),
  ])
  _ = expect_agreement(file, each(1, 2, 3))
}

type Exit = end | link(Few) | link_to_nowhere | repeat_forever
data Draft { body: Body, exit: Exit, after_exit: Instruction }
type SmallLimit = Int where 0 <= it <= 60

fn program_of(number: ProgramNumber, draft: Draft) -> Program {
  exit: List<Segment> = match draft.exit {
    :end => []
    :link(to) => [:link(to)]
    :link_to_nowhere => [:link(9)]
    :repeat_forever => [:repeat_forever(1)]
  }

  program(number, writable(segments_of(draft.body) + exit + [:run(draft.after_exit)]))
}

test "the readers agree however programs link" (a: Draft, b: Draft, c: Draft, limit: SmallLimit) {
  primer = program(4, [heat(50, 7), hold(3), :link(1)])
  file = OldWriter.pack([program_of(2, b), primer, program_of(1, a), program_of(3, c)])
  for first in 1..=5 { _ = expect_agreement(file, first, limit) }
}

test "the readers agree on the longest chain of links, and the longest circle" {
  chain = List.filled_by(254, at => program(at + 1, [wait(), :link(at + 2)]))
  expect expect_agreement(OldWriter.pack(chain + [program(255, [wait()])]), 1) == 255
  expect expect_agreement(OldWriter.pack(chain + [program(255, [:link(1)])]), 1) is none
}

test "the readers agree on any segments" (first: List<Segment>, second: List<Segment>) {
  file = OldWriter.pack([program(1, writable(first)), program(2, writable(second))])
  _ = expect_agreement(file, 1)
}

test "the readers agree on every short program of these segments" {
  choices: List<Segment> = [
    heat(100),
    heat(200, 9),
    gas(:argon),
    :repeat(1, 1),
    :repeat(2, 2),
    :repeat(3, 1),
    :link(2),
  ]

  var accepted = 0
  for code in 0..7.pow(4) {
    segments = [heat(50, 5)] + List.filled_by(4, at => choices[code / 7.pow(at) % 7])
    file = OldWriter.pack([program(1, writable(segments)), program(2, [heat(30)])])
    if expect_agreement(file, 1) is not none { accepted += 1 }
  }

  expect accepted == 7.pow(4)
}

test "the readers agree when any byte is changed, or the file is cut, behind a good checksum" {
  file = OldWriter.pack([
    program(1, [heat(600, 100), hold(5), gas(:hydrogen), :repeat(2, 2), :link(2)]),
    program(2, [heat(20), hold(), wait()]),
  ])
  contents = file[..file.size - 2]
  expect expect_agreement(file, 1) == 10
  for at in 0..contents.size {
    _ = expect_agreement(sealed(contents[..at]), 1)
    for byte in 0..=255 {
      var changed = copy contents
      changed[at] = u8(byte)
      _ = expect_agreement(sealed(changed), 1)
    }
  }
}
