// These fix what the old reader does, by cases that were worked out by hand.
import ./fixtures { gas, heat, hold, program, wait }
import ./old_writer { OldWriter }
import ./programs { Program, Segment }
import ./steps { Action, Place }

fn expanded(programs: [Program], limit: StepLimit = 100) -> List<Step> {
  OldReader.expand(OldWriter.pack(programs), 1, limit)
}

fn order_of(segments: List<Segment>) -> List<Int> {
  expanded([program(1, segments)]).map(step => Int(step.place.segment))
}

test "settings are inherited across a link, which doesn't come back" {
  first = program(1, [hold(5), heat(600, 100), gas(:argon), :link(2), heat(9, 9)])
  steps = expanded([program(2, [heat(900), hold(), wait()]), first])
  expect steps.map(step => (step.action, Int(step.temperature), step.gas)) == [
    (:hold(5), 20, :air),
    (:ramp(100), 600, :air),
    (:switch_gas, 600, :argon),
    (:ramp(100), 900, :argon),
    (:hold(5), 900, :argon),
    (:wait(:operator), 900, :argon),
  ]
  expect steps[3].place == Place { program: 2, segment: 1 }
}

test "a repeat's second pass inherits from the end of its first" {
  steps = expanded([program(1, [heat(100, 50), heat(200), heat(100, 70), :repeat(2, 1)])])
  rates: List<Action> = [:ramp(50), :ramp(50), :ramp(70), :ramp(70), :ramp(70)]
  expect steps.map(step => step.action) == rates
}

test "repeats can nest and overlap" {
  expect order_of([hold(1), hold(), :repeat(2, 2), :repeat(1, 1)]) == [1, 2, 2, 2, 1, 2, 2, 2]
  expect order_of([hold(1), hold(), :repeat(1, 1), hold(), :repeat(2, 1)])
    == [1, 2, 1, 2, 4, 2, 1, 2, 4]
}

test "the old reader refuses a missing program, an unset setting and an endless loop" {
  expect expanded([program(2, [])]) fails OldRefusal.no_program
  expect expanded([program(1, [:link(2)])]) fails OldRefusal.no_program
  expect expanded([program(1, [each(heat(100), hold())])]) fails OldRefusal.unset
  expect expanded([program(1, [wait(), :repeat_forever(1)])]) fails OldRefusal.endless
  expect expanded([program(1, [:link(2)]), program(2, [:link(1)])]) fails OldRefusal.endless
}

test "the table of steps can be filled, but not overrun" {
  programs = [program(1, [wait(), :repeat(1, 4)])]
  expect expanded(programs, 5).size == 5
  expect expanded(programs, each(0, 4)) fails OldRefusal.too_long
}

test "a file with a changed byte, or that's cut short, is refused" {
  file = OldWriter.pack([program(1, [heat(600, 100), hold(5)])])
  for at in 0..file.size {
    var changed = copy file
    changed[at] ^= 1
    expect OldReader.expand(changed, 1, 100) fails OldRefusal.damaged
    expect OldReader.expand(file[..at], 1, 100) fails OldRefusal.damaged
  }
}
