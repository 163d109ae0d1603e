import ./fixtures { file_of, heat, hold, steps_of }
import ./programs { Segment }
import ./steps { Place }

fn complaint(segments: List<Segment>) -> Text {
  file = file_of(segments)
  _ = read(file, 1) catch Mismatch(e) { return "{e}" }
  "none"
}

test "a firing that both readers agree on is accepted" {
  segments = [heat(600, 100), hold(5)]
  expect read(file_of(segments), 1) == Firing { number: 1, name: "P1", steps: steps_of(segments) }
}

test "a firing that both readers refuse has the new one's reason" {
  expect read(file_of([:link(1)]), 1) fails Refused {
    reason: "endless loop: program 1, segment 1 links back to program 1",
  }

  expect read("junk", 1) fails Refused { reason: "byte 0: it isn't a file of furnace programs" }
}

// From here on, `answer_next` stands in for an old reader that's wrong.
test "a difference in any of a step's values is found" {
  segments = [heat(600, 100), hold(5)]
  var old_steps = steps_of(segments)
  step = old_steps[1]
  old_steps[1] = each(
    Step { ..step, place: Place { program: 2, segment: 2 } },
    Step { ..step, place: Place { program: 1, segment: 3 } },
    Step { ..step, action: :hold(6) },
    Step { ..step, temperature: 601 },
    Step { ..step, gas: :argon },
  )
  OldReader.expand.answer_next(old_steps)
  expect complaint(segments).starts_with("step 2 is (program 1, segment 2: hold for 5 min, 600 °C")
}

test "steps that are missing, extra or out of order are found" {
  segments = [heat(600, 100), hold(5)]
  OldReader.expand.answer_next(steps_of([heat(600, 100)]))
  expect complaint(segments).ends_with("in the new one, and missing in the old")
  OldReader.expand.answer_next(steps_of(segments + [hold()]))
  expect complaint(segments).starts_with("step 3 is missing in the new one")
  OldReader.expand.answer_next(steps_of(segments).reversed())
  expect complaint(segments).starts_with("step 1 is")
}

test "a firing that only the new reader refuses is a mismatch" {
  OldReader.expand.answer_next([])
  expect complaint([:link(1)]).starts_with("only the new one refuses the firing: endless loop")
}

type RefusingReader {}

RefusingReader is OldReader {
  fn expand(self, _file: [u8], _first: ProgramNumber, _limit: steps.StepLimit) -> List<Step> {
    fail OldRefusal.unset
  }
}

test "a firing that only the old reader refuses is a mismatch" with OldReader = RefusingReader {} {
  expect complaint([hold(5)]) == "only the old one refuses the firing: unset"
}
