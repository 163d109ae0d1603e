// Reads a firing with both the new reader and the old one, and accepts it only if they agree.
import ./expander
import ./old_reader { OldReader, OldRefusal }
import ./packed
import ./programs { ProgramNumber }
import ./steps { Step, max_steps }

pub data Firing { number: ProgramNumber, name: Text, steps: List<Step> }

// Both readers refused the firing. This is the new one's reason.
pub data Refused { reason: Text }

pub type Mismatch =
  | only_new_refuses(reason: Text)
  | only_old_refuses(OldRefusal)
  | at_step(at: Size, new_step: Step?, old_step: Step?)

Mismatch is Shown {
  fn text(self) -> Text {
    match self {
      :only_new_refuses(reason) => "only the new one refuses the firing: {reason}"
      :only_old_refuses(refusal) => "only the old one refuses the firing: {refusal.name}"
      :at_step(at, new_step, old_step) =>
        "step {at + 1} is {describe(new_step)} in the new one, and {describe(old_step)} in the old"
    }
  }
}

fn describe(step: Step?) -> Text {
  found = step else return "missing"
  "({found.place}: {found.action.words()}, {found.temperature} °C, {found.gas.name})"
}

pub fn read(file: [u8], first: ProgramNumber) -> Firing {
  // The steps are those that the old reader gave for this file and program.
  claim if succeeds {
    any OldReader.expand(given, number, _) returned theirs {
      given == file and number == first and theirs == result.steps
    }
  }

  // They're also the steps that the file's programs stand for.
  claim if succeeds {
    packed.unpack(file) returns stored
      and expander.are_steps_of(stored, first, result.steps)
      and expander.can_run(stored, first, 1_000_000)
  }

  // A firing is only called refused if its file is damaged or it can't run.
  claim if fails Refused and packed.unpack(file) returns stored {
    not expander.can_run(stored, first, 1_000_000)
  }

  firing = read_with_new_reader(file, first) catch e {
    _ = OldReader.expand(file, first, max_steps) catch _ { fail Refused { reason: "{e}" } }
    fail Mismatch.only_new_refuses("{e}")
  }

  old_steps = OldReader.expand(file, first, max_steps) catch e { fail Mismatch.only_old_refuses(e) }
  if first_difference(firing.steps, old_steps) is some(at) {
    fail Mismatch.at_step(at, firing.steps.get(at), old_steps.get(at))
  }

  firing
}

fn read_with_new_reader(file: [u8], first: ProgramNumber) -> Firing {
  programs = packed.unpack(file)
  steps = expander.expand(programs, first, max_steps)
  program = programs.first_where(each => each.number == first) else panic("it has been expanded")
  Firing { number: first, name: program.name, steps }
}

fn first_difference(ours: [Step], theirs: [Step]) -> Size? {
  claim (result is none) == (ours == theirs)

  shared_size = min(ours.size, theirs.size)
  for at in 0..shared_size {
    if ours[at] != theirs[at] { return at }
  }

  if ours.size == theirs.size { none } else { shared_size }
}
