// A firing's steps, with the repeats and links unfolded and every setting filled in. Both the old
// reader and the new one give these.
import ./programs { Celsius, Event, Gas, Minutes, ProgramNumber, Rate, SegmentNumber }

// A few nested repeats can unfold into more steps than could ever be printed (see README.md).
pub const max_steps = 1_000_000

pub type StepLimit = Int where 0 <= it <= max_steps

// Where every firing starts. One that ends above it ends hot.
pub const room_temperature = 20

pub data Place { program: ProgramNumber, segment: SegmentNumber }

pub Place is Shown {
  fn text(self) -> Text { "program {@program}, segment {@segment}" }
}

pub type Action = ramp(Rate) | hold(Minutes) | switch_gas | wait(Event)

pub fn Action.words(self) -> Text {
  claim not result.has('>')  // In a timeline's row, that marks a minimum.

  match self {
    :ramp(rate) => "ramp at {rate} °C/h"
    :hold(minutes) => "hold for {minutes} min"
    :switch_gas => "switch gas"
    :wait(event) => "wait for the {event.name}"
  }
}

// `temperature` and `gas` are as the step leaves them.
pub data Step { place: Place, action: Action, temperature: Celsius, gas: Gas }
