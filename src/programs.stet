// Firing programs as they're stored, before anything is unfolded. legacy/fprog.h has the format,
// which is where these ranges come from.

pub type ProgramNumber = Int where 1 <= it <= 255
pub type SegmentNumber = Int where 1 <= it <= 255
pub type Celsius = Int where 0 <= it <= 65_535
pub type Rate = Int where 1 <= it <= 65_535  // in °C an hour, whether heating or cooling
pub type Minutes = Int where 0 <= it <= 65_535
pub type Times = Int where 1 <= it <= 255

// The position of a gas or an event here is its code in the file.
pub type Gas = air | nitrogen | argon | oxygen | hydrogen
pub type Event = operator | load

pub fn gas_names(gases: [Gas]) -> Text { gases.map(gas => gas.name).join(", ") }

// A segment that makes the furnace do something. A rate or a hold time that's none is inherited
// from the last segment that ran and had one.
pub type Instruction =
  | heat(target: Celsius, rate: Rate?)
  | hold(minutes: Minutes?)
  | switch_gas(Gas)
  | wait(Event)

pub type Segment =
  | run(Instruction)
  | repeat(first: SegmentNumber, times: Times)  // `times` doesn't count the first pass.
  | repeat_forever(first: SegmentNumber)
  | link(ProgramNumber)

pub data Program { number: ProgramNumber, name: Text, segments: List<Segment> }

// A repeat can only go back to an earlier segment. `at` counts from 0, and `first` from 1.
pub fn Segment.can_stand_at(self, at: Int) -> Bool {
  match self {
    :repeat(first, _) | :repeat_forever(first) => first <= at
    :run(_) | :link(_) => true
  }
}

pub type ValidProgram = Program
  where it.segments.size <= 255 and every at, segment in it.segments { segment.can_stand_at(at) }
