// When each step of a firing happens, and which temperatures it covers.
import ./programs { Celsius, Rate }
import ./steps { Step, max_steps, room_temperature }

// The time since the firing began. After a wait it's only a minimum, which counts the wait as 0.
pub data Elapsed { seconds: Size, is_minimum: Bool }

pub Elapsed is Shown {
  fn text(self) -> Text {
    if @is_minimum { ">={clock(@seconds)}" } else { clock(@seconds) }
  }
}

// As hours, minutes and seconds, such as 26:05:00.
pub fn clock(seconds: Size) -> Text {
  claim not result.has('>')

  "{seconds / 3600}:{(seconds / 60 % 60).zero_pad(2)}:{(seconds % 60).zero_pad(2)}"
}

// A step, with the time and the temperature that it starts from.
pub data Stage { step: Step, start: Elapsed, from: Celsius }

pub fn Stage.lowest(self) -> Celsius { min(@from, @step.temperature) }
pub fn Stage.highest(self) -> Celsius { max(@from, @step.temperature) }

pub type StageSeconds = Int where 0 <= it <= 65_535 * 3600

// This rounds up to a whole second, so that a ramp is never faster than its rate.
pub fn ramp_seconds(degrees: Celsius, rate: Rate) -> StageSeconds {
  claim result * rate >= degrees * 3600 and (result - 1) * rate < degrees * 3600

  (degrees * 3600).ceil_div(rate)
}

// Whether this is the stage's length. A ramp's is the first whole second by which its rate has
// covered its degrees.
pub spec fn lasts(stage: Stage, seconds: Int) -> Bool {
  degrees = (stage.step.temperature - stage.from).abs()
  match stage.step.action {
    :ramp(rate) => (seconds - 1) * rate < degrees * 3600 <= seconds * rate
    :hold(minutes) => seconds == minutes * 60
    :switch_gas | :wait(_) => seconds == 0
  }
}

// The least time that the stage takes, which is exact unless it's a wait.
pub fn Stage.seconds(self) -> StageSeconds {
  claim lasts(self, result)

  match @step.action {
    :ramp(rate) => ramp_seconds(@highest() - @lowest(), rate)
    :hold(minutes) => minutes * 60
    :switch_gas | :wait(_) => 0
  }
}

// The temperature that the firing leaves the load at, if that's above the room's.
pub fn hot_end(stages: [Stage]) -> Celsius? {
  temperature = (try stages.last()).step.temperature
  if temperature > room_temperature { temperature } else { none }
}

pub data Timeline { stages: List<Stage>, finish: Elapsed } where stages.size <= max_steps

pub fn plan(steps: [Step]) -> Timeline {
  require steps.size <= max_steps

  // Each step has a stage, which starts from the temperature that the last one left.
  claim result.stages.size == steps.size
  claim every at, stage in result.stages {
    stage.step == steps[at]
      and stage.from == if at == 0 { room_temperature } else { steps[at - 1].temperature }
  }

  // A time is a minimum exactly when a wait comes before it.
  claim result.finish.is_minimum == steps.any(step => step.action is :wait(_))
  claim every at, stage in result.stages {
    stage.start.is_minimum == steps[..at].any(step => step.action is :wait(_))
  }

  // A stage starts as soon as all those before it have run, and the finish comes after the last.
  claim every at, stage in result.stages {
    stage.start.seconds == result.stages[..at].sum(earlier => Int(earlier.seconds()))
  }

  claim result.finish.seconds == result.stages.sum(stage => Int(stage.seconds()))

  // Nobody is told that the firing is over while a step is still running.
  claim every stage in result.stages {
    stage.start.seconds + stage.seconds() <= result.finish.seconds
  }

  var stages = List<Stage>(), now = Elapsed { seconds: 0, is_minimum: false }
  var temperature: Celsius = room_temperature
  for step in steps {
    stage = Stage { step, start: now, from: temperature }
    now.seconds += stage.seconds()
    if step.action is :wait(_) { now.is_minimum = true }
    temperature = step.temperature
    stages.push(stage)
  }

  Timeline { stages, finish: now }
}
