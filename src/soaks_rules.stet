// What a soak is, for the claims. Nothing here calls the code that measures one, so that one slip
// can't change both.
part of soaks

spec fn has_allowed_gas(stage: Stage, band: Band) -> Bool {
  if band.gases is some(allowed) { allowed.has(stage.step.gas) }
}

// Whether the stage leaves the load in the band, and in a gas that the band allows.
spec fn ends_soaking(stage: Stage, band: Band) -> Bool {
  band.from <= stage.step.temperature <= band.to and has_allowed_gas(stage, band)
}

spec fn waits_in(stage: Stage, band: Band) -> Bool {
  stage.step.action is :wait(_) and ends_soaking(stage, band)
}

// The seconds that the stage adds to a soak.
spec fn soak_time(stage: Stage, band: Band) -> Int {
  claim result >= 0

  if not has_allowed_gas(stage, band) { return 0 }
  match stage.step.action {
    :ramp(rate) => degrees_in(stage, band) * 3600 / rate
    :hold(minutes) => if ends_soaking(stage, band) { minutes * 60 } else { 0 }
    :switch_gas | :wait(_) => 0
  }
}

// The seconds that the stages before `end` add, to whichever soaks.
spec fn time_before(stages: [Stage], end: Int, band: Band) -> Int {
  require 0 <= end <= stages.size

  stages[..end].sum(stage => soak_time(stage, band))
}

spec fn time_between(stages: [Stage], first: Int, end: Int, band: Band) -> Int {
  require 0 <= first <= end <= stages.size

  time_before(stages, end, band) - time_before(stages, first, band)
}

// Whether no stage before `end` starts above the temperature that the soak has to come before.
spec fn is_in_time(stages: [Stage], end: Int, need: SoakNeed) -> Bool {
  require 0 <= end <= stages.size

  every at in 0..end {
    if need.before is some(ceiling) { stages[at].from <= ceiling }
  }
}

// Whether the stages in `first..end` all count, and nothing ends a soak between any two of them.
spec fn is_stretch(stages: [Stage], first: Int, end: Int, band: Band, need: SoakNeed) -> Bool {
  0 <= first < end <= stages.size
    and is_in_time(stages, end, need)
    and every at in first..end - 1 { ends_soaking(stages[at], band) }
}

spec fn can_begin_soak(stage: Stage, band: Band) -> Bool {
  soak_time(stage, band) > 0 or waits_in(stage, band)
}

// Whether the firing has this soak, in the stages before `end`.
spec fn is_soak(stages: [Stage], soak: Soak, end: Int, band: Band, need: SoakNeed) -> Bool {
  is_stretch(stages, soak.first, end, band, need)
    and can_begin_soak(stages[soak.first], band)
    and soak.seconds == time_between(stages, soak.first, end, band)
}

// Whether this stretch should be shown rather than `shown`, since it's longer, or is a soak that's
// as long and earlier.
spec fn beats(stages: [Stage], first: Int, end: Int, band: Band, shown: Soak?) -> Bool {
  require 0 <= first < end <= stages.size

  seconds = time_between(stages, first, end, band)
  soak = shown else return seconds > 0 or can_begin_soak(stages[first], band)
  seconds > soak.seconds
    or (seconds == soak.seconds and first < soak.first and can_begin_soak(stages[first], band))
}

// What it means for a firing to give a band the soak that it needs, with no help from any wait.
pub spec fn is_given(stages: [Stage], band: Band) -> Bool {
  need = band.soak else return true
  any first: Int {
    any end: Int {
      is_stretch(stages, first, end, band, need)
        and time_between(stages, first, end, band) >= need.minutes * 60
    }
  }
}

// The whole length of the stages that get to the band at all, in any gas.
spec fn time_reaching(stages: [Stage], band: Band) -> Int {
  stages.sum(stage => if stage.highest() >= band.from and stage.lowest() <= band.to {
    Int(stage.seconds())
  } else {
    0
  })
}

// This is the harm itself, so it doesn't rely on what ends a soak or on how its time is counted.
pub spec fn is_underfired(stages: [Stage], band: Band) -> Bool {
  band.soak is some(need) and time_reaching(stages, band) < need.minutes * 60
}
