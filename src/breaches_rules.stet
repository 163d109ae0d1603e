// What it means for a firing to be within limits, for the claims. Nothing here calls the code that
// finds breaches, so that one slip can't change both.
part of breaches

// Whether the stage goes between `degree` and the one above it, in the band, faster than it allows.
spec fn rushes_through(stage: Stage, band: Band, degree: Int) -> Bool {
  :ramp(rate) = stage.step.action else return false
  heats = stage.from <= degree < stage.step.temperature
  cools = stage.step.temperature <= degree < stage.from
  band.from <= degree < band.to
    and ((heats and band.max_heating is some(fastest_up) and rate > fastest_up)
      or (cools and band.max_cooling is some(fastest_down) and rate > fastest_down))
}

// `halves` is a temperature in half degrees, as it is for `reaches`.
spec fn is_covered(bands: [Band], halves: Int) -> Bool {
  any band in bands { 2 * band.from <= halves <= 2 * band.to }
}

// Whether this temperature has limits, and all of them allow the gas.
spec fn is_allowed_at(bands: [Band], halves: Int, gas: Gas) -> Bool {
  is_covered(bands, halves) and every band in bands {
    if 2 * band.from <= halves <= 2 * band.to and band.gases is some(allowed) { allowed.has(gas) }
  }
}

// Whether the stage's gas is allowed just below the temperature that it ends at, or just above.
spec fn ends_in_allowed_gas(stage: Stage, bands: [Band]) -> Bool {
  is_allowed_at(bands, 2 * stage.step.temperature - 1, stage.step.gas)
    or is_allowed_at(bands, 2 * stage.step.temperature + 1, stage.step.gas)
}

spec fn stays_in(stage: Stage, band: Band) -> Bool {
  stage.step.action is :hold(_) | :wait(_) and any halves: Int {
    reaches(stage, halves) and 2 * band.from <= halves <= 2 * band.to
  }
}

spec fn enters(stage: Stage, band: Band) -> Bool {
  stays_in(stage, band) or any halves: Int {
    reaches(stage, halves) and 2 * band.from < halves < 2 * band.to
  }
}

// Whether the band forbids the gas that the stage has in it. A stage that doesn't move, and only
// touches the band's edge, is let off if the gas is allowed on the other side.
spec fn breaks_gases(stage: Stage, band: Band, bands: [Band]) -> Bool {
  touches = stage.from == stage.step.temperature and band.from <= stage.from <= band.to
  band.gases is some(allowed)
    and not allowed.has(stage.step.gas)
    and (enters(stage, band) or (touches and not ends_in_allowed_gas(stage, bands)))
}

// The seconds that count toward the band's time limit. A ramp's are rounded up.
spec fn time_in(stage: Stage, band: Band) -> Int {
  claim result >= 0

  match stage.step.action {
    :ramp(rate) => (degrees_in(stage, band) * 3600 + rate - 1) / rate
    :hold(minutes) => if stays_in(stage, band) { minutes * 60 } else { 0 }
    :switch_gas | :wait(_) => 0
  }
}

// Whether these stages, all told, spend longer in the band than it allows.
spec fn overruns(stages: [Stage], band: Band) -> Bool {
  band.max_minutes is some(limit) and stages.sum(stage => time_in(stage, band)) > limit * 60
}

// Whether the firing is over with the load above 20 °C, and in the band or on its edge.
spec fn is_left_hot_in(stages: [Stage], band: Band) -> Bool {
  stages.last() is some(stage)
    and stage.step.temperature > 20
    and band.from <= stage.step.temperature <= band.to
}

// Whether this is the last stage, and it leaves the load hot in a band that has a time limit.
spec fn ends_hot_at(stages: [Stage], at: Int, band: Band) -> Bool {
  at == stages.size - 1 and is_left_hot_in(stages, band) and band.max_minutes is not none
}

// Whether the stage at this position breaks one of the band's limits in this way.
spec fn has_fault(stages: [Stage], at: Int, band: Band, bands: [Band], fault: Fault) -> Bool {
  stage = stages.get(at) else return false
  match fault {
    :too_fast => any degree: Int { rushes_through(stage, band, degree) }
    :wrong_gas => breaks_gases(stage, band, bands)
    :overrun => overruns(stages[..at + 1], band) and not overruns(stages[..at], band)
    :open_wait =>
      stage.step.action is :wait(_) and stays_in(stage, band) and band.max_minutes is not none
  }
}

spec fn stays_covered(stage: Stage, bands: [Band]) -> Bool {
  every halves: Int {
    if reaches(stage, halves) { is_covered(bands, halves) }
  }
}

// Whether the stage is slow enough for the band, in a gas that it allows, and of a fixed length if
// the band's time is limited.
spec fn suits(stage: Stage, band: Band, bands: [Band]) -> Bool {
  (every degree: Int { not rushes_through(stage, band, degree) })
    and not breaks_gases(stage, band, bands)
    and (if stage.step.action is :wait(_) and stays_in(stage, band) { band.max_minutes is none })
}

// What it means for a firing to be within limits.
pub spec fn keeps_limits(stages: [Stage], bands: [Band]) -> Bool {
  (every stage in stages {
    stays_covered(stage, bands) and every band in bands { suits(stage, band, bands) }
  })
    and every band in bands {
      not overruns(stages, band) and (if is_left_hot_in(stages, band) { band.max_minutes is none })
    }
    and every band in bands { soaks.is_given(stages, band) }
}
