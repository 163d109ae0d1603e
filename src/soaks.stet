// Finds the longest unbroken stretch that a firing is sure to spend in a band.
import ./materials { Band, SoakNeed }
import ./timeline { Stage, StageSeconds }

// `first` is the position of the first stage that adds time to the soak or waits in it.
pub data Soak { first: Size, seconds: Size }

// `has_wait` is about all of the band's soaks that count, and not just the longest.
pub data Soaks { longest: Soak?, has_wait: Bool }

// A wait may turn out to take no time, so it never makes up for a soak that's too short.
pub fn is_met(stages: [Stage], band: Band) -> Bool {
  need = band.soak else return true
  measure(stages, band, need).longest is some(soak) and soak.seconds / 60 >= need.minutes
}

pub fn measure(stages: [Stage], band: Band, need: SoakNeed) -> Soaks {
  var longest: Soak? = none, current: Soak? = none, has_wait = false
  for at, stage in stages {
    // The ramp that passes this temperature still counts, since it leaves the band on its way
    // there.
    if need.before is some(ceiling) and stage.from > ceiling { break }

    stays = band.from <= stage.step.temperature <= band.to and band.allows(stage.step.gas)
    waits = stays and stage.step.action is :wait(_)
    seconds = sure_seconds(stage, band)
    if seconds > 0 or waits {
      var soak = current else Soak { first: at, seconds: 0 }
      soak.seconds += seconds
      current = soak
      if not (longest is some(best) and best.seconds >= soak.seconds) { longest = soak }
    }

    if waits { has_wait = true }
    if not stays { current = none }
  }

  Soaks { longest, has_wait }
}

// Unlike its time toward a limit, a ramp's time toward a soak is rounded down.
fn sure_seconds(stage: Stage, band: Band) -> StageSeconds {
  degrees = min(stage.highest(), band.to) - max(stage.lowest(), band.from)
  if degrees < 0 or not band.allows(stage.step.gas) { return 0 }
  :ramp(rate) = stage.step.action else return stage.seconds()
  degrees * 3600 / rate
}
