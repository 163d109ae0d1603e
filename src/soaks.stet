// Finds the longest unbroken stretch that a firing is sure to spend in a band.
part soaks_rules

import ./bands { Band, SoakNeed }
import ./overlaps { degrees_in, degrees_overlap }
import ./steps { max_steps }
import ./timeline { Stage, StageSeconds }

// `first` is the position of the first stage that adds time to the soak or waits in it.
pub data Soak { first: Size, seconds: Size }

// `has_wait` is about all of the band's soaks that count, and not just the longest.
pub data Soaks { longest: Soak?, has_wait: Bool }

// A wait may turn out to take no time, so it never makes up for a soak that's too short.
pub fn is_met(stages: [Stage], band: Band) -> Bool {
  require stages.size <= max_steps
  claim result == is_given(stages, band)
  claim if result { not is_underfired(stages, band) }

  need = band.soak else return true
  measure(stages, band, need).longest is some(soak) and soak.seconds / 60 >= need.minutes
}

pub fn measure(stages: [Stage], band: Band, need: SoakNeed) -> Soaks {
  require stages.size <= max_steps

  // The load does get the soak that's found, and none that's longer, or as long and earlier.
  claim if result.longest is some(soak) {
    any end: Int { is_soak(stages, soak, end, band, need) }
  }

  claim every first: Int {
    every end: Int {
      if is_stretch(stages, first, end, band, need) {
        not beats(stages, first, end, band, result.longest)
      }
    }
  }

  claim result.has_wait == any at in 0..stages.size {
    waits_in(stages[at], band) and is_in_time(stages, at + 1, need)
  }

  // No soak is longer than the stages that reach the band take, even if every wait is over at once.
  claim if result.longest is some(soak) { soak.seconds <= time_reaching(stages, band) }

  var longest: Soak? = none, current: Soak? = none, has_wait = false
  spec var longest_end = 0
  for at, stage in stages {
    invariant is_in_time(stages, at, need)
    invariant has_wait == any earlier in 0..at { waits_in(stages[earlier], band) }
    invariant if longest is some(soak) {
      longest_end <= at and is_soak(stages, soak, longest_end, band, need)
    }

    invariant if current is some(soak) {
      is_soak(stages, soak, at, band, need)
        and ends_soaking(stages[at - 1], band)
        and longest is some(best)
        and best.first <= soak.first
    }

    // This is why the seconds can't overflow.
    invariant (current?.seconds else 0) <= at * 65_535 * 3600

    invariant (current?.seconds else 0) <= time_reaching(stages[..at], band)

    // Nothing that's still going beats `current`, and nothing so far beats `longest`.
    invariant every first in 0..at {
      if is_stretch(stages, first, at, band, need) and ends_soaking(stages[at - 1], band) {
        not beats(stages, first, at, band, current)
      }
    }

    invariant every first: Int {
      every end: Int {
        if end <= at and is_stretch(stages, first, end, band, need) {
          not beats(stages, first, end, band, longest)
        }
      }
    }

    // The ramp that passes this temperature still counts, since it leaves the band on its way
    // there.
    if need.before is some(ceiling) and stage.from > ceiling { break }

    stays = ends_in(stage, band) and band.allows(stage.step.gas)
    waits = stays and stage.step.action is :wait(_)
    seconds = sure_seconds(stage, band)
    if seconds > 0 or waits {
      var soak = current else Soak { first: at, seconds: 0 }
      soak.seconds += seconds
      current = soak
      if not (longest is some(best) and best.seconds >= soak.seconds) {
        longest = soak
        spec longest_end = at + 1
      }
    }

    if waits { has_wait = true }
    if not stays { current = none }
  }

  Soaks { longest, has_wait }
}

// Unlike its time toward a limit, a ramp's time toward a soak is rounded down.
fn sure_seconds(stage: Stage, band: Band) -> StageSeconds {
  claim result == soak_time(stage, band)

  // No stage is credited with longer than it runs, or a ramp with longer than it's in the band.
  claim result <= stage.seconds()
  claim if stage.step.action is :ramp(speed) { result * speed <= degrees_in(stage, band) * 3600 }

  proof degrees_overlap(stage, band.from, band.to)
  if not band.allows(stage.step.gas) { return 0 }
  :ramp(rate) = stage.step.action else return if ends_in(stage, band) { stage.seconds() } else { 0 }
  degrees = min(stage.highest(), band.to) - max(stage.lowest(), band.from)
  if degrees > 0 { degrees * 3600 / rate } else { 0 }
}

fn ends_in(stage: Stage, band: Band) -> Bool { band.from <= stage.step.temperature <= band.to }
