// Checks a planned firing against a material's bands.
part breaches_lemmas, breaches_rules

import ./bands { Band, Limit }
import ./overlaps { degrees_in, degrees_overlap, reaches }
import ./programs { Celsius, Gas }
import ./soaks
import ./steps { max_steps }
import ./timeline { Stage, StageSeconds, ramp_seconds }

// A way in which a stage breaks one of a band's limits while it runs.
pub type Fault =
  | too_fast
  | wrong_gas
  | overrun    // This is the stage that takes the firing's time in the band past its limit.
  | open_wait  // The band has a time limit, which a wait may run past.

pub data Span { from: Celsius, to: Celsius }

// `stage` and `band` are positions in the lists that were checked.
pub type Breach =
  | in_band(stage: Size, band: Size, Fault)
  | uncovered(stage: Size, Span)
  | ends_hot(stage: Size, band: Size)  // The last stage leaves the load hot, with a time limit.
  | no_soak(band: Size)

// Returns every breach, in the order of the stages, then those for ending hot, and then for soaks.
pub fn find(stages: [Stage], bands: [Band]) -> List<Breach> {
  require stages.size <= max_steps

  // A stage is reported for a band exactly when it breaks that band's limit.
  claim every at in 0..stages.size {
    every index, band in bands {
      every fault: Fault {
        result.has(:in_band(at, index, fault)) == has_fault(stages, at, band, bands, fault)
      }
    }
  }

  // A band with a time limit is reported at the last stage exactly when the load is left hot in it.
  claim every at in 0..stages.size {
    every index, band in bands {
      result.has(:ends_hot(at, index)) == ends_hot_at(stages, at, band)
    }
  }

  // A band is reported for its soak exactly when the firing doesn't give it one that's long enough.
  claim every index, band in bands {
    result.has(:no_soak(index)) == not soaks.is_given(stages, band)
  }

  // A firing has no breaches exactly when it's within limits.
  claim result.is_empty() == keeps_limits(stages, bands)

  // Whatever kind of step it is, none leaves the load in a gas that the limits rule out there.
  claim if result.is_empty() {
    every stage in stages { ends_in_allowed_gas(stage, bands) }
  }

  // However long a hot load is left where the firing ended, it passes no time limit.
  claim if result.is_empty() and stages.last() is some(final) and final.step.temperature > 20 {
    every band in bands {
      band.max_minutes is none or not (band.from <= final.step.temperature <= band.to)
    }
  }

  // A load that's never at a band's temperatures for as long as it needs doesn't pass.
  claim if result.is_empty() {
    every band in bands { not soaks.is_underfired(stages, band) }
  }

  overrun_stages = bands.map(band => overrun_stage(stages, band))
  in_order = bands.sorted_by(band => band.from)
  var found = List<Breach>()
  for at, stage in stages {
    invariant every position in 0..stages.size {
      every index, band in bands {
        every fault: Fault {
          found.has(:in_band(position, index, fault))
            == (position < at
              and is_flagged(position, stages[position], band, bands, overrun_stages[index], fault))
        }
      }
    }

    invariant every breach in found { breach is :in_band(_, _, _) | :uncovered(_, _) }
    invariant found.is_empty()
      == every position in 0..at { is_clear(position, stages[position], bands, overrun_stages) }

    added = stage_breaches(at, stage, bands, in_order, overrun_stages)
    prove every position in 0..stages.size {
      every index in 0..bands.size {
        every fault: Fault {
          if added.has(:in_band(position, index, fault)) { position == at }
        }
      }
    }

    found.append(added)
  }

  prove every stage in stages {
    if found.is_empty() { ends_in_allowed_gas(stage, bands) }
  } by {
    gas_is_allowed(stage, bands)
  }

  prove every index, band in bands {
    if found.is_empty() { overrun_stages[index] is none and not overruns(stages, band) }
  }

  found + end_breaches(stages, bands) + soak_breaches(stages, bands)
}

// `in_order` has the bands from the lowest up. `overrun_stages` has the `overrun_stage` of each of
// `bands`.
fn stage_breaches(
  at: Size,
  stage: Stage,
  bands: [Band],
  in_order: [Band],
  overrun_stages: [Size?],
) -> List<Breach> {
  require overrun_stages.size == bands.size
  proved require is_permutation(in_order, bands) and are_in_order(in_order)
  claim every position: Size {
    every index, band in bands {
      every fault: Fault {
        result.has(:in_band(position, index, fault))
          == (position == at and is_flagged(at, stage, band, bands, overrun_stages[index], fault))
      }
    }
  }

  claim every breach in result { breach is :in_band(_, _, _) | :uncovered(_, _) }
  claim result.is_empty() == is_clear(at, stage, bands, overrun_stages)

  counts_edges = stands_in_forbidden_gas(stage, bands)
  var found = List<Breach>()
  for index, band in bands {
    invariant every position: Size {
      every other, each in bands {
        every fault: Fault {
          found.has(:in_band(position, other, fault))
            == (position == at
              and other < index
              and is_flagged(at, stage, each, bands, overrun_stages[other], fault))
        }
      }
    }

    invariant found.is_empty() == every other in 0..index {
      suits(stage, bands[other], bands) and overrun_stages[other] != at
    }

    if is_too_fast(stage, band) { found.push(:in_band(at, index, :too_fast)) }
    if has_wrong_gas(stage, band, counts_edges) { found.push(:in_band(at, index, :wrong_gas)) }
    if overrun_stages[index] == at { found.push(:in_band(at, index, :overrun)) }
    if is_open_wait(stage, band) { found.push(:in_band(at, index, :open_wait)) }
  }

  found + uncovered_spans(stage, in_order).map(span => Breach.uncovered(at, span))
}

// Nothing fixes how long a hot load stays where it's left, so it may pass any time limit there.
fn end_breaches(stages: [Stage], bands: [Band]) -> List<Breach> {
  claim every breach in result { breach is :ends_hot(_, _) }
  claim every at in 0..stages.size {
    every index, band in bands {
      result.has(:ends_hot(at, index)) == ends_hot_at(stages, at, band)
    }
  }

  claim result.is_empty() == every band in bands {
    if is_left_hot_in(stages, band) { band.max_minutes is none }
  }

  temperature = timeline.hot_end(stages) else return []
  var found = List<Breach>()
  for index, band in bands {
    invariant every at: Size {
      every other, each in bands {
        found.has(:ends_hot(at, other)) == (other < index and ends_hot_at(stages, at, each))
      }
    }

    if band.from <= temperature <= band.to and band.max_minutes is not none {
      found.push(:ends_hot(stages.size - 1, index))
    }
  }

  found
}

fn soak_breaches(stages: [Stage], bands: [Band]) -> List<Breach> {
  require stages.size <= max_steps
  claim every breach in result { breach is :no_soak(_) }
  claim every index, band in bands {
    result.has(:no_soak(index)) == not soaks.is_given(stages, band)
  }

  claim result.is_empty() == every band in bands { soaks.is_given(stages, band) }
  claim if result.is_empty() {
    every band in bands { not soaks.is_underfired(stages, band) }
  }

  var found = List<Breach>()
  for index, band in bands {
    invariant every other, each in bands {
      found.has(:no_soak(other)) == (other < index and not soaks.is_given(stages, each))
    }

    if not soaks.is_met(stages, band) { found.push(:no_soak(index)) }
  }

  found
}

// Only a stage that stays on a band's edge is in the band there (see NOTES.md).
fn is_in(stage: Stage, band: Band) -> Bool {
  claim result == enters(stage, band)

  // If they share a temperature, the stage's nearest to the band's lower edge is one. So is its
  // nearest to the half degree above that, if they share more than an edge.
  prove reaches(stage, (2 * band.from).clamp(2 * stage.lowest(), 2 * stage.highest()))
    and reaches(stage, (2 * band.from + 1).clamp(2 * stage.lowest(), 2 * stage.highest()))

  match stage.step.action {
    :hold(_) | :wait(_) => stage.lowest() <= band.to and stage.highest() >= band.from
    :ramp(_) | :switch_gas => stage.lowest() < band.to and stage.highest() > band.from
  }
}

// The band's limit for the way that the temperature is moving.
pub fn rate_limit(stage: Stage, band: Band) -> Limit? {
  if stage.step.temperature > stage.from { return band.max_heating }
  if stage.step.temperature < stage.from { return band.max_cooling }
  none
}

fn is_too_fast(stage: Stage, band: Band) -> Bool {
  claim result == any degree: Int { rushes_through(stage, band, degree) }

  // If there's such a degree, the lowest that the stage and the band share is one.
  prove if is_in(stage, band)
      and stage.step.action is :ramp(speed)
      and rate_limit(stage, band) is some(most)
      and speed > most {
    rushes_through(stage, band, max(stage.lowest(), band.from))
  }

  :ramp(rate) = stage.step.action else return false
  is_in(stage, band) and rate_limit(stage, band) is some(limit) and rate > limit
}

fn has_wrong_gas(stage: Stage, band: Band, counts_edges: Bool) -> Bool {
  (is_in(stage, band) or (counts_edges and band.from <= stage.from <= band.to))
    and not band.allows(stage.step.gas)
}

// The gas can be changed on the edge between two bands, but only to one that a side allows.
fn stands_in_forbidden_gas(stage: Stage, bands: [Band]) -> Bool {
  claim result == (stage.from == stage.step.temperature and not ends_in_allowed_gas(stage, bands))

  stage.from == stage.step.temperature
    and not allows_above(bands, stage.from - 1, stage.step.gas)
    and not allows_above(bands, stage.from, stage.step.gas)
}

// Whether the gas may be used between `degree` and the one above it.
fn allows_above(bands: [Band], degree: Int, gas: Gas) -> Bool {
  claim result == is_allowed_at(bands, 2 * degree + 1, gas)

  bands.any(band => band.from <= degree < band.to)
    and not bands.any(band => band.from <= degree < band.to and not band.allows(gas))
}

fn is_open_wait(stage: Stage, band: Band) -> Bool {
  stage.step.action is :wait(_) and is_in(stage, band) and band.max_minutes is not none
}

// The least time that the stage spends in the band.
pub fn seconds_in(stage: Stage, band: Band) -> StageSeconds {
  claim result == time_in(stage, band)

  // Rounding never hides any of a ramp's time, and no band is charged more than the whole stage.
  claim if stage.step.action is :ramp(speed) { result * speed >= degrees_in(stage, band) * 3600 }
  claim result <= stage.seconds()

  proof degrees_overlap(stage, band.from, band.to)
  if not is_in(stage, band) { return 0 }
  :ramp(rate) = stage.step.action else return stage.seconds()
  ramp_seconds(min(stage.highest(), band.to) - max(stage.lowest(), band.from), rate)
}

// Returns the position of the stage that takes the firing past the band's time limit, if one does.
fn overrun_stage(stages: [Stage], band: Band) -> Size? {
  claim if result is some(at) { at < stages.size }
  claim every count in 0..=stages.size {
    overruns(stages[..count], band) == (result is some(at) and at < count)
  }

  claim (result is not none) == overruns(stages, band)

  var seconds_left = i128(try band.max_minutes) * 60
  for at, stage in stages {
    invariant band.max_minutes is some(limit)
      and seconds_left == limit * 60 - stages[..at].sum(each => time_in(each, band))

    seconds_left -= seconds_in(stage, band)
    if seconds_left < 0 { return at }
  }

  none
}

// Returns the stage's temperatures that are in no band, from the lowest up. This runs for each of
// up to a million stages, so it makes just one pass over the bands.
fn uncovered_spans(stage: Stage, bands: [Band]) -> List<Span> {
  proved require are_in_order(bands)
  claim result.is_empty() == stays_covered(stage, bands)

  var spans = List<Span>(), from = stage.lowest()
  highest = stage.highest()
  if from == highest {
    prove reaches(stage, 2 * from)
    if not bands.any(band => band.from <= from <= band.to) { spans.push(Span { from, to: from }) }
    return spans
  }

  for at, band in bands {
    invariant from >= stage.lowest() and every earlier in 0..at { bands[earlier].to <= from }
    invariant if spans.is_empty() and from > stage.lowest() {
      every halves: Int {
        if 2 * stage.lowest() <= halves <= 2 * min(from, highest) { is_covered(bands, halves) }
      }
    }

    if from < min(band.from, highest) {
      prove reaches(stage, 2 * from + 1) and not is_covered(bands, 2 * from + 1)
      spans.push(Span { from, to: min(band.from, highest) })
    }

    from = max(from, band.to)
  }

  if from < highest {
    prove reaches(stage, 2 * from + 1) and not is_covered(bands, 2 * from + 1)
    spans.push(Span { from, to: highest })
  }

  spans
}
