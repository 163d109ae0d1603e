// Checks a planned firing against a material's bands.
import ./materials { Band, Limit }
import ./programs { Celsius }
import ./timeline { Stage, StageSeconds, ramp_seconds }

pub type Fault =
  | too_fast
  | wrong_gas
  | too_long   // This is the stage that takes the firing's time in the band past its limit.
  | open_wait  // The band has a time limit, which a wait may run past.

pub data Span { from: Celsius, to: Celsius }

// `stage` and `band` are positions in the lists that were checked.
pub type Breach = in_band(stage: Size, band: Size, Fault) | uncovered(stage: Size, Span)

// Returns every breach, in the order of the stages.
pub fn find(stages: [Stage], bands: [Band]) -> List<Breach> {
  overstays = bands.map(band => overstay(stages, band))
  var found = List<Breach>()
  for at, stage in stages {
    for index, band in bands {
      if is_too_fast(stage, band) { found.push(:in_band(at, index, :too_fast)) }
      if has_wrong_gas(stage, band) { found.push(:in_band(at, index, :wrong_gas)) }
      if overstays[index] == at { found.push(:in_band(at, index, :too_long)) }
      if is_open_wait(stage, band) { found.push(:in_band(at, index, :open_wait)) }
    }

    for span in uncovered_spans(stage, bands) { found.push(:uncovered(at, span)) }
  }

  found
}

// Only a stage that stays on a band's edge is in the band there (see NOTES.md).
fn is_in(stage: Stage, band: Band) -> Bool {
  match stage.step.action {
    :hold(_) | :wait(_) => stage.lowest() <= band.to and stage.highest() >= band.from
    :ramp(_) | :switch_gas => stage.lowest() < band.to and stage.highest() > band.from
  }
}

// The band's limit for the way that the temperature is moving.
pub fn rate_limit(stage: Stage, band: Band) -> Limit? {
  if stage.step.temperature > stage.from { return band.max_heating }
  if stage.step.temperature < stage.from { return band.max_cooling }
  none
}

fn is_too_fast(stage: Stage, band: Band) -> Bool {
  :ramp(rate) = stage.step.action else return false
  is_in(stage, band) and rate_limit(stage, band) is some(limit) and rate > limit
}

fn has_wrong_gas(stage: Stage, band: Band) -> Bool {
  is_in(stage, band) and band.gases is some(allowed) and not allowed.has(stage.step.gas)
}

fn is_open_wait(stage: Stage, band: Band) -> Bool {
  stage.step.action is :wait(_) and is_in(stage, band) and band.max_minutes is not none
}

// The least time that the stage spends in the band.
pub fn seconds_in(stage: Stage, band: Band) -> StageSeconds {
  if not is_in(stage, band) { return 0 }
  :ramp(rate) = stage.step.action else return stage.seconds()
  ramp_seconds(min(stage.highest(), band.to) - max(stage.lowest(), band.from), rate)
}

// Returns the stage during which the band's time runs out, if it does.
fn overstay(stages: [Stage], band: Band) -> Size? {
  var seconds_left = i128(try band.max_minutes) * 60
  for at, stage in stages {
    seconds_left -= seconds_in(stage, band)
    if seconds_left < 0 { return at }
  }

  none
}

// Returns the stage's temperatures that are in no band, from the lowest up.
fn uncovered_spans(stage: Stage, bands: [Band]) -> List<Span> {
  var spans = List<Span>(), from = stage.lowest()
  highest = stage.highest()
  if from == highest and not bands.any(band => band.from <= from <= band.to) {
    spans.push(Span { from, to: from })
  }

  while from < highest {
    if bands.first_where(band => band.from <= from < band.to) is some(covering) {
      from = covering.to
      continue
    }

    var to = highest
    for band in bands {
      if from < band.from < to { to = band.from }
    }

    spans.push(Span { from, to })
    from = to
  }

  spans
}
