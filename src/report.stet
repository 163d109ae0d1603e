// Words a firing's timeline and its breaches, a line at a time.
import printf
import ./bands { Band, SoakNeed }
import ./breaches { Breach, Fault, Span }
import ./firings { Firing }
import ./materials { LimitsFile, Material, OtherMaterial }
import ./programs { gas_names }
import ./schedule { TimeOfDay }
import ./soaks
import ./timeline { Elapsed, Stage, Timeline, clock }

pub fn write<E>(
  firing: Firing,
  planned: Timeline,
  limits: LimitsFile,
  found: [Breach],
  ready_by: TimeOfDay?,
  print: fn(Str) fails E,
) {
  proved require planned == timeline.plan(firing.steps)
  proved require found == breaches.find(planned.stages, limits.material.bands)
  proved require found.is_empty() == breaches.keeps_limits(planned.stages, limits.material.bands)

  // There's a line for every stage, any start that's asked for, every soak that's needed, any
  // warning of a cut and every breach.
  claim if succeeds {
    emit.calls.size == heading_lines + verdict_at(planned, limits, ready_by) + 1 + found.size
  }

  // The rows are in order, no minimum time is given as exact, a hot end is pointed out, the start
  // and each soak are shown as they were worked out, limits that may have been cut short are
  // pointed out, and the verdict is right and comes straight after any other materials.
  claim before emit(line, _) {
    belongs_at(line, emit.calls.size - heading_lines, planned, limits, ready_by)
  }

  steps = firing.steps.size.with_noun("step", "steps")
  emit("Program {firing.number}: {firing.name}", print)
  emit("Expanded to {steps}, the same as the old reader's.", print)
  emit("", print)
  emit(row("step", "segment", "start", "length", "from °C", "to °C", "gas", "action"), print)
  for at, stage in planned.stages {
    invariant emit.calls.size == heading_lines + at

    emit(stage_row(at, stage), print)
  }

  emit("", print)
  emit(finish_line(planned), print)
  if timeline.hot_end(planned.stages) is some(temperature) {
    emit("Ends at {temperature} °C, and cooling from there isn't checked.", print)
  }

  if ready_by is some(time) { emit(start_line(planned.finish, time), print) }
  emit("", print)
  soaked = limits.material.bands.filter(band => band.soak is not none)
  prove soaked == soaked_bands(limits)
  for at, band in soaked {
    invariant emit.calls.size == heading_lines + soaks_at(planned, ready_by) + at

    emit(soak_line(planned, band), print)
  }

  if limits.may_be_cut_short {
    emit("The limits don't end in a line break, so they may have been cut short.", print)
  }

  if not limits.others.is_empty() { emit(others_line(limits.others), print) }
  emit(verdict_line(found, limits.material), print)
  for breach in found {
    emit(breach_line(breach, planned, limits.material.bands), print)
  }
}

const heading_lines = 4

// Every line goes through here, since a claim can't name the calls of `print`.
fn emit<E>(line: Str, print: fn(Str) fails E) { print(line) }

// A line's position counts from the first stage's row.
spec fn start_at(planned: Timeline) -> Int {
  finish_lines = if timeline.hot_end(planned.stages) is none { 2 } else { 3 }
  planned.stages.size + finish_lines
}

spec fn soaks_at(planned: Timeline, ready_by: TimeOfDay?) -> Int {
  start_at(planned) + if ready_by is none { 1 } else { 2 }
}

spec fn soaked_bands(limits: LimitsFile) -> [Band] {
  limits.material.bands.filter(band => band.soak is not none)
}

spec fn warning_at(planned: Timeline, limits: LimitsFile, ready_by: TimeOfDay?) -> Int {
  soaks_at(planned, ready_by) + soaked_bands(limits).size
}

spec fn verdict_at(planned: Timeline, limits: LimitsFile, ready_by: TimeOfDay?) -> Int {
  warning_lines = if limits.may_be_cut_short { 1 } else { 0 }
  others_lines = if limits.others.is_empty() { 0 } else { 1 }
  warning_at(planned, limits, ready_by) + warning_lines + others_lines
}

// Whether the line tells the truth for its position.
spec fn belongs_at(
  line: Str,
  at: Int,
  planned: Timeline,
  limits: LimitsFile,
  ready_by: TimeOfDay?,
) -> Bool {
  if 0 <= at < planned.stages.size { return is_row_of(line, at, planned.stages[at]) }
  if at == verdict_at(planned, limits, ready_by) {
    return line.starts_with("No breaches")
      == breaches.keeps_limits(planned.stages, limits.material.bands)
  }

  if at == verdict_at(planned, limits, ready_by) - 1 and not limits.others.is_empty() {
    return every other in limits.others { line.contains(other_words(other)) }
  }

  if at == warning_at(planned, limits, ready_by) and limits.may_be_cut_short {
    return line == "The limits don't end in a line break, so they may have been cut short."
  }

  if soaked_bands(limits).get(at - soaks_at(planned, ready_by)) is some(band) {
    return is_soak_of(line, planned, band)
  }

  if at == planned.stages.size + 1 { return is_finish_of(line, planned.finish) }
  if at == planned.stages.size + 2
      and planned.stages.last() is some(stage)
      and stage.step.temperature > 20 {
    return line.starts_with("Ends at {stage.step.temperature} °C")
  }

  if at == start_at(planned) and ready_by is some(time) {
    return is_start_of(line, planned.finish, time)
  }

  // Nothing else is said between the rows and the soaks.
  if planned.stages.size <= at < soaks_at(planned, ready_by) { return line.is_empty() }
  true
}

// Whether the line is this stage's row, with its start marked as a minimum exactly if it is one.
spec fn is_row_of(line: Str, at: Size, stage: Stage) -> Bool {
  line.starts_with("{at + 1}".pad_start(5) + " ") and line.has('>') == stage.start.is_minimum
}

spec fn is_finish_of(line: Str, finish: Elapsed) -> Bool {
  time = clock(finish.seconds)
  if finish.is_minimum {
    line.starts_with("Finishes after {time} at the earliest")
  } else {
    line == "Finishes after {time}."
  }
}

spec fn is_start_of(line: Str, finish: Elapsed, ready_by: TimeOfDay) -> Bool {
  start = schedule.latest_start(ready_by, finish.seconds)
  day = match start.days_before {
    0 => "the same day"
    1 => "1 day before"
    else => "{start.days_before.with_commas()} days before"
  }

  advice = "To finish by {ready_by}, start by {start.time}, {day}"
  if finish.is_minimum {
    line.starts_with("{advice}, at the latest. It may still finish late")
  } else {
    line == "{advice}."
  }
}

spec fn is_soak_of(line: Str, planned: Timeline, band: Band) -> Bool {
  need = band.soak else return false
  measured = soaks.measure(planned.stages, band, need)
  soak = measured.longest else return line.ends_with(": none, needs {need.minutes} min.")
  ending = "{clock(soak.seconds)} from step {soak.first + 1}, needs {need.minutes} min."
  if measured.has_wait {
    line.ends_with(": at least {ending}")
  } else {
    line.ends_with(": {ending}")
  }
}

fn soak_line(planned: Timeline, band: Band) -> Text {
  claim is_soak_of(result, planned, band)

  need = band.soak else panic("it needs a soak")
  measured = soaks.measure(planned.stages, band, need)
  caveat = if measured.has_wait { "at least " } else { "" }
  longest = match measured.longest {
    some(soak) => "{caveat}{clock(soak.seconds)} from step {soak.first + 1}"
    none => "none"
  }

  "Longest soak in {soak_place(band, need)}: {longest}, needs {need.minutes} min."
}

fn others_line(others: [OtherMaterial]) -> Text {
  claim every other in others { result.contains(other_words(other)) }

  "Other materials, not checked: {others.map(other => other_words(other)).join(", ")}."
}

fn other_words(other: OtherMaterial) -> Text {
  "{printf.replace_control_chars(other.name)} ({other.row_count.with_noun("band", "bands")})"
}

fn verdict_line(found: [Breach], material: Material) -> Text {
  claim result.starts_with("No breaches") == found.is_empty()

  count = if found.is_empty() { "No breaches" } else { found.size.with_noun("breach", "breaches") }
  bands = material.bands.size.with_noun("band", "bands")
  "{count} of the limits for {printf.replace_control_chars(material.name)} ({bands})."
}

fn row(
  step: Str,
  segment: Str,
  start: Str,
  length: Str,
  from: Str,
  to: Str,
  gas: Str,
  action: Str,
) -> Text {
  claim result.has('>')
    == (step.has('>')
      or segment.has('>')
      or start.has('>')
      or length.has('>')
      or from.has('>')
      or to.has('>')
      or gas.has('>')
      or action.has('>'))

  times = "{start.pad_start(11)}  {length.pad_start(9)}"
  conditions = "{from.pad_start(7)}  {to.pad_start(5)}  {gas.pad_end(8)}"
  "{step.pad_start(5)}  {segment.pad_end(7)}  {times}  {conditions}  {action}"
}

fn stage_row(at: Size, stage: Stage) -> Text {
  claim is_row_of(result, at, stage)

  step = stage.step
  row(
    "{at + 1}",
    "{step.place.program}/{step.place.segment}",
    "{stage.start}",
    if step.action is :wait(_) { "open" } else { clock(stage.seconds()) },
    "{stage.from}",
    "{step.temperature}",
    step.gas.name,
    step.action.words(),
  )
}

fn finish_line(planned: Timeline) -> Text {
  claim is_finish_of(result, planned.finish)

  time = clock(planned.finish.seconds)
  if not planned.finish.is_minimum { return "Finishes after {time}." }
  "Finishes after {time} at the earliest, since a wait has no fixed length."
}

// With a wait, no start is sure to be early enough, so the line mustn't promise that one is.
fn start_line(finish: Elapsed, ready_by: TimeOfDay) -> Text {
  claim is_start_of(result, finish, ready_by)

  start = schedule.latest_start(ready_by, finish.seconds)
  days = start.days_before
  day = if days == 0 { "the same day" } else { "{days.with_noun("day", "days")} before" }
  advice = "To finish by {ready_by}, start by {start.time}, {day}"
  if not finish.is_minimum { return "{advice}." }
  "{advice}, at the latest. It may still finish late, since a wait has no fixed length."
}

fn breach_line(breach: Breach, planned: Timeline, bands: [Band]) -> Text {
  match breach {
    :in_band(at, index, fault) => {
      stage = stage_at(planned, at)
      step_line(at, stage, fault_words(fault, stage, band_at(bands, index), planned))
    }
    :uncovered(at, span) =>
      step_line(at, stage_at(planned, at), "no band covers {span_words(span)}")
    :ends_hot(at, index) => {
      band = band_at(bands, index)
      limit = band.max_minutes else panic("it broke a limit")
      words = "ends the firing in {band_words(band)}, so it may pass the limit of {limit} min"
      step_line(at, stage_at(planned, at), words)
    }
    :no_soak(index) => {
      band = band_at(bands, index)
      need = band.soak else panic("it needed a soak")
      "  whole firing: plans no soak of {need.minutes} min in {soak_place(band, need)}"
    }
  }
}

fn stage_at(planned: Timeline, at: Size) -> Stage {
  planned.stages.get(at) else panic("the breach was found in this timeline")
}

fn band_at(bands: [Band], index: Size) -> read Band {
  bands.get(index) else panic("the breach was found in these bands")
}

fn step_line(at: Size, stage: Stage, words: Str) -> Text {
  "  step {at + 1} ({stage.step.place}): {words}"
}

fn band_words(band: Band) -> Text {
  "{printf.replace_control_chars(band.name)} ({band.from} to {band.to} °C)"
}

fn soak_place(band: Band, need: SoakNeed) -> Text {
  before = need.before else return band_words(band)
  "{band_words(band)} before passing {before} °C"
}

fn span_words(span: Span) -> Text {
  if span.from == span.to { "{span.from} °C" } else { "{span.from} to {span.to} °C" }
}

fn fault_words(fault: Fault, stage: Stage, band: Band, planned: Timeline) -> Text {
  in_band = "in {band_words(band)}"
  match fault {
    :too_fast => {
      :ramp(rate) = stage.step.action else panic("only a ramp can be too fast")
      limit = breaches.rate_limit(stage, band) else panic("it broke a limit")
      verb = if stage.step.temperature > stage.from { "heats" } else { "cools" }
      "{verb} at {rate} °C/h {in_band}, where the limit is {limit} °C/h"
    }
    :wrong_gas => {
      allowed = band.gases else panic("it broke a limit")
      "uses {stage.step.gas.name} {in_band}, which allows only {gas_names(allowed)}"
    }
    :overrun => {
      limit = band.max_minutes else panic("it broke a limit")
      total = clock(planned.stages.sum(each => Int(breaches.seconds_in(each, band))))
      "passes the limit of {limit} min {in_band}, where the firing spends at least {total}"
    }
    :open_wait => {
      limit = band.max_minutes else panic("it broke a limit")
      "waits with no fixed length {in_band}, so it may pass the limit of {limit} min"
    }
  }
}
