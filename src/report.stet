// Words the report on a firing, a line at a time. It has a heading, the timeline, the finish, any
// hot end, when to start, the soaks, any warning of a cut, the other materials, the verdict and the
// breaches, in that order.
part report_rules

import printf
import ./bands { Band, SoakNeed }
import ./breaches { Breach, Fault, Span }
import ./firings { Firing }
import ./materials { LimitsFile, Material, OtherMaterial }
import ./programs { Celsius, gas_names }
import ./schedule { TimeOfDay }
import ./soaks
import ./timeline { Elapsed, Stage, Timeline, clock }

pub fn write<E>(
  firing: Firing,
  planned: Timeline,
  limits: LimitsFile,
  found: [Breach],
  ready_by: TimeOfDay?,
  print: fn(Str) fails E,
) {
  proved require planned == timeline.plan(firing.steps)
  proved require found == breaches.find(planned.stages, limits.material.bands)
  proved require found.is_empty() == breaches.keeps_limits(planned.stages, limits.material.bands)

  // Every line of the outline is printed, in its order, and each tells the truth.
  claim if succeeds {
    emit.calls.size == outline(planned, limits, found, ready_by).size
  }

  claim before emit(line, _) {
    outline(planned, limits, found, ready_by).get(emit.calls.size) is some(kind)
      and is_line_of(line, kind, planned, limits)
  }

  steps = firing.steps.size.with_noun("step", "steps")
  emit("Program {firing.number}: {firing.name}", print)
  emit("Expanded to {steps}, the same as the old reader's.", print)
  emit("", print)
  emit(row("step", "segment", "start", "length", "from °C", "to °C", "gas", "action"), print)
  for at, stage in planned.stages {
    invariant emit.calls.size == heading_lines + at

    emit(stage_row(at, stage), print)
  }

  emit("", print)
  emit(finish_line(planned), print)
  if timeline.hot_end(planned.stages) is some(temperature) {
    emit("Ends at {temperature} °C, and cooling from there isn't checked.", print)
  }

  if ready_by is some(time) { emit(start_line(planned.finish, time), print) }
  emit("", print)
  needed = limits.material.bands.filter_map(band => band.soak.map(need => (band, need)))
  prove needed == needed_soaks(limits.material.bands)
  spec soaks_at = emit.calls.size
  for at, (band, need) in needed {
    invariant emit.calls.size == soaks_at + at

    emit(soak_line(planned, band, need), print)
  }

  if limits.may_be_cut_short {
    emit("The limits don't end in a line break, so they may have been cut short.", print)
  }

  if not limits.others.is_empty() { emit(others_line(limits.others), print) }
  emit(verdict_line(found, limits.material), print)
  for breach in found {
    emit(breach_line(breach, planned, limits.material.bands), print)
  }
}

// Every line goes through here, since a claim can't name the calls of `print`.
fn emit<E>(line: Str, print: fn(Str) fails E) { print(line) }

fn stage_row(at: Size, stage: Stage) -> Text {
  claim is_row_of(result, at, stage)

  step = stage.step
  row(
    "{at + 1}",
    "{step.place.program}/{step.place.segment}",
    "{stage.start}",
    if step.action is :wait(_) { "open" } else { clock(stage.seconds()) },
    "{stage.from}",
    "{step.temperature}",
    step.gas.name,
    step.action.words(),
  )
}

fn row(
  step: Str,
  segment: Str,
  start: Str,
  length: Str,
  from: Str,
  to: Str,
  gas: Str,
  action: Str,
) -> Text {
  claim result.has('>')
    == (step.has('>')
      or segment.has('>')
      or start.has('>')
      or length.has('>')
      or from.has('>')
      or to.has('>')
      or gas.has('>')
      or action.has('>'))

  times = "{start.pad_start(11)}  {length.pad_start(9)}"
  conditions = "{from.pad_start(7)}  {to.pad_start(5)}  {gas.pad_end(8)}"
  "{step.pad_start(5)}  {segment.pad_end(7)}  {times}  {conditions}  {action}"
}

fn finish_line(planned: Timeline) -> Text {
  claim is_finish_of(result, planned.finish)

  time = clock(planned.finish.seconds)
  if not planned.finish.is_minimum { return "Finishes after {time}." }
  "Finishes after {time} at the earliest, since a wait has no fixed length."
}

// With a wait, no start is sure to be early enough, so the line mustn't promise that one is.
fn start_line(finish: Elapsed, ready_by: TimeOfDay) -> Text {
  claim is_start_of(result, finish, ready_by)

  start = schedule.latest_start(ready_by, finish.seconds)
  days = start.days_before
  day = if days == 0 { "the same day" } else { "{days.with_noun("day", "days")} before" }
  advice = "To finish by {ready_by}, start by {start.time}, {day}"
  if not finish.is_minimum { return "{advice}." }
  "{advice}, at the latest. It may still finish late, since a wait has no fixed length."
}

fn soak_line(planned: Timeline, band: Band, need: SoakNeed) -> Text {
  claim is_soak_of(result, planned, band, need)

  measured = soaks.measure(planned.stages, band, need)
  caveat = if measured.has_wait { "at least " } else { "" }
  longest = match measured.longest {
    some(soak) => "{caveat}{clock(soak.seconds)} from step {soak.first + 1}"
    none => "none"
  }

  "Longest soak in {soak_place(band, need)}: {longest}, needs {need.minutes} min."
}

fn others_line(others: [OtherMaterial]) -> Text {
  claim every other in others { result.contains(other_words(other)) }

  "Other materials, not checked: {others.map(other => other_words(other)).join(", ")}."
}

fn other_words(other: OtherMaterial) -> Text {
  "{printf.replace_control_chars(other.name)} ({other.row_count.with_noun("band", "bands")})"
}

fn verdict_line(found: [Breach], material: Material) -> Text {
  claim result.starts_with("No breaches") == found.is_empty()

  count = if found.is_empty() { "No breaches" } else { found.size.with_noun("breach", "breaches") }
  bands = material.bands.size.with_noun("band", "bands")
  "{count} of the limits for {printf.replace_control_chars(material.name)} ({bands})."
}

fn breach_line(breach: Breach, planned: Timeline, bands: [Band]) -> Text {
  match breach {
    :in_band(at, index, fault) => {
      stage = stage_at(planned, at)
      step_line(at, stage, fault_words(fault, stage, band_at(bands, index), planned))
    }
    :uncovered(at, span) =>
      step_line(at, stage_at(planned, at), "no band covers {span_words(span)}")
    :ends_hot(at, index) => {
      band = band_at(bands, index)
      limit = band.max_minutes else panic("it broke a limit")
      words = "ends the firing in {band_words(band)}, so it may pass the limit of {limit} min"
      step_line(at, stage_at(planned, at), words)
    }
    :no_soak(index) => {
      band = band_at(bands, index)
      need = band.soak else panic("it needed a soak")
      "  whole firing: plans no soak of {need.minutes} min in {soak_place(band, need)}"
    }
  }
}

fn stage_at(planned: Timeline, at: Size) -> Stage {
  planned.stages.get(at) else panic("the breach was found in this timeline")
}

fn band_at(bands: [Band], index: Size) -> read Band {
  bands.get(index) else panic("the breach was found in these bands")
}

fn step_line(at: Size, stage: Stage, words: Str) -> Text {
  "  step {at + 1} ({stage.step.place}): {words}"
}

fn band_words(band: Band) -> Text {
  "{printf.replace_control_chars(band.name)} ({band.from} to {band.to} °C)"
}

fn soak_place(band: Band, need: SoakNeed) -> Text {
  before = need.before else return band_words(band)
  "{band_words(band)} before passing {before} °C"
}

fn span_words(span: Span) -> Text {
  if span.from == span.to { "{span.from} °C" } else { "{span.from} to {span.to} °C" }
}

fn fault_words(fault: Fault, stage: Stage, band: Band, planned: Timeline) -> Text {
  in_band = "in {band_words(band)}"
  match fault {
    :too_fast => {
      :ramp(rate) = stage.step.action else panic("only a ramp can be too fast")
      limit = breaches.rate_limit(stage, band) else panic("it broke a limit")
      verb = if stage.step.temperature > stage.from { "heats" } else { "cools" }
      "{verb} at {rate} °C/h {in_band}, where the limit is {limit} °C/h"
    }
    :wrong_gas => {
      allowed = band.gases else panic("it broke a limit")
      "uses {stage.step.gas.name} {in_band}, which allows only {gas_names(allowed)}"
    }
    :overrun => {
      limit = band.max_minutes else panic("it broke a limit")
      total = clock(planned.stages.sum(each => Int(breaches.seconds_in(each, band))))
      "passes the limit of {limit} min {in_band}, where the firing spends at least {total}"
    }
    :open_wait => {
      limit = band.max_minutes else panic("it broke a limit")
      "waits with no fixed length {in_band}, so it may pass the limit of {limit} min"
    }
  }
}
