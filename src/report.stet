// Words a firing's timeline and its breaches, a line at a time.
import printf
import ./breaches { Breach, Fault, Span }
import ./firings { Firing }
import ./materials { Band, Material }
import ./timeline { Stage, Timeline, clock }

pub fn write<E>(
  firing: Firing,
  planned: Timeline,
  material: Material,
  found: [Breach],
  print: fn(Str) fails E,
) {
  print("Program {firing.number}: {firing.name}")
  print("Expanded to {firing.steps.size.with_noun("step", "steps")}, the same as the old reader's.")
  print("")
  print(row("step", "segment", "start", "length", "from °C", "to °C", "gas", "action"))
  for at, stage in planned.stages { print(stage_row(at, stage)) }
  print("")
  print(finish_line(planned))
  print("")

  count = if found.is_empty() { "No breaches" } else { found.size.with_noun("breach", "breaches") }
  bands = material.bands.size.with_noun("band", "bands")
  print("{count} of the limits for {printf.replace_control_chars(material.name)} ({bands}).")
  for breach in found { print(breach_line(breach, planned, material.bands)) }
}

fn row(
  step: Str,
  segment: Str,
  start: Str,
  length: Str,
  from: Str,
  to: Str,
  gas: Str,
  action: Str,
) -> Text {
  times = "{start.pad_start(11)}  {length.pad_start(9)}"
  conditions = "{from.pad_start(7)}  {to.pad_start(5)}  {gas.pad_end(8)}"
  "{step.pad_start(5)}  {segment.pad_end(7)}  {times}  {conditions}  {action}"
}

fn stage_row(at: Size, stage: Stage) -> Text {
  step = stage.step
  row(
    "{at + 1}",
    "{step.place.program}/{step.place.segment}",
    "{stage.start}",
    if step.action is :wait(_) { "open" } else { clock(stage.seconds()) },
    "{stage.from}",
    "{step.temperature}",
    step.gas.name,
    step.action.words(),
  )
}

fn finish_line(planned: Timeline) -> Text {
  time = clock(planned.finish.seconds)
  if not planned.finish.is_minimum { return "Finishes after {time}." }
  "Finishes after {time} at the earliest, since a wait has no fixed length."
}

fn breach_line(breach: Breach, planned: Timeline, bands: [Band]) -> Text {
  at = match breach {
    :in_band(position, _, _) | :uncovered(position, _) => position
  }

  stage = planned.stages.get(at) else panic("the breach was found in this timeline")
  words = match breach {
    :in_band(_, index, fault) => {
      band = bands.get(index) else panic("the breach was found in these bands")
      fault_words(fault, stage, band, planned)
    }
    :uncovered(_, span) => "no band covers {span_words(span)}"
  }

  "  step {at + 1} ({stage.step.place}): {words}"
}

fn span_words(span: Span) -> Text {
  if span.from == span.to { "{span.from} °C" } else { "{span.from} to {span.to} °C" }
}

fn fault_words(fault: Fault, stage: Stage, band: Band, planned: Timeline) -> Text {
  in_band = "in {printf.replace_control_chars(band.name)} ({band.from} to {band.to} °C)"
  match fault {
    :too_fast => {
      :ramp(rate) = stage.step.action else panic("only a ramp can be too fast")
      limit = breaches.rate_limit(stage, band) else panic("it broke a limit")
      verb = if stage.step.temperature > stage.from { "heats" } else { "cools" }
      "{verb} at {rate} °C/h {in_band}, where the limit is {limit} °C/h"
    }
    :wrong_gas => {
      allowed = band.gases else panic("it broke a limit")
      "uses {stage.step.gas.name} {in_band}, which allows only {materials.gas_names(allowed)}"
    }
    :too_long => {
      limit = band.max_minutes else panic("it broke a limit")
      total = clock(planned.stages.sum(each => Int(breaches.seconds_in(each, band))))
      "passes the limit of {limit} min {in_band}, where the firing spends at least {total}"
    }
    :open_wait => {
      limit = band.max_minutes else panic("it broke a limit")
      "waits with no fixed length {in_band}, so it may pass the limit of {limit} min"
    }
  }
}
