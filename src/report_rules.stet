// Which lines a report has, in what order, and what each has to say, for the claims.
part of report

type LineKind =
  | heading
  | row(at: Size)
  | blank
  | finish
  | hot_end(Celsius)
  | start(ready_by: TimeOfDay)
  | soak(Band, SoakNeed)
  | cut_warning
  | others
  | verdict
  | breach

// The program's name, its count of steps, a blank line and the columns' titles.
const heading_lines = 4

// The report's lines, from top to bottom.
spec fn outline(
  planned: Timeline,
  limits: LimitsFile,
  found: [Breach],
  ready_by: TimeOfDay?,
) -> [LineKind] {
  range_list(0, heading_lines).map(_ => LineKind.heading)
    + range_list(0, planned.stages.size).map(at => LineKind.row(at))
    + [LineKind.blank, :finish]
    + hot_end_lines(planned)
    + (if ready_by is some(time) { [LineKind.start(time)] } else { [] })
    + [LineKind.blank]
    + needed_soaks(limits.material.bands).map(((band, need)) => LineKind.soak(band, need))
    + (if limits.may_be_cut_short { [LineKind.cut_warning] } else { [] })
    + (if limits.others.is_empty() { [] } else { [LineKind.others] })
    + [LineKind.verdict]
    + found.map(_ => LineKind.breach)
}

spec fn hot_end_lines(planned: Timeline) -> [LineKind] {
  final = planned.stages.last() else return []
  if final.step.temperature > 20 { [LineKind.hot_end(final.step.temperature)] } else { [] }
}

spec fn needed_soaks(bands: [Band]) -> [(Band, SoakNeed)] {
  bands.filter_map(band => band.soak.map(need => (band, need)))
}

// Whether the line tells the truth, as a line of this kind.
spec fn is_line_of(line: Str, kind: LineKind, planned: Timeline, limits: LimitsFile) -> Bool {
  match kind {
    :heading => true  // Its words are only tested.
    :row(at) => planned.stages.get(at) is some(stage) and is_row_of(line, at, stage)
    :blank => line.is_empty()
    :finish => is_finish_of(line, planned.finish)
    :hot_end(temperature) => line.starts_with("Ends at {temperature} °C")
    :start(ready_by) => is_start_of(line, planned.finish, ready_by)
    :soak(band, need) => is_soak_of(line, planned, band, need)
    :cut_warning => line == "The limits don't end in a line break, so they may have been cut short."
    :others => every other in limits.others { line.contains(other_words(other)) }
    :verdict => line.starts_with("No breaches")
      == breaches.keeps_limits(planned.stages, limits.material.bands)
    :breach => true  // Its words are only tested.
  }
}

// Whether the line is this stage's row, with its start marked as a minimum exactly if it is one.
spec fn is_row_of(line: Str, at: Size, stage: Stage) -> Bool {
  line.starts_with("{at + 1}".pad_start(5) + " ") and line.has('>') == stage.start.is_minimum
}

spec fn is_finish_of(line: Str, finish: Elapsed) -> Bool {
  time = clock(finish.seconds)
  if finish.is_minimum {
    line.starts_with("Finishes after {time} at the earliest")
  } else {
    line == "Finishes after {time}."
  }
}

spec fn is_start_of(line: Str, finish: Elapsed, ready_by: TimeOfDay) -> Bool {
  start = schedule.latest_start(ready_by, finish.seconds)
  day = match start.days_before {
    0 => "the same day"
    1 => "1 day before"
    else => "{start.days_before.with_commas()} days before"
  }

  advice = "To finish by {ready_by}, start by {start.time}, {day}"
  if finish.is_minimum {
    line.starts_with("{advice}, at the latest. It may still finish late")
  } else {
    line == "{advice}."
  }
}

spec fn is_soak_of(line: Str, planned: Timeline, band: Band, need: SoakNeed) -> Bool {
  measured = soaks.measure(planned.stages, band, need)
  soak = measured.longest else return line.ends_with(": none, needs {need.minutes} min.")
  ending = "{clock(soak.seconds)} from step {soak.first + 1}, needs {need.minutes} min."
  if measured.has_wait {
    line.ends_with(": at least {ending}")
  } else {
    line.ends_with(": {ending}")
  }
}
