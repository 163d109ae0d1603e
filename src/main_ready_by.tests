// When the command says to start, with --ready-by.
import server/scenarios { CommandResult }
import ./fixtures { csv_of, file_of, header, heat, hold, porcelain, program, soak_columns, wait }
import ./main { checking, from_finish, furnace, stopped }
import ./old_writer { OldWriter }
import ./programs { Segment }
import ./schedule { TimeOfDay }
import ./small_world { Moves, Rules, model_start, number_at, rows_of, segments_of }

with scenarios

const body_and_peak = """
  {header}
  porcelain,body,0,1200,150,150,,
  porcelain,peak,1200,1300,150,150,180,

  """

fn finishing_by(time: Str) -> Text { checking("porcelain", options: "--ready-by '{time}'") }

fn passed(finish: Str, start: Str) -> CommandResult {
  CommandResult {
    stdout: "{finish}\n{start}\n\nNo breaches of the limits for porcelain (2 bands).\n",
  }
}

fn drying() -> List<u8> { file_of([heat(320, 60), hold(30), heat(20)]) }

test "the start is counted back over repeats and links" {
  kiln = OldWriter.pack([
    program(1, [heat(620, 60), heat(1280, 120), hold(15), :repeat(3, 1), :link(2)]),
    program(2, [heat(620), heat(20, 50)]),
  ])
  expect from_finish(furnace(kiln, body_and_peak, finishing_by("06:00")))
    == passed("Finishes after 33:30:00.", "To finish by 06:00, start by 20:30, 2 days before.")
}

test "a start at midnight belongs to the day that it begins" {
  expect from_finish(furnace(drying(), body_and_peak, finishing_by("10:30")))
    == passed("Finishes after 10:30:00.", "To finish by 10:30, start by 00:00, the same day.")

  whole_day = file_of([heat(620, 50), heat(20)])
  expect from_finish(furnace(whole_day, body_and_peak, finishing_by("00:00")))
    == passed("Finishes after 24:00:00.", "To finish by 00:00, start by 00:00, 1 day before.")
}

test "rounding the start down can put it on the day before" {
  kiln = file_of([heat(120, 70), heat(20, 100)])
  expect from_finish(furnace(kiln, body_and_peak, finishing_by("02:25")))
    == passed("Finishes after 2:25:43.", "To finish by 02:25, start by 23:59, 1 day before.")
}

test "a firing with no steps can start at the time that it has to be ready by" {
  expect from_finish(furnace(file_of([]), body_and_peak, finishing_by("07:05")))
    == passed("Finishes after 0:00:00.", "To finish by 07:05, start by 07:05, the same day.")
}

test "a large count of days before the finish has commas" {
  start = "To finish by 06:00, start by 06:00, 1,000 days before."
  kiln = file_of([hold(14_400), :repeat(1, 99)])
  expect from_finish(furnace(kiln, body_and_peak, finishing_by("06:00")))
    == passed("Finishes after 24000:00:00.", start)
}

test "a firing with breaches gets its start too, after its hot end" {
  rows = """
    porcelain,body,0,1200,150,150,,,
    porcelain,peak,1200,1300,150,150,180,,90
    stoneware,body,0,1250,,,,,
    """
  peak = "in peak (1200 to 1300 °C)"
  stdout = """
    Finishes after 11:00:00.
    Ends at 1280 °C, and cooling from there isn't checked.
    To finish by 23:59, start by 12:59, the same day.

    Longest soak {peak}: 1:10:00 from step 1, needs 90 min.
    Other materials, not checked: stoneware (1 band).
    2 breaches of the limits for porcelain (2 bands).
      step 2 (program 1, segment 2): ends the firing {peak}, so it may pass the limit of 180 min
      whole firing: plans no soak of 90 min {peak}

    """
  kiln = file_of([heat(1280, 120), hold(30)])
  outcome = furnace(
    kiln,
    csv_of(rows, ",min_soak_minutes"),
    checking("porcelain", options: "--ready-by 23:59"),
  )
  expect from_finish(outcome) == CommandResult { exit_code: 1, stdout }
}

test "a wait for the load makes every later time a minimum, and the start the latest" {
  stdout = """
    Program 1: P1
    Expanded to 5 steps, the same as the old reader's.

     step  segment        start     length  from °C  to °C  gas       action
        1  1/1          0:00:00    9:40:00       20    600  air       ramp at 60 °C/h
        2  1/2          9:40:00       open      600    600  air       wait for the load
        3  1/3        >=9:40:00    4:10:00      600   1100  air       ramp at 120 °C/h
        4  1/4       >=13:50:00    4:10:00     1100    600  air       ramp at 120 °C/h
        5  1/5       >=18:00:00   11:36:00      600     20  air       ramp at 50 °C/h

    Finishes after 29:36:00 at the earliest, since a wait has no fixed length.
    To finish by 06:00, start by 00:24, 1 day before, at the latest. It may still finish late, since a wait has no fixed length.

    No breaches of the limits for porcelain (4 bands).

    """
  kiln = file_of([heat(600, 60), :run(:wait(:load)), heat(1100, 120), heat(600), heat(20, 50)])
  expect furnace(kiln, csv_of(porcelain), finishing_by("06:00")) == CommandResult { stdout }
}

test "a wait anywhere means that no start is promised to finish in time" {
  var segments: List<Segment> = [heat(320, 60), hold(30), heat(20)]
  segments.insert(each(0..=3), wait())
  reason = "since a wait has no fixed length."
  finish = "Finishes after 10:30:00 at the earliest, {reason}"
  start = "To finish by 06:00, start by 19:30, 1 day before, at the latest."
  expect from_finish(furnace(file_of(segments), body_and_peak, finishing_by("06:00")))
    == passed(finish, "{start} It may still finish late, {reason}")
}

test "--ready-by doesn't change a refusal" {
  (kiln, material) = each((file_of([wait(), :link(1)]), "porcelain"), (drying(), "glass"))
  expect furnace(kiln, body_and_peak, checking(material, options: "--ready-by 06:00"))
    == furnace(kiln, body_and_peak, checking(material))
}

test "a --ready-by that's wrong, has no time or is given twice is refused" {
  rule = "must be a time from 00:00 to 23:59, with two digits on each side of the colon"
  for time in ["24:00", "6:00", "06:60", "06:00:00", "-6:00", " 06:00", "06:00 ", ""] {
    expect furnace(drying(), body_and_peak, finishing_by(time))
      == stopped(2, "--ready-by {rule} (see --help)")
  }

  expect furnace(drying(), body_and_peak, checking("porcelain", options: "--ready-by"))
    == stopped(2, "--ready-by needs a value after it: HH:MM (see --help)")
  expect furnace(drying(), body_and_peak, "{finishing_by("06:00")} --ready-by 06:00")
    == stopped(2, "--ready-by was given twice (see --help)")
}

// The drawn moves only take minutes, so a hold of up to three days comes before them.
type LongHold = Int where 0 <= it <= 3 * 24 * 60

test "--ready-by adds the model's line, and changes nothing else" (
  minutes: LongHold,
  moves: Moves,
  rules: Rules,
  ready_by: TimeOfDay,
) {
  kiln = file_of([hold(minutes)] + segments_of(moves))
  drawn_rows = rows_of(rules).map(row => "{row},,").join("\n")
  limits = csv_of(each(drawn_rows, "clay,all,0,99,,,,,60,"), soak_columns)
  time = "{ready_by.hour.zero_pad(2)}:{ready_by.minute.zero_pad(2)}"
  without = furnace(kiln, limits, checking("clay"))
  finish = from_finish(without).stdout.words().list()[2].trim_suffix(".")
  parts = finish.split(':').list()
  seconds = number_at(parts, 0) * 3600 + number_at(parts, 1) * 60 + number_at(parts, 2)
  caveat = if moves.has(:pause) {
    ", at the latest. It may still finish late, since a wait has no fixed length"
  } else {
    ""
  }

  var lines = without.stdout.lines().map(line => "{line}")
  at = lines.find_last_where(line => line.starts_with("Finishes") or line.starts_with("Ends"))
    else panic("every report has a finish")
  lines.insert(at + 1, "To finish by {time}, start by {model_start(ready_by, seconds)}{caveat}.")
  expect furnace(kiln, limits, checking("clay", options: "--ready-by {time}"))
    == CommandResult { ..without, stdout: "{lines.join("\n")}\n" }
}
