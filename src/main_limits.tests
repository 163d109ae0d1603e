// How the command takes a file of limits that has blank rows or stray characters, or was cut short.
import server/scenarios { CommandResult }
import ./fixtures {
  csv_of, file_of, gas, glaze_firing, header, heat, hold, porcelain, soak_columns,
}
import ./main { checking, from_finish, furnace, stopped }
import ./programs { Segment }
import ./small_world { Moves, Rules, rows_of, segments_of }

with scenarios

const sample_limits = csv_of(porcelain)

test "blank rows of any length are skipped, above the header and below it" {
  rows = porcelain.lines()
  text = each(
    "{sample_limits} \n",
    " \n,,,,,,,\n{header}\n{rows[0]}\n\t\n{rows[1]}\n,,\n{rows[2]}\n{rows[3]}\n,,,,,,,,,\n \n",
  )
  stdout = "Finishes after 33:06:00.\n\nNo breaches of the limits for porcelain (4 bands).\n"
  outcome = furnace(glaze_firing(60), text, checking("porcelain"))
  expect from_finish(outcome) == CommandResult { stdout }
}

test "a short row is refused, by a line number that counts blank rows" {
  text = " \n{sample_limits},,\nporcelain,cooling\n"
  expect furnace(glaze_firing(60), text, checking("porcelain"))
    == stopped(2, "limits.csv: a row has a different number of cells than the header, on line 8")
}

test "limits with nothing but blank rows are refused" {
  expect furnace(glaze_firing(60), " \n,,\n", checking("porcelain"))
    == stopped(2, "limits.csv: the column \"material\" is missing")
}

test "stray quotes that join two lines of the limits refuse them" {
  rows = porcelain.replace("quartz", "\"quartz").replace("body", "body\"")
  expect furnace(file_of([]), csv_of(rows), checking("porcelain"))
    == stopped(2, "limits.csv: line 3: the band's name has a line break")
}

test "a lone carriage return refuses the limits, even as their last character" {
  text = sample_limits.replace("\n", "\r\n").trim_suffix("\n")
  expect furnace(file_of([heat(120, 60), hold(30), heat(20)]), text, checking("porcelain"))
    == stopped(
      2,
      "limits.csv: a CR isn't followed by an LF, on line 5 (a line has to end in LF or CRLF)",
    )
}

const cut_warning = "The limits don't end in a line break, so they may have been cut short."

fn hydrogen_firing() -> List<u8> {
  at_peak: List<Segment> = [gas(:hydrogen), hold(30), gas(:air)]
  file_of([heat(600, 60), heat(1280, 120)] + at_peak + [heat(600, 120), heat(20, 50)])
}

test "limits that were cut short of the peak's gases give a warning" {
  text = sample_limits[..sample_limits.size - 13]
  stdout = """
    Finishes after 33:06:00.

    {cut_warning}
    No breaches of the limits for porcelain (4 bands).

    """
  outcome = furnace(hydrogen_firing(), text, checking("porcelain"))
  expect from_finish(outcome) == CommandResult { stdout }
}

test "the warning of a cut comes between the soaks and the other materials" {
  rows = "stoneware,all,0,1250,,,,,\n{porcelain.replace("\n", ",\n")},90"
  text = "{header},min_soak_minutes\n{rows}"
  peak = "in peak (1200 to 1300 °C)"
  stdout = """
    Finishes after 33:06:00.

    Longest soak {peak}: 0:40:00 from step 2, needs 90 min.
    {cut_warning}
    Other materials, not checked: stoneware (1 band).
    3 breaches of the limits for porcelain (4 bands).
      step 3 (program 1, segment 3): uses hydrogen {peak}, which allows only air, nitrogen
      step 4 (program 1, segment 4): uses hydrogen {peak}, which allows only air, nitrogen
      whole firing: plans no soak of 90 min {peak}

    """
  outcome = furnace(hydrogen_firing(), text, checking("porcelain"))
  expect from_finish(outcome) == CommandResult { exit_code: 1, stdout }
}

test "no cut inside a row of the limits goes unnoticed" {
  rows = "clay,low,0,600,150,150,,\"air oxygen\",,\nclay,top,600,999,60,50,120,air argon,90,1000\n"
  whole = "{header}{soak_columns}\n{rows}".replace("\n", each("\n", "\r\n"))
  for size in 0..=whole.size {
    outcome = furnace(file_of([]), whole[..size], checking("clay"))
    is_between_rows = whole[..size].ends_with("\n")
    if is_between_rows {
      expect not outcome.stdout.contains(cut_warning)
    } else {
      expect outcome.exit_code == 2 or outcome.stdout.contains(cut_warning)
    }
  }
}

test "leaving out the last line break adds the warning, and changes nothing else" (
  moves: Moves,
  rules: Rules,
  has_crlf: Bool,
  has_ready_by: Bool,
) {
  lines = each(
    csv_of(rows_of(rules).join("\n")),
    "{header}\nclay,all,0,99,,,,",
    "{header},min_soak_minutes\nclay,all,0,99,,,,,\"1\"",
  )
  line_break = if has_crlf { "\r\n" } else { "\n" }
  text = lines.lines().join(line_break)
  kiln = file_of(segments_of(moves))
  options = if has_ready_by { "--ready-by 06:00" } else { "" }
  whole = furnace(kiln, text + line_break, checking("clay", options: options))
  var expected = whole.stdout.lines().map(line => "{line}")
  at = expected.find_where(line => line.starts_with("Other") or line.contains("limits for clay"))
    else panic("every report has a verdict")
  expected.insert(at, cut_warning)

  expect furnace(kiln, text, checking("clay", options: options))
    == CommandResult { ..whole, stdout: "{expected.join("\n")}\n" }
}
