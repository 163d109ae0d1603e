// These tests run the real main, and the real C, on a simulated machine.
import server/scenarios { CommandResult, run_command, start_command, write_file }
import ./fixtures { clay, csv_of, gas, header, heat, hold, porcelain, program, soak_columns, wait }
import ./old_reader { OldReader }
import ./old_writer { OldWriter }
import ./programs { Program, Rate, Segment }
import ./small_world { Moves, Rules, rows_of, segments_of }

// Runs the command on a new machine, which has just kiln.fp, limits.csv and any `more_files`.
pub fn furnace(
  kiln: [u8],
  limits_csv: Str,
  arguments: Str,
  more_files: [(Str, [u8])] = [],
) -> CommandResult {
  var outcome: CommandResult? = none
  scenarios.run(main, autostart: false, files: more_files, () => {
    write_file("kiln.fp", kiln)
    write_file("limits.csv", limits_csv)
    outcome = run_command(arguments)
  })

  outcome else panic("the scene has run")
}

// The arguments that check a firing in kiln.fp against a material in limits.csv.
pub fn checking(material: Str, first: Int = 1, options: Str = "") -> Text {
  "kiln.fp {first} --limits limits.csv --material '{material}' {options}"
}

// Leaves out what's printed before the finish.
pub fn from_finish(outcome: CommandResult) -> CommandResult {
  finish_at = outcome.stdout.find_bytes("Finishes after") else return outcome
  CommandResult { ..outcome, stdout: outcome.stdout[finish_at..] }
}

pub fn stopped(exit_code: u8, message: Str) -> CommandResult {
  CommandResult { exit_code, stderr: "furnace: {message}\n" }
}

fn with_tool(scene: fn()) {
  file = OldWriter.pack([
    program(1, [heat(620, 60), hold(30), :link(2)]),
    program(2, [gas(:nitrogen), hold(), :repeat(2, 1), heat(20)]),
    program(3, [gas(:argon), heat(950, 93), wait(), hold(150), heat(1010, 60), heat(20, 198)]),
    program(4, [wait(), :link(4)]),
  ])
  scenarios.run(main, autostart: false, files: [("limits.csv", csv_of(clay))], () => {
    write_file("kiln.fp", file)
    scene()
  })
}

fn check(number: Int) -> CommandResult {
  run_command("kiln.fp {number} --limits limits.csv --material clay")
}

// Fires program 1 against this file of limits, and leaves out what's printed before the finish.
fn summary_for_file(
  stored: List<Program>,
  text: Str,
  material: Str,
  options: Str = "",
) -> CommandResult {
  write_file("kiln.fp", OldWriter.pack(stored))
  write_file("limits.csv", text)
  outcome = run_command("kiln.fp 1 --limits limits.csv --material '{material}' {options}")
  finish_at = outcome.stdout.find_bytes("Finishes after") else return outcome
  CommandResult { ..outcome, stdout: outcome.stdout[finish_at..] }
}

// The same, for these rows under the usual header.
fn summary(
  stored: List<Program>,
  rows: Str,
  material: Str,
  more_columns: Str = "",
  options: Str = "",
) -> CommandResult {
  summary_for_file(stored, "{header}{more_columns}\n{rows}\n", material, options)
}

test "stray quotes that join two lines of the limits refuse them" with scenarios {
  rows = porcelain.replace("quartz", "\"quartz").replace("body", "body\"")
  with_tool(() => {
    expect summary([program(1, [])], rows, "porcelain")
      == stopped(2, "limits.csv: line 3: the band's name has a line break")
  })
}

test "a firing that's refused prints no timeline" with scenarios {
  with_tool(() => {
    expect check(4)
      == stopped(3, "kiln.fp: endless loop: program 4, segment 2 links back to program 4")
    expect check(2)
      == stopped(3, "kiln.fp: program 2, segment 2 inherits a hold time, but none has been set")
    expect check(9) == stopped(3, "kiln.fp: there's no program 9")
    write_file("kiln.fp", "FPRG\x01\0ab")
    expect check(1) == stopped(3, "kiln.fp: byte 6: its checksum is wrong")
  })
}

test "the largest file is read, and one with a byte more is refused" with scenarios {
  file = OldWriter.pack(List.filled_by(255, at => program(at + 1, List.filled(255, heat(20, 1)))))
  with_tool(() => {
    write_file("kiln.fp", file)
    expect check(255).exit_code == 0
    write_file("kiln.fp", concat([file, "x"]))
    expect check(255) == stopped(3, "kiln.fp: it's larger than any file of furnace programs")
  })
}

test "readers that differ print no timeline" with scenarios {
  step = "(program 1, segment 1: ramp at 60 °C/h, 620 °C, air)"
  difference = "step 1 is {step} in the new one, and missing in the old"
  with_tool(() => {
    OldReader.expand.answer_next([])
    expect check(1) == stopped(4, "kiln.fp: the readers differ: {difference}")
  })
}

test "wrong options and unreadable files" with scenarios {
  with_tool(() => {
    expect run_command("x 1 --limits limits.csv --material clay")
      == stopped(2, "x: no such file or folder")
    expect run_command("kiln.fp 1 --limits x --material clay")
      == stopped(2, "x: no such file or folder")
    expect run_command("kiln.fp 1 --limits limits.csv --material glass")
      == stopped(2, "limits.csv: there are no limits for \"glass\"")
    expect check(0).exit_code == 2 and check(256).exit_code == 2
    expect run_command("kiln.fp 1").exit_code == 2
    expect run_command("--help").stdout.contains("usage")
  })
}

test "a second file of limits or a second material is refused, and not skipped" with scenarios {
  with_tool(() => {
    write_file("loose.csv", "{header}\nclay,all,0,2000,,,,\nglass,all,0,2000,,,,")
    expect run_command("kiln.fp 3 --limits limits.csv --limits loose.csv --material clay")
      == stopped(2, "--limits was given twice (see --help)")
    expect run_command("kiln.fp 3 --limits loose.csv --material clay --material glass")
      == stopped(2, "--material was given twice (see --help)")
  })
}

test "a reader that goes away ends the tool with 141" with scenarios {
  with_tool(() => {
    process = start_command("kiln.fp 1 --limits limits.csv --material clay")
    process.close_output()
    expect process.wait_for_exit(1m) == 141
  })
}

// It heats through the quartz inversion at this rate.
fn glaze_firing(rate: Rate) -> List<Program> {
  [program(1, [heat(600, rate), heat(1280, 120), hold(30), heat(600, 120), heat(20, 50)])]
}

const sample_limits = csv_of(porcelain)

const cut_warning = "The limits don't end in a line break, so they may have been cut short."

fn hydrogen_firing() -> List<Program> {
  at_peak: List<Segment> = [gas(:hydrogen), hold(30), gas(:air)]
  [program(1, [heat(600, 60), heat(1280, 120)] + at_peak + [heat(600, 120), heat(20, 50)])]
}

test "limits that were cut short of the peak's gases give a warning" with scenarios {
  text = sample_limits[..sample_limits.size - 13]
  stdout = """
    Finishes after 33:06:00.

    {cut_warning}
    No breaches of the limits for porcelain (4 bands).

    """
  with_tool(() => {
    expect summary_for_file(hydrogen_firing(), text, "porcelain") == CommandResult { stdout }
  })
}

test "the warning of a cut comes between the soaks and the other materials" with scenarios {
  rows = "stoneware,all,0,1250,,,,,\n{porcelain.replace("\n", ",\n")},90"
  text = "{header},min_soak_minutes\n{rows}"
  peak = "in peak (1200 to 1300 °C)"
  stdout = """
    Finishes after 33:06:00.

    Longest soak {peak}: 0:40:00 from step 2, needs 90 min.
    {cut_warning}
    Other materials, not checked: stoneware (1 band).
    3 breaches of the limits for porcelain (4 bands).
      step 3 (program 1, segment 3): uses hydrogen {peak}, which allows only air, nitrogen
      step 4 (program 1, segment 4): uses hydrogen {peak}, which allows only air, nitrogen
      whole firing: plans no soak of 90 min {peak}

    """
  with_tool(() => {
    expect summary_for_file(hydrogen_firing(), text, "porcelain")
      == CommandResult { exit_code: 1, stdout }
  })
}

test "no cut inside a row of the limits goes unnoticed" with scenarios {
  rows = "clay,low,0,600,150,150,,\"air oxygen\",,\nclay,top,600,999,60,50,120,air argon,90,1000\n"
  whole = "{header}{soak_columns}\n{rows}".replace("\n", each("\n", "\r\n"))
  with_tool(() => {
    for size in 0..=whole.size {
      outcome = summary_for_file([program(1, [])], whole[..size], "clay")
      is_between_rows = whole[..size].ends_with("\n")
      if is_between_rows {
        expect not outcome.stdout.contains(cut_warning)
      } else {
        expect outcome.exit_code == 2 or outcome.stdout.contains(cut_warning)
      }
    }
  })
}

test "leaving out the last line break adds the warning, and changes nothing else" (
  moves: Moves,
  rules: Rules,
  has_crlf: Bool,
  has_ready_by: Bool,
) with scenarios {
  lines = each(
    csv_of(rows_of(rules).join("\n")),
    "{header}\nclay,all,0,99,,,,",
    "{header},min_soak_minutes\nclay,all,0,99,,,,,\"1\"",
  )
  line_break = if has_crlf { "\r\n" } else { "\n" }
  text = lines.lines().join(line_break)
  stored: List<Program> = [program(1, segments_of(moves))]
  options = if has_ready_by { "--ready-by 06:00" } else { "" }
  command = "kiln.fp 1 --limits limits.csv --material clay {options}"
  with_tool(() => {
    write_file("kiln.fp", OldWriter.pack(stored))
    write_file("limits.csv", text + line_break)
    whole = run_command(command)
    var expected = whole.stdout.lines().map(line => "{line}")
    at = expected.find_where(line => line.starts_with("Other") or line.contains("limits for clay"))
      else panic("every report has a verdict")
    expected.insert(at, cut_warning)

    write_file("limits.csv", text)
    expect run_command(command) == CommandResult { ..whole, stdout: "{expected.join("\n")}\n" }
  })
}

test "blank rows of any length are skipped, above the header and below it" with scenarios {
  rows = porcelain.lines()
  text = each(
    "{sample_limits} \n",
    " \n,,,,,,,\n{header}\n{rows[0]}\n\t\n{rows[1]}\n,,\n{rows[2]}\n{rows[3]}\n,,,,,,,,,\n \n",
  )
  stdout = "Finishes after 33:06:00.\n\nNo breaches of the limits for porcelain (4 bands).\n"
  with_tool(() => {
    expect summary_for_file(glaze_firing(60), text, "porcelain") == CommandResult { stdout }
  })
}

test "a short row is refused, by a line number that counts blank rows" with scenarios {
  text = " \n{sample_limits},,\nporcelain,cooling\n"
  with_tool(() => {
    expect summary_for_file(glaze_firing(60), text, "porcelain")
      == stopped(2, "limits.csv: a row has a different number of cells than the header, on line 8")
  })
}

test "limits with nothing but blank rows are refused" with scenarios {
  with_tool(() => {
    expect summary_for_file(glaze_firing(60), " \n,,\n", "porcelain")
      == stopped(2, "limits.csv: the column \"material\" is missing")
  })
}
