// Runs the real main, and the real C, on a simulated machine. The tests here are of wrong options,
// refused firings and exit codes. Each other subject has a file of its own, named main_….tests.
import server/scenarios { CommandResult, run_command, start_command, write_file }
import ./fixtures { clay, csv_of, file_of, gas, heat, hold, porcelain, program, wait }
import ./old_reader { OldReader }
import ./old_writer { OldWriter }

with scenarios

// Runs the command on a new machine, which has just kiln.fp, limits.csv and any `more_files`.
pub fn furnace(
  kiln: [u8],
  limits: Str,
  arguments: Str,
  more_files: [(Str, [u8])] = [],
) -> CommandResult {
  var outcome: CommandResult? = none
  scenarios.run(main, autostart: false, files: more_files, () => {
    write_file("kiln.fp", kiln)
    write_file("limits.csv", limits)
    outcome = run_command(arguments)
  })

  outcome else panic("the scene has run")
}

// The arguments that check a firing in kiln.fp against a material in limits.csv.
pub fn checking(material: Str, first: Int = 1, options: Str = "") -> Text {
  "kiln.fp {first} --limits limits.csv --material '{material}' {options}"
}

// Leaves out what's printed before the finish.
pub fn from_finish(outcome: CommandResult) -> CommandResult {
  finish_at = outcome.stdout.find_bytes("Finishes after") else return outcome
  CommandResult { ..outcome, stdout: outcome.stdout[finish_at..] }
}

// What a run gives if it prints no report.
pub fn stopped(exit_code: u8, message: Str) -> CommandResult {
  CommandResult { exit_code, stderr: "furnace: {message}\n" }
}

const clay_limits = csv_of(clay)

fn clay_firing() -> List<u8> { file_of([heat(620, 60), heat(20)]) }

test "--help shows the usage" {
  expect furnace(clay_firing(), clay_limits, "--help").stdout.contains("usage")
}

test "a missing option, or a program's number that's out of range, is refused" {
  arguments = each("kiln.fp 1", checking("clay", 0), checking("clay", 256))
  expect furnace(clay_firing(), clay_limits, arguments).exit_code == 2
}

test "a file of programs or of limits that isn't there is refused" {
  arguments =
    each("x 1 --limits limits.csv --material clay", "kiln.fp 1 --limits x --material clay")
  expect furnace(clay_firing(), clay_limits, arguments) == stopped(2, "x: no such file or folder")
}

test "a material that has no limits is refused" {
  expect furnace(clay_firing(), clay_limits, checking("glass"))
    == stopped(2, "limits.csv: there are no limits for \"glass\"")
}

test "a second file of limits or a second material is refused, and not skipped" {
  too_hot = file_of([heat(1010, 60), heat(20)])
  loose = csv_of("clay,all,0,2000,,,,\nglass,all,0,2000,,,,")
  (options, repeated) = each(
    ("--limits limits.csv --limits loose.csv --material clay", "--limits"),
    ("--limits loose.csv --material clay --material glass", "--material"),
  )
  expect furnace(too_hot, clay_limits, "kiln.fp 1 {options}", [("loose.csv", loose)])
    == stopped(2, "{repeated} was given twice (see --help)")
}

test "a firing that's endless, lacks a setting or isn't in the file prints no timeline" {
  kiln = OldWriter.pack([
    program(1, [heat(620, 60), hold(30), :link(2)]),
    program(2, [gas(:nitrogen), hold(), :repeat(2, 1), heat(20)]),
    program(4, [wait(), :link(4)]),
  ])
  (first, reason) = each(
    (4, "endless loop: program 4, segment 2 links back to program 4"),
    (2, "program 2, segment 2 inherits a hold time, but none has been set"),
    (9, "there's no program 9"),
  )
  expect furnace(kiln, clay_limits, checking("clay", first)) == stopped(3, "kiln.fp: {reason}")
}

test "a loop or an unset hold time that's reached by a link refuses the firing" {
  (linked, reason) = each(
    (
      program(2, [hold(30), :link(1)]),
      "endless loop: program 2, segment 2 links back to program 1",
    ),
    (
      program(2, [hold(), heat(20)]),
      "program 2, segment 1 inherits a hold time, but none has been set",
    ),
  )
  kiln = OldWriter.pack([program(1, [heat(120, 60), :link(2)]), linked])
  expect furnace(kiln, csv_of(porcelain), checking("porcelain")) == stopped(3, "kiln.fp: {reason}")
}

test "a temperature that was changed after its file was written is refused" {
  var kiln = file_of([heat(120, 60), hold(30), heat(20)])
  kiln[21] = 121  // This is the low byte of the first target.
  expect furnace(kiln, csv_of(porcelain), checking("porcelain"))
    == stopped(3, "kiln.fp: byte 31: its checksum is wrong")
}

test "a damaged file of programs prints no timeline" {
  expect furnace("FPRG\x01\0ab", clay_limits, checking("clay"))
    == stopped(3, "kiln.fp: byte 6: its checksum is wrong")
}

test "the largest file of programs is read, and one with a byte more is refused" {
  kiln = OldWriter.pack(List.filled_by(255, at => program(at + 1, List.filled(255, heat(20, 1)))))
  expect furnace(kiln, clay_limits, checking("clay", 255)).exit_code == 0
  expect furnace(concat([kiln, "x"]), clay_limits, checking("clay", 255))
    == stopped(3, "kiln.fp: it's larger than any file of furnace programs")
}

test "readers that differ print no timeline" {
  step = "(program 1, segment 1: ramp at 60 °C/h, 620 °C, air)"
  difference = "step 1 is {step} in the new one, and missing in the old"
  OldReader.expand.answer_next([])
  expect furnace(clay_firing(), clay_limits, checking("clay"))
    == stopped(4, "kiln.fp: the readers differ: {difference}")
}

// This has to act while the command is running, so it can't use `furnace`.
test "an output that's closed early ends the command with 141" {
  scenarios.run(main, autostart: false, files: [("limits.csv", clay_limits)], () => {
    write_file("kiln.fp", clay_firing())
    process = start_command(checking("clay"))
    process.close_output()
    expect process.wait_for_exit(1m) == 141
  })
}
