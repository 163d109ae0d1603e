// These tests run the real main, and the real C, on a simulated machine.
import server/scenarios { CommandResult, run_command, start_command, write_file }
import ./fixtures { clay, csv_of, gas, header, heat, hold, program, wait }
import ./old_reader { OldReader }
import ./old_writer { OldWriter }

// Runs the command on a new machine, which has just kiln.fp, limits.csv and any `more_files`.
pub fn furnace(
  kiln: [u8],
  limits_csv: Str,
  arguments: Str,
  more_files: [(Str, [u8])] = [],
) -> CommandResult {
  var outcome: CommandResult? = none
  scenarios.run(main, autostart: false, files: more_files, () => {
    write_file("kiln.fp", kiln)
    write_file("limits.csv", limits_csv)
    outcome = run_command(arguments)
  })

  outcome else panic("the scene has run")
}

// The arguments that check a firing in kiln.fp against a material in limits.csv.
pub fn checking(material: Str, first: Int = 1, options: Str = "") -> Text {
  "kiln.fp {first} --limits limits.csv --material '{material}' {options}"
}

// Leaves out what's printed before the finish.
pub fn from_finish(outcome: CommandResult) -> CommandResult {
  finish_at = outcome.stdout.find_bytes("Finishes after") else return outcome
  CommandResult { ..outcome, stdout: outcome.stdout[finish_at..] }
}

pub fn stopped(exit_code: u8, message: Str) -> CommandResult {
  CommandResult { exit_code, stderr: "furnace: {message}\n" }
}

fn with_tool(scene: fn()) {
  file = OldWriter.pack([
    program(1, [heat(620, 60), hold(30), :link(2)]),
    program(2, [gas(:nitrogen), hold(), :repeat(2, 1), heat(20)]),
    program(3, [gas(:argon), heat(950, 93), wait(), hold(150), heat(1010, 60), heat(20, 198)]),
    program(4, [wait(), :link(4)]),
  ])
  scenarios.run(main, autostart: false, files: [("limits.csv", csv_of(clay))], () => {
    write_file("kiln.fp", file)
    scene()
  })
}

fn check(number: Int) -> CommandResult {
  run_command("kiln.fp {number} --limits limits.csv --material clay")
}

test "a firing that's refused prints no timeline" with scenarios {
  with_tool(() => {
    expect check(4)
      == stopped(3, "kiln.fp: endless loop: program 4, segment 2 links back to program 4")
    expect check(2)
      == stopped(3, "kiln.fp: program 2, segment 2 inherits a hold time, but none has been set")
    expect check(9) == stopped(3, "kiln.fp: there's no program 9")
    write_file("kiln.fp", "FPRG\x01\0ab")
    expect check(1) == stopped(3, "kiln.fp: byte 6: its checksum is wrong")
  })
}

test "the largest file is read, and one with a byte more is refused" with scenarios {
  file = OldWriter.pack(List.filled_by(255, at => program(at + 1, List.filled(255, heat(20, 1)))))
  with_tool(() => {
    write_file("kiln.fp", file)
    expect check(255).exit_code == 0
    write_file("kiln.fp", concat([file, "x"]))
    expect check(255) == stopped(3, "kiln.fp: it's larger than any file of furnace programs")
  })
}

test "readers that differ print no timeline" with scenarios {
  step = "(program 1, segment 1: ramp at 60 °C/h, 620 °C, air)"
  difference = "step 1 is {step} in the new one, and missing in the old"
  with_tool(() => {
    OldReader.expand.answer_next([])
    expect check(1) == stopped(4, "kiln.fp: the readers differ: {difference}")
  })
}

test "wrong options and unreadable files" with scenarios {
  with_tool(() => {
    expect run_command("x 1 --limits limits.csv --material clay")
      == stopped(2, "x: no such file or folder")
    expect run_command("kiln.fp 1 --limits x --material clay")
      == stopped(2, "x: no such file or folder")
    expect run_command("kiln.fp 1 --limits limits.csv --material glass")
      == stopped(2, "limits.csv: there are no limits for \"glass\"")
    expect check(0).exit_code == 2 and check(256).exit_code == 2
    expect run_command("kiln.fp 1").exit_code == 2
    expect run_command("--help").stdout.contains("usage")
  })
}

test "a second file of limits or a second material is refused, and not skipped" with scenarios {
  with_tool(() => {
    write_file("loose.csv", "{header}\nclay,all,0,2000,,,,\nglass,all,0,2000,,,,")
    expect run_command("kiln.fp 3 --limits limits.csv --limits loose.csv --material clay")
      == stopped(2, "--limits was given twice (see --help)")
    expect run_command("kiln.fp 3 --limits loose.csv --material clay --material glass")
      == stopped(2, "--material was given twice (see --help)")
  })
}

test "a reader that goes away ends the tool with 141" with scenarios {
  with_tool(() => {
    process = start_command("kiln.fp 1 --limits limits.csv --material clay")
    process.close_output()
    expect process.wait_for_exit(1m) == 141
  })
}
