// furnace FILE PROGRAM --limits CSV --material NAME [--ready-by HH:MM]
//
// Prints the timeline of one firing, and its breaches of a material's limits.
must only panic explicitly

import cli
import io
import system
import ./breaches
import ./firings { Firing }
import ./materials { LimitsFile }
import ./packed
import ./programs { ProgramNumber }
import ./report
import ./schedule { TimeOfDay }
import ./timeline

// An argument's stray bytes arrive as characters that names ignore, so what's left could be another
// material's name.
type MaterialName = Text where system.raw_name_bytes(it).utf8() is not none, "must be valid UTF-8"

// Prints the timeline of a packed furnace program, and checks it against a material's limits.
data Options {
  file: cli.File,          // the packed programs
  program: ProgramNumber,  // the number of the program that starts the firing
  limits: cli.File,        // the engineers' limits
  material: MaterialName,  // the material that's being fired
  ready_by: TimeOfDay?,    // also say when to start, to finish by this time of day
}

Options is cli.Cli {
  file as "FILE",
  program as "PROGRAM",
  limits as "--limits CSV",
  material as "--material NAME",
  ready_by as "--ready-by HH:MM"
}

table Outcome   | exit_code: u8 {
  within_limits | 0
  breached      | 1
  bad_input     | 2
  refused       | 3
  mismatch      | 4
  output_lost   | 5
}

type Failure { outcome: Outcome, message: Text }

fn read_limits(options: Options) -> LimitsFile {
  claim if succeeds {
    any io.read_text(path, _) returned text {
      path == options.limits.path()
        and materials.read(text, options.material) returns limits
        and limits == result
    }
  }

  text = io.read_text(options.limits.path()) catch e {
    fail Failure { outcome: :bad_input, message: e.unquoted() }
  }

  materials.read(text, options.material) catch e {
    fail Failure { outcome: :bad_input, message: "{options.limits}: {e}" }
  }
}

fn read_firing(options: Options) -> Firing {
  claim if succeeds {
    any io.read(path, _) returned contents {
      path == options.file.path() and any firings.read(given, number) returned firing {
        given == contents and number == options.program and firing == result
      }
    }
  }

  file = io.read(options.file.path(), max_bytes: packed.max_file_size) catch e {
    if e.reason is :too_large {
      message = "{options.file}: it's larger than any file of furnace programs"
      fail Failure { outcome: :refused, message }
    }

    fail Failure { outcome: :bad_input, message: e.unquoted() }
  }

  firings.read(file, options.program) catch e {
    fail match e {
      firings.Refused(refused) => Failure {
        outcome: :refused,
        message: "{options.file}: {refused.reason}",
      }
      firings.Mismatch(mismatch) => Failure {
        outcome: :mismatch,
        message: "{options.file}: the readers differ: {mismatch}",
      }
    }
  }
}

// Whether the firing and the material that the options name have been read from their files, and
// this is the truth about whether that firing is within that material's limits.
spec fn is_verdict(options: Options, is_within_limits: Bool) -> Bool {
  any read_limits(for_limits) returned limits {
    any read_firing(for_firing) returned firing {
      identical(for_limits, options)
        and identical(for_firing, options)
        and timeline.plan(firing.steps) returns _
        and breaches.keeps_limits(timeline.plan(firing.steps).stages, limits.material.bands)
          == is_within_limits
    }
  }
}

fn run(options: Options) -> Outcome {
  claim if succeeds {
    result is :within_limits | :breached and is_verdict(options, result is :within_limits)
  }

  claim if fails Failure(failure) { failure.outcome.exit_code >= 2 }

  // The report is on the firing and the material that were read, and no verdict comes without it.
  claim before report.write(shown, _, applied, _, _, _) {
    (last read_firing returned fired and fired == shown)
      and (last read_limits returned chosen and chosen == applied)
  }

  claim if succeeds { report.write returned _ }

  // Its start is counted back from the time that was asked for.
  claim before report.write(_, _, _, _, ready_by, _) { ready_by == options.ready_by }

  limits = read_limits(options)
  firing = read_firing(options)
  planned = timeline.plan(firing.steps)
  found = breaches.find(planned.stages, limits.material.bands)
  io.with_stdout(add => {
    report.write(firing, planned, limits, found, options.ready_by, line => add("{line}\n"))
  }) catch e {
    fail Failure { outcome: :output_lost, message: "the output is incomplete: {e}" }
  }

  if found.is_empty() { :within_limits } else { :breached }
}

fn main() -> u8 {
  // Once the options are accepted, 0 means that the firing is within limits, and 1 that it isn't.
  claim if result <= 1 and cli.read<Options> never failed {
    any cli.read<Options>(_, _, _, _, _) returned given { is_verdict(given, result == 0) }
  }

  options = cli.read<Options>("furnace", reject_repeats: true) catch e { return cli.report(e) }
  outcome = run(options) catch failure {
    return io.report(failure.outcome.exit_code, "furnace: {system.unquoted_line(failure.message)}")
  }

  outcome.exit_code
}
