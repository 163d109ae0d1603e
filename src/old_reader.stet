// The older C expander, which this program replaces. old_reader.c is the glue.
import ./programs { ProgramNumber }
import ./steps { Step, StepLimit }

pub type OldRefusal = damaged | no_program | unset | endless | too_long

pub port OldReader {
  expand(file: [u8], first: ProgramNumber, limit: StepLimit) readonly -> List<Step> fails OldRefusal
}
