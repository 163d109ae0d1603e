// Short ways to write programs and limits in tests.
import crc
import ./expander
import ./old_writer { OldWriter }
import ./programs { Celsius, Gas, Minutes, Program, ProgramNumber, Rate, Segment }
import ./steps { Step }

pub fn heat(target: Celsius, rate: Rate? = none) -> Segment { :run(:heat(target, rate)) }
pub fn hold(minutes: Minutes? = none) -> Segment { :run(:hold(minutes)) }
pub fn gas(chosen: Gas) -> Segment { :run(:switch_gas(chosen)) }
pub fn wait() -> Segment { :run(:wait(:operator)) }

pub fn program(number: ProgramNumber, take segments: List<Segment>) -> Program {
  Program { number, name: "P{number}", segments }
}

pub fn steps_of(take segments: List<Segment>) -> List<Step> {
  expander.expand([program(1, segments)], 1, 1000)
}

// A packed file that has just program 1.
pub fn file_of(take segments: List<Segment>) -> List<u8> { OldWriter.pack([program(1, segments)]) }

// Adds the right checksum, so that a reader gets as far as a flaw in the contents.
pub fn sealed(contents: [u8]) -> List<u8> {
  checksum = u16(crc.HighCrc.of(0x1021, 16).update_raw(0xffff, contents))
  concat([contents, checksum.le_bytes()])
}

// Turns any generated segments into ones that can be written, by aiming each repeat backwards.
pub fn writable(segments: [Segment]) -> List<Segment> {
  var fixed = List<Segment>()
  for at, segment in segments.first_items(255) {
    fixed.push(match segment {
      :repeat(_, _) | :repeat_forever(_) if at == 0 => wait()
      :repeat(first, times) => :repeat((first - 1) % at + 1, times)
      :repeat_forever(first) => :repeat_forever((first - 1) % at + 1)
      :run(_) | :link(_) => segment
    })
  }

  fixed
}

pub const header =
  "material,band,from_c,to_c,max_heating_c_per_h,max_cooling_c_per_h,max_minutes,gases"

pub const soak_columns = ",min_soak_minutes,soak_before_c"

// A file of limits that has these rows, under the usual header.
pub fn csv_of(rows: Str, more_columns: Str = "") -> Text { "{header}{more_columns}\n{rows}\n" }

// The rows of samples/limits.csv.
pub const porcelain = """
  porcelain,burnout,0,600,150,150,,air oxygen
  porcelain,quartz inversion,550,600,60,50,,
  porcelain,body,600,1200,150,150,,
  porcelain,peak,1200,1300,150,150,120,air nitrogen
  """

pub const greenware = "greenware,drying,0,200,60,60,240,"

pub const clay = """
  clay,whole,0,1000,200,200,,
  clay,quartz,550,600,60,60,,
  clay,peak,900,1000,,,120,air nitrogen
  """

// With the sample's limits for porcelain, its only risk is its rate through the quartz inversion.
pub fn glaze_firing(rate: Rate) -> List<u8> {
  file_of([heat(600, rate), heat(1280, 120), hold(30), heat(600, 120), heat(20, 50)])
}
