// Short ways to write programs in tests.
import ./programs { Celsius, Gas, Minutes, Program, ProgramNumber, Rate, Segment }

pub fn heat(target: Celsius, rate: Rate? = none) -> Segment { :run(:heat(target, rate)) }
pub fn hold(minutes: Minutes? = none) -> Segment { :run(:hold(minutes)) }
pub fn gas(chosen: Gas) -> Segment { :run(:switch_gas(chosen)) }
pub fn wait() -> Segment { :run(:wait(:operator)) }

pub fn program(number: ProgramNumber, take segments: List<Segment>) -> Program {
  Program { number, name: "P{number}", segments }
}
