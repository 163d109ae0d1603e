// A slow model of a firing, from README.md, NOTES.md and legacy/fprog.h. It shares no code with
// either reader.
import ./expander { Refusal }
import ./programs { Celsius, Gas, Instruction, Minutes, Program, ProgramNumber, Rate }
import ./steps { Action, Place, Step }

pub type Fault = refused(Refusal) | too_long

// The walk goes on past a fault where it can, so `faults` has each kind that the firing has, in the
// order that they're met. The steps only count if there are none.
pub type Walk {
  pub steps: List<Step> = [],
  pub faults: List<Fault> = [],
  count: Int = 0,
  temperature: Celsius = 20,
  gas: Gas = :air,
  rates: List<Rate> = [],
  hold_times: List<Minutes> = [],
}

pub fn walk(programs: [Program], first: ProgramNumber, limit: Int) -> Walk {
  var walked = Walk {}
  walked.follow(programs, first, limit) catch refusal { walked.faults.push(:refused(refusal)) }
  walked
}

fn Walk.follow(edit self, programs: [Program], first: ProgramNumber, limit: Int) {
  stored = Map.of(programs, program => (program.number, program.segments))
  if not stored.has(first) { fail Refusal.no_program(first) }

  var number = first, at = 1, seen = Set.of([first]), passes = Map<(Int, Int), Int>()
  while stored[number].get(at - 1) is some(segment) {
    place = Place { program: number, segment: at }
    at += 1
    match segment {
      :run(instruction) => {
        @run(place, instruction)
        @count += 1
        if @count == limit + 1 { @faults.push(:too_long) }
      }
      :repeat(back_to, times) => {
        edit done = passes.get_or_insert((number, at), 0)
        done = if done < times and @count <= limit { done + 1 } else { 0 }
        if done > 0 { at = back_to }
      }
      :repeat_forever(_) => fail Refusal.endless_repeat(place)
      :link(to) => {
        if not stored.has(to) { fail Refusal.broken_link(place, to) }
        if not seen.add(to) { fail Refusal.endless_link(place, to) }
        (number, at) = (to, 1)
      }
    }
  }
}

fn Walk.run(edit self, place: Place, instruction: Instruction) {
  if instruction is :heat(target, _) { @temperature = target }
  if instruction is :heat(_, some(rate)) { @rates.push(rate) }
  if instruction is :hold(some(minutes)) { @hold_times.push(minutes) }
  if instruction is :switch_gas(gas) { @gas = gas }

  action: Action = match instruction {
    :heat(_, _) => :ramp(@rates.last() else return @faults.push(:refused(:no_rate(place))))
    :hold(_) => :hold(@hold_times.last() else return @faults.push(:refused(:no_hold_time(place))))
    :switch_gas(_) => :switch_gas
    :wait(event) => :wait(event)
  }

  @steps.push(Step { place, action, temperature: @temperature, gas: @gas })
}
