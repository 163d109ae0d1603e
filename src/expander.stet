// Turns stored programs into the steps of one firing. It follows the links, then unfolds the
// repeats, and only then fills in the settings, since a segment can inherit a different one on each
// pass.
part expander_lemmas, expander_rules

import ./programs { Celsius, Gas, Instruction, Minutes, ProgramNumber, Rate, Segment, ValidProgram }
import ./steps { Action, Place, Step, StepLimit, room_temperature }

pub type Refusal =
  | no_program(ProgramNumber)
  | broken_link(Place, to: ProgramNumber)
  | endless_link(Place, to: ProgramNumber)
  | endless_repeat(Place)
  | no_rate(Place)
  | no_hold_time(Place)
  | too_long(Place, limit: StepLimit)

Refusal is Shown {
  fn text(self) -> Text {
    match self {
      :no_program(number) => "there's no program {number}"
      :broken_link(place, to) => "{place} links to program {to}, which isn't in the file"
      :endless_link(place, to) => "endless loop: {place} links back to program {to}"
      :endless_repeat(place) => "endless loop: {place} repeats forever"
      :no_rate(place) => "{place} inherits a rate, but none has been set"
      :no_hold_time(place) => "{place} inherits a hold time, but none has been set"
      :too_long(place, limit) => "{place} takes the firing past {limit.with_commas()} steps"
    }
  }
}

pub fn expand(programs: [ValidProgram], first: ProgramNumber, limit: StepLimit) -> List<Step> {
  claim terminates
  claim if succeeds { ends(programs, first, 255) }
  claim if succeeds { result.size <= limit }

  // The steps are those of the segments that run, in order, with the settings that they inherit.
  claim if succeeds { are_steps_of(programs, first, result) }

  // A firing that can run is never refused.
  claim succeeds == can_run(programs, first, limit)

  // The temperature never changes without a ramp, whose rate can be checked.
  claim if succeeds {
    every at, step in result {
      step.action is :ramp(_)
        or step.temperature == if at == 0 { 20 } else { result[at - 1].temperature }
    }
  }

  var unfolded = List<Placed>()
  route = follow_links(programs, first)
  for at, program in route {
    invariant unfolded == route[..at].flat_map(each => runs_in(each))

    unfold(program, limit, edit unfolded)
  }

  var settings = Settings {}, steps = List<Step>()
  for at, placed in unfolded {
    invariant steps.size == at
    invariant settings.are_after(unfolded[..at])
    invariant every done, step in steps { last_step(unfolded[..done + 1]) == some(step) }

    steps.push(settings.run(placed))
  }

  steps
}

// Whether the segments after this one can never run.
fn is_final(segment: Segment) -> Bool { segment is :link(_) | :repeat_forever(_) }

// Returns the programs that run, in order. Nothing in a program is conditional, so one that's
// reached twice would be reached forever.
fn follow_links(programs: [ValidProgram], first: ProgramNumber) -> List<ValidProgram> {
  claim succeeds == ends(programs, first, 255)

  // 255 is no limit: links that are refused don't end, however far they're followed.
  claim if fails {
    every links: Int { not ends(programs, first, links) }
  }

  claim if succeeds {
    result.flat_map(each => runs_in(each)) == runs_from(programs, first, 255)
  }

  var current =
    programs.first_where(program => program.number == first) else fail Refusal.no_program(first)
  var route = List<ValidProgram>(), has_run = [false; 256]
  loop {
    invariant not has_run[current.number]
    invariant programs.first_where(program => program.number == current.number) == some(current)
    invariant route.size == has_run.count(ran => ran)
    invariant ends(programs, first, 255) == ends(programs, current.number, 255 - route.size)
    invariant runs_from(programs, first, 255)
      == route.flat_map(each => runs_in(each))
        + runs_from(programs, current.number, 255 - route.size)
    invariant has_run[first] or current.number == first
    invariant every number in 0..256 {
      if has_run[number] { leads_to(programs, number, current.number) }
    }

    decreases has_run.count(ran => not ran)

    has_run[current.number] = true
    route.push(current)
    at = current.segments.find_where(is_final) else return route
    place = Place { program: current.number, segment: at + 1 }
    :link(to) = current.segments[at] else fail Refusal.endless_repeat(place)
    proof link_leads(programs, current, to)
    prove every number in 0..256 {
      if has_run[number] { leads_to(programs, number, to) }
    } by {
      leads_on(programs, number, current.number, to)
    }

    prove every links: Int {
      if has_run[to] { not ends(programs, to, links) }
    } by {
      circle_never_ends(programs, to, links)
    }

    if has_run[to] { fail Refusal.endless_link(place, to) }
    current =
      programs.first_where(program => program.number == to) else fail Refusal.broken_link(place, to)
  }
}

data Placed { place: Place, instruction: Instruction }

// Adds one program's instructions, in the order that they run. When a repeat is reached, its first
// pass is already at the end of `unfolded`, inner repeats and all, so the others are copies of
// that.
fn unfold(program: ValidProgram, limit: StepLimit, edit unfolded: List<Placed>) {
  require unfolded.size <= limit
  claim unfolded.size <= limit
  claim succeeds == (old unfolded.size + runs_in(program).size <= limit)
  claim if succeeds { unfolded == old unfolded + runs_in(program) }

  var starts = List<Size>()
  for at, segment in program.segments {
    invariant starts.size == at
    invariant every earlier in 0..at { not is_final(program.segments[earlier]) }
    invariant unfolded == old unfolded + runs_between(program, 0, at)
    invariant every earlier, start in starts {
      start == old unfolded.size + runs_between(program, 0, earlier).size
    }

    proof runs_join(
      program,
      at + 1,
      program.segments.find_where(is_final) else program.segments.size,
    )
    place = Place { program: program.number, segment: at + 1 }
    starts.push(unfolded.size)
    match segment {
      :run(instruction) => {
        if unfolded.size >= limit { fail Refusal.too_long(place, limit) }
        unfolded.push(Placed { place, instruction })
      }
      :repeat(first, times) => {
        pass = copy unfolded[starts[first - 1]..]
        prove pass == runs_between(program, first - 1, at)
        if pass.size > (limit - unfolded.size) / times { fail Refusal.too_long(place, limit) }
        spec before = unfolded
        for copies in 0..times {
          invariant unfolded == before + pass.repeat(copies)

          unfolded.extend(pass)
        }
      }
      :link(_) | :repeat_forever(_) => return
    }
  }
}

// What each step inherits from those before it.
type Settings {
  temperature: Celsius = room_temperature,
  gas: Gas = :air,
  rate: Rate? = none,
  hold_time: Minutes? = none,
}

spec fn Settings.are_after(self, ran: [Placed]) -> Bool {
  @temperature == temperature_after(ran)
    and @gas == gas_after(ran)
    and @rate == rate_after(ran)
    and @hold_time == hold_time_after(ran)
}

fn Settings.run(edit self, placed: Placed) -> Step {
  action: Action = match placed.instruction {
    :heat(target, rate) => {
      @temperature = target
      @rate = rate else @rate
      :ramp(@rate else fail Refusal.no_rate(placed.place))
    }
    :hold(minutes) => {
      @hold_time = minutes else @hold_time
      :hold(@hold_time else fail Refusal.no_hold_time(placed.place))
    }
    :switch_gas(gas) => {
      @gas = gas
      :switch_gas
    }
    :wait(event) => :wait(event)
  }

  Step { place: placed.place, action, temperature: @temperature, gas: @gas }
}
