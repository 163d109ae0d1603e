// What a firing means, for the expander's claims. Nothing here calls the expander's code, so that
// one slip can't change both.
part of expander

// Whether a firing that starts at this program reaches an end, by at most this many links.
pub spec fn ends(programs: [ValidProgram], number: Int, links: Int) -> Bool {
  if links < 0 { return false }
  program = programs.first_where(each => each.number == number) else return false
  match program.segments.first_where(segment => segment is :link(_) | :repeat_forever(_)) {
    none => true
    some(:link(to)) => ends(programs, to, links - 1)
    some(_) => false
  }
}

// What runs from the segment at `from` until the one at `to` is reached. Both count from 0.
spec fn runs_between(program: ValidProgram, from: Int, to: Int) -> [Placed] {
  decreases to

  if not (0 <= from < to <= program.segments.size) { return [] }
  earlier = runs_between(program, from, to - 1)
  match program.segments[to - 1] {
    :run(instruction) =>
      earlier + [Placed { place: Place { program: program.number, segment: to }, instruction }]
    :repeat(first, times) => earlier + runs_between(program, first - 1, to - 1).repeat(times)
    :link(_) | :repeat_forever(_) => earlier
  }
}

// What runs of one program, until it ends or is left.
spec fn runs_in(program: ValidProgram) -> [Placed] {
  exit = program.segments.find_where(segment => segment is :link(_) | :repeat_forever(_))
  runs_between(program, 0, exit else program.segments.size)
}

// What runs of a program, and then of those that it reaches by at most this many links.
spec fn runs_from(programs: [ValidProgram], number: Int, links: Int) -> [Placed] {
  if links < 0 { return [] }
  program = programs.first_where(each => each.number == number) else return []
  match program.segments.first_where(segment => segment is :link(_) | :repeat_forever(_)) {
    some(:link(to)) => runs_in(program) + runs_from(programs, to, links - 1)
    else => runs_in(program)
  }
}

// The settings that are in force once these have run. Each is the last of its kind to be given.
spec fn rate_after(ran: [Placed]) -> Rate? {
  last = ran.last() else return none
  if last.instruction is :heat(_, some(rate)) { rate } else { rate_after(ran[..ran.size - 1]) }
}

spec fn hold_time_after(ran: [Placed]) -> Minutes? {
  last = ran.last() else return none
  if last.instruction is :hold(some(time)) { time } else { hold_time_after(ran[..ran.size - 1]) }
}

spec fn temperature_after(ran: [Placed]) -> Celsius {
  last = ran.last() else return 20
  if last.instruction is :heat(to, _) { to } else { temperature_after(ran[..ran.size - 1]) }
}

spec fn gas_after(ran: [Placed]) -> Gas {
  last = ran.last() else return :air
  if last.instruction is :switch_gas(gas) { gas } else { gas_after(ran[..ran.size - 1]) }
}

// The step that the last of these makes, or none if it needs a setting that hasn't been given.
spec fn last_step(ran: [Placed]) -> Step? {
  last = try ran.last()
  action: Action = match last.instruction {
    :heat(_, _) => :ramp(try rate_after(ran))
    :hold(_) => :hold(try hold_time_after(ran))
    :switch_gas(_) => :switch_gas
    :wait(event) => :wait(event)
  }

  Step { place: last.place, action, temperature: temperature_after(ran), gas: gas_after(ran) }
}

// Whether these are the steps of the firing that starts at this program.
pub spec fn are_steps_of(programs: [ValidProgram], first: Int, steps: [Step]) -> Bool {
  order = runs_from(programs, first, 255)
  steps.size == order.size and every at, step in steps { last_step(order[..at + 1]) == some(step) }
}

// Whether the firing ends within this many steps, and has every setting that it needs.
pub spec fn can_run(programs: [ValidProgram], first: Int, limit: Int) -> Bool {
  order = runs_from(programs, first, 255)
  ends(programs, first, 255)
    and order.size <= limit
    and every at in 0..order.size { last_step(order[..at + 1]) is not none }
}
