// What a firing means, for the expander's claims. Nothing here calls the expander's code, so that
// one slip can't change both.
part of expander

// Whether a firing that starts at this program reaches an end, by at most this many links.
pub spec fn ends(programs: [ValidProgram], number: Int, links: Int) -> Bool {
  if links < 0 { return false }
  program = programs.first_where(each => each.number == number) else return false
  match program.segments.first_where(segment => segment is :link(_) | :repeat_forever(_)) {
    none => true
    some(:link(to)) => ends(programs, to, links - 1)
    some(_) => false
  }
}

// What runs from the segment at `from` until the one at `to` is reached. Both count from 0.
spec fn runs_between(program: ValidProgram, from: Int, to: Int) -> [Placed] {
  decreases to

  if not (0 <= from < to <= program.segments.size) { return [] }
  earlier = runs_between(program, from, to - 1)
  match program.segments[to - 1] {
    :run(instruction) =>
      earlier + [Placed { place: Place { program: program.number, segment: to }, instruction }]
    :repeat(first, times) => earlier + runs_between(program, first - 1, to - 1).repeat(times)
    :link(_) | :repeat_forever(_) => earlier
  }
}

// What runs of one program, until it ends or is left.
spec fn runs_in(program: ValidProgram) -> [Placed] {
  exit = program.segments.find_where(segment => segment is :link(_) | :repeat_forever(_))
  runs_between(program, 0, exit else program.segments.size)
}

// What runs of a program, and then of those that it reaches by at most this many links.
spec fn runs_from(programs: [ValidProgram], number: Int, links: Int) -> [Placed] {
  if links < 0 { return [] }
  program = programs.first_where(each => each.number == number) else return []
  match program.segments.first_where(segment => segment is :link(_) | :repeat_forever(_)) {
    some(:link(to)) => runs_in(program) + runs_from(programs, to, links - 1)
    else => runs_in(program)
  }
}
