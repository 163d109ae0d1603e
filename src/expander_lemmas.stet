// Facts about links and repeats that the expander's proofs use.
part of expander

// If the firing from `number` ends, the one from `later` does too, by fewer links.
spec fn leads_to(programs: [ValidProgram], number: Int, later: Int) -> Bool {
  every links: Int {
    if ends(programs, number, links) { ends(programs, later, links - 1) }
  }
}

proof fn link_leads(programs: [ValidProgram], program: ValidProgram, to: ProgramNumber) {
  require programs.first_where(each => each.number == program.number) == some(program)
  require program.segments.first_where(is_final) == some(:link(to))
  claim leads_to(programs, program.number, to)
}

proof fn ends_with_a_link_to_spare(programs: [ValidProgram], number: Int, links: Int) {
  claim if ends(programs, number, links - 1) { ends(programs, number, links) }
}

proof fn leads_on(programs: [ValidProgram], number: Int, next: Int, last: Int) {
  claim if leads_to(programs, number, next) and leads_to(programs, next, last) {
    leads_to(programs, number, last)
  }

  prove every links: Int {
    if ends(programs, last, links - 2) { ends(programs, last, links - 1) }
  } by {
    ends_with_a_link_to_spare(programs, last, links - 1)
  }
}

proof fn circle_never_ends(programs: [ValidProgram], number: Int, links: Int) {
  require leads_to(programs, number, number) and links <= Int.max_value()
  claim not ends(programs, number, links)
  decreases links + 1

  if links >= 0 { circle_never_ends(programs, number, links - 1) }
}

// What runs from a segment on doesn't depend on what came before, so a pass can be copied.
proof fn runs_join(program: ValidProgram, middle: Int, to: Int) {
  claim if 0 <= middle <= to <= program.segments.size {
    runs_between(program, 0, to)
      == runs_between(program, 0, middle) + runs_between(program, middle, to)
  }

  decreases to

  if 0 <= middle < to { runs_join(program, middle, to - 1) }
}
