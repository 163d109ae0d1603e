// Which of a band's temperatures a stage goes through, for the claims about breaches and soaks.
import ./bands { Band }
import ./timeline { Stage }

// This counts in half degrees, so that an odd number stands for all that's between two whole ones.
pub spec fn reaches(stage: Stage, halves: Int) -> Bool {
  2 * stage.from <= halves <= 2 * stage.step.temperature
    or 2 * stage.step.temperature <= halves <= 2 * stage.from
}

// How many of the band's degrees the stage goes through, counted one by one.
pub spec fn degrees_in(stage: Stage, band: Band) -> Int {
  range_list(band.from, band.to).count(degree => reaches(stage, 2 * degree + 1))
}

// That count is the width of what the stage and the band share, which is how the code works it out.
pub proof fn degrees_overlap(stage: Stage, from: Int, to: Int) {
  require from <= to
  claim range_list(from, to).count(degree => reaches(stage, 2 * degree + 1))
    == max(min(stage.highest(), to) - max(stage.lowest(), from), 0)
  decreases to - from

  if from < to { degrees_overlap(stage, from, to - 1) }
}
