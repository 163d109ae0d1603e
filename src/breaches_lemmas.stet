// Facts about breaches, and the terms that the proof of `find` uses to describe its progress.
part of breaches

// Whatever soaks are asked for, the same stages are reported for the same faults in the same bands.
pub proof fn soaks_change_no_fault(stages: [Stage], plain: [Band], soaked: [Band]) {
  require stages.size <= max_steps and plain.size == soaked.size
  require every index, band in soaked { plain[index] == Band { ..band, soak: none } }
  claim every at in 0..stages.size {
    every index in 0..plain.size {
      every fault: Fault {
        find(stages, soaked).has(:in_band(at, index, fault))
          == find(stages, plain).has(:in_band(at, index, fault))
      }
    }
  }

  claim every at in 0..stages.size {
    every index in 0..plain.size {
      find(stages, soaked).has(:ends_hot(at, index))
        == find(stages, plain).has(:ends_hot(at, index))
    }
  }

  // Nor does asking for one let a firing pass that wouldn't have.
  claim if find(stages, soaked).is_empty() { find(stages, plain).is_empty() }

  prove every halves: Int { is_covered(plain, halves) == is_covered(soaked, halves) }
  prove every halves: Int {
    every gas: Gas {
      is_allowed_at(plain, halves, gas) == is_allowed_at(soaked, halves, gas)
    }
  }
}

// A stage that keeps every band's limits leaves the load in a gas that's allowed there.
proof fn gas_is_allowed(stage: Stage, bands: [Band]) {
  claim if stays_covered(stage, bands) and every band in bands { suits(stage, band, bands) } {
    ends_in_allowed_gas(stage, bands)
  }

  // A stage that moves has just come through one of the two sides.
  prove reaches(stage, 2 * stage.step.temperature + (stage.from - stage.step.temperature).sign())
}

// Whether `stage_breaches` flags this fault. `overrun_at` is the band's `overrun_stage`.
spec fn is_flagged(
  at: Int,
  stage: Stage,
  band: Band,
  bands: [Band],
  overrun_at: Size?,
  fault: Fault,
) -> Bool {
  opaque

  match fault {
    :too_fast => is_too_fast(stage, band)
    :wrong_gas => breaks_gases(stage, band, bands)
    :overrun => overrun_at is some(position) and position == at
    :open_wait => is_open_wait(stage, band)
  }
}

spec fn is_clear(at: Int, stage: Stage, bands: [Band], overrun_stages: [Size?]) -> Bool {
  stays_covered(stage, bands)
    and (every band in bands { suits(stage, band, bands) })
    and every overrun_at in overrun_stages {
      if overrun_at is some(position) { position != at }
    }
}

spec fn are_in_order(bands: [Band]) -> Bool {
  every later in 0..bands.size {
    every earlier in 0..later { bands[earlier].from <= bands[later].from }
  }
}
