import ./bands { SoakNeed }
import ./fixtures { gas, heat, hold, steps_of, wait }
import ./programs { Segment }
import ./small_world { Moves, Rule, model_breaches, segments_of }
import ./timeline

const anywhere = Band { name: "any", from: 0, to: 2000 }

// Checks against `band`, which is at position 0, with every other temperature allowed.
fn check(segments: List<Segment>, band: Band) -> List<Breach> {
  find(timeline.plan(steps_of(segments)).stages, [band, anywhere])
}

const quartz = Band { name: "quartz", from: 550, to: 600, max_heating: 60, max_cooling: 40 }

test "a ramp is checked in a band that neither of its ends is in" {
  expect check([heat(1200, 61), heat(20, 41)], quartz)
    == [:in_band(0, 0, :too_fast), :in_band(1, 0, :too_fast)]
  expect check([heat(1200, 60), heat(20, 40)], quartz) == []
}

test "a fast ramp can stop on a band's edge, but not a degree past it" {
  expect check([heat(550, 500), heat(600, 60), heat(900, 500), heat(600)], quartz) == []
  expect check([heat(551, 500)], quartz) == [:in_band(0, 0, :too_fast)]
}

test "a ramp that goes nowhere is never too fast" {
  expect check([heat(570, 60), heat(570, 999)], quartz) == []
}

const inert = Band { name: "inert", from: 400, to: 1800, gases: some([:nitrogen, :argon]) }

test "the gas can be switched on a band's edge, but a hold there is in the band" {
  expect check([heat(400, 60), gas(:argon), heat(900), heat(400), gas(:air), heat(20)], inert) == []
  expect check([heat(400, 60), each(hold(1), wait())], inert) == [:in_band(1, 0, :wrong_gas)]
}

test "a wrong gas is found even if the firing ends with the switch" {
  expect check([gas(:argon), heat(900, 60), gas(:oxygen)], inert) == [:in_band(2, 0, :wrong_gas)]
}

test "a gas that's allowed on neither side of an edge is a breach there" {
  low = Band { name: "low", from: 20, to: 600, gases: some([:air]) }
  high = Band { name: "high", from: 600, to: 1300, gases: some([:air, :nitrogen]) }
  stages = timeline.plan(steps_of([heat(each(20, 600, 1300), 60), gas(:hydrogen)])).stages
  expected: List<Breach> = match stages[1].from {
    20 => [:in_band(1, 0, :wrong_gas)]
    600 => [:in_band(1, 0, :wrong_gas), :in_band(1, 1, :wrong_gas)]
    else => [:in_band(1, 1, :wrong_gas)]
  }

  expect find(stages, [low, high]) == expected
}

const peak = Band { name: "peak", from: 1000, to: 1100, max_minutes: 180 }

test "time in a band adds up over ramps, holds and repeats, and is reported once" {
  expect check([heat(1100, 100), hold(60), heat(20)], peak) == []
  expect check([heat(1100, 100), hold(61), heat(20)], peak) == [:in_band(2, 0, :overrun)]
  expect check([heat(1100, 100), hold(50), :repeat(2, 5)], peak)
    == [:in_band(3, 0, :overrun), :ends_hot(6, 0)]
  expect check([heat(1100, 100)], Band { ..peak, max_minutes: Int.max_value() })
    == [:ends_hot(0, 0)]
}

test "each ramp's time in a band is rounded up, and a second too many is a breach" {
  narrow = Band { name: "narrow", from: 100, to: 102, max_minutes: 1 }
  expect check([heat(200, 120)], narrow) == []
  expect check([heat(200, 119)], narrow) == [:in_band(0, 0, :overrun)]  // 60.5 s
  expect check([heat(200, 241), heat(20)], narrow) == []  // 29.9 s, twice
  expect check([heat(200, 239), heat(20, 248)], narrow) == [:in_band(1, 0, :overrun)]  // 31 + 30 s
}

test "a wait is a breach only in a band with a time limit" {
  expect check([heat(999, 100), wait(), heat(1000), wait()], peak)
    == [:in_band(3, 0, :open_wait), :ends_hot(3, 0)]
}

test "temperatures between, above and below the bands are breaches" {
  stages = timeline.plan(steps_of([heat(1200, 10), hold(1)])).stages
  expect find(stages, [Band { ..peak, max_minutes: none }, quartz]) == [
    :uncovered(0, Span { from: 20, to: 550 }),
    :uncovered(0, Span { from: 600, to: 1000 }),
    :uncovered(0, Span { from: 1100, to: 1200 }),
    :uncovered(1, Span { from: 1200, to: 1200 }),
  ]
}

test "ending hot comes after every other breach of the last step" {
  stages = timeline.plan(steps_of([heat(1000, 61)])).stages
  expect find(stages, [peak, quartz]) == [
    :in_band(0, 1, :too_fast),
    :uncovered(0, Span { from: 20, to: 550 }),
    :uncovered(0, Span { from: 600, to: 1000 }),
    :ends_hot(0, 0),
  ]
}

test "a soak that's a second short is a breach, even if a wait might make it up" {
  wax = Band { name: "wax", from: 300, to: 370, soak: SoakNeed { minutes: 60 } }
  expect check([heat(370, 70)], wax) == []
  expect check([heat(301, 70), heat(370), wait()], wax) == [:no_soak(0)]
  expect check([], wax) == [:no_soak(0)]
  expect check([heat(370, 1)], Band { ..wax, soak: SoakNeed { minutes: Int.max_value() } })
    == [:no_soak(0)]
}

test "missed soaks come after ending hot, in the order of the bands" {
  soak = SoakNeed { minutes: 60 }
  bands = [Band { ..peak, soak }, Band { ..anywhere, soak }, Band { ..quartz, soak }]
  expect find(timeline.plan(steps_of([heat(1000, 61)])).stages, bands)
    == [:in_band(0, 2, :too_fast), :ends_hot(0, 0), :no_soak(0), :no_soak(2)]
}

test "a band for every degree is checked within the time limit" {
  bands = List.filled_by(65_535, from => Band { name: "one degree", from, to: from + 1 })
  stages = timeline.plan(steps_of([heat(65_535, 60), heat(0), :repeat(1, 49)])).stages
  expect find(stages, bands) == []
}

test "the breaches are those of a walk through each degree" (moves: Moves, rules: List<Rule>) {
  bands = rules.map(rule => rule.band())
  var noted = List<Text>()
  for breach in find(timeline.plan(steps_of(segments_of(moves))).stages, bands) {
    match breach {
      :in_band(at, index, fault) => noted.push("{at} {index} {fault.name}")
      :uncovered(at, span) => {
        if span.from == span.to { noted.push("{at} uncovered {span.from * 2}") }
        for degree in span.from..span.to { noted.push("{at} uncovered {degree * 2 + 1}") }
      }
      :ends_hot(at, index) => noted.push("{at} {index} ends_hot")
      :no_soak(index) => noted.push("{index} no_soak")
    }
  }

  expect noted.sorted() == model_breaches(moves, rules).keys().sorted()
}
