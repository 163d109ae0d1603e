import ./fixtures { gas, heat, hold, steps_of, wait }
import ./programs { Gas, Segment }
import ./timeline

const anywhere = Band { name: "any", from: 0, to: 2000 }

// Checks against `band`, which is at position 0, with every other temperature allowed.
fn check(segments: List<Segment>, band: Band) -> List<Breach> {
  find(timeline.plan(steps_of(segments)).stages, [band, anywhere])
}

const quartz = Band { name: "quartz", from: 550, to: 600, max_heating: 60, max_cooling: 40 }

test "a ramp is checked in a band that neither of its ends is in" {
  expect check([heat(1200, 61), heat(20, 41)], quartz)
    == [:in_band(0, 0, :too_fast), :in_band(1, 0, :too_fast)]
  expect check([heat(1200, 60), heat(20, 40)], quartz) == []
}

test "a fast ramp can stop on a band's edge, but not a degree past it" {
  expect check([heat(550, 500), heat(600, 60), heat(900, 500), heat(600)], quartz) == []
  expect check([heat(551, 500)], quartz) == [:in_band(0, 0, :too_fast)]
}

test "a ramp that goes nowhere has no speed" {
  expect check([heat(570, 60), heat(570, 999)], quartz) == []
}

const inert = Band { name: "inert", from: 400, to: 1800, gases: some([:nitrogen, :argon]) }

test "the gas can be switched on a band's edge, but a hold there is in the band" {
  expect check([heat(400, 60), gas(:argon), heat(900), heat(400), gas(:air), heat(20)], inert) == []
  expect check([heat(400, 60), each(hold(1), wait())], inert) == [:in_band(1, 0, :wrong_gas)]
}

test "a wrong gas is found even if the firing ends with the switch" {
  expect check([gas(:argon), heat(900, 60), gas(:oxygen)], inert) == [:in_band(2, 0, :wrong_gas)]
}

const peak = Band { name: "peak", from: 1000, to: 1100, max_minutes: 180 }

test "time in a band adds up over ramps, holds and repeats, and is reported once" {
  expect check([heat(1100, 100), hold(60), heat(20)], peak) == []
  expect check([heat(1100, 100), hold(61), heat(20)], peak) == [:in_band(2, 0, :too_long)]
  expect check([heat(1100, 100), hold(50), :repeat(2, 5)], peak) == [:in_band(3, 0, :too_long)]
  expect check([heat(1100, 100)], Band { ..peak, max_minutes: Int.max_value() }) == []
}

test "each ramp's time in a band is rounded up, and a second too many is a breach" {
  narrow = Band { name: "narrow", from: 100, to: 102, max_minutes: 1 }
  expect check([heat(200, 120)], narrow) == []
  expect check([heat(200, 119)], narrow) == [:in_band(0, 0, :too_long)]  // 60.5 s
  expect check([heat(200, 241), heat(20)], narrow) == []  // 29.9 s, twice
  expect check([heat(200, 239), heat(20, 248)], narrow) == [:in_band(1, 0, :too_long)]  // 31 + 30 s
}

test "a wait is a breach only in a band with a time limit" {
  expect check([heat(999, 100), wait(), heat(1000), wait()], peak) == [:in_band(3, 0, :open_wait)]
}

test "temperatures between, above and below the bands are breaches" {
  stages = timeline.plan(steps_of([heat(1200, 10), hold(1)])).stages
  expect find(stages, [Band { ..peak, max_minutes: none }, quartz]) == [
    :uncovered(0, Span { from: 20, to: 550 }),
    :uncovered(0, Span { from: 600, to: 1000 }),
    :uncovered(0, Span { from: 1100, to: 1200 }),
    :uncovered(1, Span { from: 1200, to: 1200 }),
  ]
}

// The model's world is a few degrees around room temperature, so that edges often meet. A degree
// takes about a minute, and at most of these rates that isn't a whole number of seconds, so
// rounding often decides whether a limit of a few minutes is passed.
type Near = Int where 17 <= it <= 24
type Width = Int where 1 <= it <= 4
type Pace = Int where 58 <= it <= 62
type Short = Int where 0 <= it <= 6
type Move = ramp(Near, Pace) | stay(Short) | switch_to(Gas) | pause
type Moves = List<Move> where it.size <= 8
data Rule { from: Near, width: Width, heating: Pace?, cooling: Pace?, minutes: Short?, gas: Gas? }

// Walks the firing a degree at a time, and notes what's wrong at each. It doubles temperatures, so
// that an odd one stands for those between two whole degrees.
fn model(moves: Moves, rules: [Rule]) -> Set<Text> {
  var noted = Set<Text>(), now = 40, atmosphere = Gas.air, spent = List.filled(rules.size, 0)
  for at, move in moves {
    if move is :switch_to(chosen) { atmosphere = chosen }
    target = if move is :ramp(near, _) { near * 2 } else { now }
    var visited = if target == now { [now] } else { List<Int>() }
    for point in min(now, target)..max(now, target) {
      if point % 2 == 1 { visited.push(point) }
    }

    spent_earlier = copy spent
    var degrees = List.filled(rules.size, 0)
    for point in visited {
      var is_covered = false
      for index, rule in rules {
        (low, high) = (rule.from * 2, (rule.from + rule.width) * 2)
        if point < low or point > high { continue }
        is_covered = true
        if (point == low or point == high) and move is :ramp(_, _) | :switch_to(_) { continue }

        before = spent[index]
        if move is :stay(minutes) { spent[index] += minutes * 60 }
        if move is :ramp(_, pace) and target != now {
          degrees[index] += 1
          while (spent[index] - spent_earlier[index]) * pace < degrees[index] * 3600 {
            spent[index] += 1
          }

          allowed = if target > now { rule.heating } else { rule.cooling }
          if allowed is some(most) and pace > most { noted.add("{at} {index} too_fast") }
        }

        if rule.gas is some(only) and only != atmosphere { noted.add("{at} {index} wrong_gas") }
        if rule.minutes is some(most) {
          if before <= most * 60 < spent[index] { noted.add("{at} {index} too_long") }
          if move is :pause { noted.add("{at} {index} open_wait") }
        }
      }

      if not is_covered { noted.add("{at} uncovered {point}") }
    }

    now = target
  }

  noted
}

test "the breaches are those of a walk through each degree" (moves: Moves, rules: List<Rule>) {
  segments = moves.map(move => match move {
    :ramp(target, pace) => heat(target, pace)
    :stay(minutes) => hold(minutes)
    :switch_to(chosen) => gas(chosen)
    :pause => wait()
  })

  bands = rules.map(rule => Band {
    name: "band",
    from: rule.from,
    to: rule.from + rule.width,
    max_heating: rule.heating,
    max_cooling: rule.cooling,
    max_minutes: rule.minutes,
    gases: if rule.gas is some(only) { some([only]) } else { none },
  })

  var noted = List<Text>()
  for breach in find(timeline.plan(steps_of(segments)).stages, bands) {
    match breach {
      :in_band(at, index, fault) => noted.push("{at} {index} {fault.name}")
      :uncovered(at, span) => {
        if span.from == span.to { noted.push("{at} uncovered {span.from * 2}") }
        for degree in span.from..span.to { noted.push("{at} uncovered {degree * 2 + 1}") }
      }
    }
  }

  expect noted.sorted() == model(moves, rules).keys().sorted()
}
