import ./fixtures { gas, heat, hold, steps_of, wait }
import ./programs { Segment }
import ./small_world { Move, Moves, Need, Rule, model_soak, segments_of }

const binder = Band { name: "binder", from: 300, to: 400, gases: some([:air, :oxygen]) }

fn soaks_of(segments: List<Segment>, before: Int? = none, band: Band = binder) -> Soaks {
  measure(timeline.plan(steps_of(segments)).stages, band, SoakNeed { minutes: 1, before })
}

fn found(first: Size, seconds: Size, has_wait: Bool = false) -> Soaks {
  Soaks { longest: Soak { first, seconds }, has_wait }
}

const no_soak = Soaks { longest: none, has_wait: false }

test "a soak carries on across steps and repeats, and on either edge" {
  expect soaks_of([heat(300, 100), hold(1), heat(400), hold(), heat(300), :repeat(2, 1), heat(20)])
    == found(1, 4 * 3660)
}

test "leaving the band by a degree ends a soak, and the earliest of equal soaks is the one shown" {
  expect soaks_of([heat(401, 100), heat(299), heat(401)]) == found(0, 3600)
  expect soaks_of([heat(401, 100), heat(300), hold(1)]) == found(1, 3660)
}

test "a gas that the band doesn't allow ends a soak, even for no time" {
  expect soaks_of([heat(300, 100), hold(2), gas(:argon), gas(:air), hold(3)]) == found(4, 180)
  expect soaks_of([heat(300, 100), hold(2), gas(:oxygen), gas(:air), hold(3)]) == found(1, 300)
  expect soaks_of([gas(:argon), heat(350, 100), hold(2), wait(), gas(:air)]) == no_soak
}

test "each ramp's time toward a soak is rounded down" {
  expect soaks_of([heat(301, 70), heat(370)]) == found(0, 3599)
}

test "a stretch with no time and no wait isn't a soak, and isn't where one is shown from" {
  instant: List<Segment> = [heat(300, 3601), hold(0), heat(301), heat(301), gas(:oxygen)]
  expect soaks_of([]) == no_soak and soaks_of(instant) == no_soak
  expect soaks_of(instant + [hold(1), hold(0), heat(302), hold(1)]) == found(5, 120)
  expect soaks_of(instant + [wait()]) == found(5, 0, has_wait: true)
}

test "a wait adds no time to a soak and doesn't end it, and is noted in any of the band's soaks" {
  expect soaks_of([heat(300, 100), hold(1), wait(), hold()]) == found(1, 120, has_wait: true)
  expect soaks_of([heat(401, 100), heat(400), wait()]) == found(0, 3600, has_wait: true)
  expect soaks_of([wait(), heat(401, 100), wait()]) == found(1, 3600)
}

test "nothing counts toward a soak once the firing has been above its soak_before_c" {
  segments: List<Segment> = [heat(600, 100), heat(300, 50), wait()]
  expect soaks_of(segments, before: each(400, 599)) == found(0, 3600)
  expect soaks_of(segments, before: each(600, Int.max_value())) == found(1, 7200, has_wait: true)
}

test "a soak_before_c below 20 °C has been passed from the start" {
  cold = Band { name: "cold", from: 0, to: 10 }
  expect soaks_of([heat(10, 60), hold(1)], 19, cold) == no_soak
  expect soaks_of([heat(10, 60), hold(1)], 20, cold) == found(1, 60)
}

fn agrees_with_model(moves: Moves, rule: Rule, need: Need) -> Bool {
  soaks_of(segments_of(moves), need.before(rule), rule.band())
    == match model_soak(moves, rule, need) {
      some(soak) => found(soak.step - 1, soak.seconds, soak.is_minimum)
      none => no_soak
    }
}

test "the soak is that of a walk through each second" (moves: Moves, rule: Rule, need: Need) {
  expect agrees_with_model(moves, rule, need)
}

test "the soak is the model's for every firing of four moves around a band" {
  rule = Rule { from: 21, width: 2, heating: none, cooling: none, minutes: none, gas: :air }
  need = Need { minutes: 1, margin: each(none, 0) }
  choices: List<Move> = [
    :ramp(20, 59),
    :ramp(21, 59),
    :ramp(23, 59),
    :ramp(24, 59),
    :stay(1),
    :switch_to(:air),
    :switch_to(:argon),
    :pause,
  ]
  for number in 0..choices.size.pow(4) {
    moves = List.filled_by(4, place => choices[number / choices.size.pow(place) % choices.size])
    expect agrees_with_model(moves, rule, need)
  }
}
