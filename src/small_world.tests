// Drawn firings and limits, with slow models of their breaches, soaks, timeline and start. The
// models share no code with the program.
import ./bands { Band }
import ./fixtures { gas, heat, hold, wait }
import ./programs { Gas, Segment }
import ./schedule { TimeOfDay }

// The model's world is a few degrees around room temperature, so that edges often meet. A degree
// takes about a minute, and at most of these rates that isn't a whole number of seconds, so
// rounding often decides whether a limit of a few minutes is passed.
pub type Near = Int where 17 <= it <= 24
pub type Width = Int where 1 <= it <= 4
pub type Pace = Int where 58 <= it <= 62
pub type Short = Int where 0 <= it <= 6
pub type Move = ramp(Near, Pace) | stay(Short) | switch_to(Gas) | pause
pub type Moves = List<Move> where it.size <= 8

pub fn segments_of(moves: Moves) -> List<Segment> {
  moves.map(move => match move {
    :ramp(target, pace) => heat(target, pace)
    :stay(minutes) => hold(minutes)
    :switch_to(chosen) => gas(chosen)
    :pause => wait()
  })
}

pub data Rule {
  from: Near,
  width: Width,
  heating: Pace?,
  cooling: Pace?,
  minutes: Short?,
  gas: Gas?,
}

pub type Rules = List<Rule> where 1 <= it.size <= 4

pub fn Rule.band(self) -> Band {
  Band {
    name: "band",
    from: @from,
    to: @from + @width,
    max_heating: @heating,
    max_cooling: @cooling,
    max_minutes: @minutes,
    gases: if @gas is some(only) { some([only]) } else { none },
  }
}

// Each of clay's rows is named by its position, and follows one of glass's that nothing could keep.
pub fn rows_of(rules: [Rule]) -> List<Text> {
  var rows = List<Text>()
  for index, rule in rules {
    rates = [rule.heating, rule.cooling].map(rate => rate.map(n => "{n}") else "").join(",")
    minutes = rule.minutes.map(n => "{n}") else ""
    gases = rule.gas.map(only => "{only.name}") else ""
    rows.push("glass,all,0,99,0,0,0,hydrogen")
    rows.push("clay,<{index}>,{rule.from},{rule.from + rule.width},{rates},{minutes},{gases}")
  }

  rows
}

// Whether there are rules for this doubled temperature, and none of them asks for another gas.
fn permits(rules: [Rule], point: Int, atmosphere: Gas) -> Bool {
  there = rules.filter(rule => rule.from * 2 < point < (rule.from + rule.width) * 2)
  not there.is_empty() and there.all(rule => (rule.gas else atmosphere) == atmosphere)
}

// Walks the firing a degree at a time, and notes what's wrong at each. It doubles temperatures, so
// that an odd one stands for those between two whole degrees.
pub fn model_breaches(moves: Moves, rules: [Rule]) -> Set<Text> {
  var noted = Set<Text>(), now = 40, atmosphere = Gas.air, spent = List.filled(rules.size, 0)
  for at, move in moves {
    if move is :switch_to(chosen) { atmosphere = chosen }
    target = if move is :ramp(near, _) { near * 2 } else { now }
    var visited = if target == now { [now] } else { List<Int>() }
    for point in min(now, target)..max(now, target) {
      if point % 2 == 1 { visited.push(point) }
    }

    spent_earlier = copy spent
    var degrees = List.filled(rules.size, 0)
    for point in visited {
      var is_covered = false
      for index, rule in rules {
        (low, high) = (rule.from * 2, (rule.from + rule.width) * 2)
        if point < low or point > high { continue }
        is_covered = true
        if (point == low or point == high) and move is :ramp(_, _) | :switch_to(_) {
          beyond = if point == low { point - 1 } else { point + 1 }
          if permits(rules, beyond, atmosphere) { continue }
        }

        before = spent[index]
        if move is :stay(minutes) { spent[index] += minutes * 60 }
        if move is :ramp(_, pace) and target != now {
          degrees[index] += 1
          while (spent[index] - spent_earlier[index]) * pace < degrees[index] * 3600 {
            spent[index] += 1
          }

          allowed = if target > now { rule.heating } else { rule.cooling }
          if allowed is some(most) and pace > most { noted.add("{at} {index} too_fast") }
        }

        if rule.gas is some(only) and only != atmosphere { noted.add("{at} {index} wrong_gas") }
        if rule.minutes is some(most) {
          if before <= most * 60 < spent[index] { noted.add("{at} {index} overrun") }
          if move is :pause { noted.add("{at} {index} open_wait") }
        }
      }

      if not is_covered { noted.add("{at} uncovered {point}") }
    }

    now = target
  }

  for index, rule in rules {
    if now > 40
        and rule.from * 2 <= now <= (rule.from + rule.width) * 2
        and rule.minutes is not none {
      noted.add("{moves.size - 1} {index} ends_hot")
    }
  }

  noted
}

// Reads a printed breach back, into the notes that `model_breaches` makes.
pub fn notes_of(line: Str) -> List<Text> {
  words = line.words().list()
  at = number_at(words, 1) - 1
  if words[6] == "no" {
    from = number_at(words, 9)
    if words[10] != "to" { return ["{at} uncovered {from * 2}"] }
    return List.filled_by(number_at(words, 11) - from, n => "{at} uncovered {(from + n) * 2 + 1}")
  }

  fault = match words[6] {
    "heats" | "cools" => "too_fast"
    "uses" => "wrong_gas"
    "passes" => "overrun"
    "waits" => "open_wait"
    "ends" => "ends_hot"
    else => panic("no breach is worded like that")
  }

  band = words.first_where(word => word.starts_with("<")) else panic("it names no band")
  ["{at} {band[1..band.size - 1]} {fault}"]
}

pub fn number_at(words: [Str], at: Size) -> Int {
  words[at].to_int() else panic("it isn't a number")
}

pub type Needed = Int where 1 <= it <= 6
pub type Margin = Int where 0 <= it <= 2

// A rule's soak has to come before the firing is more than `margin` degrees above the rule's top.
pub data Need { minutes: Needed, margin: Margin? }

pub fn Need.before(self, rule: Rule) -> Int? { rule.from + rule.width + (try @margin) }

// What happens to the load, as one rule sees it.
type Happening = second | waiting | interruption
data Mark { step: Int, happening: Happening }

// Walks the firing half a degree at a time, and marks each second and each wait that counts.
fn marks_of(moves: Moves, rule: Rule, need: Need) -> List<Mark> {
  var marks = List<Mark>(), now = 40, atmosphere = Gas.air
  for at, move in moves {
    step = at + 1
    if move is :switch_to(chosen) { atmosphere = chosen }
    target = if move is :ramp(near, _) { near * 2 } else { now }
    var degrees = 0, seconds = 0
    loop {
      if need.before(rule) is some(top) and now > top * 2 { return marks }
      is_inside = rule.from * 2 <= now <= (rule.from + rule.width) * 2
      if not is_inside or (rule.gas else atmosphere) != atmosphere {
        marks.push(Mark { step, happening: :interruption })
      } else if move is :pause {
        marks.push(Mark { step, happening: :waiting })
      } else if move is :stay(minutes) {
        marks.grow_by(minutes * 60, Mark { step, happening: :second })
      } else if move is :ramp(_, pace) and now % 2 == 1 {
        degrees += 1
        while (seconds + 1) * pace <= degrees * 3600 {
          seconds += 1
          marks.push(Mark { step, happening: :second })
        }
      }

      if now == target { break }
      now += (target - now).sign()
    }
  }

  marks
}

pub data ModelSoak { step: Int, seconds: Int, is_minimum: Bool }

// The longest soak, as the report should show it.
pub fn model_soak(moves: Moves, rule: Rule, need: Need) -> ModelSoak? {
  marks = marks_of(moves, rule, need)
  var soaks = List<ModelSoak>()
  for stretch in marks.split_where(mark => mark.happening is :interruption) {
    soaks.push(ModelSoak {
      step: (stretch.first() else continue).step,
      seconds: stretch.count(mark => mark.happening is :second),
      is_minimum: marks.any(mark => mark.happening is :waiting),
    })
  }

  soaks.min_by(soak => (-soak.seconds, soak.step))
}

pub fn model_clock(seconds: Int) -> Text {
  hours = seconds / 3600
  minutes = (seconds - hours * 3600) / 60
  "{hours}:{minutes.zero_pad(2)}:{(seconds - hours * 3600 - minutes * 60).zero_pad(2)}"
}

// The timeline's rows and its finish, with one space between words.
pub fn model_timeline(moves: Moves) -> List<Text> {
  var lines = List<Text>(), now = 0, has_waited = false, temperature = 20, atmosphere = "air"
  for at, move in moves {
    from = temperature
    var seconds = 0
    action = match move {
      :ramp(target, pace) => {
        temperature = target
        while seconds * pace < (target - from).abs() * 3600 { seconds += 1 }
        "ramp at {pace} °C/h"
      }
      :stay(minutes) => {
        seconds = minutes * 60
        "hold for {minutes} min"
      }
      :switch_to(chosen) => {
        atmosphere = chosen.name
        "switch gas"
      }
      :pause => "wait for the operator"
    }

    start = if has_waited { ">={model_clock(now)}" } else { model_clock(now) }
    length = if move is :pause { "open" } else { model_clock(seconds) }
    lines.push("{at + 1} 1/{at + 1} {start} {length} {from} {temperature} {atmosphere} {action}")
    now += seconds
    if move is :pause { has_waited = true }
  }

  caveat = if has_waited { " at the earliest, since a wait has no fixed length" } else { "" }
  lines += ["", "Finishes after {model_clock(now)}{caveat}."]
  if temperature > 20 {
    lines.push("Ends at {temperature} °C, and cooling from there isn't checked.")
  }

  lines + [""]
}

// Turns a clock back a minute at a time, until the firing fits.
pub fn model_start(ready_by: TimeOfDay, seconds: Int) -> Text {
  var hour = Int(ready_by.hour), minute = Int(ready_by.minute), days = 0, allowed = 0
  while allowed < seconds {
    allowed += 60
    minute -= 1
    if minute < 0 {
      minute = 59
      hour -= 1
    }

    if hour < 0 {
      hour = 23
      days += 1
    }
  }

  day = match days {
    0 => "the same day"
    1 => "1 day before"
    else => "{days} days before"
  }

  "{hour.zero_pad(2)}:{minute.zero_pad(2)}, {day}"
}
