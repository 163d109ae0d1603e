// What the command says of the soaks that a material needs.
import server/scenarios { CommandResult }
import ./fixtures { csv_of, file_of, gas, heat, hold, program, soak_columns, wait }
import ./main { checking, from_finish, furnace, stopped }
import ./old_writer { OldWriter }
import ./small_world { Moves, Need, Rule, Rules, model_clock, model_soak, rows_of, segments_of }

with scenarios

const soaked_porcelain = """
  porcelain,burnout,0,600,150,150,,air oxygen,,
  porcelain,binder,300,550,,,,,300,600
  porcelain,quartz inversion,550,600,60,50,,,,
  porcelain,body,600,1200,150,150,,,,
  porcelain,peak,1200,1300,150,150,120,air nitrogen,90,
  """

const in_binder = "in binder (300 to 550 °C) before passing 600 °C"

fn maturing_firing() -> List<u8> {
  OldWriter.pack([
    program(1, [heat(350, 60), hold(50), heat(620), heat(1280, 120), hold(30), :link(2)]),
    program(2, [heat(620), heat(20, 50)]),
  ])
}

test "soaks that are met are shown, across a link, and another material's aren't" {
  rows = "{soaked_porcelain}\nstoneware,all,0,1250,,,,,600,"
  stdout = """
    Finishes after 34:20:00.

    Longest soak {in_binder}: 5:00:00 from step 1, needs 300 min.
    Longest soak in peak (1200 to 1300 °C): 1:50:00 from step 4, needs 90 min.
    Other materials, not checked: stoneware (1 band).
    No breaches of the limits for porcelain (5 bands).

    """
  outcome = furnace(maturing_firing(), csv_of(rows, soak_columns), checking("porcelain"))
  expect from_finish(outcome) == CommandResult { stdout }
}

test "an underfired load is a breach, and cooling slowly burns out no binder" {
  stdout = """
    Finishes after 29:18:00.

    Longest soak {in_binder}: 4:10:00 from step 1, needs 300 min.
    Longest soak in peak (1200 to 1300 °C): none, needs 90 min.
    2 breaches of the limits for porcelain (5 bands).
      whole firing: plans no soak of 300 min {in_binder}
      whole firing: plans no soak of 90 min in peak (1200 to 1300 °C)

    """
  kiln = file_of([heat(620, 60), heat(1028, 120), hold(30), heat(620), heat(20, 50)])
  outcome = furnace(kiln, csv_of(soaked_porcelain, soak_columns), checking("porcelain"))
  expect from_finish(outcome) == CommandResult { exit_code: 1, stdout }
}

test "separate soaks add up toward the band's time limit, but not toward its soak" {
  rows = """
    zirconia,all,0,1400,,,,,
    zirconia,sinter,1250,1300,,,120,,60
    zirconia,anneal,1100,1280,,,,,600
    """
  sinter = "in sinter (1250 to 1300 °C)"
  stdout = """
    Finishes after 28:00:00.

    Longest soak {sinter}: 0:50:00 from step 2, needs 60 min.
    Longest soak in anneal (1100 to 1280 °C): 10:00:00 from step 2, needs 600 min.
    2 breaches of the limits for zirconia (3 bands).
      step 9 (program 1, segment 3): passes the limit of 120 min {sinter}, where the firing spends at least 2:30:00
      whole firing: plans no soak of 60 min {sinter}

    """
  kiln = file_of([heat(1100, 120), heat(1280), hold(20), heat(1100), :repeat(2, 2), heat(20)])
  outcome = furnace(kiln, csv_of(rows, ",min_soak_minutes"), checking("zirconia"))
  expect from_finish(outcome) == CommandResult { exit_code: 1, stdout }
}

test "a switch of gas that's no breach can still end a soak" {
  rows = "ferrite,low,0,1100,,,,,\nferrite,sinter,1100,1200,,,,nitrogen argon,60"
  stdout = """
    Finishes after 19:30:00.

    Longest soak in sinter (1100 to 1200 °C): 0:50:00 from step 6, needs 60 min.
    1 breach of the limits for ferrite (2 bands).
      whole firing: plans no soak of 60 min in sinter (1100 to 1200 °C)

    """
  kiln = file_of([
    gas(:nitrogen),
    heat(1100, 120),
    hold(40),
    gas(:air),
    gas(:nitrogen),
    hold(30),
    gas(:argon),
    hold(20),
    heat(20),
  ])
  outcome = furnace(kiln, csv_of(rows, ",min_soak_minutes"), checking("ferrite"))
  expect from_finish(outcome) == CommandResult { exit_code: 1, stdout }
}

test "neither a wait nor ending hot makes up a soak" {
  peak = "in peak (1200 to 1300 °C)"
  stdout = """
    Finishes after 16:00:00 at the earliest, since a wait has no fixed length.
    Ends at 1280 °C, and cooling from there isn't checked.

    Longest soak {in_binder}: at least 4:10:00 from step 1, needs 300 min.
    Longest soak {peak}: 1:10:00 from step 4, needs 90 min.
    3 breaches of the limits for porcelain (5 bands).
      step 5 (program 1, segment 5): ends the firing {peak}, so it may pass the limit of 120 min
      whole firing: plans no soak of 300 min {in_binder}
      whole firing: plans no soak of 90 min {peak}

    """
  kiln = file_of([heat(350, 60), wait(), heat(620), heat(1280, 120), hold(30)])
  outcome = furnace(kiln, csv_of(soaked_porcelain, soak_columns), checking("porcelain"))
  expect from_finish(outcome) == CommandResult { exit_code: 1, stdout }
}

test "rounding can leave a soak short, and reaching a temperature isn't passing it" {
  rows = """
    alumina,all,0,1700,,,,,,
    alumina,wax,300,370,,,,,60,370
    alumina,binder,500,550,,,,,30,600
    """
  wax = "in wax (300 to 370 °C) before passing 370 °C"
  binder = "in binder (500 to 550 °C) before passing 600 °C"
  stdout = """
    Finishes after 13:06:01 at the earliest, since a wait has no fixed length.

    Longest soak {wax}: 0:59:59 from step 1, needs 60 min.
    Longest soak {binder}: at least 0:30:00 from step 3, needs 30 min.
    1 breach of the limits for alumina (3 bands).
      whole firing: plans no soak of 60 min {wax}

    """
  kiln =
    file_of([heat(301, 70), heat(370), heat(600, 100), heat(550), :run(:wait(:load)), heat(20)])
  outcome = furnace(kiln, csv_of(rows, soak_columns), checking("alumina"))
  expect from_finish(outcome) == CommandResult { exit_code: 1, stdout }
}

test "a row that only asks for a soak covers a gap, and each half of a band has its own time" {
  rows = """
    porcelain,burnout,0,600,150,150,,air oxygen,
    porcelain,quartz inversion,550,600,60,50,,,
    porcelain,mature,600,1300,,,,,90
    porcelain,peak,1200,1250,,,120,,
    porcelain,peak,1250,1300,,,120,air,
    """
  stdout = """
    Program 1: P1
    Expanded to 5 steps, the same as the old reader's.

     step  segment        start     length  from °C  to °C  gas       action
        1  1/1          0:00:00    9:40:00       20    600  air       ramp at 60 °C/h
        2  1/2          9:40:00    5:40:00      600   1280  air       ramp at 120 °C/h
        3  1/3         15:20:00    1:30:00     1280   1280  air       hold for 90 min
        4  1/4         16:50:00    5:40:00     1280    600  air       ramp at 120 °C/h
        5  1/5         22:30:00   11:36:00      600     20  air       ramp at 50 °C/h

    Finishes after 34:06:00.

    Longest soak in mature (600 to 1300 °C): 12:50:00 from step 2, needs 90 min.
    No breaches of the limits for porcelain (5 bands).

    """
  kiln = file_of([heat(600, 60), heat(1280, 120), hold(90), heat(600), heat(20, 50)])
  expect furnace(kiln, csv_of(rows, ",min_soak_minutes"), checking("porcelain"))
    == CommandResult { stdout }
}

test "another material's soak that's longer than its time limit refuses the limits" {
  rows = "{soaked_porcelain}\nstoneware,peak,1150,1250,,,60,,61,"
  expect furnace(maturing_firing(), csv_of(rows, soak_columns), checking("porcelain"))
    == stopped(2, "limits.csv: line 7: min_soak_minutes can't be more than max_minutes")
}

// Limits that ask for a longer soak than the band's time limit are refused.
data SoakRule { rule: Rule, need: Need } where need.minutes <= (rule.minutes else need.minutes)
type SoakRules = List<SoakRule> where 1 <= it.size <= 3

test "asking for soaks adds the model's lines, and changes no others" (
  moves: Moves,
  plain: Rules,
  soaked: SoakRules,
) {
  var rows = rows_of(plain[..] + soaked.map(each => each.rule)).map(row => "{row},,")
  rows_without = rows.join("\n")
  var shown = List<Text>(), missed = List<Text>()
  for at, asked in soaked {
    (index, rule, need) = (plain.size + at, asked.rule, asked.need)
    before = need.before(rule).map(top => "{top}") else ""
    rows[2 * index + 1] = "{rows[2 * index + 1].trim_suffix(",")}{need.minutes},{before}"

    passing = if before.is_empty() { "" } else { " before passing {before} °C" }
    place = "in <{index}> ({rule.from} to {rule.from + rule.width} °C){passing}"
    var length = "none", seconds = 0
    if model_soak(moves, rule, need) is some(soak) {
      seconds = soak.seconds
      length = "{if soak.is_minimum { "at least " } else { "" }}{model_clock(seconds)} from step {soak.step}"
    }

    shown.push("Longest soak {place}: {length}, needs {need.minutes} min.")
    if seconds < need.minutes * 60 {
      missed.push("  whole firing: plans no soak of {need.minutes} min {place}")
    }
  }

  kiln = file_of(segments_of(moves))
  without = from_finish(furnace(kiln, csv_of(rows_without, soak_columns), checking("clay")))
  lines = without.stdout.lines().map(line => "{line}")
  others_at = lines.find_where(line => line.starts_with("Other")) else panic("glass is another")
  found = lines[others_at + 2..] + missed
  count = if found.is_empty() { "No breaches" } else { found.size.with_noun("breach", "breaches") }

  verdict = "{count} of the limits for clay ({plain.size + soaked.size} bands)."
  expected = lines[..others_at] + shown + [lines[others_at], verdict] + found
  outcome = furnace(kiln, csv_of(rows.join("\n"), soak_columns), checking("clay"))
  expect from_finish(outcome) == CommandResult {
    exit_code: if found.is_empty() { 0 } else { 1 },
    stdout: "{expected.join("\n")}\n",
  }
}
