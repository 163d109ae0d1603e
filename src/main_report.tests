// The timeline and the breaches that the command prints.
import server/scenarios { CommandResult }
import ./fixtures { clay, csv_of, file_of, gas, header, heat, hold, porcelain, program, wait }
import ./main { checking, furnace }
import ./old_writer { OldWriter }
import ./small_world {
  Moves, Rule, Rules, model_breaches, model_timeline, notes_of, rows_of, segments_of,
}

with scenarios

test "a firing within its limits gets its timeline, and no breaches" {
  stdout = """
    Program 1: P1
    Expanded to 6 steps, the same as the old reader's.

     step  segment        start     length  from °C  to °C  gas       action
        1  1/1          0:00:00   10:00:00       20    620  air       ramp at 60 °C/h
        2  1/2         10:00:00    0:30:00      620    620  air       hold for 30 min
        3  2/1         10:30:00    0:00:00      620    620  nitrogen  switch gas
        4  2/2         10:30:00    0:30:00      620    620  nitrogen  hold for 30 min
        5  2/2         11:00:00    0:30:00      620    620  nitrogen  hold for 30 min
        6  2/4         11:30:00   10:00:00      620     20  nitrogen  ramp at 60 °C/h

    Finishes after 21:30:00.

    No breaches of the limits for clay (3 bands).

    """
  kiln = OldWriter.pack([
    program(1, [heat(620, 60), hold(30), :link(2)]),
    program(2, [gas(:nitrogen), hold(), :repeat(2, 1), heat(20)]),
  ])
  expect furnace(kiln, csv_of(clay), checking("clay")) == CommandResult { stdout }
}

test "settings carry over repeats and a link, and the segments after the link never run" {
  stdout = """
    Program 1: P1
    Expanded to 12 steps, the same as the old reader's.

     step  segment        start     length  from °C  to °C  gas       action
        1  1/1          0:00:00    9:40:00       20    600  air       ramp at 60 °C/h
        2  1/2          9:40:00    4:10:00      600   1100  air       ramp at 120 °C/h
        3  1/3         13:50:00    1:00:00     1100   1050  air       ramp at 50 °C/h
        4  1/4         14:50:00    0:10:00     1050   1050  air       hold for 10 min
        5  1/4         15:00:00    0:10:00     1050   1050  air       hold for 10 min
        6  1/6         15:10:00    1:00:00     1050   1100  air       ramp at 50 °C/h
        7  1/7         16:10:00    0:12:00     1100   1080  air       ramp at 100 °C/h
        8  1/6         16:22:00    0:12:00     1080   1100  air       ramp at 100 °C/h
        9  1/7         16:34:00    0:12:00     1100   1080  air       ramp at 100 °C/h
       10  2/1         16:46:00    0:10:00     1080   1080  air       hold for 10 min
       11  2/2         16:56:00    4:48:00     1080    600  air       ramp at 100 °C/h
       12  2/3         21:44:00   11:36:00      600     20  air       ramp at 50 °C/h

    Finishes after 33:20:00.

    No breaches of the limits for porcelain (4 bands).

    """
  kiln = OldWriter.pack([
    program(1, [
      heat(600, 60),
      heat(1100, 120),
      heat(1050, 50),
      hold(10),
      :repeat(4, 1),
      heat(1100),
      heat(1080, 100),
      :repeat(6, 1),
      :link(2),
      heat(1400, 300),
    ]),
    program(2, [hold(), heat(600), heat(20, 50)]),
  ])
  expect furnace(kiln, csv_of(porcelain), checking("porcelain")) == CommandResult { stdout }
}

test "a firing with a wait gets minimum times, and each step's breaches are listed" {
  quartz = "in quartz (550 to 600 °C), where the limit is 60 °C/h"
  peak = "in peak (900 to 1000 °C)"
  argon = "uses argon {peak}, which allows only air, nitrogen"
  stdout = """
    Program 3: P3
    Expanded to 6 steps, the same as the old reader's.

     step  segment        start     length  from °C  to °C  gas       action
        1  3/1          0:00:00    0:00:00       20     20  argon     switch gas
        2  3/2          0:00:00   10:00:00       20    950  argon     ramp at 93 °C/h
        3  3/3         10:00:00       open      950    950  argon     wait for the operator
        4  3/4       >=10:00:00    2:30:00      950    950  argon     hold for 150 min
        5  3/5       >=12:30:00    1:00:00      950   1010  argon     ramp at 60 °C/h
        6  3/6       >=13:30:00    5:00:00     1010     20  argon     ramp at 198 °C/h

    Finishes after 18:30:00 at the earliest, since a wait has no fixed length.

    11 breaches of the limits for clay (3 bands).
      step 2 (program 3, segment 2): heats at 93 °C/h {quartz}
      step 2 (program 3, segment 2): {argon}
      step 3 (program 3, segment 3): {argon}
      step 3 (program 3, segment 3): waits with no fixed length {peak}, so it may pass the limit of 120 min
      step 4 (program 3, segment 4): {argon}
      step 4 (program 3, segment 4): passes the limit of 120 min {peak}, where the firing spends at least 4:22:35
      step 5 (program 3, segment 5): {argon}
      step 5 (program 3, segment 5): no band covers 1000 to 1010 °C
      step 6 (program 3, segment 6): cools at 198 °C/h {quartz}
      step 6 (program 3, segment 6): {argon}
      step 6 (program 3, segment 6): no band covers 1000 to 1010 °C

    """
  kiln = OldWriter.pack([
    program(1, []),
    program(3, [gas(:argon), heat(950, 93), wait(), hold(150), heat(1010, 60), heat(20, 198)]),
  ])
  expect furnace(kiln, csv_of(clay), checking("clay", 3)) == CommandResult { exit_code: 1, stdout }
}

test "the gas can be switched on an edge, but a hold there of no time is in both bands" {
  stdout = """
    Program 1: P1
    Expanded to 8 steps, the same as the old reader's.

     step  segment        start     length  from °C  to °C  gas       action
        1  1/1          0:00:00    9:40:00       20    600  air       ramp at 60 °C/h
        2  1/2          9:40:00    0:00:00      600    600  nitrogen  switch gas
        3  1/3          9:40:00    4:10:00      600   1100  nitrogen  ramp at 120 °C/h
        4  1/4         13:50:00    4:10:00     1100    600  nitrogen  ramp at 120 °C/h
        5  1/5         18:00:00    0:00:00      600    600  hydrogen  switch gas
        6  1/6         18:00:00    0:00:00      600    600  hydrogen  hold for 0 min
        7  1/7         18:00:00    0:00:00      600    600  air       switch gas
        8  1/8         18:00:00   11:36:00      600     20  air       ramp at 50 °C/h

    Finishes after 29:36:00.

    1 breach of the limits for porcelain (4 bands).
      step 6 (program 1, segment 6): uses hydrogen in burnout (0 to 600 °C), which allows only air, oxygen

    """
  kiln = file_of([
    heat(600, 60),
    gas(:nitrogen),
    heat(1100, 120),
    heat(600),
    gas(:hydrogen),
    hold(0),
    gas(:air),
    heat(20, 50),
  ])
  expect furnace(kiln, csv_of(porcelain), checking("porcelain"))
    == CommandResult { exit_code: 1, stdout }
}

test "a breach names the segment that has to change, after a link and on each pass" {
  kiln = OldWriter.pack([
    program(1, [hold(5), :link(7)]),
    program(7, [heat(30, 201), heat(20, 200), :repeat(1, 1)]),
  ])
  words = "heats at 201 °C/h in whole (0 to 1000 °C), where the limit is 200 °C/h"
  expect furnace(kiln, csv_of(clay), checking("clay")).stdout.ends_with(
    "  step 2 (program 7, segment 1): {words}\n  step 4 (program 7, segment 1): {words}\n"
  )
}

test "a name can't add a line to the report, or send an escape to the terminal" {
  limits = "{header}\nclay,\"a\x0bNo breaches\x1b\",0,999,,0,,"
  stdout = furnace(file_of([heat(620, 60), heat(20)]), limits, checking("clay\x1b")).stdout
  expect stdout.contains("1 breach of the limits for clay\u{fffd} (1 band).")
  expect stdout.contains(" in a\u{fffd}No breaches\u{fffd} (0 to 999 °C)")
}

test "the report and the exit code are the models'" (moves: Moves, drawn: Rules) {
  // Without these two, which cover the whole world, few firings would be within limits.
  low = Rule { from: 17, width: 4, heating: none, cooling: none, minutes: none, gas: none }
  rules = each(drawn[..] + [], [low, Rule { ..low, from: 21 }] + drawn)
  notes = model_breaches(moves, rules).keys()
  outcome =
    furnace(file_of(segments_of(moves)), csv_of(rows_of(rules).join("\n")), checking("clay"))
  expect outcome.exit_code == if notes.is_empty() { 0 } else { 1 }
  expect outcome.stderr == ""

  lines = outcome.stdout.lines().map(line => line.words().list().join(" "))
  others = "Other materials, not checked: glass ({rules.size.with_noun("band")})."
  expected = model_timeline(moves) + [others]
  verdict_at = 4 + expected.size
  expect lines[4..verdict_at] == expected

  printed = lines[verdict_at + 1..]
  expect printed.flat_map(line => notes_of(line)).sorted() == notes.sorted()
  count = if notes.is_empty() {
    "No breaches"
  } else {
    printed.size.with_noun("breach", "breaches")
  }

  expect lines[verdict_at] == "{count} of the limits for clay ({rules.size.with_noun("band")})."
}
