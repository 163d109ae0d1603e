// What the command says of a firing that ends above 20 °C.
import server/scenarios { CommandResult }
import ./fixtures { csv_of, file_of, gas, greenware, heat, hold, porcelain, program, wait }
import ./main { checking, from_finish, furnace }
import ./old_writer { OldWriter }

with scenarios

test "a firing that ends hot in a band with a time limit is a breach" {
  stdout = """
    Finishes after 16:00:00.
    Ends at 1280 °C, and cooling from there isn't checked.

    1 breach of the limits for porcelain (4 bands).
      step 3 (program 1, segment 3): ends the firing in peak (1200 to 1300 °C), so it may pass the limit of 120 min

    """
  kiln = file_of([heat(620, 60), heat(1280, 120), hold(30)])
  outcome = furnace(kiln, csv_of(porcelain), checking("porcelain"))
  expect from_finish(outcome) == CommandResult { exit_code: 1, stdout }
}

test "ending hot where no time is limited is pointed out, but is no breach" {
  stdout = """
    Finishes after 17:30:00.
    Ends at 1100 °C, and cooling from there isn't checked.

    No breaches of the limits for porcelain (4 bands).

    """
  kiln = OldWriter.pack([
    program(1, [heat(620, 60), heat(1280, 120), hold(30), :link(9)]),
    program(9, [heat(1100, 120)]),
  ])
  outcome = furnace(kiln, csv_of(porcelain), checking("porcelain"))
  expect from_finish(outcome) == CommandResult { stdout }
}

test "ending hot on an edge is a breach of both bands, in the order of their rows" {
  rows = """
    stoneware,soak,1100,1300,,,60,
    stoneware,low,0,600,,,900,
    stoneware,body,600,1100,,,300,
    stoneware,all,0,1300,100,,,
    """
  stdout = """
    Finishes after 10:48:00.
    Ends at 1100 °C, and cooling from there isn't checked.

    2 breaches of the limits for stoneware (4 bands).
      step 2 (program 2, segment 1): ends the firing in soak (1100 to 1300 °C), so it may pass the limit of 60 min
      step 2 (program 2, segment 1): ends the firing in body (600 to 1100 °C), so it may pass the limit of 300 min

    """
  kiln = OldWriter.pack([program(1, [heat(600, 100), :link(2)]), program(2, [heat(1100)])])
  outcome = furnace(kiln, csv_of(rows), checking("stoneware"))
  expect from_finish(outcome) == CommandResult { exit_code: 1, stdout }
}

test "ending hot is reported after the band's breaches for its time and a wait" {
  peak = "in peak (1200 to 1300 °C)"
  stdout = """
    Finishes after 17:00:00 at the earliest, since a wait has no fixed length.
    Ends at 1280 °C, and cooling from there isn't checked.

    3 breaches of the limits for porcelain (4 bands).
      step 3 (program 1, segment 3): passes the limit of 120 min {peak}, where the firing spends at least 2:10:00
      step 4 (program 1, segment 4): waits with no fixed length {peak}, so it may pass the limit of 120 min
      step 4 (program 1, segment 4): ends the firing {peak}, so it may pass the limit of 120 min

    """
  kiln = file_of([heat(620, 60), heat(1280, 120), hold(90), wait()])
  outcome = furnace(kiln, csv_of(porcelain), checking("porcelain"))
  expect from_finish(outcome) == CommandResult { exit_code: 1, stdout }
}

test "a firing that ends at 20 °C or below, or has no steps, doesn't end hot" {
  (kiln, finish) = each(
    (file_of([heat(120, 60), hold(30), heat(20)]), "3:50:00"),
    (file_of([heat(19, 60)]), "0:01:00"),
    (file_of([]), "0:00:00"),
  )
  stdout = "Finishes after {finish}.\n\nNo breaches of the limits for greenware (1 band).\n"
  outcome = furnace(kiln, csv_of(greenware), checking("greenware"))
  expect from_finish(outcome) == CommandResult { stdout }
}

test "a firing that ends at 21 °C ends hot, even with a switch of gas" {
  stdout = """
    Finishes after 3:19:00.
    Ends at 21 °C, and cooling from there isn't checked.

    1 breach of the limits for greenware (1 band).
      step 3 (program 1, segment 3): ends the firing in drying (0 to 200 °C), so it may pass the limit of 240 min

    """
  kiln = file_of([heat(120, 60), heat(21), gas(:nitrogen)])
  outcome = furnace(kiln, csv_of(greenware), checking("greenware"))
  expect from_finish(outcome) == CommandResult { exit_code: 1, stdout }
}
