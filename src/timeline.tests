import ./fixtures { gas, heat, hold, steps_of, wait }

test clock {
  0      => "0:00:00"
  3599   => "0:59:59"
  93_901 => "26:05:01"
}

test "each stage starts when and where the last one ended" {
  timeline = plan(steps_of([heat(620, 100), gas(:argon), hold(45), heat(120, 200)]))
  expect timeline.stages.map(stage => "{stage.start} {stage.from}")
    == ["0:00:00 20", "6:00:00 620", "6:00:00 620", "6:45:00 620"]
  expect "{timeline.finish}" == "9:15:00"
}

test "a ramp's time is rounded up to a second" {
  expect plan(steps_of([heat(21, 7)])).finish.seconds == 515  // It's 514.3 at exactly that rate.
  expect plan(steps_of([heat(20, 7)])).finish.seconds == 0
}

test "each ramp is rounded by itself, whether it heats or cools" {
  timeline = plan(steps_of([heat(21, 7), heat(20), heat(21, 65_535), heat(20)]))
  expect timeline.stages.map(stage => Int(stage.start.seconds)) == [0, 515, 1030, 1031]
  expect timeline.finish.seconds == 1032
}

test "every time after a wait is a minimum" {
  timeline = plan(steps_of([hold(10), wait(), hold(), hold()]))
  expect timeline.stages.map(stage => "{stage.start}")
    == ["0:00:00", "0:10:00", ">=0:10:00", ">=0:20:00"]
  expect "{timeline.finish}" == ">=0:30:00"
}

test "a wait at the very end makes the finish a minimum" {
  expect "{plan(steps_of([hold(10), wait()])).finish}" == ">=0:10:00"
}

test "a firing with no steps takes no time" { expect "{plan([]).finish}" == "0:00:00" }
