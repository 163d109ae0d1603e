fn counted_back(hour: Hour, minute: Minute, seconds: Size) -> (Text, Int) {
  start = latest_start(TimeOfDay { hour, minute }, seconds)
  ("{start.time}", start.days_before)
}

test "a firing may finish exactly on time, and its start is rounded down" {
  expect counted_back(7, 5, 0) == ("07:05", 0)
  expect counted_back(7, 5, each(1, 59, 60)) == ("07:04", 0)
  expect counted_back(7, 5, 61) == ("07:03", 0)
}

test "days are counted on the calendar" {
  expect counted_back(0, 0, 0) == ("00:00", 0)
  expect counted_back(0, 0, 1) == ("23:59", 1)
  expect counted_back(6, 0, 6 * 3600) == ("00:00", 0)
  expect counted_back(6, 0, 6 * 3600 + 1) == ("23:59", 1)
  expect counted_back(6, 0, 30 * 3600) == ("00:00", 1)
  expect counted_back(6, 0, 30 * 3600 + 1) == ("23:59", 2)
  expect counted_back(6, 0, 31 * 3600 + 48 * 60) == ("22:12", 2)
}
