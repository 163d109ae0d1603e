test "two digits on each side are read exactly when they're a time of day" {
  for hour in 0..100 {
    for minute in 0..100 {
      text = "{hour / 10}{hour % 10}:{minute / 10}{minute % 10}"
      if hour < 24 and minute < 60 {
        time = TimeOfDay { hour, minute }
        expect TimeOfDay.read(text) == time and "{time}" == text
      } else {
        expect TimeOfDay.read(text) is none
      }
    }
  }
}

test "a time of day that isn't spelled as HH:MM isn't read" {
  wrong_lengths = [
    "", ":", "6:00", "06:0", "006:0", "6:000", "006:00", "0600", "06:00:00", "06:00\n",
  ]
  for text in wrong_lengths { expect TimeOfDay.read(text) is none }
  for text in ["06.00", "06::0", " 6:00", "+6:00", "-0:00", "06:+5", "06:0a", "٦:00"] {
    expect TimeOfDay.read(text) is none
  }
}

fn counted_back(hour: Hour, minute: Minute, seconds: Size) -> (Text, Int) {
  start = latest_start(TimeOfDay { hour, minute }, seconds)
  ("{start.time}", start.days_before)
}

test "a firing may finish exactly on time, and its start is rounded down" {
  expect counted_back(7, 5, 0) == ("07:05", 0)
  expect counted_back(7, 5, each(1, 59, 60)) == ("07:04", 0)
  expect counted_back(7, 5, 61) == ("07:03", 0)
}

test "the days from a start to its finish are counted on the calendar" {
  expect counted_back(0, 0, 0) == ("00:00", 0)
  expect counted_back(0, 0, 1) == ("23:59", 1)
  expect counted_back(6, 0, 6 * 3600) == ("00:00", 0)
  expect counted_back(6, 0, 6 * 3600 + 1) == ("23:59", 1)
  expect counted_back(6, 0, 30 * 3600) == ("00:00", 1)
  expect counted_back(6, 0, 30 * 3600 + 1) == ("23:59", 2)
  expect counted_back(6, 0, 31 * 3600 + 48 * 60) == ("22:12", 2)
}
