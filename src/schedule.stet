// When a firing has to start, to be over by a time of day. Every day has 24 hours.

const minutes_per_day = 24 * 60

pub type Hour = Int where 0 <= it <= 23
pub type Minute = Int where 0 <= it <= 59

// Unlike std's, this is only ever read and shown as HH:MM.
pub data TimeOfDay { hour: Hour, minute: Minute }

pub TimeOfDay is Shown {
  fn text(self) -> Text {
    claim spells(result, self)

    "{@hour.zero_pad(2)}:{@minute.zero_pad(2)}"
  }
}

pub TimeOfDay is FromText {
  misfit = "must be a time from 00:00 to 23:59, with two digits on each side of the colon"

  fn read(text: Str) -> TimeOfDay? {
    // A time is read from its own spelling, and from nothing else.
    claim every time: TimeOfDay { (result == time) == spells(text, time) }

    (hours, some(minutes)) = text.cut(':') else return none
    if hours.size != 2 or minutes.size != 2 { return none }
    TimeOfDay {
      hour: try Hour.of(try hours.parse_digits(10)),
      minute: try Minute.of(try minutes.parse_digits(10)),
    }
  }
}

pub spec fn spells(text: Str, time: TimeOfDay) -> Bool {
  text.size == 5
    and text[0] - '0' == time.hour / 10
    and text[1] - '0' == time.hour % 10
    and text[2] == ':'
    and text[3] - '0' == time.minute / 10
    and text[4] - '0' == time.minute % 10
}

pub data Start { time: TimeOfDay, days_before: Size }

// The seconds from the start until that time, on the day that its days are counted back from.
pub spec fn seconds_until(start: Start, ready_by: TimeOfDay) -> Int {
  hours = start.days_before * 24 + ready_by.hour - start.time.hour
  hours * 3600 + (ready_by.minute - start.time.minute) * 60
}

pub fn latest_start(ready_by: TimeOfDay, seconds: Size) -> Start {
  // A firing of that length isn't still running when the shift comes in.
  claim seconds <= seconds_until(result, ready_by)

  // It would be, if it started a minute later.
  claim seconds > seconds_until(result, ready_by) - 60

  since_midnight = ready_by.hour * 60 + ready_by.minute - seconds.ceil_div(60)
  minutes = since_midnight.floor_mod(minutes_per_day)
  Start {
    time: TimeOfDay { hour: minutes / 60, minute: minutes % 60 },
    days_before: -since_midnight.floor_div(minutes_per_day),
  }
}
