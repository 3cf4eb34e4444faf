// The town's time, which is a count of minutes since the start of the day.

pub const per_day = 24 * 60

// Reads a time on the 24-hour clock, such as 8:05 or 17:30.
pub fn parse(text: Str) -> Int? {
  (hours, some(rest)) = text.cut(':') else return none
  hour = try hours.parse_digits(10)
  minute = try rest.parse_digits(10)
  if rest.size != 2 or hour > 23 or minute > 59 { return none }
  Int(hour) * 60 + Int(minute)
}

// The clock starts again after midnight.
pub fn clock(time: Int) -> Text { "{time % per_day / 60}:{(time % 60).zero_pad(2)}" }

pub fn span(count: Int) -> Text { count.with_noun("minute", "minutes") }

expect parse("08:05") == 485 and parse("23:59") == 1439 and parse("0:00") == 0
expect parse(each("24:00", "8:60", "8:5", "805", ":05", "-1:00", "8:05pm")) is none
expect clock(485) == "8:05" and clock(per_day + 7) == "0:07"
expect span(1) == "1 minute" and span(12) == "12 minutes"
