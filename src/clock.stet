// Times on the school's clock. Attendance is kept to the minute, and has no time zone.
import time

// Minutes since midnight.
pub type Minute = Int where 0 <= it < 24 * 60

// Reads a 24-hour time such as 8:05, 08:05 or 08:05:59. Seconds are dropped.
pub fn parse(text: Str) -> Minute? {
  padded = if text.find(':') == 1 { "0{text}" } else { "{text}" }
  parsed = try time.TimeOfDay.parse(padded)
  parsed.hour * 60 + parsed.minute
}

pub fn format(minute: Minute) -> Text { "{(minute / 60).zero_pad(2)}:{(minute % 60).zero_pad(2)}" }
