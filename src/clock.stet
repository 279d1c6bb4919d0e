// Times on the school's clock. Attendance is kept to the minute, and has no time zone.
import time

// Minutes since midnight.
pub type Minute = Int where 0 <= it < 24 * 60

// Reads a 24-hour time such as 8:05, 08:05 or 08:05:59. Seconds are dropped.
pub fn parse(text: Str) -> Minute? {
  claim every minute: Minute {
    if spells(text, minute) { result == minute }
  }

  padded = if text.find(':') == 1 { "0{text}" } else { "{text}" }
  parsed = try time.TimeOfDay.parse(padded)
  parsed.hour * 60 + parsed.minute
}

// Whether the text is this time as HH:MM.
pub spec fn spells(text: [u8], minute: Minute) -> Bool {
  text.size == 5
    and text[2] == ':'
    and is_two_digits(text[0], text[1], minute / 60)
    and is_two_digits(text[3], text[4], minute % 60)
}

spec fn is_two_digits(tens: u8, ones: u8, number: Int) -> Bool {
  tens == '0' + number / 10 and ones == '0' + number % 10
}

pub fn format(minute: Minute) -> Text {
  claim spells(result, minute)

  "{(minute / 60).zero_pad(2)}:{(minute % 60).zero_pad(2)}"
}
