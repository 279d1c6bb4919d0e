expect parse("08:05") == 485
expect parse("8:05") == 485
expect parse("08:05:59") == 485
expect parse(each("", "8", "8:5", "24:00", "08:60", "-8:05", "1:05 PM", "8.05")) is none
expect format(485) == "08:05"

test "every minute of the day reads back" {
  for minute in 0..24 * 60 { expect parse(format(minute)) == minute }
}
