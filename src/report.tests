import time { Date }
import ./mark { Mark }

test "a file that would be too large is refused, and never cut short" {
  var state = State {}
  entry = Entry.of(:front_desk, Mark { status: :absent }, 480)
  state.register.put((Date { year: 2027, month: 1, day: 7 }, "s1", "1"), entry)
  whole = "student,date,period,status,arrival,late_minutes\r\ns1,2027-01-07,1,absent,,\r\n"
  var sheet = sheet_of(state, DateRange {}, whole.size)
  expect sheet.take_text() == whole
  expect sheet_of(state, DateRange {}, whole.size - 1) fails error.Error { status: 422, .. }
}
