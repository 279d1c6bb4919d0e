// The days that a list or the merged file is asked for.
import error
import time { Date }
import server/http

// The days from `from` to `to`, including both.
pub data DateRange is http.Query {
  from: Date = Date { year: 0, month: 1, day: 1 },
  to: Date = Date { year: 9999, month: 12, day: 31 },
}

pub proof fn no_dates_means_every_day(date: Date) {
  claim DateRange {}.from <= date <= DateRange {}.to
}

pub fn DateRange.check(self) { error.check(@from <= @to, "from is after to") }
