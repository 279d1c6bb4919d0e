// Finds one student's records. The register is in order of date, so this jumps to the student in
// each day that has records. An index by student would make every upload about half again as slow.
import codec
import time { Date }
import server/store
import ./entry { Entry }
import ./state { PeriodName, Slot, State, StudentId }

// A page of those of the student's records that are listed, on the days from `from` to `to`. As
// with the store's own pages, a cursor that can't be read gives the first one.
pub fn page(
  state: State,
  student: StudentId,
  from: Date,
  to: Date,
  cursor: Str,
  limit: Int,
  is_listed: fn(Entry) -> Bool,
) -> store.Page<(Slot, Entry)> {
  require limit >= 1

  last_seen = slot_at(cursor, student)
  var items = List<(Slot, Entry)>()
  var next_day =
    first_day(state, if last_seen is some((day, _, _)) { max(day, from) } else { from })
  while next_day is some(day) and day <= to {
    for row in state.register.all().under((day, student)) {
      (slot, entry) = (row.key(), row.value())
      if (last_seen is some(seen) and slot <= seen) or not is_listed(entry) { continue }
      if items.size == limit {
        next = cursor_at(items[limit - 1].0)
        return store.Page { items, next }
      }

      items.push((slot, entry))
    }

    next_day = first_day(state, day.plus_days(1) else break)
  }

  store.Page { items }
}

// The first day that has records, from this date on.
fn first_day(state: State, from: Date) -> Date? {
  (day, _, _) = try state.register.all().from(from).limit(1).keys().first()
  day
}

fn cursor_at(slot: Slot) -> Text {
  (date, _, period) = slot
  "{date}.{codec.hex(period)}"
}

fn slot_at(cursor: Str, student: StudentId) -> Slot? {
  (date, hex) = cursor.cut('.')
  period = try (try codec.from_hex(try hex)).into_text()
  (try Date.parse(date), student, try PeriodName.of(period))
}
