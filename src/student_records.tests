import ./mark { Mark }

// A small world, with the first and the last day that there are, and ids that begin alike.
const days: List<Date> = [
  Date { year: 0, month: 1, day: 1 },
  Date { year: 2027, month: 1, day: 7 },
  Date { year: 2027, month: 1, day: 8 },
  Date { year: 9999, month: 12, day: 31 },
]

const students: List<StudentId> = ["s", "s1", "s10", "s2"]
const periods: List<PeriodName> = ["1", "10", "2.a&b", "é"]

type Choice = Int where 0 <= it < 4
data Record { day: Choice, student: Choice, period: Choice, is_excused: Bool }

fn is_excused(entry: Entry) -> Bool { entry.merged.status is :excused }

test "the pages are full, and have just what a walk of the whole register finds" (
  records: List<Record>,
  asked: Choice,
  first: Choice,
  last: Choice,
) {
  var state = State {}
  for record in records {
    mark = Mark { status: if record.is_excused { :excused } else { :absent } }
    slot: Slot = (days[record.day], students[record.student], periods[record.period])
    state.register.put(slot, Entry.of(:front_desk, mark, 480))
  }

  (student, from, to) = (students[asked], days[min(first, last)], days[max(first, last)])
  expected = state.register.all().to_list().filter(((slot, entry)) => {
    slot.1 == student and from <= slot.0 <= to and is_excused(entry)
  })

  for limit in 1..=3 {
    var found = page(state, student, from, to, "", limit, is_excused), seen = copy found.items
    while found.next is some(cursor) {
      expect found.items.size == limit and cursor.percent_encode() == cursor
      found = page(state, student, from, to, cursor, limit, is_excused)
      expect 1 <= found.items.size <= limit
      seen += found.items
    }

    expect seen == expected
  }
}

test "a cursor that can't be read, or is from before the days, gives the first page" {
  var state = State {}
  for day in days {
    state.register.put((day, "s1", "1"), Entry.of(:front_desk, Mark { status: :excused }, 480))
  }

  cursor =
    each("x", ".", "2027-01-08", "2027-01-08.", "2027-01-08.ff", "2027-13-01.31", "0000-01-01.30")
  found = page(state, "s1", days[1], days[3], cursor, 1, is_excused)
  expect found.items.map(((slot, _)) => slot.0) == [days[1]]
}
