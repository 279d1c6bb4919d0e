import time { Date }
import ./mark { Mark }

const day = Date { year: 2027, month: 1, day: 7 }

test "one student's records move together, wherever a batch ends" {
  (limit, space) = (each(1..=7), each("\u{a0}", "\u{200b}", "\u{3000}", "\u{feff}"))
  var state = State {}
  for student in ["s1", "s2"] {
    for (id, mark) in [
      ("{student}{space}", Mark { status: :absent }),
      ("{student}{space}{space}", Mark { status: :late, arrival: 500 }),
      ("{space}{student}", Mark { status: :excused }),
    ] {
      state.register.put((day, id, "1"), Entry.of(:front_desk, mark, 480))
    }
  }

  for _ in 0..2 {
    homes = next_homes(state, limit)
    move_batch(edit state, homes)
  }

  expect next_homes(state, limit).is_empty()
  expect state.register.all().keys().map(slot => slot.1) == ["s1", "s2"]
  expect state.register.all().values().all(it => it.late_minutes() == 20 and it.has_excuse())
}
