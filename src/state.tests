// These tests break each rule in `State.rules` on purpose, since the routes never do.
import ./mark { Mark }

fn is_allowed(before: State, role: Int, make_edit: fn(edit State)) -> Bool {
  var after = copy before, tx = saved_state.fake_tx("ann", Moment.epoch(), role)
  make_edit(edit after)
  saved_state.run_rules(before, after, edit tx)
  tx.broken_rule is none
}

fn add_schedules(edit state: State, count: u16) {
  for day in 0..count {
    state.schedules.put(Date.from_day_number(day), Schedule { starts: Map() })
  }
}

test "there are at most 5,000 schedules" {
  expect is_allowed(State {}, 0, state => add_schedules(edit state, 5_000))
  expect not is_allowed(State {}, 0, state => add_schedules(edit state, 5_001))
}

test "only the admin can remove a record" {
  slot: Slot = (Date.from_day_number(0), "s1", "1")
  var before = State {}
  before.register.put(slot, Entry.of(:front_desk, Mark { status: :excused }, 480))
  expect is_allowed(before, admin_role, state => state.register.remove(slot))
  expect not is_allowed(before, 0, state => state.register.remove(slot))
}

test "a record can leave an id with spaces, but only if its trimmed id has a record" {
  (day, entry) = (Date.from_day_number(0), Entry.of(:front_desk, Mark { status: :excused }, 480))
  (from, to) = (each("s1\u{a0}", "s1", "\u{a0}"), each("s1", "s2"))
  var before = State {}
  before.register.put((day, from, "1"), entry)
  is_moved = is_allowed(before, 0, state => {
    state.register.put((day, to, "1"), entry)
    state.register.remove((day, from, "1"))
  })

  expect is_moved == (from == "s1\u{a0}" and to == "s1")
}

fn starting_at(start: Minute) -> Schedule { Schedule { starts: Map.of_pairs([("1", start)]) } }

test "a period's start can't change on a day that has records" {
  (first, recorded, next) =
    (Date.from_day_number(0), Date.from_day_number(5), Date.from_day_number(6))
  var before = State {}
  before.schedules.put(first, starting_at(480))
  before.register.put((recorded, "s1", "1"), Entry.of(:front_desk, Mark { status: :late }, 480))
  expect is_allowed(before, admin_role, state => state.schedules.put(next, starting_at(490)))
  expect is_allowed(before, admin_role, state => state.schedules.put(recorded, starting_at(480)))
  expect not is_allowed(
    before,
    admin_role,
    state => state.schedules.put(recorded, starting_at(490)),
  )
  expect not is_allowed(before, admin_role, state => state.schedules.put(first, starting_at(490)))
  expect not is_allowed(before, admin_role, state => state.schedules.remove(first))
}

fn add_records(edit state: State, day: u16, first: Int, count: Int) {
  entry = Entry.of(:front_desk, Mark { status: :absent }, 480)
  for student in first..first + count {
    state.register.put((Date.from_day_number(day), "s{student}", "1"), entry)
  }
}

// test/run.py shows that a day of 100,000 of the largest records can be deleted.
test "no change grows a day past what can be deleted, and any other is allowed" {
  set_time_limit(120s)
  var before = State {}, stored = 0
  for size in [0, 60_000, 99_999, 100_000, 100_001] {
    add_records(edit before, 5, stored, size - stored)
    stored = size
    room = max(100_000 - size, 0)
    for added in [room, room + 1] {
      is_let_in = is_allowed(before, admin_role, state => {
        add_records(edit state, 4, 0, 1)
        add_records(edit state, 5, size, added)
        add_records(edit state, 6, 0, 1)
      })

      expect is_let_in == (added == room)
    }

    // Even a full day's records can be corrected.
    excused = Entry.of(:front_desk, Mark { status: :excused }, 480)
    slot: Slot = (Date.from_day_number(5), "s0", "1")
    expect is_allowed(before, 0, state => state.register.put(slot, excused))

    // And moved, even on a day that an earlier release let grow past the limit.
    var old_data = copy before
    untrimmed: Slot = (slot.0, "t\u{a0}", "1")
    old_data.register.put(untrimmed, excused)
    expect is_allowed(old_data, 0, state => {
      state.register.remove(untrimmed)
      state.register.put((slot.0, "t", "1"), excused)
    })
  }
}

// January's first four days. A day's start is that of the latest schedule that isn't after it.
fn january(day: Int) -> Date { Date { year: 2027, month: 1, day: day + 1 } }
fn start_on(starts: [Minute?], day: Int) -> Minute? { starts[..=day].filter_map(it => it).last() }

// The message that this change gets, if it's refused.
fn refusal_of(before: State, from: Int, start: Minute?) -> Text? {
  var state = copy before
  state.change_schedule(january(from), start.map(minute => starting_at(minute))) catch e {
    return "{e.public_message()}"
  }

  none
}

fn dates_in(message: Str) -> List<Text> {
  message.split_in(ascii_set(" ,.")).filter(word => word.starts_with("2027-")).map(word => "{word}")
}

test "a refused change of schedule names the days in the way, and its advice spares them" {
  choices: List<Minute?> = [none, 480, 490]
  starts: List<Minute?> = [480, each(choices), each(choices), each(choices)]
  is_recorded = List.filled_by(4, _ => each(false, true))
  var before = State {}
  for day, start in starts {
    if start is some(minute) { before.schedules.put(january(day), starting_at(minute)) }
    if not is_recorded[day] { continue }
    in_force = start_on(starts, day) else panic("the first day has a schedule")
    entry = Entry.of(:front_desk, Mark { status: :absent }, in_force)
    before.register.put((january(day), "s{9 - day}", "1"), entry)
  }

  for from in 0..4 {
    for choice in choices {
      var changed = copy starts
      changed[from] = choice
      in_the_way = [0, 1, 2, 3].filter(day => {
        is_recorded[day] and start_on(changed, day) != start_on(starts, day)
      })

      refusal = refusal_of(before, from, choice)
      expect (refusal is none) == in_the_way.is_empty()
      message = refusal else continue
      (first, last) = (in_the_way[0], in_the_way[in_the_way.size - 1])
      ends: List<Int> = if first == last { [first] } else { [first, last] }
      expect dates_in(message) == ends.map(day => "{january(day)}")
      expect message.contains("loses its rulings")
      expect message.contains("spare") == (last > from)

      // The harm: a day that has to be deleted, though it shouldn't change.
      for kept in from + 1..=last {
        var spared = copy before
        spared.change_schedule(january(kept), before.schedule_on(january(kept)))
        named = dates_in(refusal_of(spared, from, choice) else "")
        expect named.all(date => date < "{january(kept)}")
      }
    }
  }
}
