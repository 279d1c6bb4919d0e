// These tests break each rule in `State.rules` on purpose, since the routes never do.

fn is_allowed(before: State, make_edit: fn(edit State)) -> Bool {
  var after = copy before, tx = saved_state.fake_tx("ann", Moment.epoch())
  make_edit(edit after)
  saved_state.run_rules(before, after, edit tx)
  tx.broken_rule is none
}

fn add_schedules(edit state: State, count: u16) {
  for day in 0..count {
    state.schedules.put(Date.from_day_number(day), Schedule { starts: Map() })
  }
}

test "there are at most 5,000 schedules" {
  expect is_allowed(State {}, state => add_schedules(edit state, 5_000))
  expect not is_allowed(State {}, state => add_schedules(edit state, 5_001))
}
