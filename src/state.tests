// These tests break each rule in `State.rules` on purpose, since the routes never do.

const date = time.Date.of(2027, 3, 1) else panic("that's a date")

fn is_allowed(role: Int, before: State, after: State) -> Bool {
  var tx = saved_state.fake_tx("mere", Moment.epoch(), role)
  saved_state.run_rules(before, after, edit tx)
  tx.broken_rule is none
}

fn state_with(day: Day) -> State {
  var state = State {}
  state.save_day(date, day)
  state
}

test "only a manager changes a day" {
  var day = Day()
  day.add_shearer(1, "Tama")
  expect is_allowed(access.manager_role, State {}, state_with(day))
  expect not is_allowed(0, State {}, state_with(day))
}

test "a change to a day raises its revision" {
  before = state_with(Day())
  var day = Day()
  day.add_shearer(1, "Tama")

  var saved = copy before, unannounced = copy before
  saved.save_day(date, day)
  unannounced.days.put(date, SavedDay { day, revision: before.revision(date) })
  expect is_allowed(access.manager_role, before, saved)
  expect not is_allowed(access.manager_role, before, unannounced)
  expect not is_allowed(access.manager_role, before, State {})
}
