// These tests break each rule in `State.rules` on purpose, since the routes never do.

const date = time.Date.of(2027, 3, 1) else panic("that's a date")
const next_date = time.Date.of(2027, 3, 2) else panic("that's a date")

// The name of the rule that refuses a change, if one does.
fn broken_rule(before: State, after: State, role: Int = access.manager_role) -> Text? {
  var tx = saved_state.fake_tx("mere", Moment.epoch(), role)
  saved_state.run_rules(before, after, edit tx)
  tx.broken_rule.map(name => "{name}")
}

fn state_with(day: Day) -> State {
  var state = State {}
  state.save_day(date, day)
  state
}

fn rule_broken_by(was: Day, now: Day) -> Text? {
  before = state_with(was)
  var after = copy before
  after.save_day(date, now)
  broken_rule(before, after)
}

// Each count is a stand, a run and a number of sheep. A stand with no count has no shearer.
fn day_with(counts: [(Stand, Run, Count)]) -> Day {
  var day = Day()
  for (stand, run, count) in counts {
    if not day.shearers.has(stand) { day.add_shearer(stand, "shearer {stand}") }
    day.count_out(stand, run, count)
  }

  day
}

fn signed_off_day() -> Day {
  var day = day_with([(1, 1, 50), (2, 2, 0)])
  day.set_rate(1, "ewes", 23_550)
  day.sign_off()
  day
}

test "only a manager changes a day" {
  var day = Day()
  day.add_shearer(1, "Tama")
  expect broken_rule(State {}, state_with(day)) is none
  expect broken_rule(State {}, state_with(day), role: 0) == "only a manager changes a day"
}

test "a change to a day raises its revision" {
  before = state_with(Day())
  var day = Day()
  day.add_shearer(1, "Tama")

  var saved = copy before, unannounced = copy before
  saved.save_day(date, day)
  unannounced.days.put(date, SavedDay { day, revision: before.revision(date) })
  expect broken_rule(before, saved) is none
  expect broken_rule(before, unannounced) == "a change to a day raises its revision"
  expect broken_rule(before, State {}) == "a change to a day raises its revision"
}

test "a change is to one date only" {
  before = state_with(Day())
  var after = copy before
  after.save_day(next_date, Day())
  expect broken_rule(before, after) is none

  after.save_day(date, Day())
  expect broken_rule(before, after) == "a change is to one date only"
}

test "no count is lost" {
  was = day_with([(1, 1, 50), (1, 2, 0), (2, 1, 1), (3, 1, 0)])
  with_another_run = day_with([(1, 1, 50), (1, 2, 0), (1, 3, 9), (2, 1, 1), (3, 1, 0)])
  without_idle_shearer = day_with([(1, 1, 50), (1, 2, 0), (2, 1, 1)])
  for now in [with_another_run, without_idle_shearer] { expect rule_broken_by(was, now) is none }

  without_run = day_with([(1, 1, 50), (2, 1, 1), (3, 1, 0)])
  with_run_moved = day_with([(1, 3, 50), (1, 2, 0), (2, 1, 1), (3, 1, 0)])
  without_shearer = day_with([(1, 1, 50), (1, 2, 0), (3, 1, 0)])
  for now in [without_run, with_run_moved, without_shearer, Day()] {
    expect rule_broken_by(was, now) == "no count is lost"
  }
}

test "a change replaces at most one count" {
  was = day_with([(1, 1, 50), (1, 2, 40), (2, 1, 30)])
  expect rule_broken_by(was, day_with([(1, 1, 50), (1, 2, 0), (2, 1, 30)])) is none

  runs_swapped = day_with([(1, 1, 40), (1, 2, 50), (2, 1, 30)])
  stands_swapped = day_with([(1, 1, 30), (1, 2, 40), (2, 1, 50)])
  for now in [runs_swapped, stands_swapped] {
    expect rule_broken_by(was, now) == "a change replaces at most one count"
  }
}

test "a name is on one stand only" {
  was = tally.unchecked_day([(1, "Tama"), (2, "Bruce")])
  expect rule_broken_by(was, tally.unchecked_day([(1, "TAMA"), (2, "Bruce"), (3, "Hine")])) is none

  added = tally.unchecked_day([(1, "Tama"), (2, "Bruce"), (3, " tama")])
  renamed = tally.unchecked_day([(1, "Tama"), (2, "Tama")])
  pasted = tally.unchecked_day([(1, "Tama"), (2, "Tama\u{200b}")])
  for now in [added, renamed, pasted] {
    expect rule_broken_by(was, now) == "a name is on one stand only"
  }

  expect broken_rule(State {}, state_with(renamed)) == "a name is on one stand only"
}

test "a name is on one stand only, whichever apostrophe was typed" {
  twin = each("O‘Neil", "O’Neil", "O\u{2bb}Neil", "O\u{2bc}Neil")
  was = tally.unchecked_day([(1, "O'Neil")])
  now = tally.unchecked_day([(1, "O'Neil"), (2, twin)])
  expect rule_broken_by(was, now) == "a name is on one stand only"
}

test "no blank name is given, but one that's already saved can be counted and corrected" {
  named = tally.unchecked_day([(1, "Tama")])
  blank = tally.unchecked_day([(1, "\u{200b}")])
  for was in [Day(), named] {
    expect rule_broken_by(was, blank) == "no blank name is given"
  }

  var counted = copy blank
  counted.count_out(1, 1, 50)
  for now in [counted, named] { expect rule_broken_by(blank, now) is none }
}

test "twin names that are already saved can be counted, and told apart" {
  twins = tally.unchecked_day([(1, "Tama R"), (2, "Tama  R")])
  var counted = copy twins, corrected = copy twins
  counted.count_out(2, 1, 50)
  corrected.correct_name(2, "Tama R junior")
  for now in [counted, corrected] { expect rule_broken_by(twins, now) is none }
}

test "a signed-off day can only be reopened, and not corrected in the same change" {
  was = signed_off_day()
  var now = copy was
  if each(false, true) { now.reopen() }
  expect rule_broken_by(was, now) is none

  match each(0..9) {
    0 => now.add_shearer(3, "Wi")
    1 => now.correct_name(1, "SHEARER 1")
    2 => now.remove_shearer(2)
    3 => now.count_out(1, 2, 0)
    4 => now.recount(1, 1, 51, none)
    5 => now.set_penalty_marks(1, 1)
    6 => now.set_rate(1, "Ewes", 23_550)
    7 => now.set_rate(1, "ewes", 23_551)
    else => now.set_rate(2, "ewes", 23_550)
  }

  expect rule_broken_by(was, now) == "a signed-off day can only be reopened"
}

test "each sign-off has the next number, and nothing else moves it" {
  was_signed_off = each(false, true)
  is_signed_off = each(false, true)
  number = each(0..=4)
  was = tally.with_sign_offs(signed_off_day(), was_signed_off, 2)
  broken = rule_broken_by(was, tally.with_sign_offs(was, is_signed_off, number))
  if number == (if is_signed_off and not was_signed_off { 3 } else { 2 }) {
    expect broken is none
  } else {
    expect broken == "each sign-off has the next number"
  }
}

test "a signed-off day has a rate for every sheep" {
  was = day_with([(1, 1, 1)])
  expect rule_broken_by(was, tally.with_sign_offs(was, true, 1))
    == "a signed-off day has a rate for every sheep"
}

test "a carry-over of old data breaks no rule, since it leaves blank and twin names behind" {
  var day = Day()
  day.carry_over(tally.unchecked_day([(9, "Tama  R"), (1, "\u{200b}"), (4, "Tama R"), (2, "Wi")]))
  expect day.shearers == tally.unchecked_day([(2, "Wi"), (4, "Tama R")]).shearers
  expect rule_broken_by(Day(), day) is none
}

test "a day with only a blank name has a shearer, but nobody to carry over" {
  var day = Day()
  day.carry_over(tally.unchecked_day([(1, "\u{200b}")]))
  expect day.shearers.is_empty()
}

test "a blank name that's already saved doesn't stop a sign-off" {
  was = tally.unchecked_day([(1, "\u{200b}"), (2, "Tama")])
  var now = copy was
  now.sign_off()
  expect now.is_signed_off and rule_broken_by(was, now) is none
}
