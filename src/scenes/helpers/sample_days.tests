// The days that several subjects' scenes start from.
import ./requests { add_shearer, count_out, recount, set_marks, set_rate, sign_off, today }

// Tama has 50 sheep in run 1, at a dollar each.
pub fn count_fifty_dollars() {
  _ = add_shearer(1, "Tama")
  _ = count_out(1, 1, 50)
  _ = set_rate(1, "ewes", 10_000)
}

// Tama has that many ewes in run 1, at 23550.
pub fn sign_off_tama(count: Int, day: Str = today) {
  _ = add_shearer(1, "Tama", day)
  _ = count_out(1, 1, count, day)
  _ = set_rate(1, "ewes", 23_550, day)
  expect sign_off(day).status() == 204
}

// Tama is on stand 1 with 50 in run 1, and Hine is on stand 2 with 51.
pub fn count_tama_and_hine() {
  for (stand, name, count) in [(1, "Tama", 50), (2, "Hine", 51)] {
    expect add_shearer(stand, name).status() == 204 and count_out(stand, 1, count).status() == 204
  }
}

// Tama is on stand 1 with 51, 53 and 61, and has 2 marks. Hine is on stand 2 with 51, 48, 0 and 0.
pub fn count_first_day() {
  count_tama_and_hine()
  _ = recount(1, 1, 51)
  _ = set_marks(1, 2)
  for (stand, run, count) in [(1, 2, 53), (1, 3, 61), (2, 2, 48), (2, 3, 0), (2, 4, 0)] {
    expect count_out(stand, run, count).status() == 204
  }
}

pub fn rate_first_day() {
  for (run, class, cents) in [(1, "ewes", 23_550), (2, "Ewes", 23_550), (3, "lambs", 21_025)] {
    expect set_rate(run, class, cents).status() == 204
  }
}

pub fn sign_off_first_day() {
  count_first_day()
  rate_first_day()
  expect sign_off().status() == 204
}

// Tama is on stand 1 with 51 and 2 marks, Hine on 2 with 48, and O’Neil on 5 with no count.
pub fn sign_off_gang() {
  for (stand, name) in [(1, "Tama"), (2, "Hine"), (5, "O’Neil")] { _ = add_shearer(stand, name) }
  for (stand, count) in [(1, 51), (2, 48)] { _ = count_out(stand, 1, count) }
  _ = set_marks(1, 2)
  _ = set_rate(1, "ewes", 23_550)
  expect sign_off().status() == 204
}
