// Data that older releases saved: twin names, and idempotency keys that were due to expire.
import server/scenarios { start }
import ./helpers/requests {
  add_shearer, carry_over, correct_name, count_out, gang_on, get_board, get_rates, is_refused,
  pay_rows, recount, sign_off, summary, today, tomorrow, under_key,
}
import ./helpers/server { Stop, Year, restart_after, set_clock, set_year, with_server_on }

with scenarios

// Saved by a build that told apostrophes apart, with "O'Neil" on stand 1 and "O’Neil" on stand 2.
// The empty space at the end of state.1 is cut off.
const saved_twins: [(Str, [u8])] = embed "../../test/saved_twins/"

test "a day that was saved with twin names opens, takes counts and can be corrected" {
  with_server_on(saved_twins, () => {
    expect summary(get_board()) == "1 O'Neil 0, 2 O’Neil 0"
    expect count_out(1, 1, 50).status() == 204 and count_out(2, 1, 49).status() == 204
    expect correct_name(2, "O’Neil J").status() == 204
    expect is_refused(correct_name(2, "O’Neil"), 409, "name_taken")
    expect summary(get_board()) == "1 O'Neil 50, 2 O’Neil J 49"
  })
}

test "a day that was saved with twin names is open, and is signed off once they're told apart" {
  with_server_on(saved_twins, () => {
    expect get_rates().body == `{"signed_off":false,"sign_offs":0,"rates":[]}`
    expect is_refused(sign_off(), 409, "name_taken")

    _ = count_out(1, 1, 50)  // The names are refused ahead of the missing rate.
    expect is_refused(sign_off(), 409, "name_taken")
    _ = recount(1, 1, 0)
    expect correct_name(2, "O’Neil J").status() == 204 and sign_off().status() == 204
    expect pay_rows("2027-03-01", "2027-03-01").is_empty()
  })
}

test "of twin names that an older release saved, just the one with the lowest free stand is carried" {
  with_server_on(saved_twins, () => {
    expect carry_over("2027-03-01", tomorrow).status() == 204
    expect gang_on(tomorrow) == "O'Neil on 1"

    third = "/days/2027-03-03"
    _ = add_shearer(1, "Wi", third)
    expect carry_over("2027-03-01", third).status() == 204
    expect gang_on(third) == "Wi on 1, O’Neil on 2"
    expect gang_on(today) == "O'Neil on 1, O’Neil on 2"
  })
}

// On the evening of 2027-01-07, each release counted Tama out at 50 and recounted him to 51 under
// the key "k". The first gave a key one day, and the second 31 years. Each state.1 has its empty
// end cut off.
const saved_by_cddc399: [(Str, [u8])] = embed "../../test/saved_key_cddc399/"
const saved_by_235f0eb: [(Str, [u8])] = embed "../../test/saved_key_235f0eb/"

// The server is first started on that date, and then recounts Tama to 52.
fn with_old_key(upgraded_on: Str, scene: fn()) {
  with_server_on(if each(false, true) { saved_by_235f0eb } else { saved_by_cddc399 }, false, () => {
    set_clock(upgraded_on)
    start([])
    expect summary(get_board()) == "1 Tama 51" and recount(1, 1, 52).status() == 204
    scene()
  })
}

fn expect_old_key_is_kept() {
  expect recount(1, 1, 51, client: under_key("k")).status() == 204
  expect summary(get_board()) == "1 Tama 52"
  expect is_refused(recount(1, 1, 53, client: under_key("k")), 409, "key_reused")
}

test "a key that an earlier release saved still works 60 days after the upgrade" {
  with_old_key("2027-01-08", () => {
    expect_old_key_is_kept()
    scenarios.wait(60 * 24h)
    expect_old_key_is_kept()
  })
}

test "a key that an earlier release saved is kept, whenever the upgrade is and whatever follows" (
  upgraded_in: Year,
  later: [(Year?, Stop?); 3],
) {
  set_time_limit(5m)
  with_old_key("{upgraded_in}-01-01", () => {
    for (year, stop) in later {
      set_year(year)
      scenarios.wait(25h, jumps: 10)
      if stop is some(how) { restart_after(how) }
      expect_old_key_is_kept()
    }
  })
}
