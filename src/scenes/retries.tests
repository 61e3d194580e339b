// Entries that are sent again under an idempotency key, and the clock that mustn't expire one.
import random
import server/scenarios { TestClient, as_user }
import ../main
import ./helpers/drawn_entries { Entry, drawn_step }
import ./helpers/plain_model { Model }
import ./helpers/requests {
  add_shearer, carry_over, correct_name, count_out, gang_on, get_board, get_rates, is_refused,
  pay_rows, reader, recount, remove_shearer, reopen, set_rate, sign_off, summary, tomorrow,
  under_key,
}
import ./helpers/sample_days {
  count_fifty_dollars, count_first_day, rate_first_day, sign_off_gang, sign_off_tama,
}
import ./helpers/server {
  Stop, Year, manager_token, reader_token, restart_after, set_clock, set_year, with_server,
}
import ./model_comparison { expect_days_match }

with scenarios

test "a late retry of a recount doesn't undo the next one" {
  delay = each(0s, 25h, 72h)
  with_server(() => {
    _ = add_shearer(1, "Tama")
    _ = count_out(1, 1, 50)
    retrying = under_key("first-recount")
    expect recount(1, 1, 51, client: retrying).status() == 204
    expect recount(1, 1, 52).status() == 204
    scenarios.wait(delay)
    expect recount(1, 1, 51, client: retrying).status() == 204
    expect get_board().int_at("places.0.tally") == 52
  })
}

test "a reopened day takes corrections, and isn't closed by a retry of its sign-off" {
  with_server(() => {
    count_first_day()
    rate_first_day()
    expect is_refused(reopen(), 409, "not_signed_off")
    signing = under_key("sign-off")
    reopening = under_key("reopen")
    expect sign_off(client: signing).status() == 204

    expect reopen(client: reader()).status() == 403
    expect reopen(client: reopening).status() == 204
    expect is_refused(reopen(), 409, "not_signed_off")
    expect sign_off(client: signing).status() == 204
    expect get_rates().body.starts_with(`{"signed_off":false,"sign_offs":1,`)

    expect recount(2, 2, 49).status() == 204 and sign_off().status() == 204
    expect reopen(client: reopening).status() == 204
    expect get_rates().body.starts_with(`{"signed_off":true,"sign_offs":2,`)
  })
}

test "a shearer who was taken off comes back with a new carry-over, but not with a retry" {
  with_server(() => {
    sign_off_gang()
    keyed = under_key("carry")
    expect carry_over("2027-03-01", tomorrow, keyed).status() == 204
    expect remove_shearer(5, tomorrow).status() == 204

    expect carry_over("2027-03-01", tomorrow, keyed).status() == 204
    expect gang_on(tomorrow) == "Tama on 1, Hine on 2"
    expect carry_over("2027-03-01", tomorrow).status() == 204
    expect gang_on(tomorrow) == "Tama on 1, Hine on 2, O’Neil on 5"
  })
}

test "an entry that was refused uses up no key, so its retry is judged afresh" {
  with_server(() => {
    sign_off_tama(50)
    expect is_refused(set_rate(1, "ewes", 24_000, client: under_key("r")), 409, "signed_off")

    expect reopen().status() == 204
    expect set_rate(1, "ewes", 24_000, client: under_key("r")).status() == 204
    expect sign_off().status() == 204
    expect set_rate(1, "ewes", 24_000, client: under_key("r")).status() == 204
    expect pay_rows("2027-03-01", "2027-03-01")
      == ["Tama,2027-03-01,2,ewes,240.00,50,120.00,120.00"]
  })
}

test "each manager has keys of his own, and can't use one for a different entry" {
  rewis_token = "the-other-managers-long-token"
  tokens = [
    "MANAGER_TOKENS=mere:{manager_token},rewi:{rewis_token}",
    "READER_TOKENS=wall:{reader_token}",
  ]
  scenarios.run(main.main, settings: tokens, () => {
    rewi = as_user("rewi").with_header("authorization", "Bearer {rewis_token}")
    _ = add_shearer(1, "Tama")
    expect count_out(1, 1, 50, client: under_key("k")).status() == 204
    expect count_out(1, 2, 45, client: under_key("k", rewi)).status() == 204
    expect is_refused(count_out(1, 2, 45, client: under_key("k")), 409, "key_reused")
    expect summary(get_board()) == "1 Tama 95"
  })
}

fn expect_retries_change_nothing() {
  expect recount(1, 1, count: 51, replaces: 50, client: under_key("a")).status() == 204
  expect recount(1, 1, 52, client: under_key("b")).status() == 204
  expect reopen(client: under_key("c")).status() == 204
  expect is_refused(count_out(1, 1, 50, tomorrow, under_key("a")), 409, "key_reused")
  expect summary(get_board()) == "1 Tama 53"
  expect get_rates().body.starts_with(`{"signed_off":true,"sign_offs":2,`)
}

test "setting a clock that started in 1970 doesn't let a retry undo a newer entry" {
  with_server(() => {
    set_clock("1970-01-01")
    count_fifty_dollars()
    expect recount(1, 1, count: 51, replaces: 50, client: under_key("a")).status() == 204
    expect recount(1, 1, 52, client: under_key("b")).status() == 204
      and recount(1, 1, 53).status() == 204
    expect sign_off().status() == 204 and reopen(client: under_key("c")).status() == 204
    expect sign_off().status() == 204
    expect get_board().header("date").contains("01 Jan 1970")

    set_clock("2027-03-01")
    expect_retries_change_nothing()
    restart_after(:shutdown)
    expect_retries_change_nothing()

    set_clock("2067-03-01")
    scenarios.wait(2h)
    expect get_board().header("date").contains("01 Mar 2067")
    expect_retries_change_nothing()
    set_clock("2027-03-01")
    expect_retries_change_nothing()
  })
}

test "a replaced name is erased from the disk within a day, though the store's clock is stopped" {
  with_server(() => {
    expect add_shearer(1, "Bruce").status() == 204 and correct_name(1, "Tama").status() == 204
    expect scenarios.count_files_containing("Bruce") > 0
    scenarios.wait(24h)
    expect scenarios.count_files_containing("Bruce") == 0
  })
}

type DaysLate = Int where 0 <= it <= 3_650

// The clock is set before each half of the entries, before the wait and before the retries.
test "retrying any saved entry changes nothing, however late and whatever the clock does" (
  seed: u64,
  days: DaysLate,
  years: [Year?; 4],
  stop: Stop?,
) {
  set_time_limit(5m)
  var rng = random.new(seed)
  entries = List.filled_by(60, _ => drawn_step(edit rng).entry)
  with_server(() => {
    var model = Model {}, saved = List<(Entry, TestClient)>()
    for i, entry in entries {
      if i % 30 == 0 { set_year(years[i / 30]) }
      client = under_key("entry-{i}")
      is_saved = entry.send(client).status() == 204
      expect is_saved == (model.refusal(entry) is none)
      if is_saved {
        model.accept(entry)
        saved.push((entry, client))
      }
    }

    set_year(years[2])
    scenarios.wait(days * 24h, jumps: 10)
    if stop is some(how) { restart_after(how) }

    set_year(years[3])
    for (entry, client) in saved.reversed() {
      expect entry.send(client).status() == 204
      expect_days_match(model)
    }
  })
}
