// The pay sheet, as it's downloaded, and the days that stop it.
import server/scenarios
import ./helpers/requests {
  add_shearer, carry_over, count_out, get_day_sheet, get_pay, get_rates, is_refused,
  is_refused_naming, manager, pay_rows, reader, recount, remove_shearer, reopen, set_rate, sign_off,
  today, tomorrow,
}
import ./helpers/sample_days { sign_off_first_day, sign_off_tama }
import ./helpers/server { restart_after, with_server }

with scenarios

test "the pay sheet has a row for each class and rate, and each shearer's total on his last" {
  with_server(() => {
    sign_off_first_day()
    restart_after(:shutdown)
    expect pay_rows("2027-03-01", "2027-03-01") == [
      "Tama,2027-03-01,1,ewes,235.50,104,244.92,",
      "Tama,2027-03-01,1,lambs,210.25,61,128.25,373.17",
      "Hine,2027-03-01,1,ewes,235.50,99,233.15,233.15",
    ]

    sheet = get_pay("2027-03-01", "2027-03-02", manager())
    expect sheet.header("content-type") == "text/csv; charset=utf-8"
    expect sheet.header("content-disposition").contains("pay-2027-03-01-to-2027-03-02.csv")
    expect sheet.body.starts_with("\u{feff}shearer,") and sheet.body.ends_with(",233.15\r\n")
  })
}

test "the pay sheet follows a shearer from day to day, once all the days are signed off" {
  with_server(() => {
    sign_off_first_day()
    third = "/days/2027-03-03"
    expect set_rate(1, "rams", 47_100, third).status() == 204
    expect is_refused(sign_off(third), 404, "no_shearers")
    expect pay_rows("2027-03-01", "2027-03-31").size == 3  // A day with only a rate is skipped.

    for (stand, name) in [(1, "Wi"), (2, "Ana"), (3, "TAMA")] {
      _ = add_shearer(stand, name, third)
    }

    for (stand, count) in [(1, 40), (3, 45)] { _ = count_out(stand, 1, count, third) }
    expect is_refused_naming(get_pay("2027-03-01", "2027-03-31"), "not_signed_off", "2027-03-03")

    expect sign_off(third).status() == 204
    expect pay_rows("2027-03-01", "2027-03-31") == [
      "Tama,2027-03-01,1,ewes,235.50,104,244.92,",
      "Tama,2027-03-01,1,lambs,210.25,61,128.25,",
      "Tama,2027-03-03,1,rams,471.00,45,211.95,585.12",
      "Hine,2027-03-01,1,ewes,235.50,99,233.15,233.15",
      "Wi,2027-03-03,1,rams,471.00,40,188.40,188.40",
    ]
    expect pay_rows("2027-03-02", "2027-03-03") == [
      "Wi,2027-03-03,1,rams,471.00,40,188.40,188.40",
      "TAMA,2027-03-03,1,rams,471.00,45,211.95,211.95",
    ]
    expect is_refused(get_pay("2027-03-02", "2027-03-02"), 404, "no_shearers")
  })
}

test "the pay sheet needs two real dates, in order, that cover at most 31" {
  with_server(() => {
    sign_off_first_day()
    queries = [
      "from=2027-03-01&to=2027-04-01",
      "from=2027-03-03&to=2027-03-01",
      "from=2027-03-02&to=2027-03-01",
      "from=2027-02-29&to=2027-03-01",
      "from=0001-01-01&to=9999-12-31",
      "from=2027-03-01&to=",
      "from=2027-03-01",
      "to=2027-03-01",
      "",
    ]
    for query in queries {
      expect is_refused(reader().get("/pay.csv?{query}"), 400, "bad_request")
    }

    expect pay_rows("2027-01-30", "2027-03-01").size == 3
    expect get_pay("2028-01-30", "2028-03-01").status() == 400  // a leap year
    expect is_refused(get_pay("9999-12-01", "9999-12-31"), 404, "no_shearers")
  })
}

test "the pay sheet covers 31 dates across a new year, but not 32" {
  with_server(() => {
    sign_off_tama(51, "/days/2027-12-31")
    sign_off_tama(49, "/days/2028-01-30")
    expect is_refused(get_pay("2027-12-31", "2028-01-31"), 400, "bad_request")
    expect pay_rows("2027-12-31", "2028-01-30") == [
      "Tama,2027-12-31,1,ewes,235.50,51,120.11,",
      "Tama,2028-01-30,1,ewes,235.50,49,115.40,235.51",
    ]
  })
}

test "the pay sheet names the earliest open day, even if it has no sheep" {
  with_server(() => {
    sign_off_first_day()
    for date in ["2027-03-09", "2027-02-28"] { _ = add_shearer(1, "Wi", "/days/{date}") }
    expect is_refused_naming(get_pay("2027-02-20", "2027-03-10"), "not_signed_off", "2027-02-28")
    expect is_refused_naming(get_pay("2027-03-01", "2027-03-10"), "not_signed_off", "2027-03-09")
  })
}

test "a reopened day has no pay sheet, and its corrections are paid under the next number" {
  with_server(() => {
    sign_off_first_day()
    expect reopen().status() == 204
    expect is_refused_naming(get_pay("2027-03-01", "2027-03-01"), "not_signed_off", "2027-03-01")

    expect recount(2, 2, 49).status() == 204 and set_rate(2, "Ewes", 24_000).status() == 204
    expect sign_off().status() == 204
    expect pay_rows("2027-03-01", "2027-03-01") == [
      "Tama,2027-03-01,2,ewes,235.50,51,120.11,",
      "Tama,2027-03-01,2,Ewes,240.00,53,127.20,",
      "Tama,2027-03-01,2,lambs,210.25,61,128.25,375.56",
      "Hine,2027-03-01,2,ewes,235.50,51,120.11,",
      "Hine,2027-03-01,2,Ewes,240.00,49,117.60,237.71",
    ]
  })
}

test "a sign-off with no correction has the next number, and a run with no counts has no row" {
  with_server(() => {
    expect set_rate(2, "rams", 47_100).status() == 204
    sign_off_tama(50)
    expect reopen().status() == 204 and sign_off().status() == 204
    expect pay_rows("2027-03-01", "2027-03-01")
      == ["Tama,2027-03-01,2,ewes,235.50,50,117.75,117.75"]
  })
}

// Tama is paid for 50 on the 1st and 40 on the 2nd, and is then taken off the reopened 1st.
fn empty_a_paid_day() {
  for (day, count) in [(today, 50), (tomorrow, 40)] { sign_off_tama(count, day) }

  expect pay_rows("2027-03-01", "2027-03-02")[1].ends_with(",211.95")
  expect reopen().status() == 204 and recount(1, 1, 0).status() == 204
  expect remove_shearer(1).status() == 204
}

test "a reopened day stops the pay sheet even when everyone has been taken off it" {
  to = each("2027-03-02", "2027-03-01")
  with_server(() => {
    empty_a_paid_day()
    expect is_refused_naming(get_pay("2027-03-01", to), "not_signed_off", "2027-03-01")
    restart_after(:shutdown)
    expect is_refused_naming(get_pay("2027-03-01", to), "not_signed_off", "2027-03-01")
  })
}

test "an emptied day can be signed off again, unlike one that never was, and then has no rows" {
  with_server(() => {
    empty_a_paid_day()
    expect sign_off().status() == 204
    expect get_rates().body.starts_with(`{"signed_off":true,"sign_offs":2,`)
    expect is_refused(add_shearer(1, "Wi"), 409, "signed_off")
    expect is_refused(get_day_sheet(), 404, "no_shearers")
    expect is_refused(carry_over("2027-03-01", "/days/2027-03-04"), 404, "no_shearers")
    expect get_pay("2027-03-01", "2027-03-01").status() == 200
    expect pay_rows("2027-03-01", "2027-03-01").is_empty()
    paid = "Tama,2027-03-02,1,ewes,235.50,40,94.20,94.20"
    expect pay_rows("2027-03-01", "2027-03-02") == [paid]

    third = "/days/2027-03-03"
    expect add_shearer(1, "Wi", third).status() == 204
    expect remove_shearer(1, third).status() == 204
    expect is_refused(sign_off(third), 404, "no_shearers")
    expect is_refused(get_pay("2027-03-03", "2027-03-03"), 404, "no_shearers")
    expect pay_rows("2027-03-01", "2027-03-03") == [paid]
  })
}
