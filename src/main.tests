// These tests run the real server on a simulated network, disk and clock.
import csv
import json
import server/scenarios
import ./board { Board }
import ./scenes/helpers/requests {
  add_shearer, carry_over, correct_name, count_out, day_sheet_rows, get_board, get_day_sheet,
  get_pay, get_rates, is_refused, is_refused_naming, manager, pay_rows, reader, recount,
  remove_shearer, reopen, set_marks, set_rate, sign_off, today, tomorrow,
}
import ./scenes/helpers/sample_days { count_fifty_dollars, sign_off_first_day }
import ./scenes/helpers/server { restart_after, with_server }

with scenarios

test "the contractor's sheet has the latest counts, and a blank for a run that wasn't counted" {
  with_server(() => {
    for (stand, name) in [(1, "Tāne"), (2, "Bruce"), (3, "Hine")] { _ = add_shearer(stand, name) }
    for (stand, run, count) in [(1, 4, 40), (1, 1, 50), (2, 1, 45), (2, 2, 0), (2, 4, 44)] {
      _ = count_out(stand, run, count)
    }

    _ = recount(2, 4, 46)
    _ = set_marks(2, 3)
    expect day_sheet_rows() == [
      "date,rank,stand,shearer,tally,penalty marks,run 1,run 2,run 4",
      "2027-03-01,1,2,Bruce,91,3,45,0,46",
      "2027-03-01,2,1,Tāne,90,0,50,,40",
      "2027-03-01,3,3,Hine,0,0,,,",
    ]

    sheet = get_day_sheet()
    expect sheet.header("content-type") == "text/csv; charset=utf-8"
    expect sheet.header("content-disposition").contains("tallies-2027-03-01.csv")
  })
}

data DaySheetRow is csv.Csv { shearer: Text, tally: Int }

test "a name can't shift the sheet's columns or run as a formula" {
  with_server(() => {
    _ = add_shearer(1, `Smith, "Gun" Jack`)
    _ = add_shearer(2, "=1+1")
    _ = count_out(1, 1, 50)
    expect csv.decode<DaySheetRow>(get_day_sheet().body, ',') == [
      DaySheetRow { shearer: `Smith, "Gun" Jack`, tally: 50 },
      DaySheetRow { shearer: "'=1+1", tally: 0 },
    ]
  })
}

test "the sheet's columns are in order of run, and a name isn't read as a number" {
  with_server(() => {
    _ = add_shearer(100, "007")
    for run in [50, 10, 9] { _ = count_out(100, run, run * 2_000) }
    expect csv.rows(get_day_sheet().body, ',').map(row => row[2..].join("|")) == [
      "stand|shearer|tally|penalty marks|run 9|run 10|run 50",
      "100|'007|138000|0|18000|20000|100000",
    ]
  })
}

test "a day with no shearers has no sheet" {
  with_server(() => { expect is_refused(get_day_sheet(), 404, "no_shearers") })
}

test "the pay sheet has a row for each class and rate, and each shearer's total on his last" {
  with_server(() => {
    sign_off_first_day()
    restart_after(:shutdown)
    expect pay_rows("2027-03-01", "2027-03-01") == [
      "Tama,2027-03-01,1,ewes,235.50,104,244.92,",
      "Tama,2027-03-01,1,lambs,210.25,61,128.25,373.17",
      "Hine,2027-03-01,1,ewes,235.50,99,233.15,233.15",
    ]

    sheet = get_pay("2027-03-01", "2027-03-02", manager())
    expect sheet.header("content-type") == "text/csv; charset=utf-8"
    expect sheet.header("content-disposition").contains("pay-2027-03-01-to-2027-03-02.csv")
    expect sheet.body.starts_with("\u{feff}shearer,") and sheet.body.ends_with(",233.15\r\n")
  })
}

test "the pay sheet follows a shearer from day to day, once all the days are signed off" {
  with_server(() => {
    sign_off_first_day()
    third = "/days/2027-03-03"
    expect set_rate(1, "rams", 47_100, third).status() == 204
    expect is_refused(sign_off(third), 404, "no_shearers")
    expect pay_rows("2027-03-01", "2027-03-31").size == 3  // A day with only a rate is skipped.

    for (stand, name) in [(1, "Wi"), (2, "Ana"), (3, "TAMA")] {
      _ = add_shearer(stand, name, third)
    }

    for (stand, count) in [(1, 40), (3, 45)] { _ = count_out(stand, 1, count, third) }
    expect is_refused_naming(get_pay("2027-03-01", "2027-03-31"), "not_signed_off", "2027-03-03")

    expect sign_off(third).status() == 204
    expect pay_rows("2027-03-01", "2027-03-31") == [
      "Tama,2027-03-01,1,ewes,235.50,104,244.92,",
      "Tama,2027-03-01,1,lambs,210.25,61,128.25,",
      "Tama,2027-03-03,1,rams,471.00,45,211.95,585.12",
      "Hine,2027-03-01,1,ewes,235.50,99,233.15,233.15",
      "Wi,2027-03-03,1,rams,471.00,40,188.40,188.40",
    ]
    expect pay_rows("2027-03-02", "2027-03-03") == [
      "Wi,2027-03-03,1,rams,471.00,40,188.40,188.40",
      "TAMA,2027-03-03,1,rams,471.00,45,211.95,211.95",
    ]
    expect is_refused(get_pay("2027-03-02", "2027-03-02"), 404, "no_shearers")
  })
}

test "the pay sheet needs two real dates, in order, that cover at most 31" {
  with_server(() => {
    sign_off_first_day()
    queries = [
      "from=2027-03-01&to=2027-04-01",
      "from=2027-03-03&to=2027-03-01",
      "from=2027-03-02&to=2027-03-01",
      "from=2027-02-29&to=2027-03-01",
      "from=0001-01-01&to=9999-12-31",
      "from=2027-03-01&to=",
      "from=2027-03-01",
      "to=2027-03-01",
      "",
    ]
    for query in queries {
      expect is_refused(reader().get("/pay.csv?{query}"), 400, "bad_request")
    }

    expect pay_rows("2027-01-30", "2027-03-01").size == 3
    expect get_pay("2028-01-30", "2028-03-01").status() == 400  // a leap year
    expect is_refused(get_pay("9999-12-01", "9999-12-31"), 404, "no_shearers")
  })
}

test "the pay sheet names the earliest open day, even if it has no sheep" {
  with_server(() => {
    sign_off_first_day()
    for date in ["2027-03-09", "2027-02-28"] { _ = add_shearer(1, "Wi", "/days/{date}") }
    expect is_refused_naming(get_pay("2027-02-20", "2027-03-10"), "not_signed_off", "2027-02-28")
    expect is_refused_naming(get_pay("2027-03-01", "2027-03-10"), "not_signed_off", "2027-03-09")
  })
}

test "a reopened day has no pay sheet, and its corrections are paid under the next number" {
  with_server(() => {
    sign_off_first_day()
    expect reopen().status() == 204
    expect is_refused_naming(get_pay("2027-03-01", "2027-03-01"), "not_signed_off", "2027-03-01")

    expect recount(2, 2, 49).status() == 204 and set_rate(2, "Ewes", 24_000).status() == 204
    expect sign_off().status() == 204
    expect pay_rows("2027-03-01", "2027-03-01") == [
      "Tama,2027-03-01,2,ewes,235.50,51,120.11,",
      "Tama,2027-03-01,2,Ewes,240.00,53,127.20,",
      "Tama,2027-03-01,2,lambs,210.25,61,128.25,375.56",
      "Hine,2027-03-01,2,ewes,235.50,51,120.11,",
      "Hine,2027-03-01,2,Ewes,240.00,49,117.60,237.71",
    ]
  })
}

// Tama is paid for 50 on the 1st and 40 on the 2nd, and is then taken off the reopened 1st.
fn empty_a_paid_day() {
  for (day, count) in [(today, 50), (tomorrow, 40)] {
    _ = add_shearer(1, "Tama", day)
    _ = count_out(1, 1, count, day)
    _ = set_rate(1, "ewes", 23_550, day)
    expect sign_off(day).status() == 204
  }

  expect pay_rows("2027-03-01", "2027-03-02")[1].ends_with(",211.95")
  expect reopen().status() == 204 and recount(1, 1, 0).status() == 204
  expect remove_shearer(1).status() == 204
}

test "a reopened day stops the pay sheet even when everyone has been taken off it" {
  to = each("2027-03-02", "2027-03-01")
  with_server(() => {
    empty_a_paid_day()
    expect is_refused_naming(get_pay("2027-03-01", to), "not_signed_off", "2027-03-01")
    restart_after(:shutdown)
    expect is_refused_naming(get_pay("2027-03-01", to), "not_signed_off", "2027-03-01")
  })
}

test "an emptied day can be signed off again, unlike one that never was, and then has no rows" {
  with_server(() => {
    empty_a_paid_day()
    expect sign_off().status() == 204
    expect get_rates().body.starts_with(`{"signed_off":true,"sign_offs":2,`)
    expect is_refused(add_shearer(1, "Wi"), 409, "signed_off")
    expect is_refused(get_day_sheet(), 404, "no_shearers")
    expect is_refused(carry_over("2027-03-01", "/days/2027-03-04"), 404, "no_shearers")
    expect get_pay("2027-03-01", "2027-03-01").status() == 200
    expect pay_rows("2027-03-01", "2027-03-01").is_empty()
    paid = "Tama,2027-03-02,1,ewes,235.50,40,94.20,94.20"
    expect pay_rows("2027-03-01", "2027-03-02") == [paid]

    third = "/days/2027-03-03"
    expect add_shearer(1, "Wi", third).status() == 204
    expect remove_shearer(1, third).status() == 204
    expect is_refused(sign_off(third), 404, "no_shearers")
    expect is_refused(get_pay("2027-03-03", "2027-03-03"), 404, "no_shearers")
    expect pay_rows("2027-03-01", "2027-03-03") == [paid]
  })
}

test "a name or a class is guarded on the pay sheet as a name is on the day's sheet" {
  text = each("=1+1", "@ewes", "007", `Smith, "Gun" Jack`, "ewes,=1+1", "Tāne")
  with_server(() => {
    _ = add_shearer(1, text)
    _ = count_out(1, 1, 1)
    _ = set_rate(1, text, 450)
    _ = sign_off()
    guarded = csv.rows(get_day_sheet().body, ',')[1][3]
    expect csv.rows(get_pay("2027-03-01", "2027-03-01").body, ',')[1]
      == [guarded, "2027-03-01", "1", guarded, "4.50", "1", "0.05", "0.05"]
  })
}

test "a name or a class that looks like a date is guarded on both sheets, and nowhere else" {
  typed: List<Text> = ["Jan 2", "MAR12", "2-sept", "march / 25", "007", "Jan", "Jan B", "Mayor 2"]
  guarded: List<Text> = typed[..5].map(name => "'{name}") + typed[5..]
  with_server(() => {
    for i, name in typed {
      _ = add_shearer(i + 1, name)
      for run in [1, 2] { _ = count_out(i + 1, run, 1) }
    }

    for (run, class) in [(1, "May 25"), (2, "2 tooth")] { _ = set_rate(run, class, 450) }
    expect sign_off().status() == 204

    tallies = csv.rows(get_day_sheet().body, ',')
    expect tallies[1..].map(row => row[3]) == guarded
    pay = csv.rows(get_pay("2027-03-01", "2027-03-01").body, ',')
    expect pay[1..].map(row => "{row[0]}|{row[3]}")
      == guarded.flat_map(name => ["'May 25", "2 tooth"].map(class => "{name}|{class}"))

    expect json.decode<Board>(get_board().body).places.map(place => place.shearer) == typed
    expect get_rates().text_at("rates.0.class") == "May 25"
    expect get_rates().text_at("rates.1.class") == "2 tooth"
  })
}

// How a text is written as a name on each sheet, and as a class on the pay sheet.
fn cells_for(text: Str) -> List<Text> {
  expect correct_name(1, text).status() == 204 and set_rate(1, text, 450).status() == 204
  expect sign_off().status() == 204
  tallies = csv.rows(get_day_sheet().body, ',')[1]
  pay = csv.rows(get_pay("2027-03-01", "2027-03-01").body, ',')[1]
  expect reopen().status() == 204
  [tallies[3], pay[0], pay[3]]
}

const month_spellings = "jan january feb february mar march apr april may jun june jul july "
  + "aug august sep sept september oct october nov november dec december"

table Joiner     | text: Str {
  nothing        | ""
  space          | " "
  no_break_space | "\u{a0}"
  dash           | "-"
  slash          | "/"
  full_stop      | "."
}

table Margin | text: Str {
  nothing    | ""
  spaces     | "  "
  wide_space | "\u{3000}"
}

data DateLike {
  capitals: [Bool; 9],
  number: u64,
  has_zero: Bool,
  joiners: [Joiner; 3],
  is_number_first: Bool,
  margins: [Margin; 2],
}

fn DateLike.with_month(self, month: Str) -> Text {
  chars = month.char_list()
  letters = List.filled_by(chars.size, i => {
    if @capitals[i] { "{chars[i]}".upper_ascii() } else { "{chars[i]}" }
  })

  digits = "{if @has_zero { "0" } else { "" }}{@number}"
  parts = [letters.join(""), @joiners.map(joiner => Text(joiner.text)).join(""), digits]
  ordered = if @is_number_first { parts.reversed() } else { copy parts[..] }
  "{@margins[0].text}{ordered.join("")}{@margins[1].text}"
}

test "any month and number gets just one ' on the sheets, and what only comes close gets none" (
  drawn: DateLike,
) {
  set_time_limit(5m)
  with_server(() => {
    count_fifty_dollars()
    for month in month_spellings.words() {
      text = drawn.with_month(month)
      expect cells_for(text) == List.filled(3, "'{text}")
    }

    other_words = ["ja", "janu", "mayor", "ajan", "septe", "jan jan", "_jan_", "j.an", "märch"]
    date = drawn.with_month("jan")
    near_misses = other_words.map(word => drawn.with_month(word))
      + ["{date} B", "B {date}", "/{date}", "{date}.", "1 {date} 1"]
    for text in near_misses { expect cells_for(text) == List.filled(3, text) }
  })
}
