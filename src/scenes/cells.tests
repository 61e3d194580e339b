// Which names and classes get a ' on the sheets, so that a spreadsheet leaves them as they are.
import csv
import json
import server/scenarios
import ../board { Board }
import ./helpers/requests {
  add_shearer, correct_name, count_out, get_board, get_day_sheet, get_pay, get_rates, reopen,
  set_rate, sign_off,
}
import ./helpers/sample_days { count_fifty_dollars }
import ./helpers/server { with_server }

with scenarios

data DaySheetRow is csv.Csv { shearer: Text, tally: Int }

test "a name can't shift the sheet's columns or run as a formula" {
  with_server(() => {
    _ = add_shearer(1, `Smith, "Gun" Jack`)
    _ = add_shearer(2, "=1+1")
    _ = count_out(1, 1, 50)
    expect csv.decode<DaySheetRow>(get_day_sheet().body, ',') == [
      DaySheetRow { shearer: `Smith, "Gun" Jack`, tally: 50 },
      DaySheetRow { shearer: "'=1+1", tally: 0 },
    ]
  })
}

test "a name or a class is guarded on the pay sheet as a name is on the day's sheet" {
  text = each("=1+1", "@ewes", "007", `Smith, "Gun" Jack`, "ewes,=1+1", "Tāne")
  with_server(() => {
    _ = add_shearer(1, text)
    _ = count_out(1, 1, 1)
    _ = set_rate(1, text, 450)
    _ = sign_off()
    guarded = csv.rows(get_day_sheet().body, ',')[1][3]
    expect csv.rows(get_pay("2027-03-01", "2027-03-01").body, ',')[1]
      == [guarded, "2027-03-01", "1", guarded, "4.50", "1", "0.05", "0.05"]
  })
}

test "a name or a class that looks like a date is guarded on both sheets, and nowhere else" {
  typed: List<Text> = ["Jan 2", "MAR12", "2-sept", "march / 25", "007", "Jan", "Jan B", "Mayor 2"]
  guarded: List<Text> = typed[..5].map(name => "'{name}") + typed[5..]
  with_server(() => {
    for i, name in typed {
      _ = add_shearer(i + 1, name)
      for run in [1, 2] { _ = count_out(i + 1, run, 1) }
    }

    for (run, class) in [(1, "May 25"), (2, "2 tooth")] { _ = set_rate(run, class, 450) }
    expect sign_off().status() == 204

    tallies = csv.rows(get_day_sheet().body, ',')
    expect tallies[1..].map(row => row[3]) == guarded
    pay = csv.rows(get_pay("2027-03-01", "2027-03-01").body, ',')
    expect pay[1..].map(row => "{row[0]}|{row[3]}")
      == guarded.flat_map(name => ["'May 25", "2 tooth"].map(class => "{name}|{class}"))

    expect json.decode<Board>(get_board().body).places.map(place => place.shearer) == typed
    expect get_rates().text_at("rates.0.class") == "May 25"
    expect get_rates().text_at("rates.1.class") == "2 tooth"
  })
}

test "both sheets add at most one ' before a name, and none to other dates or times" {
  typed = ["Jan 2", "'Jan 2", "'Tama", "Jan 2, 2027", "2 pm", "Wi,=1+1"]
  guarded: List<Text> = ["'Jan 2", "''Jan 2", "'Tama", "Jan 2, 2027", "2 pm", "Wi,'=1+1"]
  with_server(() => {
    for i, name in typed {
      _ = add_shearer(i + 1, name)
      _ = count_out(i + 1, 1, 10)
    }

    _ = set_rate(1, "ewes", 23_550)
    expect sign_off().status() == 204
    expect csv.rows(get_day_sheet().body, ',')[1..].map(row => row[3]) == guarded
    expect csv.rows(get_pay("2027-03-01", "2027-03-01").body, ',')[1..].map(row => row[0])
      == guarded
  })
}

// How a text is written as a name on each sheet, and as a class on the pay sheet.
fn cells_for(text: Str) -> List<Text> {
  expect correct_name(1, text).status() == 204 and set_rate(1, text, 450).status() == 204
  expect sign_off().status() == 204
  tallies = csv.rows(get_day_sheet().body, ',')[1]
  pay = csv.rows(get_pay("2027-03-01", "2027-03-01").body, ',')[1]
  expect reopen().status() == 204
  [tallies[3], pay[0], pay[3]]
}

const month_spellings = "jan january feb february mar march apr april may jun june jul july "
  + "aug august sep sept september oct october nov november dec december"

table Joiner     | text: Str {
  nothing        | ""
  space          | " "
  no_break_space | "\u{a0}"
  dash           | "-"
  slash          | "/"
  full_stop      | "."
}

table Margin | text: Str {
  nothing    | ""
  spaces     | "  "
  wide_space | "\u{3000}"
}

data DateLike {
  capitals: [Bool; 9],
  number: u64,
  has_zero: Bool,
  joiners: [Joiner; 3],
  is_number_first: Bool,
  margins: [Margin; 2],
}

fn DateLike.with_month(self, month: Str) -> Text {
  chars = month.char_list()
  letters = List.filled_by(chars.size, i => {
    if @capitals[i] { "{chars[i]}".upper_ascii() } else { "{chars[i]}" }
  })

  digits = "{if @has_zero { "0" } else { "" }}{@number}"
  parts = [letters.join(""), @joiners.map(joiner => Text(joiner.text)).join(""), digits]
  ordered = if @is_number_first { parts.reversed() } else { copy parts[..] }
  "{@margins[0].text}{ordered.join("")}{@margins[1].text}"
}

test "any month and number gets just one ' on the sheets, and what only comes close gets none" (
  drawn: DateLike,
) {
  set_time_limit(5m)
  with_server(() => {
    count_fifty_dollars()
    for month in month_spellings.words() {
      text = drawn.with_month(month)
      expect cells_for(text) == List.filled(3, "'{text}")
    }

    other_words = ["ja", "janu", "mayor", "ajan", "septe", "jan jan", "_jan_", "j.an", "märch"]
    date = drawn.with_month("jan")
    near_misses = other_words.map(word => drawn.with_month(word))
      + ["{date} B", "B {date}", "/{date}", "{date}.", "1 {date} 1"]
    for text in near_misses { expect cells_for(text) == List.filled(3, text) }
  })
}
