// Carrying a gang over from another day.
import server/scenarios
import ./helpers/requests {
  add_shearer, carry_over, correct_name, count_out, gang_on, get_board, get_rates, is_refused,
  is_refused_naming, manager, open_screen, pay_rows, reader, set_marks, set_rate, sign_off, summary,
  today, todays_reads, tomorrow, under_key,
}
import ./helpers/sample_days { sign_off_gang }
import ./helpers/server { restart_after, with_server }

with scenarios

test "a carry-over brings the names and nothing else, and leaves the other day as it was" {
  with_server(() => {
    sign_off_gang()
    before = todays_reads()
    screen = open_screen(tomorrow)
    expect screen.next(500ms).header("event") == "changed"

    expect carry_over("2027-03-01", tomorrow, reader()).status() == 403
    keyed = under_key("carry")
    expect carry_over("2027-03-01", tomorrow, keyed).status() == 204
    expect screen.next(500ms).header("event") == "changed"

    restart_after(:shutdown)
    expect get_board(tomorrow).json_at("places")
      == `[{"rank":1,"stand":1,"shearer":"Tama","tally":0,"penalty_marks":0,"runs":[]},`
        + `{"rank":2,"stand":2,"shearer":"Hine","tally":0,"penalty_marks":0,"runs":[]},`
        + `{"rank":3,"stand":5,"shearer":"O’Neil","tally":0,"penalty_marks":0,"runs":[]}]`
    expect get_rates(tomorrow).body == `{"signed_off":false,"sign_offs":0,"rates":[]}`
    expect todays_reads() == before
  })
}

test "a carry-over leaves a taken stand as it is, and may have nobody to add" {
  with_server(() => {
    sign_off_gang()
    third = "/days/2027-03-03"
    for (stand, name) in [(1, "TAMA"), (2, "Wi"), (3, "Ana")] {
      _ = add_shearer(stand, name, third)
    }

    for (stand, count) in [(1, 40), (2, 45)] { _ = count_out(stand, 1, count, third) }
    _ = set_marks(2, 1, third)

    expect carry_over("2027-03-01", third).status() == 204
    shown = get_board(third)
    expect summary(shown) == "1 Wi 45, 2 TAMA 40, 3 Ana 0, 4 O’Neil 0"
    expect shown.int_at("places.0.penalty_marks") == 1 and shown.int_at("places.3.stand") == 5

    expect carry_over("2027-03-01", third).status() == 204
    expect get_board(third).body == shown.body
  })
}

test "a shearer who is already on another stand stays there, and the rest are carried over" {
  with_server(() => {
    sign_off_gang()
    for (stand, name) in [(3, " TAMA"), (4, "o'neil")] { _ = add_shearer(stand, name, tomorrow) }
    expect carry_over("2027-03-01", tomorrow).status() == 204
    expect gang_on(tomorrow) == "Hine on 2,  TAMA on 3, o'neil on 4"
  })
}

test "a carried name is corrected on one day alone, and an open day can be carried back" {
  with_server(() => {
    sign_off_gang()
    _ = carry_over("2027-03-01", tomorrow)
    expect correct_name(2, "Hine K", tomorrow).status() == 204
    expect gang_on(today) == "Tama on 1, Hine on 2, O’Neil on 5"

    expect carry_over("2027-03-02", "/days/2027-02-28").status() == 204
    expect correct_name(1, "Tama R", tomorrow).status() == 204
    expect gang_on("/days/2027-02-28") == "Tama on 1, Hine K on 2, O’Neil on 5"
  })
}

test "a carry-over needs another real date, then an open day, then someone to carry" {
  with_server(() => {
    sign_off_gang()
    _ = set_rate(1, "ewes", 23_550, "/days/2027-03-09")
    for empty in ["2027-03-09", "2027-03-10"] {
      expect is_refused(carry_over(empty, "/days/2027-03-04"), 404, "no_shearers")
      expect is_refused(carry_over(empty, today), 409, "signed_off")
    }

    for from in ["2027-02-29", "2027-03-01", "", "2027-3-9", "2027-03-09T00:00:00Z"] {
      expect is_refused(carry_over(from, today), 400, "bad_request")
    }

    for body in [`{"from":1}`, `{"from":null}`, `{}`, ""] {
      expect is_refused(manager().post("{today}/carry-over", body), 400, "bad_request")
    }

    expect is_refused(carry_over("2027-03-04", "/days/2027-03-04"), 400, "bad_request")
    expect gang_on("/days/2027-03-04") == ""
  })
}

test "a carried shearer is paid as one person, and only at the rates set for his new day" {
  with_server(() => {
    sign_off_gang()
    _ = carry_over("2027-03-01", tomorrow)
    expect count_out(1, 1, 50, tomorrow).status() == 204
    expect is_refused_naming(sign_off(tomorrow), "rate_missing", "run 1.")
    expect set_rate(1, "ewes", 23_550, tomorrow).status() == 204
    expect sign_off(tomorrow).status() == 204
    expect pay_rows("2027-03-01", "2027-03-02") == [
      "Tama,2027-03-01,1,ewes,235.50,51,120.11,",
      "Tama,2027-03-02,1,ewes,235.50,50,117.75,237.86",
      "Hine,2027-03-01,1,ewes,235.50,48,113.04,113.04",
    ]
  })
}
