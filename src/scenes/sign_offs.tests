// Signing a day off, and what it refuses afterwards.
import server/scenarios
import ./helpers/requests {
  add_shearer, correct_name, count_out, day_sheet_rows, get_board, get_rates, is_refused,
  is_refused_naming, next_board, open_screen, reader, recount, remove_shearer, set_marks, set_rate,
  sign_off, under_key,
}
import ./helpers/sample_days { count_first_day, rate_first_day }
import ./helpers/server { restart_after, with_server }

with scenarios

test "a day can't be signed off until it has a shearer, and a rate for each run with sheep" {
  with_server(() => {
    expect get_rates().body == `{"signed_off":false,"sign_offs":0,"rates":[]}`
    expect is_refused(sign_off(), 404, "no_shearers")
    expect set_rate(1, "ewes", 23_550).status() == 204
    expect is_refused(sign_off(), 404, "no_shearers")

    count_first_day()
    expect is_refused_naming(sign_off(), "rate_missing", "run 2.")
    expect set_rate(2, "Ewes", 23_550).status() == 204
    expect is_refused_naming(sign_off(), "rate_missing", "run 3.")
    for cents in [20_000, 21_025] { expect set_rate(3, "lambs", cents).status() == 204 }

    expect sign_off(client: reader()).status() == 403
    expect get_rates().body
      == `{"signed_off":false,"sign_offs":0,"rates":[`
        + `{"run":1,"class":"ewes","cents_per_100":23550},`
        + `{"run":2,"class":"Ewes","cents_per_100":23550},`
        + `{"run":3,"class":"lambs","cents_per_100":21025}]}`
    expect sign_off().status() == 204  // Run 4 has a count, but no sheep.
  })
}

test "the run that's named is the lowest with no rate, on whichever stand and whenever counted" {
  with_server(() => {
    for (stand, name) in [(1, "Tama"), (2, "Hine")] { _ = add_shearer(stand, name) }
    for (stand, run) in [(1, 50), (2, 10), (2, 9)] { _ = count_out(stand, run, 1) }
    for run in [9, 10, 50] {
      expect is_refused_naming(sign_off(), "rate_missing", "run {run}.")
      _ = set_rate(run, "ewes", 0)
    }

    expect sign_off().status() == 204
  })
}

test "a signed-off day refuses every entry ahead of other refusals, but not a saved one's retry" {
  with_server(() => {
    count_first_day()
    rate_first_day()
    retrying = under_key("recount")
    expect recount(1, 1, 51, client: retrying).status() == 204
    screen = open_screen()
    before = next_board(screen).body
    tallies = day_sheet_rows()

    expect sign_off().status() == 204
    expect next_board(screen).body == before
    rates = get_rates().body
    expect rates.starts_with(`{"signed_off":true,"sign_offs":1,`)

    for stand in [1, 9] {
      replies = [
        add_shearer(stand, "Wi"),
        add_shearer(stand, "Hine"),
        correct_name(stand, "Tama R"),
        remove_shearer(stand),
        count_out(stand, 1, 50),
        count_out(stand, 4, 50),
        recount(stand, 1, 50),
        recount(stand, 1, count: 50, replaces: 49),
        set_marks(stand, 0),
        set_rate(1, "ewes", 23_550),
        sign_off(),
      ]
      for reply in replies { expect is_refused(reply, 409, "signed_off") }
    }

    expect count_out(1, 4, -1).status() == 400
    expect recount(1, 1, 51, client: retrying).status() == 204
    expect screen.read_for(1m).is_empty()

    restart_after(:power_cut)
    expect is_refused(count_out(1, 4, 50), 409, "signed_off")
    expect get_board().body == before and get_rates().body == rates
    expect day_sheet_rows() == tallies
  })
}
