// Setting and showing what each run pays.
import server/scenarios
import ./helpers/requests {
  get_board, get_day_sheet, get_rates, is_refused, manager, reader, set_rate, summary, today,
  tomorrow,
}
import ./helpers/server { restart_after, with_server }

with scenarios

test "a rate needs no shearer, can be replaced, and is shown in order of run" {
  with_server(() => {
    for (run, class, cents) in [(50, "rams", 1_000_000), (9, "lambs", 20_000), (10, " Ewes", 0)] {
      expect set_rate(run, class, cents).status() == 204
    }

    expect set_rate(9, "hoggets", 21_025).status() == 204
    restart_after(:crash)
    expect get_rates().json_at("rates")
      == `[{"run":9,"class":"hoggets","cents_per_100":21025},`
        + `{"run":10,"class":" Ewes","cents_per_100":0},`
        + `{"run":50,"class":"rams","cents_per_100":1000000}]`
    expect get_rates(tomorrow).json_at("rates") == "[]"
    expect summary(get_board()) == ""
    expect is_refused(get_day_sheet(), 404, "no_shearers")
  })
}

test "a rate needs a real run, a class that could be a name, and a whole number of cents" {
  with_server(() => {
    for run in [0, 51] { expect set_rate(run, "ewes", 23_550).status() == 404 }
    for class in ["", " ", "\u{200b}", "a\nb", "ā".repeat(101)] {
      expect set_rate(1, class, 23_550).status() == 400
    }

    for cents in ["-1", "1000001", "235.5", `"23550"`, "null", "true"] {
      body = "\{\"class\":\"ewes\",\"cents_per_100\":{cents}}"
      expect manager().put("{today}/runs/1/rate", body).status() == 400
    }

    for body in [`{"class":"ewes"}`, `{"cents_per_100":23550}`] {
      expect manager().put("{today}/runs/1/rate", body).status() == 400
    }

    expect set_rate(1, "ewes", 23_550, client: reader()).status() == 403
    expect get_rates().json_at("rates") == "[]"
    expect set_rate(1, "ā".repeat(100), 23_550).status() == 204
  })
}
