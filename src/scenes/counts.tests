// Counting out a run, and recounting it.
import server/scenarios { start }
import ./helpers/requests {
  add_shearer, count_out, day_sheet_rows, get_board, is_refused, manager, next_board, open_screen,
  recount, summary, today, tomorrow, under_key,
}
import ./helpers/sample_days { count_tama_and_hine }
import ./helpers/server { restart_after, with_server }

with scenarios

test "a tally is the sum of the runs, in whatever order they're entered" {
  with_server(() => {
    _ = add_shearer(1, "Tama")
    for (run, count) in [(3, 48), (1, 52), (2, 0)] {
      expect count_out(1, run, count).status() == 204
    }

    expect get_board().int_at("places.0.tally") == 100
    expect get_board().json_at("places.0.runs")
      == `[{"run":1,"count":52},{"run":2,"count":0},{"run":3,"count":48}]`
    expect get_board(tomorrow).body == `{"date":"2027-03-02","places":[]}`
  })
}

test "a count that's negative, repeated or for an empty stand changes nothing" {
  with_server(() => {
    _ = add_shearer(1, "Tama")
    _ = count_out(1, 1, 52)
    before = get_board().body
    for count in [-1, 100_001] { expect count_out(1, 2, count).status() == 400 }
    for run in [0, 51] { expect count_out(1, run, 5).status() == 404 }
    expect is_refused(count_out(1, 1, 53), 409, "already_counted")
    expect is_refused(count_out(2, 1, 53), 404, "empty_stand")
    expect get_board().body == before
  })
}

test "a recount replaces the count, and can itself be recounted" {
  with_server(() => {
    _ = add_shearer(1, "Tama")
    for run in [1, 2] { _ = count_out(1, run, 50) }
    for (count, tally) in [(53, 103), (53, 103), (0, 50), (49, 99)] {
      expect recount(1, 2, count).status() == 204
      expect get_board().int_at("places.0.tally") == tally
    }

    expect recount(1, 2, -1).status() == 400
    expect is_refused(recount(1, 3, 50), 409, "not_counted")
    expect is_refused(recount(2, 1, 50), 404, "empty_stand")
    expect get_board().int_at("places.0.tally") == 99
  })
}

test "a day is still there a year later, and can be corrected" {
  with_server(() => {
    _ = add_shearer(1, "Tama")
    _ = count_out(1, 1, 50)
    scenarios.wait(366 * 24h)
    start([])
    expect summary(get_board()) == "1 Tama 50"
    expect recount(1, 1, 51).status() == 204
    expect summary(get_board()) == "1 Tama 51"
  })
}

test "a recount that comes late, or to the wrong stand, is refused and leaves the right count" {
  with_server(() => {
    count_tama_and_hine()
    first = under_key("first")
    expect recount(1, 1, count: 52, replaces: 50, client: first).status() == 204
    expect summary(get_board()) == "1 Tama 52, 2 Hine 51"

    screen = open_screen()
    _ = next_board(screen)
    late = under_key("late")
    stale = recount(1, 1, count: 51, replaces: 50, client: late)
    expect is_refused(stale, 409, "count_changed")
    expect is_refused(recount(2, 1, count: 53, replaces: 52), 409, "count_changed")
    expect screen.read_for(1m).is_empty()
    expect summary(get_board()) == "1 Tama 52, 2 Hine 51"
    expect day_sheet_rows()[1..] == ["2027-03-01,1,1,Tama,52,0,52", "2027-03-01,2,2,Hine,51,0,51"]

    expect recount(1, 1, count: 53, replaces: 52).status() == 204
    restart_after(:shutdown)
    expect recount(1, 1, count: 52, replaces: 50, client: first).status() == 204
    expect summary(get_board()) == "1 Tama 53, 2 Hine 51"
  })
}

test "only a recount of a counted run can name a count, which has to be a real one" {
  with_server(() => {
    count_tama_and_hine()
    _ = recount(1, 1, 53)
    before = get_board().body
    expect is_refused(recount(1, 2, count: 54, replaces: 53), 409, "not_counted")
    expect is_refused(recount(3, 1, count: 54, replaces: 53), 404, "empty_stand")
    first_count = manager().post("{today}/stands/1/runs/2/count", `{"count":54,"replaces":53}`)
    expect first_count.status() == 400

    for replaces in ["-1", "100001", `"53"`, `""`, "53.5", "true", "[53]", "\{}"] {
      body = "\{\"count\":54,\"replaces\":{replaces}}"
      expect manager().post("{today}/stands/1/runs/1/recount", body).status() == 400
    }

    for replaces in [0, 100_000] {
      expect is_refused(recount(1, 1, 54, replaces), 409, "count_changed")
    }

    expect get_board().body == before
  })
}

test "a recount needn't name a count, and may name the one that it confirms" {
  unnamed = each(`{"count":49}`, `{"count":49,"replaces":null}`)
  with_server(() => {
    count_tama_and_hine()
    _ = recount(1, 1, 53)
    expect manager().post("{today}/stands/1/runs/1/recount", unnamed).status() == 204
    expect summary(get_board()) == "1 Hine 51, 2 Tama 49"

    before = get_board().body
    expect recount(1, 1, count: 49, replaces: 49).status() == 204
    expect get_board().body == before
  })
}

test "a run that has come back to its first count matches that count" {
  with_server(() => {
    count_tama_and_hine()
    for (count, replaces) in [(52, 50), (50, 52), (49, 50)] {
      expect recount(1, 1, count, replaces).status() == 204
    }

    expect summary(get_board()) == "1 Hine 51, 2 Tama 49"
  })
}
