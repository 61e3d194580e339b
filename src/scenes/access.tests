// Who may call, and the tokens that the server needs in order to start.
import server/access_test { Customer }
import server/request_search
import server/scenarios { anonymous, as_user }
import ../main
import ./helpers/requests {
  add_shearer, carry_over, correct_name, count_out, get_board, get_pay, manager, reader, recount,
  remove_shearer, reopen, set_marks, set_rate, sign_off, today, tomorrow,
}
import ./helpers/server { manager_token, reader_token, with_server }

with scenarios

// Everyone shares the one shed, so the library's "customers" are just its two roles.
fn set_up_shed(name: Str) -> Customer {
  stand = get_board().int_at("places.size") + 1
  _ = add_shearer(stand, name)
  _ = count_out(stand, 1, 2)
  _ = recount(stand, 1, 0)
  _ = set_marks(stand, 1)
  _ = correct_name(stand, "{name} junior")
  _ = add_shearer(100, "a mistake")
  _ = remove_shearer(100)
  _ = set_rate(1, "ewes", 23_550)
  _ = sign_off()
  _ = reopen()
  _ = carry_over("2027-03-01", tomorrow)
  Customer { people: [manager(), reader()], refused: [(reader(), "POST PUT DELETE /*")] }
}

test "only a manager adds a shearer" {
  with_server(() => {
    expect add_shearer(1, "Tama", client: anonymous()).status() == 401
    expect add_shearer(1, "Tama", client: reader()).status() == 403
  })
}

test "a reader can change nothing, and a stranger can see nothing" {
  set_time_limit(5m)
  access_test.run(with_server, set_up_shed, [:shared("/*")])
}

test "no sequence of requests breaks a rule or gets a 500" (seed: request_search.Seed) {
  request_search.run(with_server, seed, set_up_shed)
}

test "every read needs a token" {
  with_server(() => {
    guesser = as_user("guesser").with_header("authorization", "Bearer [REDACTED]")
    for client in [anonymous(), guesser] {
      for path in ["board", "live", "tallies.csv", "rates"] {
        expect client.get("{today}/{path}").status() == 401
      }

      expect get_pay("2027-03-01", "2027-03-01", client).status() == 401
    }
  })
}

test "the health check needs no token" {
  with_server(() => {
    health = anonymous().get("/healthz")
    expect health.status() == 200 and health.body == "ok"
  })
}

test "the server won't start if a screen's token is also a manager's" {
  tokens = ["MANAGER_TOKENS=mere:{manager_token}", "READER_TOKENS=wall:{manager_token}"]
  scenarios.run(main.main, autostart: false, settings: tokens, () => {
    expect scenarios.start_command("").wait_for_exit(5s) == 2
  })
}

test "the server won't start without both lists of tokens" {
  only_list = each("MANAGER_TOKENS=mere:{manager_token}", "READER_TOKENS=wall:{reader_token}")
  scenarios.run(main.main, autostart: false, settings: [only_list], () => {
    expect scenarios.start_command("").wait_for_exit(5s) == 2
  })
}
