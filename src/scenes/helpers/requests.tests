// The clients, the requests that they send, and ways to read the replies. Each route has one
// helper, whose last parameters say on which day and as whom. Tests build a request by hand only
// where these won't do, as for a malformed body.
import json
import server/scenarios { OpenStream, Reply, TestClient, as_user }
import ../../board { Board }
import ./server { manager_token, reader_token }

pub const today = "/days/2027-03-01"
pub const tomorrow = "/days/2027-03-02"

pub fn manager() -> TestClient {
  as_user("mere").with_header("authorization", "Bearer {manager_token}")
}

pub fn reader() -> TestClient {
  as_user("wall").with_header("authorization", "Bearer {reader_token}")
}

pub fn under_key(key: Str, client: TestClient = manager()) -> TestClient {
  client.with_header("idempotency-key", key)
}

pub fn add_shearer(
  stand: Int,
  name: Str,
  day: Str = today,
  client: TestClient = manager(),
) -> Reply {
  client.post("{day}/stands", json.object().put("stand", stand).put("shearer", name).finish())
}

pub fn carry_over(from: Str, day: Str, client: TestClient = manager()) -> Reply {
  client.post("{day}/carry-over", json.object().put("from", from).finish())
}

pub fn correct_name(
  stand: Int,
  name: Str,
  day: Str = today,
  client: TestClient = manager(),
) -> Reply {
  client.put("{day}/stands/{stand}/name", json.object().put("shearer", name).finish())
}

pub fn remove_shearer(stand: Int, day: Str = today, client: TestClient = manager()) -> Reply {
  client.delete("{day}/stands/{stand}")
}

pub fn count_out(
  stand: Int,
  run: Int,
  count: Int,
  day: Str = today,
  client: TestClient = manager(),
) -> Reply {
  client.post("{day}/stands/{stand}/runs/{run}/count", "\{\"count\":{count}}")
}

pub fn recount(
  stand: Int,
  run: Int,
  count: Int,
  replaces: Int? = none,
  day: Str = today,
  client: TestClient = manager(),
) -> Reply {
  naming = replaces.map(disputed => ",\"replaces\":{disputed}") else ""
  client.post("{day}/stands/{stand}/runs/{run}/recount", "\{\"count\":{count}{naming}}")
}

pub fn set_marks(
  stand: Int,
  marks: Int,
  day: Str = today,
  client: TestClient = manager(),
) -> Reply {
  client.put("{day}/stands/{stand}/penalty-marks", "\{\"penalty_marks\":{marks}}")
}

pub fn set_rate(
  run: Int,
  class: Str,
  cents_per_100: Int,
  day: Str = today,
  client: TestClient = manager(),
) -> Reply {
  body = json.object().put("class", class).put("cents_per_100", cents_per_100).finish()
  client.put("{day}/runs/{run}/rate", body)
}

pub fn sign_off(day: Str = today, client: TestClient = manager()) -> Reply {
  client.post("{day}/sign-off", "")
}

pub fn reopen(day: Str = today, client: TestClient = manager()) -> Reply {
  client.delete("{day}/sign-off")
}

pub fn get_board(day: Str = today, client: TestClient = reader()) -> Reply {
  client.get("{day}/board")
}

pub fn get_rates(day: Str = today, client: TestClient = reader()) -> Reply {
  client.get("{day}/rates")
}

pub fn get_day_sheet(day: Str = today, client: TestClient = reader()) -> Reply {
  client.get("{day}/tallies.csv")
}

pub fn get_pay(from: Str, to: Str, client: TestClient = reader()) -> Reply {
  client.get("/pay.csv?from={from}&to={to}")
}

pub fn open_screen(day: Str = today, client: TestClient = reader()) -> OpenStream {
  client.stream("{day}/live")
}

pub fn day_sheet_rows() -> List<Text> {
  get_day_sheet().body.trim_prefix("\u{feff}").lines().map(line => Text(line))
}

// The rows below the pay sheet's headings.
pub fn pay_rows(from: Str, to: Str) -> List<Text> {
  rows = get_pay(from, to).body.trim_prefix("\u{feff}").lines().map(line => Text(line))
  expect rows[0] == "shearer,date,sign-off,class,rate per 100,sheep,pay,total"
  copy rows[1..]
}

pub fn todays_reads() -> List<Text> {
  [get_board().body, get_rates().body, get_pay("2027-03-01", "2027-03-01").body]
}

// What a screen shows next: it waits for an event, and then reads the board.
pub fn next_board(screen: OpenStream) -> Reply {
  expect screen.next(500ms).header("event") == "changed"
  get_board()
}

// A board in short, as in "1 Tama 52, 2 Bruce 50".
pub fn summary(shown: Reply) -> Text {
  json.decode<Board>(shown.body).places
    .map(place => "{place.rank} {place.shearer} {place.tally}")
    .join(", ")
}

// Who is on which stand, in ranking order, as in "Tama on 1, Hine on 2".
pub fn gang_on(day: Str) -> Text {
  json.decode<Board>(get_board(day).body).places
    .map(place => "{place.shearer} on {place.stand}")
    .join(", ")
}

pub fn is_refused(reply: Reply, status: Int, code: Str) -> Bool {
  reply.status() == status and reply.text_at("error") == code
}

pub fn is_refused_naming(reply: Reply, code: Str, named: Str) -> Bool {
  is_refused(reply, 409, code) and reply.text_at("message").contains(named)
}
