// Enters the largest day that the limits allow into the built server, kills it, and checks the
// board, the day's sheet and the pay sheet after a restart. Its gang is carried over too.
import csv
import exec
import json { Json }
import settings
import web

data Place is Json, csv.Csv { stand: Int, tally: Int }
data Board is Json { places: List<Place> }

pub const stands = 100
pub const runs = 50
const largest_count = 100_000
const largest_rate = 1_000_000
const token = "the-managers-long-token"
const day = "2027-03-01"
const next_day = "2027-03-02"

// Starts the server, and waits until it says that it's ready.
pub fn start() -> exec.Child {
  program = settings.program("PROGRAM") else panic("PROGRAM isn't set")
  options = exec.Start {
    output: :pipe,
    env: [
      exec.Variable { name: "MANAGER_TOKENS", value: "mere:{token}" },
      exec.Variable { name: "READER_TOKENS", value: "wall:the-screens-long-token" },
    ],
    overrides: exec.any_environment(),
  }

  :started(server) = exec.start(program, options) else panic("the server didn't start")
  if Exec.stream(server, :output)?.next() is none { panic("the server didn't start") }
  server
}

fn enter(api: web.Client, path: Url, body: Str) { _ = api.post(path, :json(body)) }

pub fn connect() -> web.Client {
  url = settings.url("URL") else panic("URL isn't set")
  web.Client { site: web.site(url), auth: web.bearer_from_secret(token, url) }
}

pub fn longest_name(number: Int) -> Text { "🐑".repeat(97) + number.zero_pad(3) }

// Each run has a class of its own, so each count has a row on the pay sheet.
pub fn fill_day(api: web.Client, date: Str) {
  for stand in 1..=stands {
    shearer = json.object().put("stand", stand).put("shearer", longest_name(stand)).finish()
    enter(api, "/days/{date}/stands", shearer)
    for run in 1..=runs {
      enter(api, "/days/{date}/stands/{stand}/runs/{run}/count", "\{\"count\":{largest_count}}")
    }
  }

  for run in 1..=runs {
    rate = json.object().put("class", longest_name(run)).put("cents_per_100", largest_rate).finish()
    _ = api.request("/days/{date}/runs/{run}/rate", web.Request {
      method: "PUT",
      body: :json(rate),
    })
  }
}

pub fn sign_off(api: web.Client, date: Str) {
  _ = api.request("/days/{date}/sign-off", web.Request { method: "POST" })
}

// A row for one run of a filled day.
pub fn pay_row(date: Str, stand: Int, run: Int, total: Str) -> Text {
  "{longest_name(stand)},{date},1,{longest_name(run)},10000.00,100000,10000000.00,{total}"
}

fn main() {
  api = connect()
  var server = start()
  fill_day(api, day)

  // All are tied, until a recount takes stand 1 from first to last.
  enter(api, "/days/{day}/stands/1/runs/1/recount", "\{\"count\":0,\"replaces\":{largest_count}}")
  var expected =
    List.filled_by(stands - 1, i => Place { stand: i + 2, tally: runs * largest_count })
  expected.push(Place { stand: 1, tally: (runs - 1) * largest_count })

  sign_off(api, day)
  enter(api, "/days/{next_day}/carry-over", json.object().put("from", day).finish())
  _ = exec.stop(server, :kill, 0s)
  server = start()
  if api.get_json<Board>("/days/{day}/board").places != expected { panic("the board is wrong") }

  carried = api.get_json<Board>("/days/{next_day}/board").places
  if carried != List.filled_by(stands, i => Place { stand: i + 1, tally: 0 }) {
    panic("the gang wasn't carried over")
  }

  sheet = api.get("/days/{day}/tallies.csv").body.utf8() else panic("the sheet isn't text")
  if csv.decode<Place>(sheet, ',') != expected { panic("the sheet is wrong") }

  var pay_rows = List<Text>()
  for stand in 1..=stands {
    (first_run, total) = if stand == 1 { (2, "490000000.00") } else { (1, "500000000.00") }
    for run in first_run..=runs {
      pay_rows.push(pay_row(day, stand, run, if run == runs { total } else { "" }))
    }
  }

  pay = api.get("/pay.csv?from={day}&to={day}").body.utf8() else panic("the pay sheet isn't text")
  if pay.lines()[1..].map(line => Text(line)) != pay_rows { panic("the pay sheet is wrong") }
  if exec.stop(server, :term, 10s) is not :exited(0) { panic("the server didn't stop cleanly") }
}
