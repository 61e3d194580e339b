// Enters the largest day that the limits allow into the built server, kills it, and checks the
// board and the contractor's sheet after a restart.
import csv
import exec
import json { Json }
import settings
import web

data Place is Json, csv.Csv { stand: Int, tally: Int }
data Board is Json { places: List<Place> }

const stands = 100
const runs = 50
const largest_count = 100_000
const token = "the-managers-long-token"
const day = "2027-03-01"

// Starts the server, and waits until it says that it's ready.
fn start() -> exec.Child {
  program = settings.program("PROGRAM") else panic("PROGRAM isn't set")
  options = exec.Start {
    output: :pipe,
    env: [
      exec.Variable { name: "MANAGER_TOKENS", value: "mere:{token}" },
      exec.Variable { name: "READER_TOKENS", value: "wall:the-screens-long-token" },
    ],
    overrides: exec.any_environment(),
  }

  :started(server) = exec.start(program, options) else panic("the server didn't start")
  if Exec.stream(server, :output)?.next() is none { panic("the server didn't start") }
  server
}

fn enter(api: web.Client, path: Url, body: Str) { _ = api.post(path, :json(body)) }

fn main() {
  url = settings.url("URL") else panic("URL isn't set")
  api = web.Client { site: web.site(url), auth: web.bearer_from_secret(token, url) }
  var server = start()

  for stand in 1..=stands {
    name = "🐑".repeat(97) + stand.zero_pad(3)
    enter(
      api,
      "/days/{day}/stands",
      json.object().put("stand", stand).put("shearer", name).finish(),
    )
    for run in 1..=runs {
      enter(api, "/days/{day}/stands/{stand}/runs/{run}/count", "\{\"count\":{largest_count}}")
    }
  }

  // All are tied, until a recount takes stand 1 from first to last.
  enter(api, "/days/{day}/stands/1/runs/1/recount", "\{\"count\":0,\"replaces\":{largest_count}}")
  var expected =
    List.filled_by(stands - 1, i => Place { stand: i + 2, tally: runs * largest_count })
  expected.push(Place { stand: 1, tally: (runs - 1) * largest_count })

  _ = exec.stop(server, :kill, 0s)
  server = start()
  if api.get_json<Board>("/days/{day}/board").places != expected { panic("the board is wrong") }

  sheet = api.get("/days/{day}/tallies.csv").body.utf8() else panic("the sheet isn't text")
  if csv.decode<Place>(sheet, ',') != expected { panic("the sheet is wrong") }
  if exec.stop(server, :term, 10s) is not :exited(0) { panic("the server didn't stop cleanly") }
}
