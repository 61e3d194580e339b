// The day's tallies as CSV, from which the contractor works out pay.
import csv
import error
import time
import server/http { Request, Response, SignedIn }
import server/sheets
import server/verbs { Verbs }
import ./board { Board }
import ./state { database }

pub fn add_routes(edit router: http.Router<Text>) {
  router.read("GET /days/:date/tallies.csv", download)
}

fn download(_: SignedIn<Text>, request: Request, date: time.Date) -> Response {
  database.read(request, state => {
    shown = Board(date, state.day(date))

    // An empty sheet would make a mistyped date look like a day with nothing to pay.
    if shown.places.is_empty() {
      fail error.new(404, "That day has no shearers.", code: "no_shearers")
    }

    sheets.download("tallies-{date}.csv", sheet_of(shown))
  })
}

// The runs come last, so that the other columns are in the same place every day.
fn sheet_of(shown: Board) -> csv.Writer {
  runs = Set.of(shown.places.flat_map(place => place.runs.map(each => each.run))).keys().sorted()
  var sheet = csv.Writer.for_people(',', [:general, :general, :general, :words])
  headings: List<Text> = ["date", "rank", "stand", "shearer", "tally", "penalty marks"]
  sheet.write_row(headings + runs.map(run => "run {run}"))

  for place in shown.places {
    totals: List<Text> = [
      "{shown.date}",
      "{place.rank}",
      "{place.stand}",
      place.shearer,
      "{place.tally}",
      "{place.penalty_marks}",
    ]
    counts = runs.map(run => {
      if place.runs.first_where(each => each.run == run) is some(found) {
        "{found.count}"
      } else {
        ""
      }
    })

    sheet.write_row(totals + counts)
  }

  sheet
}
