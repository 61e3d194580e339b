// The day's sheet: one day's tallies as CSV.
import csv
import time
import server/http { Request, Response, SignedIn }
import server/sheets
import server/verbs { Verbs }
import ./board { Board, Place }
import ./cells
import ./refusals { Refusal }
import ./state { database }
import ./tally { Run }

const headings: List<Text> = ["date", "rank", "stand", "shearer", "tally", "penalty marks"]
const shearer_column = cells.column_of("shearer", headings)

pub fn add_routes(edit router: http.Router<Text>) {
  router.read("GET /days/:date/tallies.csv", download)
}

fn download(_: SignedIn<Text>, request: Request, date: time.Date) -> Response {
  database.read(request, state => {
    // The sheet is made from the board of the day that's saved under that date.
    claim before sheet_of(given) { given == Board(date, state.day(date)) }
    claim if succeeds { sheet_of called }

    shown = Board(date, state.day(date))

    // An empty sheet would make a mistyped date look like a day with nothing to pay.
    if shown.places.is_empty() { fail Refusal.no_shearers.error() }

    sheets.download("tallies-{date}.csv", sheet_of(shown))
  })
}

fn sheet_of(shown: Board) -> csv.Writer {
  // The sheet is given just those rows, in order.
  claim csv.Writer.write_row_with_nulls.calls.size == shown.places.size + 1
  claim before csv.Writer.write_row_with_nulls(_, given, _, _) {
    rows_of(shown).get(csv.Writer.write_row_with_nulls.calls.size) is some(row) and given == row
  }

  var sheet = csv.Writer.for_people(',')
  cells.write_rows(edit sheet, rows_of(shown), [shearer_column])
  sheet
}

// The runs come last, so that the other columns are in the same place every day.
fn rows_of(shown: Board) -> List<List<Text>> {
  // The headings are followed by one row for each place, in the board's order.
  claim result.size == shown.places.size + 1
  claim are_headings(result[0], counted_runs(shown))
  claim every i, place in shown.places {
    is_row_for(result[i + 1], shown.date, place, counted_runs(shown))
  }

  runs = counted_runs(shown)
  first: List<List<Text>> = [headings + runs.map(run => "run {run}")]
  first + shown.places.map(place => row_of(shown.date, place, runs))
}

spec fn are_headings(row: [Text], runs: [Run]) -> Bool {
  row.size == 6 + runs.size
    and row[0] == "date"
    and row[1] == "rank"
    and row[2] == "stand"
    and row[3] == "shearer"
    and row[4] == "tally"
    and row[5] == "penalty marks"
    and (every i, run in runs { row[6 + i] == "run {run}" })
}

spec fn is_row_for(row: [Text], date: time.Date, place: Place, runs: [Run]) -> Bool {
  row.size == 6 + runs.size
    and row[0] == "{date}"
    and row[1] == "{place.rank}"
    and row[2] == "{place.stand}"
    and row[3] == place.shearer
    and row[4] == "{place.tally}"
    and row[5] == "{place.penalty_marks}"
    and (every i, run in runs { is_cell_for(row[6 + i], place, run) })
}

// A run's cell has his count for that run, and is blank only if he has none.
spec fn is_cell_for(cell: Str, place: Place, run: Run) -> Bool {
  (any each in place.runs { each.run == run and cell == "{each.count}" })
    or (cell == "" and every each in place.runs { each.run != run })
}

// The runs that get a column.
fn counted_runs(shown: Board) -> List<Run> {
  // No count is left off the sheet or shown twice, and no column is empty.
  claim every place in shown.places {
    every each in place.runs { result.has(each.run) }
  }

  claim every i in 0..result.size {
    every j in i + 1..result.size { result[i] < result[j] }
  }

  claim every run in result {
    any place in shown.places {
      any each in place.runs { each.run == run }
    }
  }

  Set.of(shown.places.flat_map(place => place.runs.map(each => each.run))).keys().sorted()
}

fn row_of(date: time.Date, place: Place, runs: [Run]) -> List<Text> {
  claim is_row_for(result, date, place, runs)

  totals: List<Text> = [
    "{date}",
    "{place.rank}",
    "{place.stand}",
    place.shearer,
    "{place.tally}",
    "{place.penalty_marks}",
  ]
  totals + runs.map(run => cell_of(place, run))
}

fn cell_of(place: Place, run: Run) -> Text {
  claim is_cell_for(result, place, run)

  found = place.runs.first_where(each => each.run == run) else return ""
  "{found.count}"
}
