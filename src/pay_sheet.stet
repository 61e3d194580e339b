// The pay sheet: what each shearer is owed for a range of signed-off days, as CSV.
import csv
import time
import server/http { Request, Response, SignedIn }
import server/sheets
import server/verbs { Verbs }
import ./cells
import ./pay { DatedDay, Line, Payslip, Shift }
import ./refusals { Refusal }
import ./state { State, database }

const max_dates = 31

const headings: List<Text> = [
  "shearer", "date", "sign-off", "class", "rate per 100", "sheep", "pay", "total",
]

const shearer_column = cells.column_of("shearer", headings)
const class_column = cells.column_of("class", headings)
const total_column = cells.column_of("total", headings)

pub fn add_routes(edit router: http.Router<Text>) {
  // The largest sheet that the limits allow is over 130 MB, and making it takes a few times that.
  router.with(http.Options { memory: 1 << 30 }, group => group.read("GET /pay.csv", download))
}

data Range is http.Query { from: time.Date, to: time.Date }

fn download(_: SignedIn<Text>, request: Request, range: Range) -> Response {
  if not 0 <= time.days_between(range.from, range.to) < max_dates {
    fail Refusal.bad_range(max_dates).error()
  }

  // All the days are read at one moment, so none can be reopened between its check and its rows.
  database.read(request, state => {
    claim before sheet_of(slips) { identical(slips, pay.payslips(days_to_pay(state, range))) }
    claim if succeeds { sheet_of called }

    days = days_to_pay(state, range)
    sheets.download("pay-{range.from}-to-{range.to}.csv", sheet_of(pay.payslips(days)))
  })
}

fn days_to_pay(state: State, range: Range) -> List<DatedDay> {
  // It gives each day in the range that has shearers or was ever signed off, once, and only if
  // they're all signed off now.
  claim succeeds
    == ((any date: time.Date { is_to_be_paid(state, range, date) }) and every date: time.Date {
      if is_to_be_paid(state, range, date) { state.day(date).is_signed_off }
    })

  claim if succeeds {
    pay.are_in_order(result)
      and (every dated in result {
        is_to_be_paid(state, range, dated.date) and identical(dated.day, state.day(dated.date))
      })
      and every date: time.Date {
        if is_to_be_paid(state, range, date) {
          any dated in result { dated.date == date }
        }
      }
  }

  // A day that may already have been paid is never left out, and never paid on while it's open.
  claim if succeeds {
    every date: time.Date {
      if range.from <= date <= range.to and state.day(date).sign_offs > 0 {
        state.day(date).is_signed_off and any dated in result { dated.date == date }
      }
    }
  }

  days = range.from.through(range.to)
    .map(date => DatedDay { date, day: state.day(date) })
    .filter(dated => dated.day.counts_for_pay())
  if days.is_empty() { fail Refusal.no_shearers_in_range.error() }
  if days.first_where(dated => not dated.day.is_signed_off) is some(open) {
    fail Refusal.open_day_in_range(open.date).error()
  }

  days
}

spec fn is_to_be_paid(state: State, range: Range, date: time.Date) -> Bool {
  range.from <= date <= range.to
    and (not state.day(date).shearers.is_empty() or state.day(date).sign_offs > 0)
}

fn sheet_of(slips: [Payslip]) -> csv.Writer {
  var sheet = csv.Writer.for_people(',')
  sheet.write_row(headings)
  for slip in slips {
    cells.write_rows(edit sheet, rows_of(slip), [shearer_column, class_column])
  }

  sheet
}

fn rows_of(slip: Payslip) -> List<List<Text>> {
  var rows = slip.shifts.flat_map(shift => shift.lines.map(line => row_of(slip, shift, line)))
  rows[rows.size - 1][total_column] = dollars(slip.cents)
  rows
}

fn row_of(slip: Payslip, shift: Shift, line: Line) -> List<Text> {
  [
    slip.shearer,
    "{shift.date}",
    "{shift.sign_off}",
    line.class,
    dollars(line.cents_per_100),
    "{line.sheep}",
    dollars(line.cents),
    "",
  ]
}

type Dollars = Decimal(2)

fn dollars(cents: Int) -> Text { "{Dollars.units(cents)}" }
