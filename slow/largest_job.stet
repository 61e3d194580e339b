// Enters 31 of the largest days into the built server, and checks every row of their pay sheet.
// It takes a few minutes. README.md says how to run it.
import exec
import io
import tasks
import ../test/largest_day { runs, stands }

fn main() {
  api = largest_day.connect()
  server = largest_day.start()
  dates = List.filled_by(31, i => "2027-03-{(i + 1).zero_pad(2)}")
  _ = tasks.map_index(dates.size, i => {
    largest_day.fill_day(api, dates[i])
    largest_day.sign_off(api, dates[i])
  })

  api.download("/pay.csv?from=2027-03-01&to=2027-03-31", "pay.csv")
  sheet = io.read("pay.csv").into_text() else panic("the pay sheet isn't text")
  rows = sheet.lines()
  if rows.size != 1 + stands * dates.size * runs { panic("the pay sheet has {rows.size} rows") }

  var at = 1
  for stand in 1..=stands {
    for date in dates {
      for run in 1..=runs {
        total = if date == "2027-03-31" and run == runs { "15500000000.00" } else { "" }
        if rows[at] != largest_day.pay_row(date, stand, run, total) { panic("row {at} is wrong") }
        at += 1
      }
    }
  }

  if exec.stop(server, :term, 10s) is not :exited(0) { panic("the server didn't stop cleanly") }
}
