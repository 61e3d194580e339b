// The route that shows what each of a day's runs pays, and whether the day is signed off.
import json { Json }
import time
import server/http { Request, SignedIn }
import server/verbs { Verbs }
import ./state { database }
import ./tally { CentsPer100, Day, Name, Run }

pub fn add_routes(edit router: http.Router<Text>) {
  router.read("GET /days/:date/rates", show_rates)
}

data RunRate is Json { run: Run, class: Name, cents_per_100: CentsPer100 }
data DayRates is Json { signed_off: Bool, sign_offs: Int, rates: List<RunRate> }

fn show_rates(_: SignedIn<Text>, request: Request, date: time.Date) -> DayRates {
  database.read(request, state => DayRates(state.day(date)))
}

fn DayRates.new(day: Day) -> DayRates {
  rates = day.rates
    .map((run, rate) => RunRate { run, class: rate.class, cents_per_100: rate.cents_per_100 })
    .sorted_by(each => each.run)
  DayRates { signed_off: day.is_signed_off, sign_offs: day.sign_offs, rates }
}
