// The route that shows what each of a day's runs pays, and whether the day is signed off.
import json { Json }
import time
import server/http { Request, SignedIn }
import server/verbs { Verbs }
import ./names { Name }
import ./state { database }
import ./tally { CentsPer100, Day, Run }

pub fn add_routes(edit router: http.Router<Text>) {
  router.read("GET /days/:date/rates", show_rates)
}

data RunRate is Json { run: Run, class: Name, cents_per_100: CentsPer100 }
data DayRates is Json { signed_off: Bool, sign_offs: Int, rates: List<RunRate> }

fn show_rates(_: SignedIn<Text>, request: Request, date: time.Date) -> DayRates {
  database.read(request, state => DayRates(state.day(date)))
}

fn DayRates.new(day: Day) -> DayRates {
  claim result.signed_off == day.is_signed_off and result.sign_offs == day.sign_offs
  claim every each in result.rates {
    day.rates.get(each.run) is some(rate)
      and rate.class == each.class
      and rate.cents_per_100 == each.cents_per_100
  }

  claim every run, _ in day.rates {
    any each in result.rates { each.run == run }
  }

  claim every i in 0..result.rates.size {
    every j in i + 1..result.rates.size { result.rates[i].run < result.rates[j].run }
  }

  rates = day.rates
    .map((run, rate) => RunRate { run, class: rate.class, cents_per_100: rate.cents_per_100 })
    .sorted_by(each => each.run)
  DayRates { signed_off: day.is_signed_off, sign_offs: day.sign_offs, rates }
}
