// What each shearer is owed for some days' shearing.
import time
import ./board { RunCount }
import ./names
import ./tally { CentsPer100, Day, Run, Shearer, Stand }

pub data DatedDay { date: time.Date, day: Day }

// The sheep that one shearer shore in one day, of one class and at one rate.
pub data Line { class: Str, cents_per_100: CentsPer100, sheep: Int, cents: Int }

// One shearer's day. `person` is the key of his name, by which he's known from day to day.
pub data Shift { date: time.Date, sign_off: Int, shearer: Str, person: Text, lines: List<Line> }

pub data Payslip { shearer: Str, shifts: List<Shift>, cents: Int }

// The days have to be in order of date, and to have a rate for every sheep.
pub fn payslips(days: [DatedDay]) -> List<Payslip> {
  days
    .flat_map(dated => shifts_on(dated.date, dated.day))
    .group_by(shift => shift.person)
    .map((_, shifts) => Payslip {
      shearer: shifts[0].shearer,
      shifts,
      cents: shifts.sum(shift => shift.lines.sum(line => line.cents)),
    })
}

// Runs of the same kind share a line.
data Kind { class_key: Text, cents_per_100: CentsPer100 }

// The shifts of those who shore any sheep, in order of stand.
fn shifts_on(date: time.Date, day: Day) -> List<Shift> {
  // A key is slow to make, so each run's is made once and not for every stand.
  var kinds = Map<Run, Kind>()
  for run, rate in day.rates {
    kinds[run] = Kind { class_key: names.key(rate.class), cents_per_100: rate.cents_per_100 }
  }

  day.shearers.keys().filter(stand => day.shearers[stand].tally() > 0).sorted().map(stand => Shift {
    date,
    sign_off: day.sign_offs,
    shearer: day.shearers[stand].name,
    person: names.key(day.shearers[stand].name),
    lines: lines_of(day.shearers[stand], day, kinds),
  })
}

fn lines_of(shearer: Shearer, day: Day, kinds: Map<Run, Kind>) -> List<Line> {
  from day

  shearer.counts
    .map((run, count) => RunCount { run, count })
    .filter(each => each.count > 0)
    .sorted_by(each => each.run)
    .group_by(each => kinds[each.run])
    .map((kind, runs) => {
      sheep = runs.sum(each => each.count)
      Line {
        class: day.rates[runs[0].run].class,
        cents_per_100: kind.cents_per_100,
        sheep,
        cents: cents_for(sheep, kind.cents_per_100),
      }
    })
}

fn cents_for(sheep: Int, cents_per_100: CentsPer100) -> Int {
  require sheep >= 0

  // It's within half a cent of the exact pay, and a half goes to the shearer.
  claim -50 < 100 * result - sheep * cents_per_100 <= 50

  (sheep * cents_per_100 + 50) / 100
}
