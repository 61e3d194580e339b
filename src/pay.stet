// What each shearer is owed for some days' shearing.
import time
import ./board { RunCount }
import ./names
import ./tally { CentsPer100, Day, Run, Shearer, Stand }

pub data DatedDay { date: time.Date, day: Day }

// The sheep that one shearer shore in one day, of one class and at one rate.
pub data Line {
  class: Str,
  cents_per_100: CentsPer100,
  runs: List<RunCount>,
  sheep: Int,
  cents: Int,
}

// One shearer's day. `person` is the key of his name, by which he's known from day to day.
pub data Shift {
  date: time.Date,
  sign_off: Int,
  stand: Stand,
  shearer: Str,
  person: Text,
  lines: List<Line>,
  cents: Int,
}

pub data Payslip { shearer: Str, person: Text, shifts: List<Shift>, cents: Int }

// The days have to be in order of date, and to have a rate for every sheep.
pub fn payslips(days: [DatedDay]) -> List<Payslip> {
  claim are_payslips_for(result, shifts_in(days))

  by_person(shifts_in(days))
}

// Everyone who has a shift has one payslip, which has all of his shifts and nobody else's.
spec fn are_payslips_for(slips: [Payslip], shifts: [Shift]) -> Bool {
  (every shift in shifts {
    any slip in slips { slip.person == shift.person }
  })
    and (every i in 0..slips.size {
      every j in i + 1..slips.size { slips[i].person != slips[j].person }
    })
    and (every slip in slips {
      identical(slip.shifts, shifts.filter(shift => shift.person == slip.person))
        and slip.shifts.size > 0
        and slip.shearer == slip.shifts[0].shearer
        and slip.cents == slip.shifts.sum(shift => shift.cents)
    })
}

fn by_person(take shifts: List<Shift>) -> List<Payslip> {
  claim are_payslips_for(result, old shifts)

  shifts.group_by(shift => shift.person).map((person, his) => Payslip {
    shearer: his[0].shearer,
    person,
    shifts: his,
    cents: his.sum(shift => shift.cents),
  })
}

fn shifts_in(days: [DatedDay]) -> List<Shift> {
  // There's a shift for each date and stand with sheep, and no other.
  claim every dated in days {
    every stand, shearer in dated.day.shearers {
      if shearer.tally() > 0 {
        any shift in result { shift.date == dated.date and shift.stand == stand }
      }
    }
  }

  claim every shift in result {
    any dated in days { shift.is_right_for(dated.date, dated.day) }
  }

  // They're in order of date and stand, so none is there twice.
  claim if are_in_order(days) {
    every i in 0..result.size {
      every j in i + 1..result.size { result[i].is_before(result[j]) }
    }
  }

  days.flat_map(dated => shifts_on(dated.date, dated.day))
}

pub spec fn are_in_order(days: [DatedDay]) -> Bool {
  every i in 0..days.size {
    every j in i + 1..days.size { days[i].date < days[j].date }
  }
}

spec fn Shift.is_before(self, other: Shift) -> Bool {
  @date < other.date or (@date == other.date and @stand < other.stand)
}

spec fn total_of(person: Text, slips: [Payslip]) -> Int {
  slips.first_where(slip => slip.person == person)?.cents else 0
}

spec fn earned_by(person: Text, shifts: [Shift]) -> Int {
  shifts.filter(shift => shift.person == person).sum(shift => shift.cents)
}

proof fn total_is_earned(person: Text, slips: [Payslip], shifts: [Shift]) {
  require are_payslips_for(slips, shifts)
  claim total_of(person, slips) == earned_by(person, shifts)
}

pub proof fn splitting_changes_no_total(days: [DatedDay], at: Int, person: Text) {
  require 0 <= at <= days.size
  require payslips(days) returns _, payslips(days[..at]) returns _, payslips(days[at..]) returns _
  claim total_of(person, payslips(days))
    == total_of(person, payslips(days[..at])) + total_of(person, payslips(days[at..]))

  total_is_earned(person, payslips(days), shifts_in(days))
  total_is_earned(person, payslips(days[..at]), shifts_in(days[..at]))
  total_is_earned(person, payslips(days[at..]), shifts_in(days[at..]))
  prove identical(days, days[..at] + days[at..])
  prove identical(shifts_in(days), shifts_in(days[..at]) + shifts_in(days[at..]))
}

// The shifts of those who shore any sheep, in order of stand.
fn shifts_on(date: time.Date, day: Day) -> List<Shift> {
  claim every stand, shearer in day.shearers {
    if shearer.tally() > 0 {
      any shift in result { shift.stand == stand }
    }
  }

  claim every i in 0..result.size {
    every j in i + 1..result.size { result[i].stand < result[j].stand }
  }

  claim every shift in result { shift.is_right_for(date, day) }

  kinds = kinds_on(day)
  stands_with_sheep(day).map(stand => Shift(date, day, stand, kinds))
}

fn stands_with_sheep(day: Day) -> List<Stand> {
  claim every stand, shearer in day.shearers {
    if shearer.tally() > 0 { result.has(stand) }
  }

  claim every i in 0..result.size {
    every j in i + 1..result.size { result[i] < result[j] }
  }

  claim every stand in result {
    day.shearers.get(stand) is some(shearer) and shearer.tally() > 0
  }

  day.shearers.keys().filter(stand => day.shearers[stand].tally() > 0).sorted()
}

spec fn Shift.is_right_for(self, date: time.Date, day: Day) -> Bool {
  @date == date
    and @sign_off == day.sign_offs
    and day.shearers.get(@stand) is some(shearer)
    and @shearer == shearer.name
    and (if names.key(shearer.name) returns key { @person == key })
    and @cents == @lines.sum(line => line.cents)
    and account_for(@lines, shearer, day)
}

fn Shift.new(date: time.Date, day: Day, stand: Stand, kinds: Map<Run, Kind>) -> Shift {
  from day
  proved require are_kinds_on(kinds, day)
  claim result.stand == stand and result.is_right_for(date, day)

  shearer = day.shearers[stand]
  lines = lines_of(shearer, day, kinds)
  Shift {
    date,
    sign_off: day.sign_offs,
    stand,
    shearer: shearer.name,
    person: names.key(shearer.name),
    cents: lines.sum(line => line.cents),
    lines,
  }
}

// Runs of the same kind share a line.
data Kind { class_key: Text, cents_per_100: CentsPer100 }

// A key is slow to make, so each run's is made once and not for every stand.
fn kinds_on(day: Day) -> Map<Run, Kind> {
  claim are_kinds_on(result, day)

  var kinds = Map<Run, Kind>()
  for run, rate in day.rates {
    invariant every done, _ in day.rates { _rest.has(done) or kinds.has(done) }
    invariant every done, kind in kinds { kind.is_of(done, day) }

    kinds[run] = Kind { class_key: names.key(rate.class), cents_per_100: rate.cents_per_100 }
  }

  kinds
}

spec fn are_kinds_on(kinds: Map<Run, Kind>, day: Day) -> Bool {
  (every run, _ in day.rates { kinds.has(run) })
    and every run, kind in kinds { kind.is_of(run, day) }
}

spec fn Kind.is_of(self, run: Run, day: Day) -> Bool {
  day.rates.get(run) is some(rate)
    and rate.cents_per_100 == @cents_per_100
    and names.key(rate.class) == @class_key
}

// Each of his counts but 0 is on just one line, and the lines have nothing else.
spec fn account_for(lines: [Line], shearer: Shearer, day: Day) -> Bool {
  (every run, count in shearer.counts {
    if count > 0 {
      any line in lines { line.runs.has(RunCount { run, count }) }
    }
  })
    and lines.sum(line => line.sheep) == shearer.counts.values().sum()
    and (every i in 0..lines.size {
      every j in i + 1..lines.size { not lines[i].is_same_kind_as(lines[j]) }
    })
    and (every line in lines {
      line.pays_for_its_runs(day) and every each in line.runs { is_shorn_by(each, shearer) }
    })
}

spec fn Line.is_same_kind_as(self, other: Line) -> Bool {
  @cents_per_100 == other.cents_per_100 and names.key(@class) == names.key(other.class)
}

spec fn is_shorn_by(each: RunCount, shearer: Shearer) -> Bool {
  each.count > 0 and shearer.counts.get(each.run) == each.count
}

// The lines are in order of their lowest runs, since `group_by` keeps the order that it's given.
fn lines_of(shearer: Shearer, day: Day, kinds: Map<Run, Kind>) -> List<Line> {
  from day
  proved require are_kinds_on(kinds, day)
  claim account_for(result, shearer, day)

  shorn = runs_with_sheep(shearer)
  groups = shorn.group_by(each => kinds.get(each.run))
  lines = groups.map((_, runs) => Line(runs, day))

  // Each line is one group, so the lines add up as the groups do.
  spec entries = groups.entry_list()
  proof sum_by_groups(shorn, each => kinds.get(each.run), groups, each => each.count)
  prove every i, line in lines { line.runs == entries[i].value }
  prove lines.sum(line => line.sheep) == shorn.sum(each => each.count)

  // A group's runs are all of its kind, and so is its line.
  prove every kind, runs in groups {
    every each in runs { shorn.has(each) and kinds.get(each.run) == kind }
  }

  prove every line in lines { line.pays_for_its_runs(day) }
  prove every i, line in lines {
    entries[i].key is some(kind)
      and kind.cents_per_100 == line.cents_per_100
      and kind.class_key == names.key(line.class)
  }

  prove every each in shorn {
    any line in lines { line.runs.has(each) }
  }

  lines
}

fn runs_with_sheep(shearer: Shearer) -> List<RunCount> {
  claim every run, count in shearer.counts {
    if count > 0 { result.has(RunCount { run, count }) }
  }

  claim every each in result { is_shorn_by(each, shearer) }
  claim result.sum(each => each.count) == shearer.counts.values().sum()

  shearer.counts
    .map((run, count) => RunCount { run, count })
    .filter(each => each.count > 0)
    .sorted_by(each => each.run)
}

spec fn Line.pays_for_its_runs(self, day: Day) -> Bool {
  @sheep == @runs.sum(each => each.count)
    and -50 < 100 * @cents - @sheep * @cents_per_100 <= 50
    and (every each in @runs {
      day.rates.get(each.run) is some(rate)
        and rate.cents_per_100 == @cents_per_100
        and names.key(rate.class) == names.key(@class)
    })
}

// The runs have to be of one kind. The first gives the class's spelling.
fn Line.new(runs: [RunCount], day: Day) -> Line {
  from day
  claim result.runs == runs and result.sheep == runs.sum(each => each.count)
  claim -50 < 100 * result.cents - result.sheep * result.cents_per_100 <= 50
  claim runs.size > 0
    and day.rates.get(runs[0].run) is some(rate)
    and rate.class == result.class
    and rate.cents_per_100 == result.cents_per_100

  rate = day.rates[runs[0].run]
  sheep = runs.sum(each => each.count)
  Line {
    class: rate.class,
    cents_per_100: rate.cents_per_100,
    runs,
    sheep,
    cents: cents_for(sheep, rate.cents_per_100),
  }
}

fn cents_for(sheep: Int, cents_per_100: CentsPer100) -> Int {
  require sheep >= 0

  // It's within half a cent of the exact pay, and a half goes to the shearer.
  claim -50 < 100 * result - sheep * cents_per_100 <= 50

  (sheep * cents_per_100 + 50) / 100
}
