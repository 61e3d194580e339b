import ./names { Name }
import ./tally { Count }

expect cents_for(99, 23_550) == 23_315  // 23,314.5
expect cents_for(61, 21_025) == 12_825  // 12,825.25
expect cents_for(1, 49) == 0 and cents_for(1, 50) == 1 and cents_for(1, 250) == 3
expect cents_for(5_000_000, 1_000_000) == 50_000_000_000

// A day in March 2027. The rates are those of runs 1, 2 and so on, and so are a shearer's counts,
// which are entered last run first.
fn march(
  day_of_month: Int,
  rates: [(Name, CentsPer100)],
  shearers: [(Stand, Name, List<Count>)],
) -> DatedDay {
  var day = Day()
  for i, (class, cents) in rates { day.set_rate(i + 1, class, cents) }
  for (stand, name, counts) in shearers {
    day.add_shearer(stand, name)
    for i, count in reverse counts { day.count_out(stand, i + 1, count) }
  }

  day.sign_off()
  DatedDay { date: time.Date.of(2027, 3, day_of_month) else panic("that's a date"), day }
}

// Each payslip in short, as in "Tama: 50 ewes 11775, 10 rams 4710 = 16485".
fn summaries(days: [DatedDay]) -> List<Text> {
  payslips(days).map(slip => {
    lines = slip.shifts.flat_map(shift => {
      shift.lines.map(line => "{line.sheep} {line.class} {line.cents}")
    })

    "{slip.shearer}: {lines.join(", ")} = {slip.cents}"
  })
}

test "runs of one class and rate share a line, which is rounded once" {
  rates: List<(Name, CentsPer100)> = [("ewes", 50), ("rams", 50), (" EWES", 50), ("ewes", 51)]
  expect summaries([march(1, rates, [(1, "Tama", [1, 1, 1, 1])])])
    == ["Tama: 2 ewes 1, 1 rams 1, 1 ewes 1 = 3"]
}

test "a count of 0 gives no line, no order and no spelling" {
  rates: List<(Name, CentsPer100)> = [("ewes", 100), ("rams", 200), ("Ewes", 100)]
  first = march(1, rates, [(1, "WI", [0, 0, 0, 0]), (2, "Tama", [0, 5, 7]), (3, "Ana", [])])
  second = march(2, rates, [(1, "Wi", [3, 0, 4])])
  expect summaries([first, second]) == ["Tama: 5 rams 10, 7 Ewes 7 = 17", "Wi: 7 ewes 7 = 7"]
}

test "sheep that pay nothing are still on a line" {
  expect summaries([march(1, [("pets", 0)], [(1, "Tama", [2])])]) == ["Tama: 2 pets 0 = 0"]
}

test "a shearer is known by his name and not his stand, and each of his days is rounded apart" {
  first = march(1, [("ewes", 50)], [(10, "O'Neil", [1]), (9, "Tama", [3])])
  second = march(2, [("ewes", 50)], [(9, "Hine", [5]), (1, "o’neil", [1]), (2, "ONeil", [7])])
  expect summaries([first, second]) == [
    "Tama: 3 ewes 2 = 2",
    "O'Neil: 1 ewes 1, 1 ewes 1 = 2",
    "ONeil: 7 ewes 4 = 4",
    "Hine: 5 ewes 3 = 3",
  ]
}

table Worker   | name: Name | person: Int {
  tama         | "Tama"     | 0
  loud_tama    | " TAMA"    | 0
  hine         | "Hine"     | 1
  oneil        | "O'Neil"   | 2
  phoned_oneil | "o’neil"   | 2
}

data DrawnDay { rates: [(Bool, CentsPer100); 3], shearers: List<(Worker, [Count; 3])> }

fn DrawnDay.on(self, day_of_month: Int) -> DatedDay {
  var shearers: List<(Stand, Name, List<Count>)> = [(100, "Idle", [])], seen = Set<Int>()
  for (worker, counts) in @shearers {
    if seen.add(worker.person) { shearers.push((seen.size, worker.name, copy counts[..])) }
  }

  rates: List<(Name, CentsPer100)> =
    @rates.map(((is_ewes, cents)) => (if is_ewes { "ewes" } else { "rams" }, cents))
  march(day_of_month, rates, shearers)
}

fn pay_of(name: Str, days: [DatedDay]) -> Int {
  payslips(days).filter(slip => names.key(slip.shearer) == names.key(name)).sum(slip => slip.cents)
}

test "splitting a range changes nobody's pay" (drawn: [DrawnDay; 4], worker: Worker) {
  days = List.filled_by(4, i => drawn[i].on(i + 1))
  for at in 0..=4 {
    expect pay_of(worker.name, days)
      == pay_of(worker.name, days[..at]) + pay_of(worker.name, days[at..])
  }
}

test "a carry-over changes nobody's payslip" (first: DrawnDay, second: DrawnDay) {
  var days: List<DatedDay> = [first.on(1), second.on(2)]
  before = summaries(days)
  (from, to) = each((0, 1), (1, 0))
  days[to].day.reopen()
  days[to].day.carry_over(days[from].day)
  days[to].day.sign_off()
  expect summaries(days) == before
}
