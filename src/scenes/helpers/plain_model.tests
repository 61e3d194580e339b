// What the server should answer. Keep this apart from the server's code, however alike they look,
// or one slip could change both.
import json
import ./drawn_entries { Action, Entry, Price, ShedDay, Spelling }

// A plain model, from the words of SPEC.md and NOTES.md: it keeps every entry that was accepted,
// and looks back for the latest.
pub data Model { accepted: List<Entry> = [] }

// A carry-over stands for adding each of the other day's shearers by hand, where that's allowed.
pub fn Model.accept(edit self, entry: Entry) {
  :carried_over(from) = entry.action else return @accepted.push(entry)
  for stand in 1..=3 {
    name = @name(from, stand) else continue
    by_hand = Entry { day: entry.day, stand, action: :added(name) }
    if @refusal(by_hand) is none { @accepted.push(by_hand) }
  }
}

// What was entered for the shearer who is on this stand now, latest first.
fn Model.history(self, day: ShedDay, stand: Int) -> List<Action> {
  actions = @accepted
    .filter(each => each.day == day and each.stand == stand)
    .map(each => each.action)
    .reversed()
  copy actions[..actions.find(:taken_off) else actions.size]
}

fn Model.name(self, day: ShedDay, stand: Int) -> Spelling? {
  for action in @history(day, stand) {
    if action is :added(name) | :renamed(name) { return name }
  }

  none
}

fn Model.count(self, day: ShedDay, stand: Int, run: Int) -> Int? {
  for action in @history(day, stand) {
    if action is :counted(of, count) | :recounted(of, count, _) and of == run { return count }
  }

  none
}

fn Model.marks(self, day: ShedDay, stand: Int) -> Int {
  for action in @history(day, stand) {
    if action is :marked(marks) { return marks }
  }

  0
}

fn Model.tally(self, day: ShedDay, stand: Int) -> Int {
  [1, 2, 3].sum(run => @count(day, stand, run) else 0)
}

fn Model.rate(self, day: ShedDay, run: Int) -> (Spelling, Price)? {
  for entry in reverse @accepted {
    if entry.day == day and entry.action is :rated(of, class, price) and of == run {
      return (class, price)
    }
  }

  none
}

pub fn Model.sign_offs(self, day: ShedDay) -> Int {
  @accepted.count(entry => entry.day == day and entry.action is :signed_off)
}

pub fn Model.is_signed_off(self, day: ShedDay) -> Bool {
  @accepted.last_where(entry => entry.day == day)?.action is some(:signed_off)
}

pub fn Model.has_shearers(self, day: ShedDay) -> Bool {
  [1, 2, 3].any(stand => @name(day, stand) is not none)
}

fn Model.shore(self, day: ShedDay, stand: Int, run: Int) -> Int { @count(day, stand, run) else 0 }

// The status and the error code with which an entry should be refused.
pub fn Model.refusal(self, entry: Entry) -> (Int, Text)? {
  Entry { day, stand, action } = entry
  is_taken = @name(day, stand) is not none
  if action == :carried_over(day) { return (400, "bad_request") }
  if action is not :reopened and @is_signed_off(day) { return (409, "signed_off") }
  if action is :added(_) and is_taken { return (409, "stand_taken") }
  needs_shearer =
    action is not :added(_) | :rated(_, _, _) | :signed_off | :reopened | :carried_over(_)
  if needs_shearer and not is_taken { return (404, "empty_stand") }

  match action {
    :added(name) | :renamed(name) => {
      if [1, 2, 3].any(other => other != stand and @name(day, other)?.person == name.person) {
        return (409, "name_taken")
      }
    }
    :taken_off => if @tally(day, stand) > 0 { return (409, "has_sheep") }
    :counted(run, _) => if @count(day, stand, run) is not none { return (409, "already_counted") }
    :recounted(run, _, replaces) => {
      latest = @count(day, stand, run) else return (409, "not_counted")
      if replaces is some(named) and named != latest { return (409, "count_changed") }
    }
    :marked(_) | :rated(_, _, _) => {}
    :signed_off => {
      if not @has_shearers(day) and @sign_offs(day) == 0 { return (404, "no_shearers") }
      for run in 1..=3 {
        has_sheep = [1, 2, 3].any(each => @shore(day, each, run) > 0)
        if has_sheep and @rate(day, run) is none { return (409, "rate_missing") }
      }
    }
    :reopened => if not @is_signed_off(day) { return (409, "not_signed_off") }
    :carried_over(from) => if not @has_shearers(from) { return (404, "no_shearers") }
  }

  none
}

// The board's JSON, in types that share nothing with the server's.
pub data ModelRun { run: Int, count: Int }

pub data ModelPlace {
  rank: Int,
  stand: Int,
  shearer: Text,
  tally: Int,
  penalty_marks: Int,
  runs: List<ModelRun>,
}

pub data ModelBoard is json.Json { date: Text, places: List<ModelPlace> }

pub fn Model.board(self, day: ShedDay) -> ModelBoard {
  unranked = [1, 2, 3].filter_map(stand => ModelPlace {
    rank: 0,
    stand,
    shearer: (try @name(day, stand)).text,
    tally: @tally(day, stand),
    penalty_marks: @marks(day, stand),
    runs: [1, 2, 3].filter_map(run => ModelRun { run, count: try @count(day, stand, run) }),
  })

  places = unranked
    .map(place => ModelPlace { ..place, rank: 1 + unranked.count(other => beats(other, place)) })
    .sorted_by(place => place.rank)
  ModelBoard { date: day.date, places }
}

fn beats(a: ModelPlace, b: ModelPlace) -> Bool {
  if a.tally != b.tally { return a.tally > b.tally }
  if a.penalty_marks != b.penalty_marks { return a.penalty_marks < b.penalty_marks }
  a.stand < b.stand
}

pub fn Model.sheet(self, day: ShedDay) -> List<List<Text>> {
  runs = [1, 2, 3].filter(run => [1, 2, 3].any(stand => @count(day, stand, run) is not none))
  var rows: List<List<Text>> = [["date", "rank", "stand", "shearer", "tally", "penalty marks"]]
  for run in runs { rows[0].push("run {run}") }

  for place in @board(day).places {
    var row: List<Text> = [
      day.date,
      "{place.rank}",
      "{place.stand}",
      place.shearer,
      "{place.tally}",
      "{place.penalty_marks}",
    ]
    for run in runs {
      row.push(@count(day, place.stand, run).map(count => "{count}") else "")
    }

    rows.push(row)
  }

  rows
}

pub data ModelRate { run: Int, class: Text, cents_per_100: Int }

pub data ModelRates is json.Json { signed_off: Bool, sign_offs: Int, rates: List<ModelRate> }

pub fn Model.rates(self, day: ShedDay) -> ModelRates {
  rates = [1, 2, 3].filter_map(run => {
    (class, price) = try @rate(day, run)
    ModelRate { run, class: class.text, cents_per_100: price.cents_per_100 }
  })

  ModelRates { signed_off: @is_signed_off(day), sign_offs: @sign_offs(day), rates }
}

// One sheep, with all that the pay sheet says of it.
data Sheep { day: ShedDay, shearer: Spelling, class: Spelling, price: Price }

// Every sheep, by date, then stand, then run.
fn Model.flock(self, days: [ShedDay]) -> List<Sheep> {
  var flock = List<Sheep>()
  for day in days {
    for stand in 1..=3 {
      for run in 1..=3 {
        for _ in 0..@shore(day, stand, run) {
          shearer = @name(day, stand) else panic("a stand with sheep has a shearer")
          (class, price) = @rate(day, run) else panic("a signed-off sheep has a rate")
          flock.push(Sheep { day, shearer, class, price })
        }
      }
    }
  }

  flock
}

fn Sheep.shares_row_with(self, other: Sheep) -> Bool {
  @day == other.day and @class.person == other.class.person and @price == other.price
}

fn money(cents: Int) -> Text { "{cents / 100}.{(cents % 100).zero_pad(2)}" }

// It takes sheep out of the flock, a shearer at a time and then a row at a time.
pub fn Model.pay_rows(self, days: [ShedDay]) -> List<List<Text>> {
  var flock = @flock(days), rows = List<List<Text>>()
  while flock.first()?.shearer is some(shearer) {
    var his = flock.filter(each => each.shearer.person == shearer.person), total = 0
    flock.retain(each => each.shearer.person != shearer.person)
    while his.first() is some(first) {
      sheep = his.count(each => each.shares_row_with(first))
      his.retain(each => not each.shares_row_with(first))
      exact = sheep * first.price.cents_per_100
      pay = exact / 100 + (if exact % 100 >= 50 { 1 } else { 0 })
      total += pay
      rows.push([
        shearer.text,
        first.day.date,
        "{@sign_offs(first.day)}",
        first.class.text,
        money(first.price.cents_per_100),
        "{sheep}",
        money(pay),
        if his.is_empty() { money(total) } else { "" },
      ])
    }
  }

  rows
}
