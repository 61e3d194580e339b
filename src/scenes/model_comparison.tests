// The server and the plain model take the same entries, and have to show the same after each.
import csv
import json
import random
import server/scenarios { OpenStream }
import ./helpers/drawn_entries {
  Action, Entry, Few, ShedDay, Spelling, Step, drawn_rate, drawn_step,
}
import ./helpers/plain_model { Model, ModelBoard, ModelRates }
import ./helpers/requests {
  get_board, get_day_sheet, get_pay, get_rates, is_refused, is_refused_naming, open_screen,
}
import ./helpers/server { restart_after, with_server }

with scenarios

fn expect_pay_matches(model: Model, days: [ShedDay]) {
  sheet = get_pay(days[0].date, days[days.size - 1].date)
  to_pay = days.filter(day => model.has_shearers(day) or model.sign_offs(day) > 0)
  if to_pay.is_empty() {
    expect is_refused(sheet, 404, "no_shearers")
  } else if to_pay.first_where(day => not model.is_signed_off(day)) is some(open) {
    expect is_refused_naming(sheet, "not_signed_off", open.date)
  } else {
    expect csv.rows(sheet.body, ',')[1..] == model.pay_rows(days)
  }
}

pub fn expect_days_match(model: Model) {
  expect_pay_matches(model, ShedDay.all)
  for day in ShedDay.all {
    expect_pay_matches(model, [day])
    rates = get_rates("/days/{day.date}")
    expect json.decode_strict<ModelRates>(rates.body) == model.rates(day)

    expected = model.board(day)
    expect json.decode_strict<ModelBoard>(get_board("/days/{day.date}").body) == expected

    sheet = get_day_sheet("/days/{day.date}")
    if expected.places.is_empty() {
      expect is_refused(sheet, 404, "no_shearers")
    } else {
      expect csv.rows(sheet.body, ',') == model.sheet(day)
    }
  }
}

// One screen for each day, which has had its first event.
fn connect_screens() -> List<OpenStream> {
  screens = ShedDay.all.map(day => open_screen("/days/{day.date}"))
  for screen in screens { expect screen.next(500ms).header("event") == "changed" }
  screens
}

// Takes the steps on the server and in the model, and compares all that's shown after each.
fn compare_with_model(steps: [Step]) {
  with_server(() => {
    var model = Model {}, screens = connect_screens()
    for step in steps {
      reply = step.entry.send()
      refusal = model.refusal(step.entry)
      if refusal is some((status, code)) {
        expect is_refused(reply, status, code)
      } else {
        expect reply.status() == 204
        model.accept(step.entry)
      }

      if step.stop is some(stop) {
        restart_after(stop)
        screens = connect_screens()
      } else {
        for day in ShedDay.all {
          is_told = screens[Int(day)].next(500ms).end is not :gave_up
          expect is_told == (refusal is none and day == step.entry.day)
        }
      }

      expect_days_match(model)
    }
  })
}

fn on_monday(stand: Few, action: Action) -> Step {
  Step { entry: Entry { day: :monday, stand, action } }
}

// Monday starts with a shearer on each stand, and Tuesday with none.
test "the screens and the sheets agree with a plain model after any entries and restarts" (
  steps: List<Step>,
) {
  set_time_limit(5m)
  opening = [on_monday(2, :added(:bruce)), on_monday(3, :added(:hine)), on_monday(1, :added(:tama))]
  compare_with_model(opening + steps)
}

// Drawn lists are mostly short, and a shearer in one seldom has both counts and marks to lose.
test "the server agrees with the plain model over two long days" (seed: u64) {
  set_time_limit(5m)
  var rng = random.new(seed)
  compare_with_model(List.filled_by(150, _ => drawn_step(edit rng)))
}

// Drawn steps seldom leave both days signed off, with a sheep for most stands and runs.
test "the server agrees with the plain model when two full days are signed off" (seed: u64) {
  set_time_limit(5m)
  var rng = random.new(seed), steps = List<Step>()
  names = List.filled_by(4, _ => Spelling.all[rng.below(Spelling.all.size)])
  for day in ShedDay.all {
    var entries = List<(Few, Action)>()
    for stand in [3, 1, 2] {
      entries.push((stand, :added(names[rng.below(4)])))
      for run in [2, 3, 1] { entries.push((stand, :counted(run, rng.below(3)))) }
    }

    for run in 1..=3 { entries.push((1, drawn_rate(edit rng, run))) }
    entries.push((1, :signed_off))
    for (stand, action) in entries { steps.push(Step { entry: Entry { day, stand, action } }) }
  }

  compare_with_model(steps)
}

// Drawn steps seldom empty a day that was signed off. One day stops at each stage of that in turn,
// and the other then goes through them all.
test "the server agrees with the plain model at each stage of emptying a day, signed off or not" {
  set_time_limit(5m)
  (stopped, other) = each((ShedDay.monday, ShedDay.tuesday), (ShedDay.tuesday, ShedDay.monday))
  stages: List<Action> = [
    :added(:hine),
    :taken_off,
    :signed_off,
    :added(:tama),
    :counted(1, 2),
    :rated(1, :tane, :ordinary),
    :signed_off,
    :reopened,
    :recounted(1, 0, none),
    :taken_off,
    :signed_off,
    :reopened,
    :carried_over(stopped),
  ]
  entries = stages[..each(0..stages.size)].map(action => Entry { day: stopped, stand: 1, action })
    + stages.map(action => Entry { day: other, stand: 1, action })
  compare_with_model(entries.map(entry => Step { entry }))
}

// Drawn steps seldom carry a gang over to a day that has some of its names on other stands.
test "the server agrees with the plain model wherever a carried gang's names already are" {
  set_time_limit(5m)
  names: List<Spelling?> = [none, :loud_tama, :phoned_oneil, :bruce]
  var steps: List<Step> = [on_monday(2, :added(:oneil)), on_monday(1, :added(:tama))]
  for stand in 1..=3 {
    name = names[each(0..4)] else continue
    steps.push(Step { entry: Entry { day: :tuesday, stand, action: :added(name) } })
  }

  steps.push(Step { entry: Entry { day: :tuesday, stand: 1, action: :carried_over(:monday) } })
  compare_with_model(steps)
}
