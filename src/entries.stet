// The routes by which the shed manager enters a day's shearing.
import json { Json }
import time
import server/http { Request, Response, Staff }
import server/verbs { Verbs }
import ./names { NewName }
import ./refusals { Refusal }
import ./state { State, database }
import ./tally { CentsPer100, Count, Day, Marks, Run, Stand }

pub fn add_routes(edit router: http.Router<Text>) {
  router.write("POST /days/:date/stands", add_shearer)
  router.write("POST /days/:date/carry-over", carry_over)
  router.write("PUT /days/:date/stands/:stand/name", correct_name)
  router.write("DELETE /days/:date/stands/:stand", remove_shearer)
  router.write("POST /days/:date/stands/:stand/runs/:run/count", count_out)
  router.write("POST /days/:date/stands/:stand/runs/:run/recount", recount)
  router.write("PUT /days/:date/stands/:stand/penalty-marks", set_penalty_marks)
  router.write("PUT /days/:date/runs/:run/rate", set_rate)
  router.write("POST /days/:date/sign-off", sign_off)
  router.write("DELETE /days/:date/sign-off", reopen)
}

data NewShearer is Json { stand: Stand, shearer: NewName }

fn add_shearer(
  manager: Staff<Text>,
  request: Request,
  date: time.Date,
  new: NewShearer,
) -> Response {
  change_open_day(manager, request, date, (day, _) => day.add_shearer(new.stand, new.shearer))
}

data CarryOver is Json { from: time.Date }

fn carry_over(
  manager: Staff<Text>,
  request: Request,
  date: time.Date,
  carry: CarryOver,
) -> Response {
  // Only `date` is saved, and it's saved with the gang of the day that was asked for.
  claim before State.save_day(saved, on, day) {
    on == date and day.is_carried_over(saved.day(date), saved.day(carry.from))
  }

  claim before Day.carry_over(day, _) { not day.is_signed_off }

  if carry.from == date { fail Refusal.carried_to_itself.error() }

  // Both days are read in the change that saves, so the names are those of that moment.
  change_open_day(manager, request, date, (day, state) => day.carry_over(state.day(carry.from)))
}

data Named is Json { shearer: NewName }

fn correct_name(
  manager: Staff<Text>,
  request: Request,
  date: time.Date,
  stand: Stand,
  named: Named,
) -> Response {
  change_open_day(manager, request, date, (day, _) => day.correct_name(stand, named.shearer))
}

fn remove_shearer(
  manager: Staff<Text>,
  request: Request,
  date: time.Date,
  stand: Stand,
) -> Response {
  change_open_day(manager, request, date, (day, _) => day.remove_shearer(stand))
}

data Counted is Json { count: Count }

fn count_out(
  manager: Staff<Text>,
  request: Request,
  date: time.Date,
  stand: Stand,
  run: Run,
  counted: Counted,
) -> Response {
  change_open_day(manager, request, date, (day, _) => day.count_out(stand, run, counted.count))
}

data Recounted is Json { count: Count, replaces: Count? = none }

fn recount(
  manager: Staff<Text>,
  request: Request,
  date: time.Date,
  stand: Stand,
  run: Run,
  recounted: Recounted,
) -> Response {
  // A recount that names a count wipes out no other number, on any stand or run, as it's saved.
  claim before State.save_day(state, on, day) {
    if recounted.replaces is some(named) { day.replaces_no_count_but(named, state.day(on)) }
  }

  change_open_day(
    manager,
    request,
    date,
    (day, _) => day.recount(stand, run, recounted.count, recounted.replaces),
  )
}

data Marked is Json { penalty_marks: Marks }

fn set_penalty_marks(
  manager: Staff<Text>,
  request: Request,
  date: time.Date,
  stand: Stand,
  marked: Marked,
) -> Response {
  change_open_day(
    manager,
    request,
    date,
    (day, _) => day.set_penalty_marks(stand, marked.penalty_marks),
  )
}

data NewRate is Json { class: NewName, cents_per_100: CentsPer100 }

fn set_rate(
  manager: Staff<Text>,
  request: Request,
  date: time.Date,
  run: Run,
  rate: NewRate,
) -> Response {
  change_open_day(
    manager,
    request,
    date,
    (day, _) => day.set_rate(run, rate.class, rate.cents_per_100),
  )
}

fn sign_off(manager: Staff<Text>, request: Request, date: time.Date) -> Response {
  claim before Day.sign_off(day) { not day.is_signed_off }

  change_open_day(manager, request, date, (day, _) => day.sign_off())
}

fn reopen(manager: Staff<Text>, request: Request, date: time.Date) -> Response {
  change_day_even_if_signed_off(manager, request, date, (day, _) => day.reopen())
}

// Every entry but reopening goes through this, and so should a new one. `enter` changes that date's
// day or fails with a `Refusal`, and may read other days from the state.
fn change_open_day(
  manager: Staff<Text>,
  request: Request,
  date: time.Date,
  enter: pure fn(edit Day, State) fails Refusal,
) -> Response {
  change_day_even_if_signed_off(manager, request, date, (day, state) => {
    // A signed-off day is refused as that, whatever else is wrong with the entry.
    claim if (old day).is_signed_off { fails Refusal.signed_off and identical(day, old day) }

    day.check_open()
    enter(edit day, state)
  })
}

// Checks and saves an entry in one change, so two that arrive together can't both pass a check.
fn change_day_even_if_signed_off(
  manager: Staff<Text>,
  request: Request,
  date: time.Date,
  enter: pure fn(edit Day, State) fails Refusal,
) -> Response {
  database.write(request, manager, (state, _) => {
    // An entry is made on its own date's day, and is confirmed only after that's been put back.
    claim before State.day(_, on) { on == date } except [enter]
    claim before State.save_day(_, on, _) { on == date }
    claim if succeeds { State.save_day called }

    var day = state.day(date)
    enter(edit day, state) catch refusal { fail refusal.error() }
    state.save_day(date, day)
    http.empty(204)
  })
}
