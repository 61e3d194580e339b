// The stored data, and the rules that every change to it has to pass.
import time
import server/saved_state { Tx }
import server/store
import ./access
import ./names { Name }
import ./tally { Count, Day, Run, Stand }

// `revision` counts the day's entries, which is how a screen's stream knows that it's behind.
data SavedDay { day: Day, revision: Int }

pub type State { days: store.Table<time.Date, SavedDay> = store.Table() }
pub State is store.Tables

pub const database = saved_state.Database<State>.new()

// A day on which nothing has been entered is open, and has no shearers and no rates.
pub fn State.day(self, date: time.Date) -> Day {
  claim if @days.row(date) is some(saved) {
    identical(result, saved.day)
  } else {
    result.shearers.is_empty()
      and result.rates.is_empty()
      and not result.is_signed_off
      and result.sign_offs == 0
  }

  @days.get(date)?.day else Day()
}

pub fn State.revision(self, date: time.Date) -> Int { @days.get(date)?.revision else 0 }

pub fn State.save_day(edit self, date: time.Date, take day: Day) {
  claim identical(@day(date), day) and @revision(date) > (old self).revision(date)
  claim @days.differs_only_at(old @days, date)

  @days.put(date, SavedDay { day, revision: @revision(date) + 1 })
}

pub State is saved_state.Stored {
  fn rules(before: State, after: State, edit tx: Tx) {
    State { days } = after  // A new table won't compile until it's listed here.

    by_manager = days.all_changes(before.days, (_, _, _) => tx.role >= access.manager_role)
    tx.guard_rule("only a manager changes a day", by_manager)

    is_announced = days.all_changes(before.days, (_, earlier, later) => {
      later is some(saved) and saved.revision > (earlier?.revision else 0)
    })

    kept_announced = tx.keeps_rule("a change to a day raises its revision", is_announced)
    proved require kept_announced

    is_one_date = days.all_changes(before.days, (date, _, _) => {
      days.all_changes(before.days, (other, _, _) => other == date)
    })

    kept_one_date = tx.keeps_rule("a change is to one date only", is_one_date)
    proved require kept_one_date

    are_counts_kept = days.all_changes(before.days, (_, earlier, later) => {
      was = earlier else return true
      later is some(now) and loses_no_count(was.day, now.day)
    })

    kept_counts = tx.keeps_rule("no count is lost", are_counts_kept)
    proved require kept_counts

    is_one_recount = days.all_changes(before.days, (_, earlier, later) => {
      was = earlier else return true
      now = later else return true
      replaces_at_most_one_count(was.day, now.day)
    })

    kept_one_recount = tx.keeps_rule("a change replaces at most one count", is_one_recount)
    proved require kept_one_recount

    are_sign_offs_kept = days.all_changes(before.days, (_, earlier, later) => {
      was = earlier else return true
      not was.day.is_signed_off or (later is some(now) and is_as_signed_off(was.day, now.day))
    })

    kept_sign_offs = tx.keeps_rule("a signed-off day can only be reopened", are_sign_offs_kept)
    proved require kept_sign_offs

    are_numbered = days.all_changes(before.days, (_, earlier, later) => {
      now = later else return true
      numbers_sign_offs(earlier?.day else Day(), now.day)
    })

    kept_numbered = tx.keeps_rule("each sign-off has the next number", are_numbered)
    proved require kept_numbered

    are_sheep_rated = days.all_changes(before.days, (_, _, later) => {
      now = later else return true
      not now.day.is_signed_off or rates_every_sheep(now.day)
    })

    kept_rated = tx.keeps_rule("a signed-off day has a rate for every sheep", are_sheep_rated)
    proved require kept_rated

    are_names_shown = days.all_changes(before.days, (_, earlier, later) => {
      now = later else return true
      gives_no_blank_name(earlier?.day else Day(), now.day)
    })

    kept_names_shown = tx.keeps_rule("no blank name is given", are_names_shown)
    proved require kept_names_shown

    are_names_free = days.all_changes(before.days, (_, earlier, later) => {
      now = later else return true
      gives_only_free_names(earlier?.day else Day(), now.day)
    })

    kept_names = tx.keeps_rule("a name is on one stand only", are_names_free)
    proved require kept_names

    // That rule looks only at the names that a change gives. This covers every pair that's saved.
    if not tx.skips_proof {
      proved require if before.has_distinct_names() { after.has_distinct_names() }
    }
  }
}

spec fn State.has_distinct_names(self) -> Bool {
  every date: time.Date {
    if @days.row(date) is some(saved) {
      every stand, shearer in saved.day.shearers {
        every other_stand, other in saved.day.shearers {
          other_stand == stand or are_different(other.name, shearer.name)
        }
      }
    }
  }
}

// `names.key` builds a text, so the prover doesn't take it for granted that it returns.
spec fn are_different(a: Name, b: Name) -> Bool {
  if names.key(a) returns key {
    if names.key(b) returns other_key { key != other_key }
  }
}

pub proof fn new_state_has_distinct_names() { claim State {}.has_distinct_names() }

fn is_as_signed_off(was: Day, now: Day) -> Bool {
  now.shearers == was.shearers and now.rates == was.rates
}

// The number moves only when an open day is signed off, and never back, so none is used twice.
fn numbers_sign_offs(was: Day, now: Day) -> Bool {
  is_new = now.is_signed_off and not was.is_signed_off
  i128(now.sign_offs) - i128(was.sign_offs) == if is_new { 1 } else { 0 }
}

fn rates_every_sheep(day: Day) -> Bool {
  every _, shearer in day.shearers {
    every run, count in shearer.counts { count == 0 or day.rates.has(run) }
  }
}

// An older release may have saved a blank name, which mustn't stop that day's other entries.
fn gives_no_blank_name(was: Day, now: Day) -> Bool {
  every stand, shearer in now.shearers {
    was.shearers.get(stand)?.name == shearer.name or not names.is_blank(shearer.name)
  }
}

// A key is slow to make, so a count makes none, and a carry-over makes each name's just once.
fn gives_only_free_names(was: Day, now: Day) -> Bool {
  claim result == every stand, shearer in now.shearers {
    was.shearers.get(stand)?.name == shearer.name or every other_stand, other in now.shearers {
      other_stand == stand or names.key(other.name) != names.key(shearer.name)
    }
  }

  if now.shearers.all((stand, shearer) => was.shearers.get(stand)?.name == shearer.name) {
    return true
  }

  keys = now.shearers.map((stand, shearer) => (stand, names.key(shearer.name)))
  keys.all(((stand, key)) => {
    was.shearers.get(stand)?.name == now.shearers[stand].name
      or keys.all(((other, other_key)) => other == stand or other_key != key)
  })
}

// A run that was counted stays counted, unless its shearer is taken off and it had no sheep.
fn loses_no_count(was: Day, now: Day) -> Bool {
  every stand, shearer in was.shearers {
    every run, count in shearer.counts {
      if now.shearers.get(stand) is some(still) { still.counts.has(run) } else { count == 0 }
    }
  }
}

// This stops a route from wiping counts by overwriting them, which `loses_no_count` allows.
fn replaces_at_most_one_count(was: Day, now: Day) -> Bool {
  every stand, shearer in was.shearers {
    every run, count in shearer.counts {
      not has_other_count(now, stand, run, count) or replaces_only(was, now, stand, run)
    }
  }
}

fn replaces_only(was: Day, now: Day, disputed_stand: Stand, disputed_run: Run) -> Bool {
  every stand, shearer in was.shearers {
    every run, count in shearer.counts {
      (stand == disputed_stand and run == disputed_run)
        or not has_other_count(now, stand, run, count)
    }
  }
}

fn has_other_count(day: Day, stand: Stand, run: Run, count: Count) -> Bool {
  day.shearers.get(stand) is some(shearer)
    and shearer.counts.get(run) is some(latest)
    and latest != count
}
