// The stored data, and the rules that every change to it has to pass.
import time
import server/saved_state { Tx }
import server/store
import ./access
import ./names { Name }
import ./tally { Count, Day, Run, Stand }

// `revision` counts the day's entries, which is how a screen's stream knows that it's behind.
data SavedDay { day: Day, revision: Int }

type Days = store.Table<time.Date, SavedDay>

pub type State { days: Days = store.Table() }
pub State is store.Tables

pub const database = saved_state.Database<State>.new()

// A day on which nothing has been entered is open, and has no shearers and no rates.
pub fn State.day(self, date: time.Date) -> Day {
  claim if @days.row(date) is some(saved) {
    identical(result, saved.day)
  } else {
    result.shearers.is_empty()
      and result.rates.is_empty()
      and not result.is_signed_off
      and result.sign_offs == 0
  }

  @days.get(date)?.day else Day()
}

pub fn State.revision(self, date: time.Date) -> Int { @days.get(date)?.revision else 0 }

pub fn State.save_day(edit self, date: time.Date, take day: Day) {
  claim identical(@day(date), day) and @revision(date) > (old self).revision(date)
  claim @days.differs_only_at(old @days, date)

  @days.put(date, SavedDay { day, revision: @revision(date) + 1 })
}

// Each group of rules is followed by a function for each rule, in the same order. All are checked
// at every save, and `proved require kept` also has it proved that no route can break one.
pub State is saved_state.Stored {
  fn rules(before: State, after: State, edit tx: Tx) {
    State { days } = after  // A new table won't compile until it's listed here.

    keep_change_rules(before.days, days, edit tx)
    keep_count_rules(before.days, days, edit tx)
    keep_sign_off_rules(before.days, days, edit tx)
    keep_name_rules(before.days, days, edit tx)

    // The name rules look only at the names that a change gives. This covers every pair that's
    // saved. Like `keeps_rule`, it has to let off the tests that break a rule on purpose, which
    // skip their proofs. package.stet forbids a route to do that.
    if not tx.skips_proof {
      proved require if before.has_distinct_names() { after.has_distinct_names() }
    }
  }
}

// Whether the rule holds of each day that changed, as it was and as it is now. A new date's day was
// empty, and no rule allows a date to be deleted.
inline fn each_change(before: Days, after: Days, rule: fn(Day, Day) -> Bool) -> Bool {
  after.all_changes(before, (_, earlier, later) => {
    now = later else return false
    if earlier is some(was) { rule(was.day, now.day) } else { rule(Day(), now.day) }
  })
}

inline fn keep_change_rules(before: Days, after: Days, edit tx: Tx) {
  tx.guard_rule("only a manager changes a day", is_by_manager(before, after, tx.role))

  var kept = tx.keeps_rule("a change to a day raises its revision", raises_revision(before, after))
  proved require kept

  kept = tx.keeps_rule("a change is to one date only", changes_one_date(before, after))
  proved require kept
}

fn is_by_manager(before: Days, after: Days, role: Int) -> Bool {
  after.all_changes(before, (_, _, _) => role >= access.manager_role)
}

fn raises_revision(before: Days, after: Days) -> Bool {
  after.all_changes(before, (_, earlier, later) => {
    later is some(saved) and saved.revision > (earlier?.revision else 0)
  })
}

fn changes_one_date(before: Days, after: Days) -> Bool {
  after.all_changes(before, (date, _, _) => {
    after.all_changes(before, (other, _, _) => other == date)
  })
}

inline fn keep_count_rules(before: Days, after: Days, edit tx: Tx) {
  var kept = tx.keeps_rule("no count is lost", each_change(before, after, loses_no_count))
  proved require kept

  kept = tx.keeps_rule(
    "a change replaces at most one count",
    each_change(before, after, replaces_at_most_one_count),
  )
  proved require kept
}

// A run that was counted stays counted, unless its shearer is taken off and it had no sheep.
fn loses_no_count(was: Day, now: Day) -> Bool {
  every stand, shearer in was.shearers {
    every run, count in shearer.counts {
      if now.shearers.get(stand) is some(still) { still.counts.has(run) } else { count == 0 }
    }
  }
}

// This stops a route from wiping counts by overwriting them, which `loses_no_count` allows.
fn replaces_at_most_one_count(was: Day, now: Day) -> Bool {
  every stand, shearer in was.shearers {
    every run, count in shearer.counts {
      not has_other_count(now, stand, run, count) or replaces_only(was, now, stand, run)
    }
  }
}

fn replaces_only(was: Day, now: Day, disputed_stand: Stand, disputed_run: Run) -> Bool {
  every stand, shearer in was.shearers {
    every run, count in shearer.counts {
      (stand == disputed_stand and run == disputed_run)
        or not has_other_count(now, stand, run, count)
    }
  }
}

fn has_other_count(day: Day, stand: Stand, run: Run, count: Count) -> Bool {
  day.shearers.get(stand) is some(shearer)
    and shearer.counts.get(run) is some(latest)
    and latest != count
}

inline fn keep_sign_off_rules(before: Days, after: Days, edit tx: Tx) {
  var kept =
    tx.keeps_rule("a signed-off day can only be reopened", each_change(before, after, only_reopens))
  proved require kept

  kept = tx.keeps_rule(
    "each sign-off has the next number",
    each_change(before, after, numbers_sign_offs),
  )
  proved require kept

  kept = tx.keeps_rule(
    "a signed-off day has a rate for every sheep",
    each_change(before, after, rates_every_sheep),
  )
  proved require kept
}

fn only_reopens(was: Day, now: Day) -> Bool {
  not was.is_signed_off or (now.shearers == was.shearers and now.rates == was.rates)
}

// The number moves only when an open day is signed off, and never back, so none is used twice.
fn numbers_sign_offs(was: Day, now: Day) -> Bool {
  is_new = now.is_signed_off and not was.is_signed_off

  // A saved number may be any Int, so the difference of two could overflow one and panic.
  i128(now.sign_offs) - i128(was.sign_offs) == if is_new { 1 } else { 0 }
}

fn rates_every_sheep(_was: Day, now: Day) -> Bool {
  not now.is_signed_off or every _, shearer in now.shearers {
    every run, count in shearer.counts { count == 0 or now.rates.has(run) }
  }
}

inline fn keep_name_rules(before: Days, after: Days, edit tx: Tx) {
  var kept =
    tx.keeps_rule("no blank name is given", each_change(before, after, gives_no_blank_name))
  proved require kept

  kept =
    tx.keeps_rule("a name is on one stand only", each_change(before, after, gives_only_free_names))
  proved require kept
}

// An older release may have saved a blank name, which mustn't stop that day's other entries.
fn gives_no_blank_name(was: Day, now: Day) -> Bool {
  every stand, shearer in now.shearers {
    was.shearers.get(stand)?.name == shearer.name or not names.is_blank(shearer.name)
  }
}

// A key is slow to make, so a count makes none, and a carry-over makes each name's just once.
fn gives_only_free_names(was: Day, now: Day) -> Bool {
  claim result == every stand, shearer in now.shearers {
    was.shearers.get(stand)?.name == shearer.name or every other_stand, other in now.shearers {
      other_stand == stand or names.key(other.name) != names.key(shearer.name)
    }
  }

  if now.shearers.all((stand, shearer) => was.shearers.get(stand)?.name == shearer.name) {
    return true
  }

  keys = now.shearers.map((stand, shearer) => (stand, names.key(shearer.name)))
  keys.all(((stand, key)) => {
    was.shearers.get(stand)?.name == now.shearers[stand].name
      or keys.all(((other, other_key)) => other == stand or other_key != key)
  })
}

spec fn State.has_distinct_names(self) -> Bool {
  every date: time.Date {
    if @days.row(date) is some(saved) {
      every stand, shearer in saved.day.shearers {
        every other_stand, other in saved.day.shearers {
          other_stand == stand or are_different(other.name, shearer.name)
        }
      }
    }
  }
}

// `names.key` builds a text, so the prover doesn't take it for granted that it returns.
spec fn are_different(a: Name, b: Name) -> Bool {
  if names.key(a) returns key {
    if names.key(b) returns other_key { key != other_key }
  }
}

pub proof fn new_state_has_distinct_names() { claim State {}.has_distinct_names() }
