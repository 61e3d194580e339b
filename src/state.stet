// The stored data, and the rules that every change to it has to pass.
import time
import server/saved_state { Tx }
import server/store
import ./access
import ./tally { Day }

pub type State { days: store.Table<time.Date, Day> = store.Table() }
pub State is store.Tables

pub const database = saved_state.Database<State>.new()

// A day on which nothing has been entered has no shearers.
pub fn State.day(self, date: time.Date) -> Day { @days.get(date) else Day() }

pub fn State.save_day(edit self, date: time.Date, take day: Day) { @days.put(date, day) }

pub State is saved_state.Stored {
  fn rules(before: State, after: State, edit tx: Tx) {
    State { days } = after  // A new table won't compile until it's listed here.

    by_manager = days.all_changes(before.days, (_, _, _) => tx.role >= access.manager_role)
    tx.guard_rule("only a manager changes a day", by_manager)
  }
}
