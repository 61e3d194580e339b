// The stored data, and the rules that every change to it has to pass.
import time
import server/saved_state { Tx }
import server/store
import ./access
import ./tally { Day }

// `revision` counts the day's entries, which is how a screen's stream knows that it's behind.
data SavedDay { day: Day, revision: Int }

pub type State { days: store.Table<time.Date, SavedDay> = store.Table() }
pub State is store.Tables

pub const database = saved_state.Database<State>.new()

// A day on which nothing has been entered has no shearers.
pub fn State.day(self, date: time.Date) -> Day { @days.get(date)?.day else Day() }

pub fn State.revision(self, date: time.Date) -> Int { @days.get(date)?.revision else 0 }

pub fn State.save_day(edit self, date: time.Date, take day: Day) {
  @days.put(date, SavedDay { day, revision: @revision(date) + 1 })
}

pub State is saved_state.Stored {
  fn rules(before: State, after: State, edit tx: Tx) {
    State { days } = after  // A new table won't compile until it's listed here.

    by_manager = days.all_changes(before.days, (_, _, _) => tx.role >= access.manager_role)
    tx.guard_rule("only a manager changes a day", by_manager)

    is_announced = days.all_changes(before.days, (_, earlier, later) => {
      later is some(saved) and saved.revision > (earlier?.revision else 0)
    })

    kept_announced = tx.keeps_rule("a change to a day raises its revision", is_announced)
    proved require kept_announced
  }
}
