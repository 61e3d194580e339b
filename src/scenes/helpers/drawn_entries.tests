// Entries as plain values, which a test can draw at random and give to the server and the model.
import random
import server/scenarios { Reply, TestClient }
import ./requests {
  add_shearer, carry_over, correct_name, count_out, manager, recount, remove_shearer, reopen,
  set_marks, set_rate, sign_off,
}
import ./server { Stop }

// Small ranges, so that ties, repeated runs and clashing names are common.
pub type Few = Int where 1 <= it <= 3
pub type Little = Int where 0 <= it <= 2

pub table ShedDay | date: Str {
  monday          | "2027-03-01"
  tuesday         | "2027-03-02"
}

// Spellings with the same `person` are one name. `split_tane` has its macron as a separate
// character.
pub table Spelling | text: Str       | person: Int {
  tama             | "Tama"          | 1
  loud_tama        | " TAMA "        | 1
  bruce            | "Bruce"         | 2
  pasted_bruce     | "Bru\u{200b}ce" | 2
  hine             | "Hine"          | 3
  spaced_jack      | `Jack,  "Gun"`  | 4
  jack             | `Jack, "Gun"`   | 4
  tane             | "Tāne"          | 5
  split_tane       | "Ta\u{304}ne"   | 5
  oneil            | "O'Neil"        | 6
  phoned_oneil     | "o’neil"        | 6
  okina_oneil      | "O\u{2bb}Neil"  | 6
  bare_oneil       | "ONeil"         | 7
}

// Rates at which one to six sheep come to whole cents, halves and quarters.
pub table Price | cents_per_100: Int {
  nothing       | 0
  quarter       | 25
  ordinary      | 23_550
}

// The last four are for the whole day, whichever stand they're drawn with.
pub type Action =
  | added(Spelling)
  | renamed(Spelling)
  | taken_off
  | counted(run: Few, count: Little)
  | recounted(run: Few, count: Little, replaces: Little?)
  | marked(Little)
  | rated(run: Few, class: Spelling, price: Price)
  | signed_off
  | reopened
  | carried_over(from: ShedDay)

pub data Entry { day: ShedDay, stand: Few, action: Action }

pub fn Entry.send(self, client: TestClient = manager()) -> Reply {
  day = "/days/{@day.date}"
  match @action {
    :added(name) => add_shearer(@stand, name.text, day, client)
    :renamed(name) => correct_name(@stand, name.text, day, client)
    :taken_off => remove_shearer(@stand, day, client)
    :counted(run, count) => count_out(@stand, run, count, day, client)
    :recounted(run, count, replaces) => recount(@stand, run, count, replaces, day, client)
    :marked(marks) => set_marks(@stand, marks, day, client)
    :rated(run, class, price) => set_rate(run, class.text, price.cents_per_100, day, client)
    :signed_off => sign_off(day, client)
    :reopened => reopen(day, client)
    :carried_over(from) => carry_over(from.date, day, client)
  }
}

// An entry, and how the server is stopped just after its reply, if it is.
pub data Step { entry: Entry, stop: Stop? = none }

// Two of the three classes are the same, so runs often share a row.
pub fn drawn_rate(edit rng: random.Rng, run: Few) -> Action {
  classes: List<Spelling> = [:tane, :split_tane, :jack]
  :rated(run, classes[rng.below(3)], Price.all[rng.below(3)])
}

pub fn drawn_step(edit rng: random.Rng) -> Step {
  name = Spelling.all[rng.below(Spelling.all.size)]
  run = 1 + rng.below(3)
  number = rng.below(3)
  action: Action = match rng.below(18) {
    0..=1 => :added(name)
    2 => :renamed(name)
    3 => :taken_off
    4..=5 => :counted(run, number)
    6..=7 => :recounted(run, number, none)
    8..=9 => :recounted(run, number, rng.below(3))
    10..=11 => :marked(number)
    12..=13 => drawn_rate(edit rng, run)
    14 => :signed_off
    15 => :carried_over(ShedDay.all[rng.below(2)])
    else => :reopened
  }

  Step {
    entry: Entry { day: ShedDay.all[rng.below(2)], stand: 1 + rng.below(3), action },
    stop: if rng.below(20) == 0 { Stop.all[rng.below(3)] } else { none },
  }
}
