// A past day can always be reopened, so even a very late retry could undo a newer entry. But the
// store forgets an idempotency key once its clock passes the time that was saved with the key, and
// allows no more than about 31 years. So the store gets a clock that stands still.

// It stands at 1970, which is before any release's keys expire. That makes `tx.now` 1970 too.
pub data Stopped {}

pub Stopped is Clock {
  fn now(self) -> Moment { Moment.epoch() }
  forward monotonic, monotonic_micros
}

// Carries the machine's time past `Stopped` to `Running`, for the log and the replies' headers.
pub port MachineTime {
  now() readonly -> Moment
}

pub data Machine {}

pub Machine is MachineTime {
  fn now(self) -> Moment { Clock.now() }
}

pub data Running {}

pub Running is Clock {
  fn now(self) -> Moment { MachineTime.now() }
  forward monotonic, monotonic_micros
}
