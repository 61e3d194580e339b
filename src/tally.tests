// A day that `Day`'s own methods would refuse to make, for testing the rules on saved data.
pub fn unchecked_day(names: [(Stand, Name)]) -> Day {
  Day { shearers: Map.of(names, ((stand, name)) => (stand, Shearer { name })) }
}

pub fn with_sign_offs(day: Day, is_signed_off: Bool, sign_offs: Int) -> Day {
  Day { ..day, is_signed_off, sign_offs }
}
