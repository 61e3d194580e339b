// A day that `Day`'s own methods would refuse to make, for testing the rules on saved data.
pub fn unchecked_day(names: [(Stand, Name)]) -> Day {
  Day { shearers: Map.of(names, ((stand, name)) => (stand, Shearer { name })) }
}
