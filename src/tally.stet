// A day's shearing: who is on each stand, his counts and penalty marks, what each run pays, and
// whether the day is signed off. Each kind of entry, from adding a shearer or carrying a gang over
// to signing off and reopening, is a method of `Day`.
import maps
import server/store
import ./names { Name, NewName }
import ./refusals { Refusal }

// These sizes are far beyond any real shed's, and bound what one day can store.
pub type Stand = Int where 1 <= it <= 100
pub type Run = Int where 1 <= it <= 50
pub type Count = Int where 0 <= it <= 100_000
pub type Marks = Int where 0 <= it <= 100_000
pub type CentsPer100 = Int where 0 <= it <= 1_000_000

// Only the latest count of each run is kept, and no total, so a tally can't drift from its counts.
pub data Shearer { name: Name, counts: Map<Run, Count> = Map(), penalty_marks: Marks = 0 }

pub fn Shearer.tally(self) -> Int {
  claim result == @counts.values().sum()
  claim result >= 0

  Int(maps.sum(@counts, count => count))
}

// What a run pays on every stand. A class, such as "ewes", is checked and compared as a name is.
pub data Rate { class: Name, cents_per_100: CentsPer100 }

// `sign_offs` is how often the day has been signed off, and so is the number of the latest
// sign-off.
pub type Day {
  pub readonly shearers: Map<Stand, Shearer> = Map(),
  pub readonly rates: Map<Run, Rate> = Map(),
  pub readonly is_signed_off: Bool = false,
  pub readonly sign_offs: Int = 0,
}

pub Day is store.Row

pub fn Day.new() -> Day { Day {} }

// Every entry but reopening needs an open day. `change_open_day` in entries.stet asks this first,
// so the methods below don't.
pub fn Day.check_open(self) {
  claim if @is_signed_off { fails Refusal.signed_off } else { succeeds }

  if @is_signed_off { fail Refusal.signed_off }
}

// Whether a shearer of this name is on any stand but the given one.
fn Day.is_elsewhere(self, name: Name, stand: Stand) -> Bool {
  claim result == not @is_free_for(name, stand)

  key = names.key(name)
  @shearers.any((other, shearer) => other != stand and names.key(shearer.name) == key)
}

spec fn Day.is_free_for(self, name: Name, stand: Stand) -> Bool {
  every other, shearer in @shearers { other == stand or names.key(shearer.name) != names.key(name) }
}

// Every other stand has the same shearer, with the same counts and marks, or is still empty. The
// rest of the day is as it was.
spec fn Day.differs_only_at(self, before: Day, stand: Stand) -> Bool {
  identical(self, Day { ..before, shearers: @shearers }) and every other: Stand {
    other == stand or identical(@shearers.get(other), before.shearers.get(other))
  }
}

pub fn Day.add_shearer(edit self, stand: Stand, name: NewName) {
  claim succeeds == (not (old self).shearers.has(stand) and (old self).is_free_for(name, stand))
  claim if succeeds {
    @shearers.get(stand) is some(added)
      and added.name == name
      and added.counts.is_empty()
      and added.penalty_marks == 0
  }

  claim @differs_only_at(old self, stand)
  claim every each: Stand { @tally_of(each) == (old self).tally_of(each) }
  claim if fails { identical(self, old self) }

  if @shearers.has(stand) { fail Refusal.stand_taken }
  if @is_elsewhere(name, stand) { fail Refusal.name_taken }
  @shearers[stand] = Shearer { name }
}

// Puts each of another day's shearers on the same stand, if it's empty and he could be added to it
// by hand. The lowest stand goes first, which decides between twin names.
pub fn Day.carry_over(edit self, source: Day) {
  claim if source.shearers.is_empty() { fails Refusal.no_shearers } else { succeeds }
  claim if succeeds { @is_carried_over(old self, source) }
  claim if fails { identical(self, old self) }

  // Nobody gains or loses a sheep, and none is paid at another rate.
  claim every stand: Stand { @tally_of(stand) == (old self).tally_of(stand) }
  claim identical(@rates, old @rates)

  if source.shearers.is_empty() { fail Refusal.no_shearers }

  // A key is slow to make, so each name's is made once and not for every pair.
  var taken = Set.of(@shearers.map((_, shearer) => names.key(shearer.name)))
  stands = source.shearers.keys().sorted()
  for at, stand in stands {
    invariant @only_adds_from(old self, source)
    invariant every _, shearer in @shearers { taken.has(names.key(shearer.name)) }
    invariant every key in taken {
      any _, shearer in @shearers { names.key(shearer.name) == key }
    }

    invariant every other, _ in @shearers {
      (old self).shearers.has(other) or stands[..at].has(other)
    }

    invariant every done in stands[..at] {
      @has_dealt_with(done, source.shearers[done].name, old self)
    }

    name = source.shearers[stand].name
    if @shearers.has(stand) or names.is_blank(name) { continue }
    if taken.add(names.key(name)) { @shearers[stand] = Shearer { name } }
  }
}

pub spec fn Day.is_carried_over(self, before: Day, source: Day) -> Bool {
  @only_adds_from(before, source)
    and every stand, shearer in source.shearers { @has_dealt_with(stand, shearer.name, before) }
}

// All that was entered is as it was. Anyone new has just the name that's on his stand in `source`.
spec fn Day.only_adds_from(self, before: Day, source: Day) -> Bool {
  identical(self, Day { ..before, shearers: @shearers })
    and (every stand, was in before.shearers { identical(@shearers.get(stand), some(was)) })
    and every stand, shearer in @shearers {
      before.shearers.has(stand)
        or (source.shearers.get(stand)?.name == shearer.name
          and shearer.counts.is_empty()
          and shearer.penalty_marks == 0
          and not names.is_blank(shearer.name)
          and @is_free_for(shearer.name, stand))
    }
}

// His stand is left empty only if his name is blank, was already on the day or is on a lower stand.
spec fn Day.has_dealt_with(self, stand: Stand, name: Name, before: Day) -> Bool {
  @shearers.has(stand) or names.is_blank(name) or any other, shearer in @shearers {
    names.key(shearer.name) == names.key(name) and (before.shearers.has(other) or other < stand)
  }
}

// Corrects a mistyped name. The stand's counts and marks stay as they are.
pub fn Day.correct_name(edit self, stand: Stand, name: NewName) {
  claim succeeds == ((old self).shearers.has(stand) and (old self).is_free_for(name, stand))
  claim if succeeds {
    (old self).shearers.get(stand) is some(was)
      and identical(@shearers.get(stand), some(Shearer { ..was, name }))
  }

  claim @differs_only_at(old self, stand)
  claim every each: Stand { @tally_of(each) == (old self).tally_of(each) }
  claim if fails { identical(self, old self) }

  if not @shearers.has(stand) { fail Refusal.empty_stand }
  if @is_elsewhere(name, stand) { fail Refusal.name_taken }
  @shearers[stand].name = name
}

// Takes off a shearer who was entered by mistake, but never one who is owed pay.
pub fn Day.remove_shearer(edit self, stand: Stand) {
  claim succeeds == ((old self).shearers.has(stand) and (old self).tally_of(stand) == 0)
  claim if succeeds { not @shearers.has(stand) }
  claim @differs_only_at(old self, stand)
  claim every each: Stand { @tally_of(each) == (old self).tally_of(each) }
  claim if fails { identical(self, old self) }

  shearer = @shearers.get(stand) else fail Refusal.empty_stand
  if shearer.tally() > 0 { fail Refusal.has_sheep }
  _ = @shearers.swap_remove(stand)
}

// The latest count of a run, or none if it hasn't been counted out.
spec fn Day.count_of(self, stand: Stand, run: Run) -> Count? {
  shearer = try @shearers.get(stand)
  shearer.counts.get(run)
}

spec fn Day.tally_of(self, stand: Stand) -> Int {
  shearer = @shearers.get(stand) else return 0
  shearer.counts.values().sum()
}

spec fn Day.differs_only_in_run(self, before: Day, stand: Stand, run: Run) -> Bool {
  @differs_only_at(before, stand)
    and (every other: Run {
      other == run or @count_of(stand, other) == before.count_of(stand, other)
    })
    and @shearers.get(stand)?.name == before.shearers.get(stand)?.name
    and @shearers.get(stand)?.penalty_marks == before.shearers.get(stand)?.penalty_marks
}

// Every count that was there before still is, unless it was the given number.
pub spec fn Day.replaces_no_count_but(self, named: Count, before: Day) -> Bool {
  every stand: Stand {
    every run: Run {
      if before.count_of(stand, run) is some(was) { was == named or @count_of(stand, run) == was }
    }
  }
}

// Enters a run's first count.
pub fn Day.count_out(edit self, stand: Stand, run: Run, count: Count) {
  claim succeeds == ((old self).shearers.has(stand) and (old self).count_of(stand, run) is none)
  claim if succeeds {
    @count_of(stand, run) == count and @tally_of(stand) == (old self).tally_of(stand) + count
  }

  claim @differs_only_in_run(old self, stand, run)
  claim if fails { identical(self, old self) }

  edit shearer = @shearers.get(stand) else fail Refusal.empty_stand
  if shearer.counts.has(run) { fail Refusal.already_counted }
  shearer.counts[run] = count
}

// Replaces a run's disputed count, which may itself have been a recount. If `replaces` is given, it
// has to be that count.
pub fn Day.recount(edit self, stand: Stand, run: Run, count: Count, replaces: Count?) {
  claim if not (old self).shearers.has(stand) {
    fails Refusal.empty_stand
  } else if (old self).count_of(stand, run) is none {
    fails Refusal.not_counted
  } else if replaces is not none and replaces != (old self).count_of(stand, run) {
    fails Refusal.count_changed
  } else {
    succeeds
  }

  claim if succeeds {
    (old self).count_of(stand, run) is some(disputed)
      and @count_of(stand, run) == count
      and @tally_of(stand) == (old self).tally_of(stand) - disputed + count
  }

  claim @differs_only_in_run(old self, stand, run)
  claim if fails { identical(self, old self) }

  edit shearer = @shearers.get(stand) else fail Refusal.empty_stand
  latest = shearer.counts.get(run) else fail Refusal.not_counted
  if replaces is some(disputed) and disputed != latest { fail Refusal.count_changed }
  shearer.counts[run] = count
}

// Sets a shearer's total of marks for the day, so a mark that was given in error can be taken back.
pub fn Day.set_penalty_marks(edit self, stand: Stand, marks: Marks) {
  claim succeeds == (old self).shearers.has(stand)
  claim if succeeds {
    (old self).shearers.get(stand) is some(was)
      and identical(@shearers.get(stand), some(Shearer { ..was, penalty_marks: marks }))
  }

  claim @differs_only_at(old self, stand)
  claim every each: Stand { @tally_of(each) == (old self).tally_of(each) }
  claim if fails { identical(self, old self) }

  edit shearer = @shearers.get(stand) else fail Refusal.empty_stand
  shearer.penalty_marks = marks
}

// Sets or replaces a run's rate. The run needn't have been counted, nor the day have a shearer.
pub fn Day.set_rate(edit self, run: Run, class: NewName, cents_per_100: CentsPer100) {
  claim @rates.get(run) == Rate { class, cents_per_100 }
  claim every other: Run { other == run or @rates.get(other) == (old @rates).get(other) }
  claim identical(self, Day { ..old self, rates: @rates })

  @rates[run] = Rate { class, cents_per_100 }
}

// A day that was ever signed off may have been paid, so it still counts once everyone is taken off.
pub fn Day.counts_for_pay(self) -> Bool { not @shearers.is_empty() or @sign_offs > 0 }

// Closes the day, once it's clear who is to be paid, and at what rate, for every sheep.
pub fn Day.sign_off(edit self) {
  claim if (old @shearers).is_empty() and old @sign_offs <= 0 {
    fails Refusal.no_shearers
  } else if (old self).has_twin_names() {
    fails Refusal.name_taken
  } else if (old self).lowest_unrated_run() is some(run) {
    fails Refusal.rate_missing(run)
  } else {
    succeeds
  }

  claim if succeeds {
    identical(self, Day { ..old self, is_signed_off: true, sign_offs: old @sign_offs + 1 })
  }

  claim if fails { identical(self, old self) }

  if not @counts_for_pay() { fail Refusal.no_shearers }
  if @has_twin_names() { fail Refusal.name_taken }
  if @lowest_unrated_run() is some(run) { fail Refusal.rate_missing(run) }
  @is_signed_off = true
  @sign_offs += 1
}

// Only an older release can have saved one name on two stands.
fn Day.has_twin_names(self) -> Bool {
  claim result == any stand, shearer in @shearers { not @is_free_for(shearer.name, stand) }

  keys = @shearers.map((stand, shearer) => (stand, names.key(shearer.name)))
  keys.any(((stand, key)) => keys.any(((other, other_key)) => other != stand and other_key == key))
}

fn Day.lowest_unrated_run(self) -> Run? {
  claim if result is some(run) { @has_sheep_in(run) and not @rates.has(run) }
  claim every run: Run {
    if @has_sheep_in(run) and not @rates.has(run) { result is some(lowest) and lowest <= run }
  }

  @shearers.values()
    .flat_map(shearer => shearer.counts.filter((_, count) => count > 0).keys())
    .filter(run => not @rates.has(run))
    .min()
}

spec fn Day.has_sheep_in(self, run: Run) -> Bool {
  any _, shearer in @shearers { shearer.counts.get(run) is some(count) and count > 0 }
}

// Opens the day for corrections. Its next sign-off will have a new number.
pub fn Day.reopen(edit self) {
  claim succeeds == old @is_signed_off
  claim identical(self, Day { ..old self, is_signed_off: false })

  if not @is_signed_off { fail Refusal.not_signed_off }
  @is_signed_off = false
}
