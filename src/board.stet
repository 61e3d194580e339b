// The board: a day's shearers in ranking order, as callers are shown them.
import json { Json }
import time
import ./names { Name }
import ./tally { Count, Day, Marks, Run, Shearer, Stand }

pub data RunCount is Json { run: Run, count: Count }

pub data Place is Json {
  rank: Int,
  stand: Stand,
  shearer: Name,
  tally: Int,
  penalty_marks: Marks,
  runs: List<RunCount>,
}

pub data Board is Json { date: time.Date, places: List<Place> }

spec fn Place.is_ahead_of(self, other: Place) -> Bool {
  if @tally != other.tally { return @tally > other.tally }
  if @penalty_marks != other.penalty_marks { return @penalty_marks < other.penalty_marks }
  @stand < other.stand
}

spec fn Place.shows(self, shearer: Shearer) -> Bool {
  @shearer == shearer.name
    and @penalty_marks == shearer.penalty_marks
    and @tally == shearer.counts.values().sum()
    and @lists(shearer.counts)
}

// The runs shown are just the stored counts, each once and under its own run, in order of run.
spec fn Place.lists(self, counts: Map<Run, Count>) -> Bool {
  (every each in @runs { counts.get(each.run) == each.count })
    and (every run, count in counts { @runs.has(RunCount { run, count }) })
    and (every i in 0..@runs.size {
      every j in i + 1..@runs.size { @runs[i].run < @runs[j].run }
    })
}

pub fn Board.new(date: time.Date, day: Day) -> Board {
  claim result.date == date

  // Every shearer has exactly one place, and every place is a shearer's.
  claim every stand, _ in day.shearers { result.places.count(place => place.stand == stand) == 1 }
  claim every place in result.places {
    day.shearers.get(place.stand) is some(shearer) and place.shows(shearer)
  }

  // Nobody is ranked below someone he beat, and no two share a rank.
  claim every i, place in result.places { place.rank == i + 1 }
  claim every i, place in result.places {
    every j in i + 1..result.places.size { place.is_ahead_of(result.places[j]) }
  }

  // Nobody is shown a tally that the runs beside it don't add up to.
  claim every place in result.places { place.tally == place.runs.sum(each => each.count) }

  ranked = day.shearers.entry_list()
    .sorted_by(entry => (-entry.value.tally(), entry.value.penalty_marks, entry.key))
  places = List.filled_by(ranked.size, i => Place(i + 1, ranked[i].key, ranked[i].value))
  Board { date, places }
}

fn Place.new(rank: Int, stand: Stand, shearer: Shearer) -> Place {
  claim result.rank == rank and result.stand == stand and result.shows(shearer)
  claim result.tally == result.runs.sum(each => each.count)

  runs = shearer.counts.map((run, count) => RunCount { run, count }).sorted_by(each => each.run)
  Place {
    rank,
    stand,
    shearer: shearer.name,
    tally: shearer.tally(),
    penalty_marks: shearer.penalty_marks,
    runs,
  }
}
