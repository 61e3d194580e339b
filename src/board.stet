// The board: a day's shearers with their tallies, as callers are shown them.
import json { Json }
import time
import ./tally { Count, Day, Name, Run, Shearer, Stand }

pub data RunCount is Json { run: Run, count: Count }
pub data Place is Json { stand: Stand, shearer: Name, tally: Int, runs: List<RunCount> }
pub data Board is Json { date: time.Date, places: List<Place> }

pub fn Board.new(date: time.Date, day: Day) -> Board {
  Board { date, places: day.shearers.map((stand, shearer) => place_of(stand, shearer)) }
}

fn place_of(stand: Stand, shearer: Shearer) -> Place {
  runs = shearer.counts.map((run, count) => RunCount { run, count }).sorted_by(each => each.run)
  Place { stand, shearer: shearer.name, tally: shearer.tally(), runs }
}
