// Everything that's decided for one catch mix. All of the mix's sheets are written from this.
import ./grader { Grader }
import ./search
import ./shortage { Unserved }
import ./trip { Mix, Trip }

pub type Setup {
  pub readonly trip: Trip,
  pub readonly mix: Mix,
  pub readonly grader: Grader,
  pub readonly unserved: List<Unserved>,
}

pub fn Setup.new(trip: Trip, mix: Mix) -> Setup {
  grader = Grader(trip, search.best_spans(trip, mix, trip.chutes - 1))
  Setup { trip, mix, grader, unserved: shortage.find_unserved(trip, mix, grader) }
}
