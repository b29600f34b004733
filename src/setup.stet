// Everything that's decided for one catch mix. All of the mix's sheets are written from this.
import codec
import sha256
import ./grader { Grader }
import ./notation
import ./search
import ./shortage { Unserved }
import ./trip { Mix, Trip }

pub type Setup {
  pub readonly trip: Trip,
  pub readonly mix: Mix,
  pub readonly grader: Grader,
  pub readonly unserved: List<Unserved>,
  // This is on every sheet and label, so that the crew can spot a card from another setup.
  pub readonly code: Text,
}

// The code changes when any fish would go to another chute or get another label.
fn code_for(grader: Grader) -> Text {
  var lines: List<Text> = ["{grader.leftovers}"]
  for chute in grader.chutes {
    lines.push("{chute.number}|{chute.species}|{notation.range_text(chute.range)}")
    for order in chute.labels { lines.push("|{order.name}|{order.buyer}|{order.product()}") }
  }

  codec.hex(sha256.sha256(lines.join("\n"))[..3]).upper_ascii()
}

pub fn Setup.new(trip: Trip, mix: Mix) -> Setup {
  grader = Grader(trip, search.best_spans(trip, mix, trip.chutes - 1))
  Setup {
    trip,
    mix,
    grader,
    unserved: shortage.find_unserved(trip, mix, grader),
    code: code_for(grader),
  }
}
