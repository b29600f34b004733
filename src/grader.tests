import ./notation
import ./samples { SmallTrip, best_grader, heaviest_edge, small_steps, trip_with }

fn Grader.lines(self, species: Str) -> List<Text> {
  @settings(species).map(setting => "{notation.range_text(setting.range)}: {setting.chute}")
}

test "the gaps around the chutes, and other species, go to the last chute" {
  grader =
    best_grader(trip_with(6, ["A | x | cod | H&G | 1-2 kg | 1", "B | x | cod | round | 5+ kg | 1"]))
  expect grader.lines("cod")
    == ["0 to 1999 g: 6", "2000 to 3999 g: 1", "4000 to 4999 g: 6", "5000 g and up: 2"]
  expect grader.lines("ling") == ["0 g and up: 6"]
}

test "a chute carries every label that fits, by priority and then as listed" {
  orders = [
    "A | x | cod | round | 2-4 kg | 2",
    "B | x | cod | H&G | 1-2 kg | 1",
    "C | x | cod | round | 2001-4000 g | 3",
    "D | x | cod | round | 1+ kg | 2",
    "E | x | ling | round | 2-4 kg | 2",
  ]
  grader = best_grader(trip_with(2, orders))
  expect grader.chutes[0].labels.map(order => order.name) == ["B", "A", "D"]
}

test "each fish goes to the chute whose card lists it, or else to the leftovers" (
  small: SmallTrip,
) {
  grader = best_grader(small.trip(each(small_steps)))
  for species in ["cod", "ling"] {
    for grams in 0..=heaviest_edge {
      fish = Range { low: grams, end: grams + 1 }
      sent_to = grader.settings(species).filter(setting => setting.range.contains(fish))
      listed = grader.chutes.filter(chute => chute.takes_from(species, fish))
      expected: List<Int> = if listed.is_empty() {
        [grader.leftovers_chute]
      } else {
        listed.map(chute => chute.number)
      }

      expect sent_to.map(setting => setting.chute) == expected
    }
  }
}

test "with enough chutes, every order may pack each step that's all in its band" (
  small: SmallTrip,
) {
  trip = Trip { ..small.trip(each(small_steps)), chutes: 30 }
  grader = best_grader(trip)
  for order in trip.orders {
    for grams in 0..=heaviest_edge {
      fish = Range { low: grams, end: grams + 1 }
      is_offered =
        grader.chutes.any(chute => chute.labels.has(order) and chute.range.contains(fish))
      first = grams - grams % trip.step
      ends = [first, first + trip.step - 1]
      expect is_offered == ends.all(weight => samples.accepts(order, order.species, weight))
    }
  }
}
