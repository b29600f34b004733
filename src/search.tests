import ./notation
import ./samples {
  SmallTrip, accepts, counted_fish, crowded_trip, heaviest_edge, small_steps, trip_with,
}
import ./trip { ShareLine }
import ./trip_file
import ./weights { Step }

fn chosen(chutes: Int, orders: [Str], step: Step = 1) -> Text {
  trip = Trip { ..trip_with(10, orders), step }
  spans = best_spans(trip, trip.mixes[0], chutes)
  spans.map(span => "{span.species} {notation.range_text(span.range)}").join(", ")
}

test "overlaps are cut up, and merged again under the broader grade as chutes run short" {
  orders = [
    "A | x | cod | round | 1-2 kg | 1",
    "B | x | cod | round | 1-4 kg | 1",
    "C | x | ling | round | 1+ kg | 1",
  ]
  expect chosen(9, orders) == "cod 1000 to 1999 g, cod 2000 to 3999 g, ling 1000 g and up"
  expect chosen(2, orders) == "cod 1000 to 3999 g, ling 1000 g and up"
  expect chosen(1, orders) == "cod 1000 to 3999 g"
  expect chosen(0, orders) == ""
}

test "neighbors aren't merged without a grade that contains both" {
  orders = ["A | x | cod | round | 1-2 kg | 1", "B | x | cod | round | 2-4 kg | 1"]
  expect chosen(1, orders) == "cod 2000 to 3999 g"
}

test "an urgent narrow grade isn't merged away for a broader one" {
  orders = ["A | x | cod | round | 1-4 kg | 2", "B | x | cod | round | 1-2 kg | 1"]
  expect chosen(1, orders) == "cod 1000 to 1999 g"
}

test "fish that aren't expected only get a spare chute" {
  orders = ["A | x | cod | round | 7+ kg | 1", "B | x | ling | round | 1-2 kg | 2"]
  expect chosen(1, orders) == "ling 1000 to 1999 g"
  expect chosen(2, orders) == "cod 7000 g and up, ling 1000 to 1999 g"
}

test "a tie goes to the order that's listed first" {
  (light, heavy) = ("A | x | cod | round | 1-2 kg | 1", "B | x | cod | round | 3-4 kg | 1")
  expect chosen(1, [light, heavy]) == "cod 1000 to 1999 g"
  expect chosen(1, [heavy, light]) == "cod 3000 to 3999 g"
}

test "the ranges are chosen as the grader can be set, and not rounded afterward" {
  // A has more fish than B until its limits are moved.
  orders = ["A | x | cod | round | 1010-1290 g | 1", "B | x | cod | round | 2000-2200 g | 1"]
  expect chosen(1, orders) == "cod 1010 to 1289 g"
  expect chosen(1, orders, step: 100) == "cod 2000 to 2199 g"
}

test "the step between two neighboring grades only gets a chute under a broader one" {
  (light, heavy) = ("A | x | cod | round | 1000-2010 g | 1", "B | x | cod | round | 2010+ g | 1")
  expect chosen(9, [light, heavy], step: 50) == "cod 1000 to 1999 g, cod 2050 g and up"
  expect chosen(9, [light, heavy, "C | x | cod | round | 1+ kg | 2"], step: 50)
    == "cod 1000 to 1999 g, cod 2000 to 2049 g, cod 2050 g and up"
}

test "a split step goes with a wider range, and gets a chute of its own only if one is spare" {
  orders = [
    "A | x | cod | round | 1000-2010 g | 1",
    "B | x | cod | round | 2000-2050 g | 2",
    "C | x | ling | round | 1000-1050 g | 3",
  ]
  expect chosen(2, orders, step: 50) == "cod 1000 to 1999 g, ling 1000 to 1049 g"
  expect chosen(3, orders, step: 50).contains("cod 2000 to 2049 g")
  expect chosen(2, [orders[0], "B | x | cod | round | 2+ kg | 2"], step: 50)
    == "cod 1000 to 1999 g, cod 2000 g and up"
}

test "a step isn't split by a band that holds no whole step, or by another species'" {
  other = each("A | x | cod | round | 1010-1090 g | 1", "A | x | ling | round | 1010-1100 g | 2")
  orders = [other, "B | x | cod | round | 1000-1050 g | 2", "C | x | ling | round | 2+ kg | 3"]
  expect chosen(1, orders, step: 50) == "cod 1000 to 1049 g"
}

test "a band that holds no whole step gets no chute, and cuts no other" {
  narrow = "A | x | cod | round | 1010-1090 g | 1"
  expect chosen(9, [narrow], step: 50) == ""
  expect chosen(9, [narrow, "B | x | cod | round | 1-2 kg | 2"], step: 50) == "cod 1000 to 1999 g"
}

// The model follows README.md's "How chutes are given out", one gram at a time. It tries every
// range that the grader can be set to, and not only those that end near a band's edge. `fish`
// has what the chute counts for at each of the three priorities.
type ModelChute { species: Text, first: Int, last: Int, fish: List<Int> }

fn ModelChute.new(trip: Trip, species: Str, first: Int, last: Int) -> ModelChute {
  var fish = List.filled(3, 0)
  for priority in 1..=3 {
    for grams in first..=last {
      fish[priority - 1] += counted_fish(trip, priority, species, grams)
    }
  }

  ModelChute { species, first, last, fish }
}

fn ModelChute.suits(self, order: trip.Order) -> Bool {
  accepts(order, @species, @first) and accepts(order, @species, @last)
}

// A chute that reaches the heaviest edge stands for one that's open-ended.
fn ModelChute.can_be_set(self, step: Int) -> Bool {
  @first % step == 0 and (@last == heaviest_edge or (@last + 1) % step == 0)
}

fn model_score(trip: Trip, chutes: [ModelChute]) -> List<Int> {
  var aims = List<Int>()
  for priority in 1..=3 {
    orders = trip.orders.filter(order => order.priority == priority)
    first_call = chutes.filter(
      chute => orders.any(order => chute.suits(order))
        and not trip.orders.any(order => order.priority < priority and chute.suits(order))
    )
    aims.push(first_call.sum(chute => chute.fish[priority - 1]))
    aims.push(
      orders.count(
        order => chutes.any(chute => chute.suits(order) and chute.fish[priority - 1] > 0)
      )
    )
    packable = orders.map(
      order => chutes.filter(chute => chute.suits(order)).sum(chute => chute.fish[priority - 1])
    )
    aims.push(packable.sum())
    aims.extend(packable)
  }

  aims
}

fn model_best(trip: Trip, taken: [ModelChute], candidates: [ModelChute]) -> List<Int> {
  var best = model_score(trip, taken)
  if taken.size == trip.chutes - 1 { return best }
  for index, chute in candidates {
    if taken.any(other => other.species == chute.species and other.last >= chute.first) { continue }
    score = model_best(trip, taken + [chute], candidates[index + 1..])
    if score > best { best = score }
  }

  best
}

fn expect_no_better_setup(trip: Trip) {
  var candidates = List<ModelChute>()
  for species in trip.species {
    for first in 0..=heaviest_edge {
      for last in first..=heaviest_edge {
        chute = ModelChute(trip, species, first, last)
        if chute.can_be_set(trip.step) and trip.orders.any(order => chute.suits(order)) {
          candidates.push(chute)
        }
      }
    }
  }

  found = best_spans(trip, trip.mixes[0], trip.chutes - 1).map(span => {
    ModelChute(trip, span.species, span.range.low, (span.range.end else heaviest_edge + 1) - 1)
  })

  expect found.all(chute => candidates.has(chute))
  expect model_score(trip, found) == model_best(trip, [], candidates)
}

test "no setup at all does better" (small: SmallTrip) {
  set_time_limit(120s)
  for step in small_steps { expect_no_better_setup(small.trip(step)) }
}

test "no setup at all does better when orders crowd each other" (seed: u64) {
  set_time_limit(120s)
  for step in small_steps { expect_no_better_setup(crowded_trip(seed, step)) }
}

// Generated trips seldom have a broad order over two grades that meet inside a step.
test "no setup at all does better wherever two grades meet under a broader one" {
  set_time_limit(120s)
  (edge, step) = (each(2..=7), each(2, 3))
  trip = trip_with(each(3, 4), [
    "A | x | cod | round | 1-{edge} g | {each(1, 2)}",
    "B | x | cod | round | {edge}+ g | {each(1, 3)}",
    "C | x | cod | round | 0+ g | {each(1, 2)}",
    "D | x | ling | round | 0+ g | {each(2, 3)}",
  ])

  share_lines = [("cod", 0), ("cod", 4), ("ling", 0)].map(((species, low)) => {
    ShareLine { species, low, end: low + 4, share: if species == "cod" { 4000 } else { 1000 } }
  })

  expect_no_better_setup(Trip { ..trip, step, mixes: [Mix { name: "test", share_lines }] })
}

test "a spare chute isn't used for a cut that helps nobody" {
  orders = ["A | x | cod | round | 1-4 kg | 1", "B | x | cod | round | 2-3 kg | 2"]
  expect chosen(2, orders) == "cod 1000 to 3999 g"
  expect chosen(3, orders) == "cod 1000 to 1999 g, cod 2000 to 2999 g, cod 3000 to 3999 g"
}

test "a range gives up weights that aren't expected, if that serves another order" {
  orders = ["A | x | cod | round | 4+ kg | 1", "B | x | cod | round | 3-6 kg | 2"]
  expect chosen(1, orders) == "cod 4000 to 5999 g"
}

test "equal shares are a tie, however their weights are spread" {
  (orders, winner) = each(
    ("A | x | cod | round | 0+ kg | 1\nB | x | ling | round | 0+ kg | 1", "cod"),
    ("B | x | ling | round | 0+ kg | 1\nA | x | cod | round | 0+ kg | 1", "ling"),
    (
      "A | x | cod | round | 0+ kg | 1\nB | x | ling | round | 0+ kg | 1\n"
        + "C | y | ling | round | 0+ kg | 1",
      "ling",
    ),
  )
  trip = trip_file.read("""
    chutes 2
    [species]
    cod | round | 100%
    ling | round | 100%
    [orders]
    {orders}
    [mix test]
    cod | 1-5 kg | 40%
    ling | 0,3-3 kg | 40%
    """)
  expect best_spans(trip, trip.mixes[0], 1).map(span => span.species) == [winner]
}

type Share = Int where 1 <= it <= 100
type Spreads = List<(ShareLine, Share)> where 1 <= it.size <= 20

test "orders for whole species are ranked by the listed shares, at any weights" (
  cod: Spreads,
  ling: [ShareLine; 2],
  extra: Bool,
) {
  // Ling has as much of the catch as cod, or 0.01% more.
  var share_lines = cod.map(((line, share)) => ShareLine { ..line, species: "cod", share })
  share_lines.push(ShareLine {
    ..ling[0],
    species: "ling",
    share: share_lines.sum(line => line.share),
  })

  if extra {
    share_lines.push(ShareLine { ..ling[1], species: "ling", share: 1 })
  }

  (first, second) = each(("cod", "ling"), ("ling", "cod"))
  orders = ["A | x | {first} | round | 0+ kg | 1", "B | x | {second} | round | 0+ kg | 1"]
  spans = best_spans(trip_with(2, orders), Mix { name: "test", share_lines }, 1)
  expect spans.map(span => span.species) == [if extra { "ling" } else { first }]
}
