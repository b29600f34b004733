import ./samples { SmallTrip, accepts, heaviest_edge, number, small_steps, trip_with }

// Returns a sheet with XXXXXX in place of the setup's code.
fn sample(sheet: fn(Setup) -> Text) -> Text {
  trip =
    trip_with(4, ["A | Vigo | cod | H&G | 1-2 kg | 1", "B7 | Tromsø | cod | round | 2+ kg | 2"])
  setup = Setup(trip, trip.mixes[0])
  sheet(setup).replace(setup.code, "XXXXXX")
}

test "the settings list every weight of every species" {
  expect sample(settings_csv) == """
    species,first_gram,last_gram,chute,setup
    cod,0,1999,4,XXXXXX
    cod,2000,3999,1,XXXXXX
    cod,4000,,2,XXXXXX
    ling,0,,4,XXXXXX
    (any other),0,,4,XXXXXX

    """
}

test "each chute in use has a card" {
  expect sample(cards) == """
    CHUTE 1: cod
    Whole fish of 2000 to 3999 g

    Trim, pack and label for the first order that isn't filled:
      1.  A   Vigo    H&G 1-2 kg
      2.  B7  Tromsø  round 2+ kg

    Mix test, setup XXXXXX
    {cut_line}CHUTE 2: cod
    Whole fish of 4000 g and up

    Trim, pack and label for:
      1.  B7  Tromsø  round 2+ kg

    Mix test, setup XXXXXX
    {cut_line}CHUTE 4: LEFTOVERS
    Use no buyer's label on these fish:
      cod          0 to 1999 g
      ling         0 g and up
      (any other)  0 g and up

    Mix test, setup XXXXXX

    """
}

test "each order on each chute has a label" {
  expect sample(labels).split_text(cut_line).list() == [
    "Vigo\nOrder A\ncod, H&G\nGrade 1-2 kg\nChute 1, setup XXXXXX\n",
    "Tromsø\nOrder B7\ncod, round\nGrade 2+ kg\nChute 1, setup XXXXXX\n",
    "Tromsø\nOrder B7\ncod, round\nGrade 2+ kg\nChute 2, setup XXXXXX\n",
    "LEFTOVERS\nUngraded\nChute 4, setup XXXXXX\n",
  ]
}

test "a fish that follows the written settings gets only true labels" (small: SmallTrip) {
  trip = small.trip(each(small_steps))
  setup = Setup(trip, trip.mixes[0])
  rows = csv.rows(settings_csv(setup), ',')
  label_texts = labels(setup)
  for species in trip.species {
    for grams in 0..=heaviest_edge {
      matching = rows.filter(row => {
        row[0] == species and number(row[1]) <= grams and (row[2] == "" or grams <= number(row[2]))
      })

      expect matching.size == 1
      chute = number(matching[0][3])
      expect 1 <= chute <= trip.chutes

      labeled = trip.orders.filter(order => label_texts.split_text(cut_line).any(text => {
        text.contains("Order {order.name}\n") and text.contains("Chute {chute},")
      }))

      expect labeled.all(order => accepts(order, species, grams))
      expect labeled.is_empty() == (chute == trip.chutes)
    }
  }
}
