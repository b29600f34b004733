fn share(species: Str, low: weights.Grams, end: weights.Grams?) -> Text {
  mix = Mix {
    name: "winter",
    share_lines: [
      ShareLine { species: "cod", low: 1000, end: 3000, share: 4000 },
      ShareLine { species: "cod", low: 2000, end: 3700, share: 1700 },
      ShareLine { species: "ling", low: 0, end: 1_000_000, share: 1 },
    ],
  }

  expected = Forecast(mix)
  expected.share_text(expected.amount(species, Range { low, end }))
}

test "a share is spread evenly over its weights, and overlapping shares add up" {
  expect share("cod", 0, none) == "57.0%"
  expect share("cod", 0, 1500) == "10.0%"
  expect share("cod", 2500, 3100) == "16.0%"
}

test "nothing is expected of other species or weights" {
  expect share("cod", 0, 1000) == "0%"
  expect share("cod", 3700, none) == "0%"
  expect share("saithe", 0, none) == "0%"
}

test "one gram of the thinnest share still counts" { expect share("ling", 5, 6) == "<0.1%" }

type Light = Int where 0 <= it <= 100

test "an amount is the line's share of each gram, added up with no rounding" (
  line: ShareLine,
  others: List<ShareLine>,
  above_low: Light,
  width: Light,
) {
  low = max(line.low + above_low - 50, 0)
  range = Range { low, end: low + width + 1 }
  var inside = 0
  for grams in low..=low + width {
    if line.low <= grams < line.end { inside += 1 }
  }

  // The other lines have a say in how small the parts are.
  share_lines = others.filter(other => other.species != line.species) + [line]
  expected = Forecast(Mix { name: "test", share_lines })
  expect expected.amount(line.species, range).mul_int(line.end - line.low)
    == expected.parts_per_hundredth.mul_int(inside * line.share)
}
