test "bands are read in grams and kilograms" {
  expect read_band("400-600 g") == Band { low: 400, end: 600, unit: :g }
  expect read_band("1,5 – 2.25KG") == Band { low: 1500, end: 2250, unit: :kg }
  expect read_band("4+ kg") == Band { low: 4000, end: none, unit: :kg }
  expect read_band("0-1000 kg") == Band { low: 0, end: 1_000_000, unit: :kg }
}

test "a band that's empty, unclear or too heavy is refused" {
  text = each(
    "",
    "kg",
    "1-2",
    "2-1 kg",
    "2-2 kg",
    "1 kg",
    "-1 kg",
    "1- kg",
    "1-2-3 kg",
    "1.-2 kg",
    "1,000-2,000 g",
    "1-2.0001 kg",
    "1-2 lb",
    "1-2 mg",
    "1e1-20 g",
    "+1-2 g",
    "1-2+ kg",
    "1-1000.001 kg",
    "1-99999999999999999999 g",
    "1.2.3-4 kg",
  )
  expect read_band(text) is none
}

test "a label's grade reads back as the same band" (band: Band) {
  expect read_band(band_text(band)) == band
}

test "percentages need their sign, and are above 0 and at most 100" {
  expect read_percent("66,7 %") == 6670
  expect read_percent("0.01%") == 1
  expect read_percent("100%") == 10_000
  expect read_percent(each("0.67", "0%", "100.01%", "-5%", "%", "66.667%")) is none
}

test "a quantity or a catch is read in kilograms or tonnes" {
  expect read_kilos("800 kg") == 800
  expect read_kilos(each("2,5 t", "2.500T", "2500KG")) == 2500
  expect read_kilos(each("1 kg", "0,001 t")) == 1
  expect read_kilos(each("100000 t", "100000000 kg")) == 100_000_000
}

test "a quantity or a catch that's unclear, too fine or out of range is refused" {
  unclear = ["", "t", "800", "800 g", "2 kt", "2 tonnes", "1 000 kg", "1e3 kg", "1-2 t", "+1 t"]
  too_fine = ["12,000 kg", "1.0 kg", "1,0000 t", "1, t", ",5 t"]
  out_of_range = [
    "0 kg",
    "0,000 t",
    "-1 t",
    "100000,001 t",
    "100000001 kg",
    "9999999999999999999 t",
  ]
  for text in unclear { expect read_kilos(text) is none }
  for text in too_fine { expect read_kilos(text) is none }
  for text in out_of_range { expect read_kilos(text) is none }
}

test "a count is a whole number from its least up, and only digits can be too large" {
  expect read_count(each("2", " 02 "), least: 2) == 2
  expect read_count("9223372036854775807", least: 2) == Int.max_value()
  expect read_count("9223372036854775808", least: 2) fails :too_large
  text = each("1", "", "+2", "2,0", "2 3", "-99999999999999999999")
  expect read_count(text, least: 2) fails :not_a_count
}

test "a range is printed with its last gram" {
  expect range_text(Range { low: 1500, end: 2999 }) == "1500 to 2998 g"
  expect range_text(Range { low: 1500, end: none }) == "1500 g and up"
  expect band_text(Band { low: 1500, end: 10_000, unit: :kg }) == "1.5-10 kg"
}
