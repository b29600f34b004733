// How weights and percentages are written, in the foreman's file and on the sheets.
import ./weights { Band, Kilos, ListedGrams, Percent, Range, Step, Unit }

type Kilograms = Decimal(3)

// Reads digits with a decimal point or a Norwegian decimal comma, and multiplies them by 10 to the
// power of `places`. More decimals than that are refused, so that 1,000 g isn't read as one gram.
fn read_scaled(text: Str, places: Int) -> Int? {
  digits = text.trim().replace(",", ".")
  (whole, after_point) = digits.cut('.')
  fraction = after_point else ""
  if whole.is_empty() or fraction.size > places { return none }
  if after_point is not none and fraction.is_empty() { return none }
  "{whole}{fraction.pad_end(places, '0')}".parse_digits(10)
}

fn read_whole_number(text: Str) -> Int? { read_scaled(text, 0) }

pub type BadCount = not_a_count | too_large

// Reads a whole number that's at least `least`. It's only too large if an Int can't hold it.
pub fn read_count(text: Str, least: Int) -> Int {
  claim if succeeds { result >= least }

  digits = text.trim()
  if digits.is_empty() or not digits.bytes.all(byte => byte.is_digit()) {
    fail BadCount.not_a_count
  }

  count = digits.parse_digits(10) else fail BadCount.too_large
  if count < least { fail BadCount.not_a_count }
  count
}

// The sign is required, so that a yield of 0.67 isn't read as 0.67%.
pub fn read_percent(text: Str) -> Percent? {
  Percent.of(try read_scaled(try text.strip_suffix("%"), 2))
}

// Reads a weight such as "2,5 t" or "800 kg".
pub fn read_kilos(text: Str) -> Kilos? {
  plain = text.lower_ascii()
  if plain.strip_suffix("t") is some(tonnes) { return Kilos.of(try read_scaled(tonnes, 3)) }
  Kilos.of(try read_whole_number(try plain.strip_suffix("kg")))
}

// Reads a step such as "10 g".
pub fn read_step(text: Str) -> Step? {
  Step.of(try read_whole_number(try text.lower_ascii().strip_suffix("g")))
}

fn read_grams(text: Str, unit: Unit) -> ListedGrams? {
  ListedGrams.of(try read_scaled(text, unit.places))
}

// Reads a band such as "1-2,5 kg", "400-600 g" or "4+ kg".
pub fn read_band(text: Str) -> Band? {
  plain = text.lower_ascii().replace("–", "-")
  unit: Unit = if plain.ends_with("kg") { :kg } else { :g }
  limits = (try plain.strip_suffix(unit.name)).trim()
  if limits.strip_suffix("+") is some(lightest) {
    return Band { low: try read_grams(lightest, unit), end: none, unit }
  }

  (first, second) = limits.cut('-')
  low = try read_grams(first, unit)
  end = try read_grams(try second, unit)
  if low < end { Band { low, end, unit } } else { none }
}

fn weight_text(grams: ListedGrams, unit: Unit) -> Text {
  match unit {
    :g => "{grams}"
    :kg => Kilograms.units(grams).text().without_trailing_zeros()
  }
}

pub fn band_text(band: Band) -> Text {
  low = weight_text(band.low, band.unit)
  end = band.end else return "{low}+ {band.unit.name}"
  "{low}-{weight_text(end, band.unit)} {band.unit.name}"
}

// A grader is set by its first and its last gram, so both limits are included here.
pub fn range_text(range: Range) -> Text {
  end = range.end else return "{range.low} g and up"
  "{range.low} to {end - 1} g"
}
