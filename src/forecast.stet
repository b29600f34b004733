// How much of an expected catch falls in a range of weights.
import ./trip { Catch, Mix }
import ./weights { Range, is_in }

// Amounts are counted in tiny parts of the catch, so that they add up exactly. Most round widths
// divide this number, which keeps equal amounts equal.
const parts_per_hundredth = 720_720 * 10_000
const whole_catch = weights.hundred_percent * parts_per_hundredth

fn amount_in(part: Catch, range: Range) -> Int {
  claim result >= 0

  // Nothing is rounded: each gram of the catch gets an equal part of its share.
  claim result * (part.end - part.low)
    == part.share * parts_per_hundredth
      * max(min(part.end, range.end else part.end) - max(part.low, range.low), 0)

  // Rounding never loses a catch altogether, however thin it is.
  claim (result > 0) == any grams: Int { part.low <= grams < part.end and is_in(grams, range) }

  low = max(part.low, range.low)
  end = min(part.end, range.end else part.end)
  per_gram = part.share * parts_per_hundredth / (part.end - part.low)

  // If the catch and the range share any weight, they share `low`.
  prove if low < end { is_in(low, range) }
  if low < end { (end - low) * per_gram } else { 0 }
}

pub fn amount(mix: Mix, species: Str, range: Range) -> Int {
  mix.catches.sum(part => if part.species == species { amount_in(part, range) } else { 0 })
}

// Returns the amount that the mix's shares leave over.
pub fn unlisted(mix: Mix) -> Int {
  whole_catch - mix.catches.sum(part => part.share) * parts_per_hundredth
}

// Gives an amount as a percentage of the catch. Only nothing at all is shown as 0%.
pub fn share_text(parts: Int) -> Text {
  if parts == 0 { return "0%" }
  tenths = (parts * 1000 + whole_catch / 2) / whole_catch
  if tenths == 0 { "<0.1%" } else { "{tenths / 10}.{tenths % 10}%" }
}
