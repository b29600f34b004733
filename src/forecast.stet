// How much of an expected catch falls in a range of weights.
import big { Integer }
import ./trip { Mix, ShareLine }
import ./weights { Range, is_in }

// An amount is a count of parts of the catch. Nothing is rounded, so equal shares are always a tie.
pub type Amount = Integer

type PartCount = Integer where not it.is_zero() and not it.negative

// The parts are small enough for each gram of each share line to have a whole number of them.
pub type Forecast { share_lines: List<ShareLine>, parts_per_hundredth: PartCount }

pub fn nothing() -> Amount { Integer.from_int(0) }

pub fn total(amounts: [Amount]) -> Amount {
  claim result.value() == amounts.sum(amount => amount.value())

  var sum = nothing()
  for amount in amounts { sum = sum.add(amount) }
  sum
}

fn divide(parts: Integer, width: Int) -> big.Division {
  require width > 0
  claim result.quotient.value() * width + result.remainder.value() == parts.value()

  parts.div_rem_floor(Integer.from_int(width)) else panic("the width isn't zero")
}

pub fn Forecast.new(mix: Mix) -> Forecast {
  // This becomes the least common multiple of the widths.
  var parts = Integer.from_int(1)
  for line in mix.share_lines {
    width = line.end - line.low
    left_over = divide(parts, width).remainder.to_int() else panic("it's less than the width")
    parts = parts.mul_int(width / width.gcd(left_over))
  }

  Forecast { share_lines: mix.share_lines, parts_per_hundredth: parts }
}

fn amount_in(line: ShareLine, range: Range, parts_per_hundredth: PartCount) -> Amount {
  claim result.value() >= 0

  // Nothing is rounded: each gram of the line gets an equal part of its share.
  claim result.value() * (line.end - line.low)
    == line.share * parts_per_hundredth.value()
      * max(min(line.end, range.end else line.end) - max(line.low, range.low), 0)

  // No share is lost altogether, however thin it is.
  claim (result.value() > 0)
    == any grams: Int { line.low <= grams < line.end and is_in(grams, range) }

  low = max(line.low, range.low)
  end = min(line.end, range.end else line.end)
  if low >= end { return Integer.from_int(0) }

  // The line and the range share this weight.
  prove is_in(low, range)
  per_gram = divide(parts_per_hundredth, line.end - line.low)
  if not per_gram.remainder.is_zero() { panic("the parts don't divide evenly over a share line") }
  per_gram.quotient.mul_int(line.share * (end - low))
}

pub fn Forecast.amount(self, species: Str, range: Range) -> Amount {
  share_lines = @share_lines.filter(line => line.species == species)
  total(share_lines.map(line => amount_in(line, range, @parts_per_hundredth)))
}

pub fn Forecast.whole_catch(self) -> Amount {
  @parts_per_hundredth.mul_int(weights.hundred_percent)
}

// Returns the amount that the mix's shares leave over.
pub fn Forecast.unlisted(self) -> Amount {
  @parts_per_hundredth.mul_int(weights.hundred_percent - @share_lines.sum(line => line.share))
}

// Gives an amount as a percentage of the catch. Only nothing at all is shown as 0%.
pub fn Forecast.share_text(self, amount: Amount) -> Text {
  if amount.is_zero() { return "0%" }
  tenths = amount.div_rounded(@parts_per_hundredth.mul_int(10), :half_up)?.to_int()
    else panic("an amount is at most the whole catch")
  if tenths == 0 { "<0.1%" } else { "{tenths / 10}.{tenths % 10}%" }
}
