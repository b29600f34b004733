// Weights in whole grams, and the conversion from a buyer's trimmed band to whole fish.

// A tonne is heavier than any fish on a grader, and keeps the arithmetic exact.
pub const max_listed_grams = 1_000_000

// Percentages are counted in hundredths, so 66.7% is 6670.
pub const hundred_percent = 10_000

pub type ListedGrams = Int where 0 <= it <= max_listed_grams
pub type Percent = Int where 1 <= it <= hundred_percent

// An order's quantity or a mix's catch, from 1 kg to 100000 t.
pub type Kilos = Int where 1 <= it <= 100_000_000

// A grader takes only limits that are multiples of its step, in grams.
pub const max_step = 1000
pub type Step = Int where 1 <= it <= max_step

// No edge of a range is above the heaviest listed weight at the lowest yield, moved up to a step.
pub type Grams = Int where 0 <= it <= max_listed_grams * hundred_percent + max_step

// `places` is how many decimals of the unit make a gram.
pub table Unit | places: Int {
  g            | 0
  kg           | 3
}

// Weights as the foreman lists them: from `low` up to, but not including, `end`. A band with no end
// is open at the top.
pub data Band { low: ListedGrams, end: ListedGrams?, unit: Unit }
  where if end is some(limit) { low < limit } else { true }

// Weights of whole fish, with the same kind of limits as a Band. A range is never empty.
pub data Range { low: Grams, end: Grams? } where if end is some(limit) { low < limit } else { true }

pub spec fn is_in(grams: Int, range: Range) -> Bool {
  range.low <= grams and if range.end is some(end) { grams < end } else { true }
}

// Whether both limits can be keyed in on a grader with this step.
pub spec fn is_on_steps(range: Range, step: Step) -> Bool {
  range.low % step == 0 and if range.end is some(end) { end % step == 0 } else { true }
}

spec fn is_one_step(range: Range, step: Step) -> Bool {
  range.low % step == 0 and range.end is some(end) and end == range.low + step
}

// Whether a whole fish is inside the band once it's trimmed. Nothing is rounded.
pub spec fn trims_into(grams: Int, yield: Int, band: Band) -> Bool {
  trimmed = grams * yield
  band.low * 10_000 <= trimmed and if band.end is some(end) { trimmed < end * 10_000 } else { true }
}

// Returns the weight of the lightest whole fish that trims to at least `trimmed`.
fn lightest_whole(trimmed: ListedGrams, yield: Percent) -> Grams {
  claim every grams: Int { (result <= grams) == (trimmed * 10_000 <= grams * yield) }

  (trimmed * hundred_percent).ceil_div(yield)
}

pub fn Band.to_whole(self, yield: Percent) -> Range {
  // No fish in the range is outside the band, and no fish in the band is left out of the range.
  claim every grams: Int { is_in(grams, result) == trims_into(grams, yield, self) }

  low = lightest_whole(@low, yield)
  end = @end else return Range { low, end: none }
  Range { low, end: lightest_whole(end, yield) }
}

// Returns the widest range inside this one that the grader can be set to, if there is any. A limit
// never moves outward, however near a multiple is, since that would let in fish of the wrong grade.
pub fn Range.narrowed_to(self, step: Step) -> Range? {
  claim if result is some(range) { is_on_steps(range, step) and @contains(range) }

  // No limit moves further than it has to, and no range is given up that could be set.
  claim every other: Range {
    if is_on_steps(other, step) and @contains(other) {
      result is some(range) and range.contains(other)
    }
  }

  low = @low.round_up(step)
  exact_end = @end else return Range { low, end: none }
  end = exact_end - exact_end % step
  if low < end { Range { low, end } } else { none }
}

// Returns the steps that are only partly inside this range, or none if it holds no whole step.
pub fn Range.split_steps(self, step: Step) -> List<Range> {
  claim if @narrowed_to(step) is none { result.is_empty() }
  claim every other: Range {
    if @narrowed_to(step) is not none {
      result.has(other) == (is_one_step(other, step) and @overlaps(other) and not @contains(other))
    }
  }

  narrowed = @narrowed_to(step) else return []
  var steps = List<Range>()
  if @low < narrowed.low {
    steps.push(Range { low: narrowed.low - step, end: narrowed.low })
  }

  if narrowed.end is some(end) and @end != end { steps.push(Range { low: end, end: end + step }) }
  steps
}

pub fn Range.contains(self, other: Range) -> Bool {
  claim result == every grams: Int {
    if is_in(grams, other) { is_in(grams, self) }
  }

  // If any weight of `other` is outside, one of these two is.
  prove is_in(other.low, other)
  prove if @end is some(end) { not is_in(end, self) }

  end = @end else return @low <= other.low
  @low <= other.low and other.end is some(other_end) and other_end <= end
}

pub fn Range.ends_by(self, grams: Grams) -> Bool { @end is some(end) and end <= grams }

pub fn Range.overlaps(self, other: Range) -> Bool {
  claim result == any grams: Int { is_in(grams, self) and is_in(grams, other) }

  // If they share any weight, they share this one.
  spec first = max(@low, other.low)
  prove if not @ends_by(other.low) and not other.ends_by(@low) {
    is_in(first, self) and is_in(first, other)
  }

  not @ends_by(other.low) and not other.ends_by(@low)
}

spec fn is_between(edge: Int, low: Int, end: Grams?) -> Bool {
  low < edge and if end is some(limit) { edge < limit } else { true }
}

// Returns the nearest weight above `grams` at which one of the ranges begins or ends.
fn next_edge(ranges: [Range], grams: Grams) -> Grams? {
  claim if result is some(edge) { edge > grams }
  claim if result is some(edge) {
    any range in ranges { range.low == edge or range.end == edge }
  }

  claim every range in ranges {
    not is_between(range.low, grams, result)
      and not (range.end is some(end) and is_between(end, grams, result))
  }

  var nearest: Grams? = none
  for range in ranges {
    edge = (if range.low > grams { some(range.low) } else { range.end }) else continue
    if edge > grams { nearest = min(edge, nearest else edge) }
  }

  nearest
}

// Cuts all the weights from zero upward at every edge of these ranges, so that each piece is either
// inside a range or clear of it. The pieces are in order of weight.
pub fn cut_at_edges(ranges: [Range]) -> List<Range> {
  claim every grams: Int {
    if grams >= 0 { result.count(piece => is_in(grams, piece)) == 1 }
  }

  claim every piece in result {
    every range in ranges { range.contains(piece) or not range.overlaps(piece) }
  }

  claim every step: Step {
    if ranges.all(range => is_on_steps(range, step)) {
      result.all(piece => is_on_steps(piece, step))
    }
  }

  var pieces = List<Range>(), low: Grams = 0
  while next_edge(ranges, low) is some(end) {
    // So far, the pieces hold each weight below `low` once, and no other.
    invariant every grams: Int {
      pieces.count(piece => is_in(grams, piece)) == if 0 <= grams < low { 1 } else { 0 }
    }

    pieces.push(Range { low, end })
    low = end
  }

  pieces.push(Range { low, end: none })
  pieces
}
