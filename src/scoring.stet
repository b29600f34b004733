// Scores a choice of chutes by the aims in README.md.
import big { Integer }
import ./forecast { Amount }
import ./pieces { Cut, Run }

// An order's level is its priority's place among the priorities in use, and `level_of` has each
// rank's. `digit_bits` is the width of a digit of `by_order`.
pub type Ranking { level_of: List<Size>, levels: Size, digit_bits: Size }

// The amounts of catch that a level's aims look at. Those of several chutes simply add up.
type Amounts {
  first_call: Amount,
  // The catch that its orders may pack, added up over them.
  packable: Amount,
  // The catch that each may pack, as the digits of one number, with the first order's highest. A
  // digit can hold the most that any order could pack, so this compares as a list would, and is
  // much faster to copy.
  by_order: Integer,
}

// What a level gets. `served` is how many of its orders get some catch.
type Supply { amounts: Amounts, served: Int }

// What a chute adds to a level's supply. `fed` has the ranks of the orders that it gives some
// catch, and isn't a count because an earlier chute may serve some of them too.
type Gain { amounts: Amounts, fed: List<Size> }

// What some chutes are worth. Scores are compared entry by entry, and the first difference decides.
pub type Score {
  // For each level. All of one level comes before the next, which therefore can't change it.
  supplies: List<Frozen<Supply>>,
  // For each order, the pieces that it may pack, which puts spare chutes to use and settles ties.
  pieces: List<Int>,
}

pub fn Ranking.new(cut: Cut) -> Ranking {
  var distinct = copy cut.priorities
  distinct.dedup()
  level_of: List<Size> =
    cut.priorities.map(priority => distinct.partition_point(other => other < priority))

  // No order counts more of a piece than its most urgent taker does.
  most_for_an_order = forecast.total(cut.pieces.map(piece => piece.takers[0].amount))
  Ranking { level_of, levels: distinct.size, digit_bits: most_for_an_order.magnitude.bit_length() }
}

fn no_amounts() -> Amounts {
  zero = forecast.nothing()
  Amounts { first_call: zero, packable: zero, by_order: zero }
}

fn Amounts.plus(self, more: Amounts) -> Amounts {
  Amounts {
    first_call: @first_call.add(more.first_call),
    packable: @packable.add(more.packable),
    by_order: @by_order.add(more.by_order),
  }
}

pub fn Ranking.empty_score(self) -> Score {
  Score {
    supplies: List.filled(@levels, Frozen.of(Supply { amounts: no_amounts(), served: 0 })),
    pieces: List.filled(@level_of.size, 0),
  }
}

// Returns what a chute for this run adds to each level.
pub fn Ranking.gains(self, run: Run) -> List<Gain> {
  var gains = List.filled(@levels, Gain { amounts: no_amounts(), fed: [] })
  first = run.takers[0]
  gains[@level_of[first.rank]].amounts.first_call = first.amount
  for taker in run.takers {
    if taker.amount.is_zero() { continue }
    level = @level_of[taker.rank]
    last_rank = @level_of.partition_point(other => other <= level) - 1
    digit = taker.amount.shl(@digit_bits * (last_rank - taker.rank))
    edit gain = gains[level]
    gain.fed.push(taker.rank)
    gain.amounts.packable = gain.amounts.packable.add(taker.amount)
    gain.amounts.by_order = gain.amounts.by_order.add(digit)
  }

  gains
}

// Drafts share the supplies that a chute doesn't change.
fn with_gain(supply: Frozen<Supply>, gain: Gain, already_served: [Size]) -> Frozen<Supply> {
  if gain.fed.is_empty() { return supply }
  Frozen.of(Supply {
    amounts: supply.amounts.plus(gain.amounts),
    served: supply.served + gain.fed.count(rank => not already_served.has(rank)),
  })
}

// Goes through the four aims in order. Returns a number that's positive if this supply is the
// better one, and negative if the rival is.
fn Supply.compare(self, rival: Supply) -> Int {
  ours = @amounts
  theirs = rival.amounts
  if ours.first_call != theirs.first_call { return ours.first_call.compare(theirs.first_call) }
  if @served != rival.served { return @served - rival.served }
  if ours.packable != theirs.packable { return ours.packable.compare(theirs.packable) }
  if ours.by_order != theirs.by_order { return ours.by_order.compare(theirs.by_order) }
  0
}

// Returns the score once this run has a chute too.
pub fn Score.adding(self, run: Run, gains: [Gain], already_served: [Size]) -> Score {
  supplies =
    List.filled_by(gains.size, level => with_gain(@supplies[level], gains[level], already_served))
  var pieces = @pieces
  for taker in run.takers { pieces[taker.rank] += run.pieces }
  Score { supplies, pieces }
}

// Whether the rival is better supplied, even with these gains. Most drafts lose early, so this
// works out no more than it needs.
pub fn Score.falls_short(self, rival: Score, gains: [Gain], already_served: [Size]) -> Bool {
  for level, gain in gains {
    supply = @supplies[level]
    rival_supply = rival.supplies[level].value

    // This repeats the first test of `compare` for speed, since it spares building a whole Supply.
    // Without it, large trips take up to a quarter longer.
    first_call = supply.amounts.first_call.add(gain.amounts.first_call)
    if first_call.compare(rival_supply.amounts.first_call) < 0 { return true }

    lead = with_gain(supply, gain, already_served).value.compare(rival_supply)
    if lead != 0 { return lead < 0 }
  }

  false
}

pub fn Score.beats(self, rival: Score) -> Bool {
  for level, supply in @supplies {
    lead = supply.value.compare(rival.supplies[level].value)
    if lead != 0 { return lead > 0 }
  }

  @pieces > rival.pieces
}
