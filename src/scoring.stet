// Scores a choice of chutes by the aims in README.md.
import big { Integer }
import ./forecast { Amount }
import ./pieces { Cut, Run }

// An order's level is its priority's place among the priorities in use, and `level_of` has each
// rank's. `digit_bits` is the width of a digit of `by_order`.
pub type Ranking { level_of: List<Size>, levels: Size, digit_bits: Size }

// What a level gets. Each field is one of the aims, and counts before the next.
type Supply {
  first_call: Amount,
  // How many of its orders get some catch.
  served: Int,
  // The catch that its orders may pack, added up over them.
  packable: Amount,
  // The catch that each may pack, as the digits of one number, with the first order's highest. A
  // digit can hold the most that any order could pack, so this compares as a list would, and is
  // much faster to copy.
  by_order: Integer,
}

// What a chute would supply to a level if it were the only one. `fed` has the ranks of the orders
// that it serves, so that those which an earlier chute serves too aren't counted twice.
type Gain { supply: Supply, fed: List<Size> }

// What some chutes are worth. Scores are compared entry by entry, and the first difference decides.
pub type Score {
  // For each level. All of one level comes before the next, which therefore can't change it.
  supplies: List<Frozen<Supply>>,
  // For each order, the pieces that it may pack, which puts spare chutes to use and settles ties.
  pieces: List<Int>,
}

pub fn Ranking.new(cut: Cut) -> Ranking {
  var distinct = copy cut.priorities
  distinct.dedup()
  level_of: List<Size> =
    cut.priorities.map(priority => distinct.partition_point(other => other < priority))

  // No order counts more of a piece than its most urgent taker does.
  most_for_an_order = forecast.total(cut.pieces.map(piece => piece.takers[0].amount))
  Ranking { level_of, levels: distinct.size, digit_bits: most_for_an_order.magnitude.bit_length() }
}

fn no_supply() -> Supply {
  zero = forecast.nothing()
  Supply { first_call: zero, served: 0, packable: zero, by_order: zero }
}

pub fn Ranking.empty_score(self) -> Score {
  Score {
    supplies: List.filled(@levels, Frozen.of(no_supply())),
    pieces: List.filled(@level_of.size, 0),
  }
}

// Returns what a chute for this run adds to each level.
pub fn Ranking.gains(self, run: Run) -> List<Gain> {
  var gains = List.filled(@levels, Gain { supply: no_supply(), fed: [] })
  first = run.takers[0]
  gains[@level_of[first.rank]].supply.first_call = first.amount
  for taker in run.takers {
    if taker.amount.is_zero() { continue }
    level = @level_of[taker.rank]
    last_rank = @level_of.partition_point(other => other <= level) - 1
    gains[level].fed.push(taker.rank)
    edit supply = gains[level].supply
    supply.served += 1
    supply.packable = supply.packable.add(taker.amount)
    supply.by_order = supply.by_order.add(taker.amount.shl(@digit_bits * (last_rank - taker.rank)))
  }

  gains
}

// Drafts share the supplies that a chute doesn't change.
fn with_gain(supply: Frozen<Supply>, gain: Gain, already_served: [Size]) -> Frozen<Supply> {
  if gain.fed.is_empty() { return supply }
  Frozen.of(Supply {
    first_call: supply.first_call.add(gain.supply.first_call),
    served: supply.served + gain.supply.served - gain.fed.count(rank => already_served.has(rank)),
    packable: supply.packable.add(gain.supply.packable),
    by_order: supply.by_order.add(gain.supply.by_order),
  })
}

// Returns a number that's positive if this supply is the better one, and negative if the rival is.
fn Supply.compare(self, rival: Supply) -> Int {
  if @first_call != rival.first_call { return @first_call.compare(rival.first_call) }
  if @served != rival.served { return @served - rival.served }
  if @packable != rival.packable { return @packable.compare(rival.packable) }
  if @by_order != rival.by_order { return @by_order.compare(rival.by_order) }
  0
}

// Returns the score once this run has a chute too.
pub fn Score.adding(self, run: Run, gains: [Gain], already_served: [Size]) -> Score {
  supplies =
    List.filled_by(gains.size, level => with_gain(@supplies[level], gains[level], already_served))
  var pieces = @pieces
  for taker in run.takers { pieces[taker.rank] += run.pieces }
  Score { supplies, pieces }
}

// Whether the rival is better supplied, even with these gains. Most drafts lose early, so this
// works out no more than it needs.
pub fn Score.falls_short(self, rival: Score, gains: [Gain], already_served: [Size]) -> Bool {
  for level, gain in gains {
    supply = @supplies[level]
    rival_supply = rival.supplies[level].value

    // This repeats the first test of `compare` for speed, since it spares building a whole Supply.
    // Without it, large trips take up to a quarter longer.
    first_call = supply.first_call.add(gain.supply.first_call)
    if first_call.compare(rival_supply.first_call) < 0 { return true }

    lead = with_gain(supply, gain, already_served).value.compare(rival_supply)
    if lead != 0 { return lead < 0 }
  }

  false
}

pub fn Score.beats(self, rival: Score) -> Bool {
  for level, supply in @supplies {
    lead = supply.value.compare(rival.supplies[level].value)
    if lead != 0 { return lead > 0 }
  }

  @pieces > rival.pieces
}
