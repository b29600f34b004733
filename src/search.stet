// Chooses which ranges get a chute.
//
// Each species is cut into pieces at the edges of its orders' ranges, once those are narrowed to
// the grader's steps. A chute takes one piece, or a run of pieces that some order's grade contains.
// The search walks through the pieces and keeps the best draft for each state that could matter
// later, so its answer is the best there is.
//
// The fish in a step that's split for a priority don't count for that priority's orders. README.md
// says when a step is split.
import big { Integer }
import ./forecast { Amount, Forecast }
import ./trip { Mix, Order, Priority, Trip }
import ./weights { Range, Step, is_on_steps }

pub data Span { species: Text, range: Range }

// A step that's split for this priority and all that are less urgent, with the catch that it has.
type SplitStep { range: Range, priority: Priority, amount: Amount }

// An order whose grade contains a run, with the run's catch that counts for it.
type Taker { rank: Size, amount: Amount }

// A piece, or a run of them. Its takers go by rank.
type Run { span: Span, takers: List<Taker>, pieces: Int }

// An order's rank is its place by priority, and then by its line in the file. Its level is its
// priority's place among the priorities in use. `digit_bits` is the width of a digit of `by_order`.
type Ranking { level_of: List<Size>, levels: Size, digit_bits: Size }

// What a level gets, by the aims in README.md. Each field counts before the next.
type Supply {
  first_call: Amount,
  // How many of its orders get some catch.
  served: Int,
  // The catch that its orders may pack, added up over them.
  packable: Amount,
  // The catch that each may pack, as the digits of one number, with the first order's highest. A
  // digit can hold the most that any order could pack, so this compares as a list would, and is
  // much faster to copy.
  by_order: Integer,
}

// What a chute adds to a level's supply. `fed` has the ranks of the orders that it gives some
// catch.
type Gain { first_call: Amount, fed: List<Size>, packable: Amount, by_order: Integer }

// What some chutes are worth. Scores are compared entry by entry, and the first difference decides.
type Score {
  // For each level. All of one level comes before the next, which therefore can't change it.
  supplies: List<Frozen<Supply>>,
  // For each order, the pieces that it may pack, which puts spare chutes to use and settles ties.
  pieces: List<Int>,
}

type Draft { spans: List<Span>, score: Score }

// All that the rest of the search needs to know about a draft. `served` has the orders that already
// get some catch and that also want the next piece, so that none is counted twice.
type State { chutes_used: Int, served: List<Size> }

type Drafts = Map<State, Draft>

spec fn fit_in(drafts: Drafts, chutes: Int) -> Bool {
  every state, draft in drafts {
    draft.spans.size == state.chutes_used and state.chutes_used <= chutes
  }
}

spec fn can_be_set(drafts: Drafts, step: Step) -> Bool {
  every _, draft in drafts { draft.spans.all(span => is_on_steps(span.range, step)) }
}

fn Ranking.new(priorities: [Priority], most_for_an_order: Amount) -> Ranking {
  var distinct = copy priorities
  distinct.dedup()
  level_of: List<Size> =
    priorities.map(priority => distinct.partition_point(other => other < priority))
  Ranking { level_of, levels: distinct.size, digit_bits: most_for_an_order.magnitude.bit_length() }
}

fn Ranking.empty_score(self) -> Score {
  zero = forecast.nothing()
  supply = Supply { first_call: zero, served: 0, packable: zero, by_order: zero }
  Score {
    supplies: List.filled(@levels, Frozen.of(supply)),
    pieces: List.filled(@level_of.size, 0),
  }
}

// Returns what a chute for this run adds to each level.
fn Ranking.gains(self, run: Run) -> List<Gain> {
  zero = forecast.nothing()
  var gains =
    List.filled(@levels, Gain { first_call: zero, fed: [], packable: zero, by_order: zero })
  first = run.takers[0]
  gains[@level_of[first.rank]].first_call = first.amount
  for taker in run.takers {
    if taker.amount.is_zero() { continue }
    level = @level_of[taker.rank]
    last_rank = @level_of.partition_point(other => other <= level) - 1
    edit gain = gains[level]
    gain.fed.push(taker.rank)
    gain.packable = gain.packable.add(taker.amount)
    gain.by_order = gain.by_order.add(taker.amount.shl(@digit_bits * (last_rank - taker.rank)))
  }

  gains
}

// Drafts share the supplies that a chute doesn't change.
fn with_gain(supply: Frozen<Supply>, gain: Gain, already_served: [Size]) -> Frozen<Supply> {
  if gain.fed.is_empty() { return supply }
  Frozen.of(Supply {
    first_call: supply.first_call.add(gain.first_call),
    served: supply.served + gain.fed.count(rank => not already_served.has(rank)),
    packable: supply.packable.add(gain.packable),
    by_order: supply.by_order.add(gain.by_order),
  })
}

// Returns a number that's positive if this supply is the better one, and negative if the rival is.
fn Supply.compare(self, rival: Supply) -> Int {
  if @first_call != rival.first_call { return @first_call.compare(rival.first_call) }
  if @served != rival.served { return @served - rival.served }
  if @packable != rival.packable { return @packable.compare(rival.packable) }
  if @by_order != rival.by_order { return @by_order.compare(rival.by_order) }
  0
}

// Returns the score once this run has a chute too.
fn Score.adding(self, run: Run, gains: [Gain], already_served: [Size]) -> Score {
  supplies =
    List.filled_by(gains.size, level => with_gain(@supplies[level], gains[level], already_served))
  var pieces = @pieces
  for taker in run.takers { pieces[taker.rank] += run.pieces }
  Score { supplies, pieces }
}

// Whether the rival is better supplied, even with these gains. Most drafts lose early, so this
// works out no more than it needs.
fn Score.falls_short(self, rival: Score, gains: [Gain], already_served: [Size]) -> Bool {
  for level, gain in gains {
    supply = @supplies[level]
    rival_supply = rival.supplies[level].value
    if supply.first_call.add(gain.first_call).compare(rival_supply.first_call) < 0 { return true }
    lead = with_gain(supply, gain, already_served).value.compare(rival_supply)
    if lead != 0 { return lead < 0 }
  }

  false
}

fn Score.beats(self, rival: Score) -> Bool {
  for level, supply in @supplies {
    lead = supply.value.compare(rival.supplies[level].value)
    if lead != 0 { return lead > 0 }
  }

  @pieces > rival.pieces
}

fn Run.find_taker(self, rank: Size) -> read Taker? {
  taker = try @takers.get(@takers.partition_point(other => other.rank < rank))
  if taker.rank == rank { taker } else { none }
}

// Returns none if no grade contains both runs.
fn Run.merged_with(self, next: Run) -> Run? {
  takers = @takers.filter_map(taker => {
    more = try next.find_taker(taker.rank)
    Taker { rank: taker.rank, amount: taker.amount.add(more.amount) }
  })

  if takers.is_empty() { return none }
  span = Span {
    species: @span.species,
    range: Range { low: @span.range.low, end: next.span.range.end },
  }

  Run { span, takers, pieces: @pieces + next.pieces }
}

// Returns each step of a species that's split, once, under the most urgent order that splits it.
fn find_split_steps(
  species: Str,
  ranked: [Order],
  step: Step,
  expected: Forecast,
) -> List<SplitStep> {
  var splits = List<SplitStep>()
  for order in ranked {
    if order.species != species { continue }
    for range in order.whole_range().split_steps(step) {
      if splits.any(split => split.range == range) { continue }
      amount = expected.amount(species, range)
      splits.push(SplitStep { range, priority: order.priority, amount })
    }
  }

  splits
}

// Returns the catch in these steps that doesn't count for this priority.
fn split_amount(splits: [SplitStep], priority: Priority) -> Amount {
  forecast.total(splits.filter(split => split.priority <= priority).map(split => split.amount))
}

// Returns the pieces that some order wants, by species and then by weight.
fn cut_into_pieces(species: [Text], ranked: [Order], step: Step, expected: Forecast) -> List<Run> {
  claim result.all(piece => is_on_steps(piece.span.range, step))

  wanted = ranked.map(order => Span {
    species: order.species,
    range: order.settable_range(step) else panic("only orders that hold a whole step are ranked"),
  })

  var pieces = List<Run>()
  for name in species {
    splits = find_split_steps(name, ranked, step, expected)
    ranges = wanted.filter(span => span.species == name).map(span => span.range)
    for range in weights.cut_at_edges(ranges) {
      all_fish = expected.amount(name, range)
      splits_inside = splits.filter(split => range.contains(split.range))
      var takers = List<Taker>()
      for rank, span in wanted {
        if span.species != name or not span.range.contains(range) { continue }
        amount = all_fish.sub(split_amount(splits_inside, ranked[rank].priority))
        takers.push(Taker { rank, amount })
      }

      if takers.is_empty() { continue }
      pieces.push(Run { span: Span { species: name, range }, takers, pieces: 1 })
    }
  }

  pieces
}

fn orders_at(pieces: [Run], at: Size) -> List<Size> {
  if at < pieces.size { pieces[at].takers.map(taker => taker.rank) } else { [] }
}

fn is_better(score: Score, state: State, drafts: Drafts) -> Bool {
  rival = drafts.get(state) else return true
  score.beats(rival.score)
}

// Continues each draft by sending a piece to the leftovers.
fn pass_over(drafts: Drafts, next_orders: [Size], edit into: Drafts) {
  claim every chutes: Int {
    if fit_in(drafts, chutes) and fit_in(old into, chutes) { fit_in(into, chutes) }
  }

  claim every step: Step {
    if can_be_set(drafts, step) and can_be_set(old into, step) { can_be_set(into, step) }
  }

  for state, draft in drafts {
    next = State { ..state, served: state.served.filter(rank => next_orders.has(rank)) }
    if is_better(draft.score, next, into) { into[next] = draft }
  }
}

// Continues each draft that has a free chute by giving that chute to the run.
fn give_chute(
  drafts: Drafts,
  run: Run,
  ranking: Ranking,
  chutes: Int,
  next_orders: [Size],
  edit into: Drafts,
) {
  claim if fit_in(drafts, chutes) and fit_in(old into, chutes) { fit_in(into, chutes) }
  claim every step: Step {
    if is_on_steps(run.span.range, step)
        and can_be_set(drafts, step)
        and can_be_set(old into, step) {
      can_be_set(into, step)
    }
  }

  // An order that was served earlier and goes on past the run contains the run too.
  continuing = run.takers.filter(taker => next_orders.has(taker.rank))
  fed = continuing.filter(taker => not taker.amount.is_zero()).map(taker => taker.rank)
  unfed = continuing.filter(taker => taker.amount.is_zero()).map(taker => taker.rank)
  gains = ranking.gains(run)
  for state, draft in drafts {
    if state.chutes_used == chutes { continue }
    served = fed + unfed.filter(rank => state.served.has(rank))
    next = State { chutes_used: state.chutes_used + 1, served }

    if into.get(next) is some(rival) and draft.score.falls_short(rival.score, gains, state.served) {
      continue
    }

    score = draft.score.adding(run, gains, state.served)
    if is_better(score, next, into) {
      into[next] = Draft { spans: draft.spans + [run.span], score }
    }
  }
}

// Returns the best ranges for this many chutes, by species and then by weight. The count leaves out
// the chute for leftovers.
pub fn best_spans(trip: Trip, mix: Mix, chutes: Int) -> List<Span> {
  require chutes >= 0
  claim result.size <= chutes
  claim every span in result { is_on_steps(span.range, trip.step) }

  // An order that the grader can't be set for takes no part.
  ranked = trip.ranked_orders().filter(order => order.settable_range(trip.step) is not none)
  pieces = cut_into_pieces(trip.species, ranked, trip.step, Forecast(mix))

  // No order counts more of a piece than its most urgent taker does.
  most_for_an_order = forecast.total(pieces.map(piece => piece.takers[0].amount))
  ranking = Ranking(ranked.map(order => order.priority), most_for_an_order)

  // The drafts at an index have decided all the pieces before it.
  var decided = List.filled(pieces.size + 1, Drafts())
  decided[0][State { chutes_used: 0, served: [] }] = Draft {
    spans: [],
    score: ranking.empty_score(),
  }

  for first, piece in pieces {
    invariant every each in decided { fit_in(each, chutes) and can_be_set(each, trip.step) }

    drafts = replace(edit decided[first], Drafts())
    pass_over(drafts, orders_at(pieces, first + 1), edit decided[first + 1])
    var run = piece
    for end in first + 1..=pieces.size {
      invariant every each in decided { fit_in(each, chutes) and can_be_set(each, trip.step) }
      invariant is_on_steps(run.span.range, trip.step)

      give_chute(drafts, run, ranking, chutes, orders_at(pieces, end), edit decided[end])
      next = pieces.get(end) else break
      run = run.merged_with(next) else break
    }
  }

  finished = decided[pieces.size].values()
  unbeaten = finished.filter(draft => not finished.any(rival => rival.score.beats(draft.score)))
  best =
    unbeaten.min_by(draft => draft.spans.size) else panic("a draft with no chutes always finishes")
  best.spans
}
