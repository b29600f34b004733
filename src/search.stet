// Chooses which ranges get a chute.
//
// Each species is cut into pieces at the edges of its orders' ranges. A chute takes one piece, or a
// run of pieces that some order's grade contains. The search walks through the pieces and keeps the
// best draft for each state that could matter later, so its answer is the best there is.
import ./forecast { Amount, Forecast }
import ./trip { Mix, Priority, Trip }
import ./weights { Range }

pub data Span { species: Text, range: Range }

// A piece, or a run of them. `orders` has the ranks of the orders whose grades contain it, in
// order.
type Run { span: Span, orders: List<Size>, amount: Amount, pieces: Int }

// An order's rank is its place by priority, and then by its line in the file. Its level is its
// priority's place among the priorities in use.
type Ranking { level_of: List<Size>, levels: Size }

// The catch on which a level has first call, and how many of its orders get some catch.
type Supply { first_call: Amount, served: Int }

// What some chutes are worth. Scores are compared entry by entry, and the first difference decides.
type Score {
  // For each level.
  supplies: List<Supply>,
  // For each level, the catch that its orders may pack, added up over those orders.
  packable: List<Amount>,
  // For each order, the pieces that it may pack, which puts spare chutes to use and settles ties.
  pieces: List<Int>,
}

type Draft { spans: List<Span>, score: Score }

// All that the rest of the search needs to know about a draft. `served` has the orders that already
// get some catch and that also want the next piece, so that none is counted twice.
type State { chutes_used: Int, served: List<Size> }

type Drafts = Map<State, Draft>

spec fn fit_in(drafts: Drafts, chutes: Int) -> Bool {
  every state, draft in drafts {
    draft.spans.size == state.chutes_used and state.chutes_used <= chutes
  }
}

fn Ranking.new(priorities: [Priority]) -> Ranking {
  var distinct = copy priorities
  distinct.dedup()
  level_of: List<Size> =
    priorities.map(priority => distinct.partition_point(other => other < priority))
  Ranking { level_of, levels: distinct.size }
}

fn Ranking.empty_score(self) -> Score {
  Score {
    supplies: List.filled(@levels, Supply { first_call: forecast.nothing(), served: 0 }),
    packable: List.filled(@levels, forecast.nothing()),
    pieces: List.filled(@level_of.size, 0),
  }
}

// Returns the score's supplies once this run has a chute too.
fn Ranking.supplies_with(self, score: Score, run: Run, already_served: [Size]) -> List<Supply> {
  var supplies = score.supplies
  if run.amount.is_zero() { return supplies }
  edit most_urgent = supplies[@level_of[run.orders[0]]]
  most_urgent.first_call = most_urgent.first_call.add(run.amount)
  for rank in run.orders {
    if not already_served.has(rank) { supplies[@level_of[rank]].served += 1 }
  }

  supplies
}

// Returns the whole score once this run has a chute too, given its new supplies.
fn Ranking.score_with(self, score: Score, run: Run, take supplies: List<Supply>) -> Score {
  var packable = score.packable, pieces = score.pieces
  for rank in run.orders { pieces[rank] += run.pieces }
  for ranks in run.orders.chunks_by(rank => @level_of[rank]) {
    edit amount = packable[@level_of[ranks[0]]]
    amount = amount.add(run.amount.mul_int(ranks.size))
  }

  Score { supplies, packable, pieces }
}

fn is_better_supplied(supplies: [Supply], rivals: [Supply]) -> Bool {
  for level, supply in supplies {
    rival = rivals[level]
    if supply.first_call != rival.first_call {
      return supply.first_call.compare(rival.first_call) > 0
    }

    if supply.served != rival.served { return supply.served > rival.served }
  }

  false
}

fn Score.beats(self, rival: Score) -> Bool {
  if @supplies != rival.supplies { return is_better_supplied(@supplies, rival.supplies) }
  for level, amount in @packable {
    if amount != rival.packable[level] { return amount.compare(rival.packable[level]) > 0 }
  }

  @pieces > rival.pieces
}

// Returns none if no grade contains both runs.
fn Run.merged_with(self, next: Run) -> Run? {
  orders = @orders.filter(rank => next.orders.has(rank))
  if orders.is_empty() { return none }
  span = Span {
    species: @span.species,
    range: Range { low: @span.range.low, end: next.span.range.end },
  }

  Run { span, orders, amount: @amount.add(next.amount), pieces: @pieces + next.pieces }
}

// Returns the pieces that some order wants, by species and then by weight.
fn cut_into_pieces(species: [Text], wanted: [Span], expected: Forecast) -> List<Run> {
  var pieces = List<Run>()
  for name in species {
    ranges = wanted.filter(span => span.species == name).map(span => span.range)
    for range in weights.cut_at_edges(ranges) {
      var orders = List<Size>()
      for rank, span in wanted {
        if span.species == name and span.range.contains(range) { orders.push(rank) }
      }

      if orders.is_empty() { continue }
      amount = expected.amount(name, range)
      pieces.push(Run { span: Span { species: name, range }, orders, amount, pieces: 1 })
    }
  }

  pieces
}

fn orders_at(pieces: [Run], at: Size) -> List<Size> {
  if at < pieces.size { pieces[at].orders } else { [] }
}

fn is_better(score: Score, state: State, drafts: Drafts) -> Bool {
  rival = drafts.get(state) else return true
  score.beats(rival.score)
}

// Continues each draft by sending a piece to the leftovers.
fn pass_over(drafts: Drafts, next_orders: [Size], edit into: Drafts) {
  claim every chutes: Int {
    if fit_in(drafts, chutes) and fit_in(old into, chutes) { fit_in(into, chutes) }
  }

  for state, draft in drafts {
    next = State { ..state, served: state.served.filter(rank => next_orders.has(rank)) }
    if is_better(draft.score, next, into) { into[next] = draft }
  }
}

// Continues each draft that has a free chute by giving that chute to the run.
fn give_chute(
  drafts: Drafts,
  run: Run,
  ranking: Ranking,
  chutes: Int,
  next_orders: [Size],
  edit into: Drafts,
) {
  claim if fit_in(drafts, chutes) and fit_in(old into, chutes) { fit_in(into, chutes) }

  // An order that was served earlier and goes on past the run contains the run too.
  continuing = run.orders.filter(rank => next_orders.has(rank))
  for state, draft in drafts {
    if state.chutes_used == chutes { continue }
    served = continuing.filter(rank => not run.amount.is_zero() or state.served.has(rank))
    next = State { chutes_used: state.chutes_used + 1, served }

    // Most drafts lose on their supplies, so the rest of the score isn't worked out for them.
    supplies = ranking.supplies_with(draft.score, run, state.served)
    if into.get(next) is some(rival) and is_better_supplied(rival.score.supplies, supplies) {
      continue
    }

    score = ranking.score_with(draft.score, run, supplies)
    if is_better(score, next, into) {
      into[next] = Draft { spans: draft.spans + [run.span], score }
    }
  }
}

// Returns the best ranges for this many chutes, by species and then by weight. The count leaves out
// the chute for leftovers.
pub fn best_spans(trip: Trip, mix: Mix, chutes: Int) -> List<Span> {
  require chutes >= 0
  claim result.size <= chutes

  ranked = trip.ranked_orders()
  ranking = Ranking(ranked.map(order => order.priority))
  wanted = ranked.map(order => Span { species: order.species, range: order.whole_range() })
  pieces = cut_into_pieces(trip.species, wanted, Forecast(mix))

  // The drafts at an index have decided all the pieces before it.
  var decided = List.filled(pieces.size + 1, Drafts())
  decided[0][State { chutes_used: 0, served: [] }] = Draft {
    spans: [],
    score: ranking.empty_score(),
  }

  for first, piece in pieces {
    invariant every each in decided { fit_in(each, chutes) }

    drafts = replace(edit decided[first], Drafts())
    pass_over(drafts, orders_at(pieces, first + 1), edit decided[first + 1])
    var run = piece
    for end in first + 1..=pieces.size {
      invariant every each in decided { fit_in(each, chutes) }

      give_chute(drafts, run, ranking, chutes, orders_at(pieces, end), edit decided[end])
      next = pieces.get(end) else break
      run = run.merged_with(next) else break
    }
  }

  finished = decided[pieces.size].values()
  unbeaten = finished.filter(draft => not finished.any(rival => rival.score.beats(draft.score)))
  best =
    unbeaten.min_by(draft => draft.spans.size) else panic("a draft with no chutes always finishes")
  best.spans
}
