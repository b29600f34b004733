// Chooses which ranges get a chute.
//
// Each species is cut into pieces at the edges of its orders' ranges. A chute takes one piece, or a
// run of pieces that some order's grade contains. The search walks through the pieces and keeps the
// best draft for each state that could matter later, so its answer is the best there is.
import ./forecast
import ./trip { Mix, Priority, Trip }
import ./weights { Range }

pub data Span { species: Text, range: Range }

// A piece, or a run of them. `orders` has the ranks of the orders whose grades contain it, in
// order.
type Run { span: Span, orders: List<Size>, amount: Int, pieces: Int }

// An order's rank is its place by priority, and then by its line in the file. Its level is its
// priority's place among the priorities in use.
type Ranking { level_of: List<Size>, levels: Size }

// Scores are compared entry by entry, and the first difference decides. In order, the entries are:
// - for each level, the catch on which it has first call, and then the orders that get some catch
// - for each level, the catch that its orders may pack, added up over those orders
// - for each order, the pieces that it may pack, which puts spare chutes to use and settles ties
type Score = List<Int>

type Draft { spans: List<Span>, score: Score }

// All that the rest of the search needs to know about a draft. `served` has the orders that already
// get some catch and that also want the next piece, so that none is counted twice.
type State { chutes_used: Int, served: List<Size> }

type Drafts = Map<State, Draft>

spec fn fit_in(drafts: Drafts, chutes: Int) -> Bool {
  every state, draft in drafts {
    draft.spans.size == state.chutes_used and state.chutes_used <= chutes
  }
}

fn Ranking.new(priorities: [Priority]) -> Ranking {
  var distinct = copy priorities
  distinct.dedup()
  level_of: List<Size> =
    priorities.map(priority => distinct.partition_point(other => other < priority))
  Ranking { level_of, levels: distinct.size }
}

fn Ranking.empty_score(self) -> Score { List.filled(3 * @levels + @level_of.size, 0) }

// Adds what a chute for this run is worth.
fn Ranking.credit(self, edit score: Score, run: Run, already_served: [Size]) {
  score[2 * @level_of[run.orders[0]]] += run.amount
  for rank in run.orders {
    level = @level_of[rank]
    if run.amount > 0 and not already_served.has(rank) { score[2 * level + 1] += 1 }
    score[2 * @levels + level] += run.amount
    score[3 * @levels + rank] += run.pieces
  }
}

// Returns none if no grade contains both runs.
fn Run.merged_with(self, next: Run) -> Run? {
  orders = @orders.filter(rank => next.orders.has(rank))
  if orders.is_empty() { return none }
  span = Span {
    species: @span.species,
    range: Range { low: @span.range.low, end: next.span.range.end },
  }

  Run { span, orders, amount: @amount + next.amount, pieces: @pieces + next.pieces }
}

// Returns the pieces that some order wants, by species and then by weight.
fn cut_into_pieces(species: [Text], wanted: [Span], mix: Mix) -> List<Run> {
  var pieces = List<Run>()
  for name in species {
    ranges = wanted.filter(span => span.species == name).map(span => span.range)
    for range in weights.cut_at_edges(ranges) {
      var orders = List<Size>()
      for rank, span in wanted {
        if span.species == name and span.range.contains(range) { orders.push(rank) }
      }

      if orders.is_empty() { continue }
      amount = forecast.amount(mix, name, range)
      pieces.push(Run { span: Span { species: name, range }, orders, amount, pieces: 1 })
    }
  }

  pieces
}

fn orders_at(pieces: [Run], at: Size) -> List<Size> {
  if at < pieces.size { pieces[at].orders } else { [] }
}

fn is_better(score: Score, state: State, drafts: Drafts) -> Bool {
  rival = drafts.get(state) else return true
  score > rival.score
}

// Continues each draft by sending a piece to the leftovers.
fn pass_over(drafts: Drafts, next_orders: [Size], edit into: Drafts) {
  claim every chutes: Int {
    if fit_in(drafts, chutes) and fit_in(old into, chutes) { fit_in(into, chutes) }
  }

  for state, draft in drafts {
    next = State { ..state, served: state.served.filter(rank => next_orders.has(rank)) }
    if is_better(draft.score, next, into) { into[next] = draft }
  }
}

// Continues each draft that has a free chute by giving that chute to the run.
fn give_chute(
  drafts: Drafts,
  run: Run,
  ranking: Ranking,
  chutes: Int,
  next_orders: [Size],
  edit into: Drafts,
) {
  claim if fit_in(drafts, chutes) and fit_in(old into, chutes) { fit_in(into, chutes) }

  // An order that was served earlier and goes on past the run contains the run too.
  continuing = run.orders.filter(rank => next_orders.has(rank))
  for state, draft in drafts {
    if state.chutes_used == chutes { continue }
    var score = draft.score
    ranking.credit(edit score, run, state.served)
    served = continuing.filter(rank => run.amount > 0 or state.served.has(rank))
    next = State { chutes_used: state.chutes_used + 1, served }
    if is_better(score, next, into) {
      into[next] = Draft { spans: draft.spans + [run.span], score }
    }
  }
}

// Returns the best ranges for this many chutes, by species and then by weight. The count leaves out
// the chute for leftovers.
pub fn best_spans(trip: Trip, mix: Mix, chutes: Int) -> List<Span> {
  require chutes >= 0
  claim result.size <= chutes

  ranked = trip.ranked_orders()
  ranking = Ranking(ranked.map(order => order.priority))
  wanted = ranked.map(order => Span { species: order.species, range: order.whole_range() })
  pieces = cut_into_pieces(trip.species, wanted, mix)

  // The drafts at an index have decided all the pieces before it.
  var decided = List.filled(pieces.size + 1, Drafts())
  decided[0][State { chutes_used: 0, served: [] }] = Draft {
    spans: [],
    score: ranking.empty_score(),
  }

  for first, piece in pieces {
    invariant every each in decided { fit_in(each, chutes) }

    drafts = replace(edit decided[first], Drafts())
    pass_over(drafts, orders_at(pieces, first + 1), edit decided[first + 1])
    var run = piece
    for end in first + 1..=pieces.size {
      invariant every each in decided { fit_in(each, chutes) }

      give_chute(drafts, run, ranking, chutes, orders_at(pieces, end), edit decided[end])
      next = pieces.get(end) else break
      run = run.merged_with(next) else break
    }
  }

  finished = decided[pieces.size].values()
  best = finished.max_by(draft => (draft.score, -draft.spans.size))
    else panic("a draft with no chutes always finishes")
  best.spans
}
