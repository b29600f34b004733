// Chooses which ranges get a chute.
//
// The search walks through the pieces and keeps the best draft for each state that could matter
// later, so its answer is the best there is.
import ./pieces { Run, Span, cut_into_pieces }
import ./scoring { Ranking, Score }
import ./trip { Mix, Trip }
import ./weights { Step, is_on_steps }

type Draft { spans: List<Span>, score: Score }

// All that the rest of the search needs to know about a draft. `served` has the orders that already
// get some catch and that also want the next piece, so that none is counted twice.
type State { chutes_used: Int, served: List<Size> }

type Drafts = Map<State, Draft>

spec fn fit_in(drafts: Drafts, chutes: Int) -> Bool {
  every state, draft in drafts {
    draft.spans.size == state.chutes_used and state.chutes_used <= chutes
  }
}

spec fn can_be_set(drafts: Drafts, step: Step) -> Bool {
  every _, draft in drafts { draft.spans.all(span => is_on_steps(span.range, step)) }
}

fn orders_at(pieces: [Run], at: Size) -> List<Size> {
  if at < pieces.size { pieces[at].takers.map(taker => taker.rank) } else { [] }
}

fn is_better(score: Score, state: State, drafts: Drafts) -> Bool {
  rival = drafts.get(state) else return true
  score.beats(rival.score)
}

// Continues each draft by sending a piece to the leftovers.
fn pass_over(drafts: Drafts, next_orders: [Size], edit into: Drafts) {
  claim every chutes: Int {
    if fit_in(drafts, chutes) and fit_in(old into, chutes) { fit_in(into, chutes) }
  }

  claim every step: Step {
    if can_be_set(drafts, step) and can_be_set(old into, step) { can_be_set(into, step) }
  }

  for state, draft in drafts {
    next = State { ..state, served: state.served.filter(rank => next_orders.has(rank)) }
    if is_better(draft.score, next, into) { into[next] = draft }
  }
}

// Continues each draft that has a free chute by giving that chute to the run.
fn give_chute(
  drafts: Drafts,
  run: Run,
  ranking: Ranking,
  chutes: Int,
  next_orders: [Size],
  edit into: Drafts,
) {
  claim if fit_in(drafts, chutes) and fit_in(old into, chutes) { fit_in(into, chutes) }
  claim every step: Step {
    if is_on_steps(run.span.range, step)
        and can_be_set(drafts, step)
        and can_be_set(old into, step) {
      can_be_set(into, step)
    }
  }

  // An order that was served earlier and goes on past the run contains the run too.
  continuing = run.takers.filter(taker => next_orders.has(taker.rank))
  fed = continuing.filter(taker => not taker.amount.is_zero()).map(taker => taker.rank)
  unfed = continuing.filter(taker => taker.amount.is_zero()).map(taker => taker.rank)
  gains = ranking.gains(run)
  for state, draft in drafts {
    if state.chutes_used == chutes { continue }
    served = fed + unfed.filter(rank => state.served.has(rank))
    next = State { chutes_used: state.chutes_used + 1, served }

    if into.get(next) is some(rival) and draft.score.falls_short(rival.score, gains, state.served) {
      continue
    }

    score = draft.score.adding(run, gains, state.served)
    if is_better(score, next, into) {
      into[next] = Draft { spans: draft.spans + [run.span], score }
    }
  }
}

// Returns the best ranges for this many chutes, by species and then by weight. The count leaves out
// the chute for leftovers.
pub fn best_spans(trip: Trip, mix: Mix, chutes: Int) -> List<Span> {
  require chutes >= 0
  claim result.size <= chutes
  claim every span in result { is_on_steps(span.range, trip.step) }

  cut = cut_into_pieces(trip, mix)
  ranking = Ranking(cut)
  pieces = cut.pieces

  // The drafts at an index have decided all the pieces before it.
  var decided = List.filled(pieces.size + 1, Drafts())
  decided[0][State { chutes_used: 0, served: [] }] = Draft {
    spans: [],
    score: ranking.empty_score(),
  }

  for first, piece in pieces {
    invariant every each in decided { fit_in(each, chutes) and can_be_set(each, trip.step) }

    drafts = replace(edit decided[first], Drafts())
    pass_over(drafts, orders_at(pieces, first + 1), edit decided[first + 1])
    var run = piece
    for end in first + 1..=pieces.size {
      invariant every each in decided { fit_in(each, chutes) and can_be_set(each, trip.step) }
      invariant is_on_steps(run.span.range, trip.step)

      give_chute(drafts, run, ranking, chutes, orders_at(pieces, end), edit decided[end])
      next = pieces.get(end) else break
      run = run.merged_with(next) else break
    }
  }

  finished = decided[pieces.size].values()
  unbeaten = finished.filter(draft => not finished.any(rival => rival.score.beats(draft.score)))
  best =
    unbeaten.min_by(draft => draft.spans.size) else panic("a draft with no chutes always finishes")
  best.spans
}
