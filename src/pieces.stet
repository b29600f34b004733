// Cuts a trip's species into the pieces that the search gives chutes to.
//
// Each species is cut at the edges of its orders' ranges, once those are narrowed to the grader's
// steps. A chute takes one piece, or a run of pieces that some order's grade contains.
//
// The fish in a step that's split for a priority don't count for that priority's orders. README.md
// says when a step is split.
import ./forecast { Amount, Forecast }
import ./trip { Mix, Order, Priority, Trip }
import ./weights { Range, Step, is_on_steps }

pub data Span { species: Text, range: Range }

// An order that takes part in the search, with the widest range that the grader can be set to for
// it. Its rank is its place among the candidates, which go by priority and then as they're listed.
type Candidate { order: Order, range: Range }

// A step that's split for this priority and all that are less urgent, with the catch that it has.
type SplitStep { range: Range, priority: Priority, amount: Amount }

// The catch that's expected in a piece, and the split steps that are inside the piece.
type PieceFish { total: Amount, splits: List<SplitStep> }

// An order whose grade contains a run, with the run's catch that counts for it.
pub data Taker { rank: Size, amount: Amount }

// A piece, or a run of them. Its takers go by rank.
pub data Run { span: Span, takers: List<Taker>, pieces: Int }

// What the search works from. `priorities` has each candidate's, by rank. `pieces` has those that
// some candidate wants, by species and then by weight.
pub data Cut { priorities: List<Priority>, pieces: List<Run> }

fn Run.find_taker(self, rank: Size) -> read Taker? {
  taker = try @takers.get(@takers.partition_point(other => other.rank < rank))
  if taker.rank == rank { taker } else { none }
}

// Returns none if no grade contains both runs.
pub fn Run.merged_with(self, next: Run) -> Run? {
  takers = @takers.filter_map(taker => {
    more = try next.find_taker(taker.rank)
    Taker { rank: taker.rank, amount: taker.amount.add(more.amount) }
  })

  if takers.is_empty() { return none }
  span = Span {
    species: @span.species,
    range: Range { low: @span.range.low, end: next.span.range.end },
  }

  Run { span, takers, pieces: @pieces + next.pieces }
}

// An order whose band holds no whole step is left out, so it neither cuts nor splits anything.
fn find_candidates(trip: Trip) -> List<Candidate> {
  claim result.all(candidate => is_on_steps(candidate.range, trip.step))

  trip.ranked_orders().filter_map(order => {
    Candidate { order, range: try order.settable_range(trip.step) }
  })
}

// Returns each step of a species that's split, once, under the most urgent order that splits it.
fn find_split_steps(
  species: Str,
  candidates: [Candidate],
  step: Step,
  expected: Forecast,
) -> List<SplitStep> {
  var splits = List<SplitStep>()
  for candidate in candidates {
    order = candidate.order
    if order.species != species { continue }
    for range in order.whole_range().split_steps(step) {
      if splits.any(split => split.range == range) { continue }
      amount = expected.amount(species, range)
      splits.push(SplitStep { range, priority: order.priority, amount })
    }
  }

  splits
}

fn PieceFish.new(piece: Span, splits: [SplitStep], expected: Forecast) -> PieceFish {
  PieceFish {
    total: expected.amount(piece.species, piece.range),
    splits: splits.filter(split => piece.range.contains(split.range)),
  }
}

// Returns the catch that counts in this priority's aims.
fn PieceFish.counted_for(self, priority: Priority) -> Amount {
  uncounted = @splits.filter(split => split.priority <= priority).map(split => split.amount)
  @total.sub(forecast.total(uncounted))
}

fn find_takers(piece: Span, fish: PieceFish, candidates: [Candidate]) -> List<Taker> {
  var takers = List<Taker>()
  for rank, candidate in candidates {
    if candidate.order.species == piece.species and candidate.range.contains(piece.range) {
      takers.push(Taker { rank, amount: fish.counted_for(candidate.order.priority) })
    }
  }

  takers
}

pub fn cut_into_pieces(trip: Trip, mix: Mix) -> Cut {
  claim result.pieces.all(piece => is_on_steps(piece.span.range, trip.step))

  candidates = find_candidates(trip)
  expected = Forecast(mix)
  var pieces = List<Run>()
  for species in trip.species {
    splits = find_split_steps(species, candidates, trip.step, expected)
    ranges = candidates
      .filter(candidate => candidate.order.species == species)
      .map(candidate => candidate.range)
    for range in weights.cut_at_edges(ranges) {
      span = Span { species, range }
      takers = find_takers(span, PieceFish(span, splits, expected), candidates)
      if not takers.is_empty() { pieces.push(Run { span, takers, pieces: 1 }) }
    }
  }

  Cut { priorities: candidates.map(candidate => candidate.order.priority), pieces }
}
