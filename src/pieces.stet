// Cuts a trip's species into the pieces that the search gives chutes to.
//
// Each species is cut at the edges of its orders' ranges, once those are narrowed to the grader's
// steps. A chute takes one piece, or a run of pieces that some order's grade contains.
//
// The fish in a step that's split for a priority don't count for that priority's orders. README.md
// says when a step is split.
import ./forecast { Amount, Forecast }
import ./trip { Order, Priority }
import ./weights { Range, Step, is_on_steps }

pub data Span { species: Text, range: Range }

// A step that's split for this priority and all that are less urgent, with the catch that it has.
type SplitStep { range: Range, priority: Priority, amount: Amount }

// An order whose grade contains a run, with the run's catch that counts for it.
pub data Taker { rank: Size, amount: Amount }

// A piece, or a run of them. Its takers go by rank.
pub data Run { span: Span, takers: List<Taker>, pieces: Int }

fn Run.find_taker(self, rank: Size) -> read Taker? {
  taker = try @takers.get(@takers.partition_point(other => other.rank < rank))
  if taker.rank == rank { taker } else { none }
}

// Returns none if no grade contains both runs.
pub fn Run.merged_with(self, next: Run) -> Run? {
  takers = @takers.filter_map(taker => {
    more = try next.find_taker(taker.rank)
    Taker { rank: taker.rank, amount: taker.amount.add(more.amount) }
  })

  if takers.is_empty() { return none }
  span = Span {
    species: @span.species,
    range: Range { low: @span.range.low, end: next.span.range.end },
  }

  Run { span, takers, pieces: @pieces + next.pieces }
}

// Returns each step of a species that's split, once, under the most urgent order that splits it.
fn find_split_steps(
  species: Str,
  ranked: [Order],
  step: Step,
  expected: Forecast,
) -> List<SplitStep> {
  var splits = List<SplitStep>()
  for order in ranked {
    if order.species != species { continue }
    for range in order.whole_range().split_steps(step) {
      if splits.any(split => split.range == range) { continue }
      amount = expected.amount(species, range)
      splits.push(SplitStep { range, priority: order.priority, amount })
    }
  }

  splits
}

// Returns the catch in these steps that doesn't count for this priority.
fn split_amount(splits: [SplitStep], priority: Priority) -> Amount {
  forecast.total(splits.filter(split => split.priority <= priority).map(split => split.amount))
}

// Returns the pieces that some order wants, by species and then by weight.
pub fn cut_into_pieces(
  species: [Text],
  ranked: [Order],
  step: Step,
  expected: Forecast,
) -> List<Run> {
  claim result.all(piece => is_on_steps(piece.span.range, step))

  wanted = ranked.map(order => Span {
    species: order.species,
    range: order.settable_range(step) else panic("only orders that hold a whole step are ranked"),
  })

  var pieces = List<Run>()
  for name in species {
    splits = find_split_steps(name, ranked, step, expected)
    ranges = wanted.filter(span => span.species == name).map(span => span.range)
    for range in weights.cut_at_edges(ranges) {
      all_fish = expected.amount(name, range)
      splits_inside = splits.filter(split => range.contains(split.range))
      var takers = List<Taker>()
      for rank, span in wanted {
        if span.species != name or not span.range.contains(range) { continue }
        amount = all_fish.sub(split_amount(splits_inside, ranked[rank].priority))
        takers.push(Taker { rank, amount })
      }

      if takers.is_empty() { continue }
      pieces.push(Run { span: Span { species: name, range }, takers, pieces: 1 })
    }
  }

  pieces
}
