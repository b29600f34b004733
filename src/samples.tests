// Trips and helpers for the tests of several modules.
import random
import ./grader { Grader }
import ./search
import ./trip { Mix, Order, ShareLine, Trip }
import ./trip_file
import ./weights { Band, Step }

// Both species yield 100% as "round". The catch is 60% cod and 30% ling, from 0 to 6 kg.
pub fn trip_with(chutes: Int, orders: [Str]) -> Trip {
  trip_file.read("""
    chutes {chutes}
    [species]
    cod | round | 100%
    cod | H&G | 50%
    ling | round | 100%
    [orders]
    {orders.join("\n")}
    [mix test]
    cod | 0-6 kg | 60%
    ling | 0-6 kg | 30%
    """)
}

pub fn best_grader(trip: Trip) -> Grader {
  Grader(trip, search.best_spans(trip, trip.mixes[0], trip.chutes - 1))
}

// Reads a cell of settings.csv.
pub fn number(cell: Str) -> Int { cell.to_int() else panic("the cell is a number") }

// Generated trips have tiny fish, so that bands overlap often and a model can try every setup. No
// band or catch has an edge above this weight.
pub const heaviest_edge = 10

// The steps to try on them. These keep the edges within that weight, and some bands hold no step.
pub const small_steps: List<Step> = [1, 2, 3]

type Low = Int where 0 <= it <= 4
type Width = Int where 1 <= it <= 4
type Level = Int where 1 <= it <= 3
type Chutes = Int where 2 <= it <= 5

pub type SmallOrder { is_ling: Bool, is_trimmed: Bool, low: Low, width: Width?, priority: Level }
pub type SmallShareLine { is_ling: Bool, low: Low, width: Width, tens: Level }
type SmallOrders = List<SmallOrder> where it.size <= 7

pub type SmallTrip { chutes: Chutes, orders: SmallOrders, share_lines: [SmallShareLine; 3] }

fn species(is_ling: Bool) -> Text {
  if is_ling { "ling" } else { "cod" }
}

pub fn SmallTrip.trip(self, step: Step = 1) -> Trip {
  var orders = List<Order>()
  for index, order in @orders {
    orders.push(Order {
      name: "O{index}",
      buyer: "Buyer",
      species: species(order.is_ling),
      trim: if order.is_trimmed { "H&G" } else { "round" },
      yield: if order.is_trimmed { 8000 } else { 10_000 },
      band: Band { low: order.low, end: order.width.map(width => order.low + width), unit: :g },
      priority: order.priority,
    })
  }

  share_lines = @share_lines.map(line => ShareLine {
    species: species(line.is_ling),
    low: line.low,
    end: line.low + line.width,
    share: line.tens * 1000,
  })

  Trip {
    chutes: @chutes,
    step,
    species: ["cod", "ling"],
    orders,
    mixes: [Mix { name: "test", share_lines }],
  }
}

// Returns a small trip whose orders are mostly for the same fish, with too few chutes for them.
pub fn crowded_trip(seed: u64, step: Step = 1) -> Trip {
  var rng = random.new(seed)
  orders = List.filled_by(4 + rng.below(4), _ => SmallOrder {
    is_ling: rng.below(5) == 0,
    is_trimmed: rng.below(2) == 0,
    low: rng.below(5),
    width: if rng.below(4) == 0 { none } else { 1 + rng.below(4) },
    priority: 1 + rng.below(3),
  })

  share_lines = [false, false, true].map(is_ling => SmallShareLine {
    is_ling,
    low: rng.below(5),
    width: 3 + rng.below(2),
    tens: 1 + rng.below(3),
  })

  SmallTrip {
    chutes: 2 + rng.below(3),
    orders,
    share_lines: [share_lines[0], share_lines[1], share_lines[2]],
  }.trip(step)
}

// Whether the buyer would accept this whole fish, worked out without the program's conversion.
pub fn accepts(order: Order, species_name: Str, grams: Int) -> Bool {
  trimmed = grams * order.yield / 10_000
  order.species == species_name and order.band.low <= trimmed < (order.band.end else trimmed + 1)
}

// Whether the buyer accepts every fish of some step, but only some of the step with this weight.
fn splits_step_at(order: Order, grams: Int, step: Step) -> Bool {
  accepted = List.filled_by(heaviest_edge + 1, index => {
    List
      .filled_by(step, offset => index * step + offset)
      .count(weight => accepts(order, order.species, weight))
  })

  accepted.has(step) and 0 < accepted[grams / step] < step
}

// Every Width divides this, so that a share still has a whole number of fish for each of its grams.
const fish_per_share = 12

// Returns how many fish of this weight count in a priority's aims, on a small trip.
pub fn counted_fish(trip: Trip, priority: Int, species_name: Str, grams: Int) -> Int {
  is_split = trip.orders.any(order => {
    order.species == species_name
      and order.priority <= priority
      and splits_step_at(order, grams, trip.step)
  })

  if is_split { return 0 }
  trip.mixes[0].share_lines
    .filter(line => line.species == species_name and line.low <= grams < line.end)
    .sum(line => line.share * fish_per_share / (line.end - line.low))
}
