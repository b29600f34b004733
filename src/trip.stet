// What the foreman lists for a trip: the grader, the species, the orders and the catch mixes.
import ./notation
import ./weights { Band, Kilos, ListedGrams, Percent, Range, Step }

// Stands on the sheets for the species that the foreman didn't list.
pub const other_species = "(any other)"

// The count includes the chute for leftovers.
pub type ChuteCount = Int where it >= 2

// Priority 1 is the most urgent.
pub type Priority = Int where it >= 1

pub data Order {
  name: Text,
  buyer: Text,
  species: Text,
  trim: Text,
  yield: Percent,
  band: Band,
  priority: Priority,
  // In trimmed weight. An order that has none is never filled.
  quantity: Kilos? = none,
}

// A line such as "Cod | 1-4 kg | 60%". Its share of the catch is spread evenly over the whole
// weights from `low` up to `end`.
pub data ShareLine { species: Text, low: ListedGrams, end: ListedGrams, share: Percent }
  where low < end

// `catch_weight` is from a line such as "catch 100 t". A mix that has one is planned in stages.
pub data Mix { name: Text, share_lines: List<ShareLine>, catch_weight: Kilos? = none }

// Orders and share lines spell each species exactly as `species` does.
pub data Trip {
  chutes: ChuteCount,
  step: Step = 1,
  species: List<Text>,
  orders: List<Order>,
  mixes: List<Mix>,
}
  where are_distinct(species)
    and not species.has(other_species)
    and orders.all(order => species.has(order.species))

fn are_distinct(names: [Text]) -> Bool {
  every index, name in names { not names[..index].has(name) }
}

pub fn Order.whole_range(self) -> Range { @band.to_whole(@yield) }

// Returns the widest range that the grader can be set to for this order, if there is any.
pub fn Order.settable_range(self, step: Step) -> Range? {
  claim never panics

  @whole_range().narrowed_to(step)
}

pub fn Order.product(self) -> Text { "{@species} {@trim} {notation.band_text(@band)}" }

// Whether these orders go by priority, and then as they're listed.
pub spec fn is_ranked(orders: [Order], listed: [Order]) -> Bool {
  every later in 0..orders.size {
    every earlier in 0..later {
      orders[earlier].priority < orders[later].priority
        or (orders[earlier].priority == orders[later].priority
          and appears_before(listed, orders[earlier], orders[later]))
    }
  }
}

pub fn Trip.ranked_orders(self) -> List<Order> {
  claim is_permutation(result, @orders) and is_ranked(result, @orders)

  @orders.sorted_by(order => order.priority)
}

// Returns the trip as it would be if the other orders weren't listed.
pub fn Trip.listing_only(self, kept: [Order]) -> Trip {
  Trip { ..self, orders: @orders.filter(order => kept.has(order)) }
}
