// Checks the rules in NOTES.md from the foreman's file to the text of the sheets, on trips with
// real weights, any yields and awkward names. What's expected is worked out from the generated
// values, without the program's conversion or its way of writing weights.
import csv
import random
import ./forecast { Amount }
import ./samples { number }
import ./setup { Setup }
import ./sheets
import ./trip_file
import ./weights { Percent, Range, Step }

const species_names: List<Text> = ["Cod", "Uer, \"stor\"", "Blåkveite"]
const trim_names: List<Text> = ["H&G", "fillet"]

type Species = Int where 0 <= it <= 1
type Trim = Int where 0 <= it <= 1
type Quarters = Int where 0 <= it <= 16
type Nudge = Int where 0 <= it <= 1
type Level = Int where 1 <= it <= 4
type Chutes = Int where 2 <= it <= 8
type Share = Int where 1 <= it <= 25

// Limits are on or next to quarters of a kilogram, so that bands often touch or nearly do.
type Limits { low: Quarters, nudge: Nudge, extra_width: Quarters }
type DrawnOrder { species: Species, trim: Trim, limits: Limits, is_open: Bool, priority: Level }
type DrawnShareLine { species: Species, limits: Limits, share: Share }
type MoreOrders = List<DrawnOrder> where it.size <= 7

type DrawnTrip {
  chutes: Chutes,
  step: Step?,
  yields: [[Percent; 2]; 2],
  orders: [DrawnOrder; 3],
  more_orders: MoreOrders,
  share_lines: [DrawnShareLine; 4],
}

fn Limits.lightest(self) -> Int { 250 * @low + @nudge }
fn Limits.end(self) -> Int { 250 * (@low + @extra_width + 1) }

type Order {
  name: Text,
  buyer: Text,
  species: Text,
  trim: Text,
  yield: Int,
  low: Int,
  end: Int?,
  priority: Int,
}

fn Order.grade(self) -> Text {
  if @end is some(end) { "{@low}-{end} g" } else { "{@low}+ g" }
}

// Returns the weight of the lightest whole fish that trims to at least this.
fn Order.whole(self, trimmed: Int) -> Int { (trimmed * 10_000 + @yield - 1) / @yield }

// Returns the band's whole weights if none of the grader's steps is all inside them.
fn Order.too_narrow(self, step: Int) -> Text? {
  (first, last) = (@whole(@low), @whole(try @end) - 1)
  for grams in first..=last - step + 1 {
    if grams % step == 0 { return none }
  }

  "{first} to {last} g"
}

fn Order.with_priority(self) -> Text { "{@name} (priority {@priority})" }

fn DrawnTrip.listed_orders(self) -> List<Order> {
  var orders = List<Order>()
  for index, order in (copy @orders[..]) + @more_orders {
    orders.push(Order {
      name: "A#{index}",
      buyer: "Fisk & Sønn {index}",
      species: species_names[order.species],
      trim: trim_names[order.trim],
      yield: @yields[order.species][order.trim],
      low: order.limits.lightest(),
      end: if order.is_open { none } else { order.limits.end() },
      priority: order.priority,
    })
  }

  orders
}

fn DrawnTrip.ranked_orders(self) -> List<Order> {
  [1, 2, 3, 4].flat_map(priority => @listed_orders().filter(order => order.priority == priority))
}

fn DrawnTrip.setup(self, orders: [Order]) -> Setup {
  step_line = if @step is some(grams) { "step {grams} g\n" } else { "" }
  var text = "chutes {@chutes}\n{step_line}[species]\n"
  for species, yields in @yields {
    for trim, yield in yields {
      percent = "{yield / 100},{(yield % 100).zero_pad(2)}%"
      text += "{species_names[species]} | {trim_names[trim]} | {percent}\n"
    }
  }

  text += "{species_names[2]}\n[orders]\n"
  for order in orders {
    text += "{order.name} | {order.buyer} | {order.species} | {order.trim} | {order.grade()} | "
      + "{order.priority}\n"
  }

  text += "[mix test]\n"
  for line in @share_lines {
    text += "{species_names[line.species]} | {line.limits.lightest()}-{line.limits.end()} g | "
      + "{line.share}%\n"
  }

  trip = trip_file.read(text) catch e { panic("the trip is valid") }
  Setup(trip, trip.mixes[0])
}

fn sheet(setup: Setup, file_name: Str) -> Text {
  found = sheets.for_setup(setup).first_where(sheet => sheet.place.file_name == file_name)
  found?.text else panic("the sheet is written")
}

// A row of settings.csv.
type Row { species: Text, first: Int, last: Int?, chute: Int }

fn rows_of(setup: Setup) -> List<Row> {
  csv.rows(sheet(setup, "settings.csv"), ',')[1..].map(cells => Row {
    species: cells[0],
    first: number(cells[1]),
    last: if cells[2] == "" { none } else { number(cells[2]) },
    chute: number(cells[3]),
  })
}

fn Row.weights(self) -> Text {
  if @last is some(last) { "{@first} to {last} g" } else { "{@first} g and up" }
}

// Whether the lightest and the heaviest fish of the row both trim into the order's grade.
fn Row.suits(self, order: Order) -> Bool {
  if @species != order.species or @first * order.yield < order.low * 10_000 { return false }
  end = order.end else return true
  @last is some(last) and last * order.yield < end * 10_000
}

// Whether any fish of the row does. A band is wider than a gram, so none falls between two fish.
fn Row.meets(self, order: Order) -> Bool {
  @species == order.species
    and not (@last is some(last) and last * order.yield < order.low * 10_000)
    and not (order.end is some(end) and @first * order.yield >= end * 10_000)
}

// Returns the lines that aren't blank, with their columns parted by | in place of padding.
fn plain_lines(text: Str) -> List<Text> {
  text.lines().filter(line => not line.is_blank()).map(line => {
    line.split_text("  ").map(cell => cell.trim()).filter(cell => cell != "").join("|")
  })
}

const cut_line = "-".repeat(60) + "\n"

test "the settings send every weight of every species to one chute that the grader has" (
  drawn: DrawnTrip,
) {
  rows = rows_of(drawn.setup(drawn.listed_orders()))
  names = species_names + ["(any other)"]
  expect rows.all(row => names.has(row.species) and 1 <= row.chute <= drawn.chutes)
  for name in names {
    var next: Int? = 0
    for row in rows.filter(row => row.species == name) {
      expect row.first == next and row.first <= (row.last else row.first)
      next = row.last.map(last => last + 1)
    }

    expect next is none
  }
}

// The next two tests carry this over to the cards and the overview.
test "every limit in the settings can be keyed in as it stands" (drawn: DrawnTrip, step: Step) {
  for row in rows_of(DrawnTrip { ..drawn, step }.setup(drawn.listed_orders())) {
    expect row.first % step == 0
    if row.last is some(last) { expect (last + 1) % step == 0 }
  }
}

test "the cards and labels match the settings, and have just the orders that fit" (
  drawn: DrawnTrip,
) {
  setup = drawn.setup(drawn.listed_orders())
  rows = rows_of(setup)
  footer = "Mix test, setup {setup.code}"
  var cards = List<List<Text>>(), labels = List<List<Text>>()
  for row in rows.filter(row => row.chute != drawn.chutes) {
    expect row.chute == cards.size + 1
    orders = drawn.ranked_orders().filter(order => row.suits(order))
    expect not orders.is_empty()
    var card: List<Text> = ["CHUTE {row.chute}: {row.species}", "Whole fish of {row.weights()}"]
    for index, order in orders {
      card.push("{index + 1}.|{order.name}|{order.buyer}|{order.trim} {order.grade()}")
      labels.push([
        order.buyer,
        "Order {order.name}",
        "{order.species}, {order.trim}",
        "Grade {order.grade()}",
        "Chute {row.chute}, setup {setup.code}",
      ])
    }

    cards.push(card + [footer])
  }

  var last_card: List<Text> = ["CHUTE {drawn.chutes}: LEFTOVERS"]
  for row in rows.filter(row => row.chute == drawn.chutes) {
    last_card.push("{row.species}|{row.weights()}")
  }

  cards.push(last_card + [footer])
  labels.push(["LEFTOVERS", "Ungraded", "Chute {drawn.chutes}, setup {setup.code}"])

  // The instructions end in a colon, and sheets.tests has their wording.
  expect cards == sheet(setup, "cards.txt")
    .split_text(cut_line)
    .map(card => { plain_lines(card).filter(line => not line.ends_with(":")) })

  expect labels == sheet(setup, "labels.txt").split_text(cut_line).map(label => plain_lines(label))
}

fn DrawnTrip.expects_fish(self, species: Str, low: Int, end: Int?) -> Bool {
  @share_lines.any(line => {
    species_names[line.species] == species
      and low < line.limits.end()
      and line.limits.lightest() < (end else line.limits.end())
  })
}

// Returns what an unserved order is told if no chute could get it any of the expected catch.
fn DrawnTrip.no_fish_line(self, order: Order) -> Text? {
  step = @step else 1
  (low, end) = (order.whole(order.low), order.end.map(trimmed => order.whole(trimmed)))
  if not @expects_fish(order.species, low, end) { return "This mix expects no fish in its band." }
  if order.too_narrow(step) is not none { return none }

  (set_low, set_end) = ((low + step - 1) / step * step, end.map(grams => grams / step * step))
  if @expects_fish(order.species, set_low, set_end) { return none }
  left = if set_end is some(grams) { "{set_low} to {grams - 1} g" } else { "{set_low} g and up" }
  "This mix expects no fish in {left}, which is all that the step leaves of its band."
}

fn expect_true_overview(drawn: DrawnTrip) {
  setup = drawn.setup(drawn.listed_orders())
  (rows, ranked) = (rows_of(setup), drawn.ranked_orders())
  graded = rows.filter(row => row.chute != drawn.chutes)
  lines = plain_lines(sheet(setup, "overview.txt"))
  for index, row in rows {
    fitting = ranked.filter(order => row.suits(order)).map(order => order.name).join(", ")
    line = lines[3 + index]
    expect line.starts_with("{row.species}|{row.weights()}|{row.chute}|")
    expect line.ends_with(if row.chute == drawn.chutes { "|(leftovers)" } else { "|{fitting}" })
  }

  var ending: List<Text> = ["UNSERVED ORDERS"]
  for order in ranked {
    chutes = graded.filter(row => row.suits(order)).map(row => "{row.chute}").join(", ")
    listed = lines.filter(line => line.starts_with("{order.name}|"))
    expect listed.map(line => line.split('|').get(4) else "")
      == [if chutes == "" { "none" } else { chutes }]
    if chutes != "" { continue }

    product = "{order.species} {order.trim} {order.grade()}"
    ending.push("{order.with_priority()}: {product} for {order.buyer}")
    if drawn.step is some(step) and order.too_narrow(step) is some(band) {
      ending.push(
        "Displaced by the grader's step of {step} g: no range that it can be set to fits in {band}."
      )

      if drawn.no_fish_line(order) is some(line) { ending.push(line) }
      continue
    }

    for row in graded.filter(row => row.meets(order)) {
      rival = ranked.first_where(other => row.suits(other)) else panic("a chute has a label")
      ending.push(
        "Displaced by {rival.with_priority()}, whose grade {rival.grade()} takes {row.weights()} "
          + "on chute {row.chute}."
      )
    }

    // Who got the last chute is proved, and compared with a smaller grader in shortage.tests.
    winners = ranked.filter(other => {
      setup.unserved.any(unserved => {
        unserved.cause is :crowded_out(_, last_served)
          and last_served.any(winner => winner.name == other.name)
      })
    })

    if not winners.is_empty() {
      names = winners.map(winner => winner.with_priority()).join(" and ")
      ending.push("Displaced by {names}, which got the last free chute.")
    }

    if drawn.no_fish_line(order) is some(line) { ending.push(line) }
  }

  if ending.size == 1 { ending = ["Every order has a chute."] }
  expect lines.last_items(ending.size) == ending
}

test "the overview matches the settings, and names each unserved order with its displacers" (
  drawn: DrawnTrip,
) {
  expect_true_overview(drawn)
}

// Returns the first gram of each step that the order splits.
fn Order.split_steps(self, step: Int) -> List<Int> {
  if @too_narrow(step) is not none { return [] }
  edges = [@whole(@low), @whole(@end else @low)]
  edges.filter(edge => edge % step != 0).map(edge => edge - edge % step)
}

// Returns the row's expected catch, outside the steps that these orders split.
fn Row.counted(self, setup: Setup, splitting: [Order]) -> Amount {
  step = setup.trip.step
  range = Range { low: @first, end: @last.map(last => last + 1) }
  var amount = setup.forecast.amount(@species, range)
  orders = splitting.filter(order => order.species == @species)
  for low in Set.of(orders.flat_map(order => order.split_steps(step))) {
    split = Range { low, end: low + step }
    if range.contains(split) { amount = amount.sub(setup.forecast.amount(@species, split)) }
  }

  amount
}

// Returns the catch that a priority has first call on, and what each of its orders may pack, First
// and Later together. `urgent` has its orders and the more urgent ones.
fn gains(setup: Setup, priority: Int, urgent: [Order]) -> (Amount, List<Amount>) {
  rows = rows_of(setup).filter(row => row.chute != setup.trip.chutes)
  first_call = rows.filter(row => {
    urgent.filter(order => row.suits(order)).map(order => order.priority).min() == priority
  })

  packable = urgent.filter(order => order.priority == priority).map(order => {
    forecast.total(rows.filter(row => row.suits(order)).map(row => row.counted(setup, urgent)))
  })

  (forecast.total(first_call.map(row => row.counted(setup, urgent))), packable)
}

fn expect_urgent_unharmed(drawn: DrawnTrip) {
  orders = drawn.listed_orders()
  with_all = drawn.setup(orders)
  for priority in 1..=3 {
    urgent = orders.filter(order => order.priority <= priority)
    if urgent.is_empty() { continue }
    alone = drawn.setup(urgent)
    for level in 1..=priority {
      splitting = urgent.filter(order => order.priority <= level)
      expect gains(with_all, level, splitting) == gains(alone, level, splitting)
    }
  }
}

test "each urgent order does just as well as if the less urgent weren't listed" (drawn: DrawnTrip) {
  expect_urgent_unharmed(drawn)
}

// Generated values lean toward extremes, where orders seldom compete. These are spread evenly.
fn ordinary_trip(edit rng: random.Rng) -> DrawnTrip {
  orders = List.filled_by(3 + rng.below(8), _ => DrawnOrder {
    species: rng.below(2),
    trim: rng.below(2),
    limits: Limits { low: rng.below(12), nudge: 0, extra_width: rng.below(12) },
    is_open: rng.below(4) == 0,
    priority: 1 + rng.below(3),
  })

  share_lines = [0, 0, 1, 1].map(species => DrawnShareLine {
    species,
    limits: Limits { low: rng.below(12), nudge: 0, extra_width: 8 + rng.below(9) },
    share: 1 + rng.below(25),
  })

  DrawnTrip {
    chutes: 2 + rng.below(5),
    step: none,
    yields: [[6670, 10_000], [7140, 10_000]],
    orders: [orders[0], orders[1], orders[2]],
    more_orders: orders[3..],
    share_lines: [share_lines[0], share_lines[1], share_lines[2], share_lines[3]],
  }
}

test "each urgent order does just as well on trips with ordinary grades" (seed: u64) {
  var rng = random.new(seed)
  expect_urgent_unharmed(DrawnTrip { ..ordinary_trip(edit rng), step: each(1, 50, 1000) })
}

test "each unserved order is told every cause, on ordinary trips with a coarse step" (seed: u64) {
  var rng = random.new(seed)
  expect_true_overview(DrawnTrip { ..ordinary_trip(edit rng), step: each(400, 1000) })
}
