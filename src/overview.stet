// The foreman's sheet: the grader's settings, what each order gets, and which orders get nothing.
// A mix that's planned in stages has one for each stage, and then its plan.
import unicode
import ./grader { Chute }
import ./notation { band_text, range_text }
import ./plan { Plan, Schedule }
import ./setup { Setup }
import ./shortage { NoFish, Unserved }
import ./tally { Account }
import ./trip { Order }
import ./weights { Step }

const legend = """
  Shares are of the expected catch. First: the order has first call on these fish. Later: it gets
  them once the orders ahead of it on the chute are filled. Missed: in its band, but sent elsewhere.
  """

fn names(orders: [Order]) -> Text { orders.map(order => order.name).join(", ") }

fn settings_table(setup: Setup) -> Text {
  var rows: List<List<Text>> = [["Species", "Whole weight", "Chute", "Catch", "Packed for"]]
  for setting in setup.settings {
    chute = setup.grader.chutes.first_where(chute => chute.number == setting.chute)
    purpose = if chute is some(used) { names(used.labels) } else { "(leftovers)" }
    share = setup.forecast.share_text(setup.amount_for(setting))
    rows.push([setting.species, range_text(setting.range), "{setting.chute}", share, purpose])
  }

  unicode.format_table(rows, [:left, :left, :right, :right])
}

fn unused_chutes(setup: Setup) -> Text {
  (first, last) = (setup.grader.chutes.size + 1, setup.grader.leftovers_chute - 1)
  if first > last { return "" }
  if first == last {
    "Chute {first} is unused.\n"
  } else {
    "Chutes {first} to {last} are unused.\n"
  }
}

fn order_row(setup: Setup, order: Order) -> List<Text> {
  chutes = shortage.chutes_for(setup.grader, order)
  offered = setup.amount_on(chutes)
  first_call = setup.first_call(order)
  in_band = setup.forecast.amount(order.species, order.whole_range())
  [
    order.name,
    "{order.priority}",
    order.product(),
    range_text(order.whole_range()),
    if chutes.is_empty() { "none" } else { chutes.map(chute => "{chute.number}").join(", ") },
    setup.forecast.share_text(first_call),
    setup.forecast.share_text(offered.sub(first_call)),
    setup.forecast.share_text(in_band.sub(offered)),
  ]
}

fn orders_table(setup: Setup) -> Text {
  heading: List<Text> = [
    "Order", "Priority", "Product", "Whole weight", "Chutes", "First", "Later", "Missed",
  ]
  rows = setup.trip.ranked_orders().map(order => order_row(setup, order))
  unicode.format_table([heading] + rows, [
    :left,
    :right,
    :left,
    :left,
    :left,
    :right,
    :right,
    :right,
  ])
}

fn with_priority(order: Order) -> Text { "{order.name} (priority {order.priority})" }

fn rival_line(chute: Chute) -> Text {
  rival = chute.labels[0]
  "  Displaced by {with_priority(rival)}, whose grade {band_text(rival.band)} "
    + "takes {range_text(chute.range)} on chute {chute.number}.\n"
}

fn last_served_line(orders: [Order]) -> Text {
  if orders.is_empty() { return "" }
  winners = orders.map(order => with_priority(order)).join(" and ")
  "  Displaced by {winners}, which got the last free chute.\n"
}

fn no_fish_line(no_fish: NoFish?) -> Text {
  match no_fish {
    none => ""
    some(:in_band) => "  This mix expects no fish in its band.\n"
    some(:in_settable_range(range)) => "  This mix expects no fish in {range_text(range)}, "
      + "which is all that the step leaves of its band.\n"
  }
}

fn explanation(unserved: Unserved, step: Step) -> Text {
  order = unserved.order
  displaced = match unserved.cause {
    :too_narrow => "  Displaced by the grader's step of {step} g: no range that it can be set to "
      + "fits in {range_text(order.whole_range())}.\n"
    :crowded_out(rivals, last_served) =>
      rivals.map(chute => rival_line(chute)).join("") + last_served_line(last_served)
  }

  "{with_priority(order)}: {order.product()} for {order.buyer}\n"
    + "{displaced}{no_fish_line(unserved.no_fish)}"
}

pub fn text(setup: Setup) -> Text {
  explanations = setup.unserved.map(unserved => explanation(unserved, setup.trip.step)).join("")
  ending = if setup.unserved.is_empty() {
    "Every order has a chute.\n"
  } else {
    "UNSERVED ORDERS\n{explanations}"
  }

  [
    "MIX {setup.title()}\n",
    "GRADER SETTINGS\n{settings_table(setup)}{unused_chutes(setup)}",
    "ORDERS\n{orders_table(setup)}{legend}\n",
    ending,
  ].join("\n")
}

fn stages_table(plan: Plan) -> Text {
  var rows: List<List<Text>> = [["Stage", "Setup", "From kg", "To kg", "Filled"]]
  for index, stage in plan.stages {
    filled = if stage.filled.is_empty() { "none" } else { names(stage.filled) }
    rows.push(["{index + 1}", stage.setup.code, "{stage.from_kg}", "{stage.to_kg}", filled])
  }

  unicode.format_table(rows, [:right, :left, :right, :right])
}

fn packed_row(plan: Plan, account: Account) -> List<Text> {
  order = account.order
  packed = plan.tally.packed_kg(account)
  [
    order.name,
    "{order.priority}",
    if order.quantity is some(wanted) { "{wanted}" } else { "-" },
    "{packed}",
    if order.quantity is some(wanted) { "{wanted - packed}" } else { "-" },
    if plan.first_stage(order) is some(number) { "{number}" } else { "none" },
  ]
}

fn packed_table(plan: Plan) -> Text {
  heading: List<Text> = ["Order", "Priority", "Wanted kg", "Packed kg", "Short kg", "First stage"]
  rows = plan.tally.accounts.map(account => packed_row(plan, account))
  unicode.format_table([heading] + rows, [:left, :right, :right, :right, :right, :right])
}

pub fn plan_text(plan: Plan) -> Text {
  [
    "PLAN {plan.mix.name}, catch {plan.tally.catch_weight} kg\n",
    stages_table(plan),
    packed_table(plan),
    "Leftovers: {plan.tally.leftovers_kg()} kg of whole fish\n",
  ].join("\n")
}

// Returns what's printed for a mix, in order.
pub fn all_for(schedule: Schedule) -> List<Text> {
  match schedule {
    :single(setup) => [text(setup)]
    :staged(plan) => plan.stages.map(stage => text(stage.setup)) + [plan_text(plan)]
  }
}
