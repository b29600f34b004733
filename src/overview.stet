// The foreman's sheet: the grader's settings, what each order gets, and which orders get nothing.
import unicode
import ./notation { band_text, range_text }
import ./setup { Setup }
import ./shortage { Unserved }
import ./trip { Order }

const legend = """
  Shares are of the expected catch. First: the order has first call on these fish. Later: it gets
  them once the orders ahead of it on the chute are filled. Missed: in its band, but sent elsewhere.
  """

fn names(orders: [Order]) -> Text { orders.map(order => order.name).join(", ") }

fn settings_table(setup: Setup) -> Text {
  var rows: List<List<Text>> = [["Species", "Whole weight", "Chute", "Catch", "Packed for"]]
  for setting in setup.settings {
    chute = setup.grader.chutes.first_where(chute => chute.number == setting.chute)
    purpose = if chute is some(used) { names(used.labels) } else { "(leftovers)" }
    share = setup.forecast.share_text(setup.amount_for(setting))
    rows.push([setting.species, range_text(setting.range), "{setting.chute}", share, purpose])
  }

  unicode.format_table(rows, [:left, :left, :right, :right])
}

fn unused_chutes(setup: Setup) -> Text {
  (first, last) = (setup.grader.chutes.size + 1, setup.grader.leftovers - 1)
  if first > last { return "" }
  if first == last {
    "Chute {first} is unused.\n"
  } else {
    "Chutes {first} to {last} are unused.\n"
  }
}

fn order_row(setup: Setup, order: Order) -> List<Text> {
  chutes = shortage.chutes_for(setup.grader, order)
  offered = setup.amount_on(chutes)
  first_call = setup.first_call(order)
  in_band = setup.forecast.amount(order.species, order.whole_range())
  [
    order.name,
    "{order.priority}",
    order.product(),
    range_text(order.whole_range()),
    if chutes.is_empty() { "none" } else { chutes.map(chute => "{chute.number}").join(", ") },
    setup.forecast.share_text(first_call),
    setup.forecast.share_text(offered.sub(first_call)),
    setup.forecast.share_text(in_band.sub(offered)),
  ]
}

fn orders_table(setup: Setup) -> Text {
  heading: List<Text> = [
    "Order", "Priority", "Product", "Whole weight", "Chutes", "First", "Later", "Missed",
  ]
  rows = setup.trip.ranked_orders().map(order => order_row(setup, order))
  unicode.format_table([heading] + rows, [
    :left,
    :right,
    :left,
    :left,
    :left,
    :right,
    :right,
    :right,
  ])
}

fn with_priority(order: Order) -> Text { "{order.name} (priority {order.priority})" }

fn explanation(setup: Setup, unserved: Unserved) -> Text {
  order = unserved.order
  var text = "{with_priority(order)}: {order.product()} for {order.buyer}\n"
  for chute in unserved.rivals {
    rival = chute.labels[0]
    text += "  Displaced by {with_priority(rival)}, whose grade {band_text(rival.band)} "
      + "takes {range_text(chute.range)} on chute {chute.number}.\n"
  }

  if not unserved.last_served.is_empty() {
    winners = unserved.last_served.map(winner => with_priority(winner)).join(" and ")
    text += "  Displaced by {winners}, which got the last free chute.\n"
  }

  if setup.forecast.amount(order.species, order.whole_range()).is_zero() {
    text += "  This mix expects no fish in its band.\n"
  }

  text
}

pub fn text(setup: Setup) -> Text {
  explanations = setup.unserved.map(unserved => explanation(setup, unserved)).join("")
  ending = if setup.unserved.is_empty() {
    "Every order has a chute.\n"
  } else {
    "UNSERVED ORDERS\n{explanations}"
  }

  [
    "MIX {setup.mix.name}, setup {setup.code}\n",
    "GRADER SETTINGS\n{settings_table(setup)}{unused_chutes(setup)}",
    "ORDERS\n{orders_table(setup)}{legend}\n",
    ending,
  ].join("\n")
}
